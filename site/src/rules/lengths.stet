// The time from one layer to a higher one. In every list of layers, the deepest comes first, and a
// length's position in a list is its number of years.
//
// Which lengths are possible is worked out exactly. Floats only say how likely each of those is, so
// what's claimed here holds however they round.
import ./order { is_history }
import ./periods { Weight, Weights, allows, max_weight }
import ./weighing

part proofs/lengths

// Whether some history puts this many years between the two layers.
pub spec fn can_be_apart(layers: [Weights], lower: Int, upper: Int, length: Int) -> Bool {
  any years: List<Int> {
    is_history(layers, years) and years[upper] - years[lower] == length
  }
}

// Each length gets the total weight of the histories that give it, scaled so that the likeliest has
// the greatest weight. A possible length gets some weight, however unlikely it is.
pub fn weigh_lengths(layers: [Weights], lower: Size, upper: Size) -> Weights {
  proved require weighing.is_within_limits(layers) and order.has_history(layers)
  proved require lower < upper < layers.size
  claim never panics
  claim result.size <= layers[0].size and result.sum() > 0
  claim every length: Int {
    allows(result, length) == can_be_apart(layers, lower, upper, length)
  }

  earliest = order.earliest_history(layers) else never
  latest = order.latest_history(layers, earliest)
  possible = possible_lengths(layers, earliest, latest, lower, upper)

  // No history has a year outside these, and it's much quicker to leave the rest out.
  (from, to) = (earliest[0], latest[layers.size - 1] + 1)
  totals = total_weights(layers.map(weights => weights[from..to].map(it => F64(it))), lower, upper)
  peak = totals.max() else 1.0
  scaled: Weights = List.filled_by(possible.size, length => {
    if not possible[length] { return 0 }
    (F64(max_weight) * (totals[length] / peak)).round().to_int_clamped(1, max_weight)
  })

  // The earliest history gives a length, so there's always some weight.
  prove can_be_apart(layers, lower, upper, earliest[upper] - earliest[lower])
  scaled
}

fn possible_lengths(
  layers: [Weights],
  earliest: [Int],
  latest: [Int],
  lower: Size,
  upper: Size,
) -> List<Bool> {
  proved require are_bounds(layers, earliest, latest) and weighing.is_within_limits(layers)
  proved require lower < upper < layers.size
  claim never panics
  claim result.size == latest[upper] - earliest[lower] + 1
  claim every length: Int {
    (0 <= length < result.size and result[length]) == can_be_apart(layers, lower, upper, length)
  }

  var possible = List.filled(latest[upper] - earliest[lower] + 1, false)
  for start in earliest[lower]..=latest[lower] {
    invariant every length, is_found in possible {
      is_found == starts_before(layers, lower, upper, length, start)
    }

    if layers[lower][start] == 0 { continue }
    soonest = soonest_from(layers, earliest, latest, lower, start)
    proof ends_are_between(layers, soonest, latest, lower, upper)
    for end in soonest[upper]..=latest[upper] {
      if layers[upper][end] > 0 { possible[end - start] = true }
    }
  }

  possible
}

// The earliest history that gives the lower layer this year.
fn soonest_from(
  layers: [Weights],
  earliest: [Int],
  latest: [Int],
  lower: Size,
  start: Int,
) -> List<Int> {
  proved require are_bounds(layers, earliest, latest) and lower < layers.size
  proved require earliest[lower] <= start <= latest[lower] and allows(layers[lower], start)
  claim never panics
  claim result[lower] == start and is_soonest(layers, result, lower)

  var years: List<Int> = earliest
  years[lower] = start
  for layer in lower + 1..layers.size {
    invariant every done in 0..layer {
      allows(layers[done], years[done]) and years[done] <= latest[done]
    }

    invariant every done in 0..layer {
      every under in 0..done { years[under] <= years[done] }
    }

    years[layer] = order.first_allowed_from(layers[layer], years[layer - 1]) else never
  }

  years
}

// The total weight of the histories that give each length.
fn total_weights(layers: [List<F64>], lower: Size, upper: Size) -> List<F64> {
  proved require lower < upper < layers.size and layers[0].size > 0
  proved require every weights in layers { weights.size == layers[0].size }
  claim never panics
  claim result.size == layers[0].size

  size = layers[0].size
  below = ways_from(0, layers[..lower + 1], size)

  // The layers above are layers below, if the stack is upside down and time runs backward.
  upside_down = layers[upper + 1..].reversed().map(weights => weights.reversed())
  var above = ways_from(0, upside_down, size)
  for year in 1..size { above[year] += above[year - 1] }
  above.reverse()

  var totals = List.filled(size, 0.0)
  for start, weight in below {
    if weight == 0.0 { continue }
    for length, ways in ways_from(start, layers[lower + 1..upper + 1], size) {
      totals[length] += weight * ways * above[start + length]
    }
  }

  totals
}

// The total weight of the ways to date these layers in order, with none before `start`, by how many
// years after it the top one is.
fn ways_from(start: Size, layers: [List<F64>], size: Size) -> List<F64> {
  proved require start < size and every weights in layers { weights.size == size }
  claim never panics
  claim result.size == size - start

  var ways = List.filled(size - start, 0.0)
  ways[0] = 1.0
  for weights in layers {
    var so_far = 0.0
    for length in 0..ways.size {
      so_far += ways[length]
      ways[length] = so_far * weights[start + length]
    }
  }

  ways
}
