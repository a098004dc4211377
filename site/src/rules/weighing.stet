// Weighs the years of a stack, given its order. In every list of layers, the deepest comes first.
//
// A history's weight is the product of its years' weights, and a layer's year gets the total weight
// of the histories that use it. Floats say how each layer's chance is spread, but it's dealt out in
// whole shares, so what's claimed here holds however they round.
import ./order
import ./periods { Weight, Weights, allows, max_weight, max_years }

part proofs/weighing

// Each layer's likely years leave out one history in twenty, and a little more for the rounding of
// each year's weight. Within these limits, that can't add up to all of the histories.
pub const max_layers = 19

// A layer's chance is split into this many shares, which is few enough for a float to hold exactly.
pub const whole = 1_000_000_000_000_000

pub type Share = Int where 0 <= it <= whole
pub type Shares = List<Share>

pub fn is_within_limits(layers: [Weights]) -> Bool {
  layers.size <= max_layers
    and layers.all(weights => weights.size == layers[0].size and weights.size <= max_years)
}

// The layers have to be trimmed already.
pub fn weigh_in_order(layers: [Weights]) -> List<Weights> {
  proved require is_within_limits(layers) and order.ends_are_in_order(layers)
  proved require every weights in layers {
    any year: Int { allows(weights, year) }
  }

  claim never panics
  claim result.size == layers.size
  claim every layer, weights in result {
    weights.size == layers[layer].size and every year: Int {
      if allows(weights, year) { allows(layers[layer], year) }
    }
  }

  // Some dates that keep the order are likely in every layer at once.
  claim any years: List<Int> { is_likely_in_all(result, years) }

  shares = share_out(layers)
  weights = shares.map(layer => scaled(layer))
  proof some_history_is_likely(shares, weights)
  weights
}

pub spec fn is_likely_in_all(layers: [Weights], years: [Int]) -> Bool {
  years.size == layers.size
    and (every layer, weights in layers { periods.is_likely(weights, years[layer]) })
    and order.is_in_order(years)
}

// For each layer and year, the chance that the layer is of that year, if it's no later and the
// layers above it are ignored.
fn chances_if_no_later(layers: [Weights]) -> List<List<F64>> {
  proved require is_within_limits(layers)
  claim never panics
  claim result.size == layers.size
  claim every chances in result { chances.size == layers[0].size }

  var all = List<List<F64>>()

  // The total weight of the ways to date the layers so far, with none of them later than each year.
  var ways = List.filled(layers.first()?.size else 0, 1.0)
  for weights in layers {
    var chances = List.filled(weights.size, 0.0), total = 0.0
    for year, weight in weights {
      if weight > 0 {
        here = ways[year] * F64(weight) / F64(max_weight)
        total += here
        chances[year] = here / total
      }

      ways[year] = total
    }

    all.push(chances)
  }

  all
}

// Starts with all of the shares in the last year, and hands them down from layer to layer.
pub fn share_out(layers: [Weights]) -> List<Shares> {
  proved require is_within_limits(layers) and order.ends_are_in_order(layers)
  proved require every weights in layers {
    any year: Int { allows(weights, year) }
  }

  claim never panics
  claim result.size == layers.size
  claim every layer, shares in result { are_shares_of(shares, layers[layer]) }
  claim every layer in 1..result.size { are_no_later(result[layer - 1], result[layer]) }

  top = layers.last() else return []
  chances = chances_if_no_later(layers)
  surface: Shares = List.filled(top.size - 1, Share(0)) + [Share(whole)]
  var all = List.filled(layers.size, Shares())
  for layer in reverse 0..layers.size {
    invariant every done in layer..layers.size { are_shares_of(all[done], layers[done]) }
    invariant every done in layer + 1..layers.size { are_no_later(all[done - 1], all[done]) }

    above = all.get(layer + 1) else surface
    prove every year, share in above {
      share == 0 or any earlier: Int { earlier <= year and allows(layers[layer], earlier) }
    }

    all[layer] = hand_down(above, layers[layer], chances[layer])
  }

  all
}

spec fn are_shares_of(shares: [Share], weights: [Weight]) -> Bool {
  shares.size == weights.size
    and shares.sum() == whole
    and every year, share in shares { share == 0 or weights[year] > 0 }
}

// From any year on, the lower layer has no more shares than the upper one.
pub spec fn are_no_later(lower: [Share], upper: [Share]) -> Bool {
  lower.size == upper.size
    and every year in 0..lower.size + 1 { lower[year..].sum() <= upper[year..].sum() }
}

// Moves each share of the layer above to the same year or an earlier one. Going back in time, each
// year takes its part of the shares that are still loose, and the layer's first year takes the
// rest.
fn hand_down(above: [Share], own: [Weight], chances: [F64]) -> Shares {
  proved require above.size == own.size == chances.size and above.sum() == whole
  proved require every year, share in above {
    share == 0 or any earlier: Int { earlier <= year and allows(own, earlier) }
  }

  claim never panics
  claim are_shares_of(result, own) and are_no_later(result, above)

  first = own.find_where(weight => weight > 0) else never
  var shares = List.filled(own.size, Share(0)), loose: Share = 0
  for year in reverse first..own.size {
    invariant shares.size == own.size
    invariant shares[year..].sum() + loose == above[year..].sum()
    invariant every later in year..own.size + 1 { shares[later..].sum() <= above[later..].sum() }
    invariant every at, share in shares { share == 0 or (at >= year and own[at] > 0) }
    invariant year > first or loose == 0

    loose += above[year]
    if own[year] == 0 { continue }
    part = (F64(loose) * chances[year]).round().to_int_clamped(0, loose)
    shares[year] = if year == first { loose } else { part }
    loose -= shares[year]
  }

  shares
}

// Scales the shares so that the likeliest year has the greatest weight.
fn scaled(shares: [Share]) -> Weights {
  claim never panics
  claim are_scaled(result, shares, shares.max() else 0)

  peak = shares.max() else 0
  shares.map(share => {
    if share == 0 { return 0 }
    Weight((i128(share) * max_weight + peak / 2) / peak)
  })
}

// Each weight is within one of its exact value.
spec fn are_scaled(weights: [Weight], shares: [Share], peak: Int) -> Bool {
  weights.size == shares.size and every year, share in shares {
    (weights[year] * peak - share * max_weight).abs() <= peak and (share > 0 or weights[year] == 0)
  }
}
