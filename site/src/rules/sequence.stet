// Dates a stack of samples together. In every list of layers, the deepest comes first, and each has
// a weight for the same number of years.
import ./calibration { Estimate }
import ./order
import ./periods { Period, Weight, Weights, covers, is_likely, max_weight }

// Each layer's likely years leave out at most one history in twenty. So with fewer than twenty
// layers, some history is likely in all of them at once.
const max_layers = 19

// The estimates that take the order into account, or none if no dates satisfy it.
pub fn combine(layers: [Weights]) -> List<Estimate>? {
  require layers.size <= max_layers

  claim (result is not none) == order.has_history(layers)
  claim if result is some(estimates) { estimates.size == layers.size }
  claim if result is some(estimates) { are_in_order(estimates) }
  claim if result is some(estimates) {
    every layer, estimate in estimates {
      periods.are_separate(estimate.periods) and every year: Int {
        if covers(estimate.periods, year) {
          is_likely(estimate.weights, year) and order.can_be(layers, layer, year)
        }
      }
    }
  }

  // No likely year is dropped unless the likely years of the other layers leave no room for it.
  claim if result is some(estimates) {
    every layer, estimate in estimates {
      every year: Int {
        covers(estimate.periods, year) == is_likely_in_order(estimates, layer, year)
      }
    }
  }

  weights = weigh_in_order(try order.trim(layers))

  // Each layer's likely years are picked on their own, so a deeper layer's could reach past those
  // of a layer above it. Trimming once more takes such years off.
  likely = weights.map(layer => periods.keep_likely(layer))
  reported = order.trim(likely) else panic("no history is likely in every layer")
  found = periods_in_order(reported)
  estimates = List.filled_by(layers.size, layer => Estimate {
    weights: weights[layer],
    periods: found[layer],
  })

  prove every years: List<Int> {
    order.is_history(likely, years) == is_likely_history(estimates, years)
  }

  estimates
}

fn periods_in_order(layers: [Weights]) -> List<List<Period>> {
  proved require order.ends_are_in_order(layers)
  proved require every weights in layers {
    any year: Int { periods.allows(weights, year) }
  }

  claim result.size == layers.size
  claim every layer, found in result { are_periods_of(found, layers[layer]) and found.size > 0 }
  claim every upper in 0..result.size {
    every lower in 0..upper { is_no_younger(result[lower], result[upper]) }
  } by {
    ends_carry_over(layers[lower], layers[upper], result[lower], result[upper])
  }

  layers.map(weights => periods.periods_of(weights))
}

spec fn are_periods_of(found: [Period], weights: [Weight]) -> Bool {
  periods.are_separate(found)
    and every year: Int { covers(found, year) == periods.allows(weights, year) }
}

proof fn ends_carry_over(lower: [Weight], upper: [Weight], deep: [Period], high: [Period]) {
  require are_periods_of(deep, lower), are_periods_of(high, upper), deep.size > 0, high.size > 0
  require order.starts_no_later(lower, upper), order.ends_no_later(lower, upper)
  claim is_no_younger(deep, high)

  prove covers(high, high[0].first) and covers(deep, deep[deep.size - 1].last)
}

// These years keep the order, and each is likely for its own layer.
pub spec fn is_likely_history(estimates: [Estimate], years: [Int]) -> Bool {
  years.size == estimates.size
    and (every layer, estimate in estimates { is_likely(estimate.weights, years[layer]) })
    and order.is_in_order(years)
}

pub spec fn is_likely_in_order(estimates: [Estimate], layer: Int, year: Int) -> Bool {
  any years: List<Int> { is_likely_history(estimates, years) and years[layer] == year }
}

// Every layer has a period, and a deeper layer's neither start nor end later than a higher one's.
spec fn are_in_order(estimates: [Estimate]) -> Bool {
  (every estimate in estimates { not estimate.periods.is_empty() })
    and every upper in 0..estimates.size {
      every lower in 0..upper {
        is_no_younger(estimates[lower].periods, estimates[upper].periods)
      }
    }
}

pub spec fn is_no_younger(lower: [Period], upper: [Period]) -> Bool {
  lower.size > 0
    and upper.size > 0
    and lower[0].first <= upper[0].first
    and lower[lower.size - 1].last <= upper[upper.size - 1].last
}

// A history's weight is the product of its years' weights, and a layer's year gets the total weight
// of the histories that use it. That's the year's own weight, times the ways for the layers below
// to be no later, times the ways for those above to be no earlier.
fn weigh_in_order(layers: [Weights]) -> List<Weights> {
  claim result.size == layers.size
  claim every layer, weights in result {
    every year: Int {
      if periods.allows(weights, year) { periods.allows(layers[layer], year) }
    }
  }

  below = ways_below(layers)

  // The layers above are the layers below, if the stack is upside down and time runs backward.
  upside_down = layers.reversed().map(weights => weights.reversed())
  above = ways_below(upside_down).reversed().map(ways => ways.reversed())

  List.filled_by(layers.size, layer => reweigh(layers[layer], below[layer], above[layer]))
}

// For each layer and year, the total weight of the ways to date the layers below it in order, with
// none of them later than that year.
fn ways_below(layers: [Weights]) -> List<List<F64>> {
  var all = List<List<F64>>()
  var ways = List.filled(layers.first()?.size else 0, 1.0)
  for weights in layers {
    all.push(ways)
    var total = 0.0
    for year, weight in weights {
      total += ways[year] * F64(weight) / F64(max_weight)
      ways[year] = total
    }
  }

  all
}

// Scales the products so that the likeliest year has the greatest weight.
fn reweigh(own: [Weight], below: [F64], above: [F64]) -> Weights {
  claim every year: Int {
    if periods.allows(result, year) { periods.allows(own, year) }
  }

  products = List.filled_by(own.size, year => F64(own[year]) * below[year] * above[year])
  peak = products.max() else 1.0
  List.filled_by(own.size, year => {
    if own[year] == 0 { return 0 }
    (products[year] / peak * F64(max_weight)).round().to_int_clamped(0, max_weight)
  })
}
