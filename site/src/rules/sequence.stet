// Dates layers together, given just their weights. In every list of layers, the deepest comes
// first, and each has a weight for the same number of years.
import ./calibration { Estimate }
import ./order
import ./periods { Period, Weight, Weights, covers, is_likely }
import ./weighing

// The estimates that take the order into account, or none if no dates satisfy it.
pub fn combine(layers: [Weights]) -> List<Estimate>? {
  require weighing.is_within_limits(layers)

  claim never panics
  claim (result is not none) == order.has_history(layers)
  claim if result is some(estimates) { estimates.size == layers.size }
  claim if result is some(estimates) {
    every layer, estimate in estimates { estimate.weights.size == layers[layer].size }
  }

  claim if result is some(estimates) { are_in_order(estimates) }
  claim if result is some(estimates) {
    every layer, estimate in estimates {
      periods.are_separate(estimate.periods) and every year: Int {
        if covers(estimate.periods, year) {
          is_likely(estimate.weights, year) and order.can_be(layers, layer, year)
        }
      }
    }
  }

  // No likely year is dropped unless the likely years of the other layers leave no room for it.
  claim if result is some(estimates) {
    every layer, estimate in estimates {
      every year: Int {
        covers(estimate.periods, year) == is_likely_in_order(estimates, layer, year)
      }
    }
  }

  weights = weighing.weigh_in_order(try order.trim(layers))

  // Each layer's likely years are picked on their own, so a deeper layer's could reach past those
  // of a layer above it. Trimming once more takes such years off.
  likely = keep_likely_in_each(weights)
  reported = order.trim(likely) else never
  found = periods_in_order(reported)
  estimates = List.filled_by(layers.size, layer => Estimate {
    weights: weights[layer],
    periods: found[layer],
  })

  prove every years: List<Int> {
    order.is_history(likely, years) == is_likely_history(estimates, years)
  }

  estimates
}

fn keep_likely_in_each(layers: [Weights]) -> List<Weights> {
  proved require weighing.is_within_limits(layers)
  claim never panics
  claim result.size == layers.size and weighing.is_within_limits(result)
  claim every years: List<Int> {
    order.is_history(result, years) == weighing.is_likely_in_all(layers, years)
  }

  layers.map(weights => periods.keep_likely(weights))
}

fn periods_in_order(layers: [Weights]) -> List<List<Period>> {
  proved require order.ends_are_in_order(layers)
  proved require every weights in layers {
    any year: Int { periods.allows(weights, year) }
  }

  claim result.size == layers.size
  claim every layer, found in result { are_periods_of(found, layers[layer]) and found.size > 0 }
  claim every upper in 0..result.size {
    every lower in 0..upper { is_no_younger(result[lower], result[upper]) }
  } by {
    ends_carry_over(layers[lower], layers[upper], result[lower], result[upper])
  }

  layers.map(weights => periods.periods_of(weights))
}

spec fn are_periods_of(found: [Period], weights: [Weight]) -> Bool {
  periods.are_separate(found)
    and every year: Int { covers(found, year) == periods.allows(weights, year) }
}

proof fn ends_carry_over(lower: [Weight], upper: [Weight], deep: [Period], high: [Period]) {
  require are_periods_of(deep, lower), are_periods_of(high, upper), deep.size > 0, high.size > 0
  require order.starts_no_later(lower, upper), order.ends_no_later(lower, upper)
  claim is_no_younger(deep, high)

  prove covers(high, high[0].first) and covers(deep, deep[deep.size - 1].last)
}

// These years keep the order, and each is likely for its own layer.
pub spec fn is_likely_history(estimates: [Estimate], years: [Int]) -> Bool {
  years.size == estimates.size
    and (every layer, estimate in estimates { is_likely(estimate.weights, years[layer]) })
    and order.is_in_order(years)
}

pub spec fn is_likely_in_order(estimates: [Estimate], layer: Int, year: Int) -> Bool {
  any years: List<Int> { is_likely_history(estimates, years) and years[layer] == year }
}

// Every layer has a period, and a deeper layer's neither start nor end later than a higher one's.
spec fn are_in_order(estimates: [Estimate]) -> Bool {
  (every estimate in estimates { not estimate.periods.is_empty() })
    and every upper in 0..estimates.size {
      every lower in 0..upper {
        is_no_younger(estimates[lower].periods, estimates[upper].periods)
      }
    }
}

pub spec fn is_no_younger(lower: [Period], upper: [Period]) -> Bool {
  lower.size > 0
    and upper.size > 0
    and lower[0].first <= upper[0].first
    and lower[lower.size - 1].last <= upper[upper.size - 1].last
}
