// Dates a stack, which is the finds in use in a trench. Here, as on the page, the top one comes
// first. The work is done in sequence.stet, on bare layers of weights from the deepest up.
import ./calibration { Estimate }
import ./curve
import ./midden { Find, Sample }
import ./order
import ./periods { Weights, covers, is_likely }
import ./sequence
import ./weighing { max_layers }

part proofs/stack

pub fn in_use(finds: [Find], set_aside: [Sample]) -> List<Find> {
  finds.filter(find => not set_aside.has(find.sample))
}

// Whether a find's own measurement allows this year.
pub spec fn is_possible(find: Find, year: Int) -> Bool {
  spec weights = calibration.weigh_years(find.corrected(), :wiggly)
  0 <= year < weights.size and weights[year] > 0
}

// No year in this list, which runs from the top down, is later than one above it.
pub spec fn go_back_in_time(years: [Int]) -> Bool {
  every deeper in 0..years.size {
    every higher in 0..deeper { years[deeper] <= years[higher] }
  }
}

// Each find could be of its year, and no deeper one would be younger.
pub spec fn are_dates_of(finds: [Find], years: [Int]) -> Bool {
  years.size == finds.size
    and (every depth, find in finds { is_possible(find, years[depth]) })
    and go_back_in_time(years)
}

pub spec fn can_be_ordered(finds: [Find]) -> Bool {
  any years: List<Int> { are_dates_of(finds, years) }
}

// Whether some dates that keep the order give the find at this depth this year.
pub spec fn can_be(finds: [Find], depth: Int, year: Int) -> Bool {
  any years: List<Int> { are_dates_of(finds, years) and years[depth] == year }
}

pub spec fn are_likely_dates(estimates: [Estimate], years: [Int]) -> Bool {
  years.size == estimates.size
    and (every depth, estimate in estimates { is_likely(estimate.weights, years[depth]) })
    and go_back_in_time(years)
}

// The same, for dates that are likely at every depth.
pub spec fn is_likely_in_order(estimates: [Estimate], depth: Int, year: Int) -> Bool {
  any years: List<Int> { are_likely_dates(estimates, years) and years[depth] == year }
}

pub fn deepest_first(finds: [Find]) -> List<Weights> {
  require finds.size <= max_layers

  claim never panics
  claim are_layers_of(result, finds)
  claim every weights in result { weights.size == curve.last_year + 1 }

  finds.reversed().map(find => calibration.weigh_years(find.corrected(), :wiggly))
}

// Whether these finds would get dates, which is much quicker to tell than what their dates are.
pub fn fits(finds: [Find]) -> Bool {
  require finds.size <= max_layers

  claim never panics
  claim result == can_be_ordered(finds)

  layers = deepest_first(finds)
  proof dates_turn_over(finds, layers)
  order.earliest_history(layers) is not none
}

// The finds' estimates, in their own order, or none if there's a conflict. clashes.stet says why.
pub fn date(finds: [Find]) -> List<Estimate>? {
  require finds.size <= max_layers

  claim never panics
  claim (result is not none) == can_be_ordered(finds)
  claim if result is some(estimates) {
    estimates.size == finds.size and every deeper in 0..estimates.size {
      every higher in 0..deeper {
        sequence.is_no_younger(estimates[deeper].periods, estimates[higher].periods)
      }
    }
  }

  claim if result is some(estimates) {
    every estimate in estimates { estimate.weights.size == curve.last_year + 1 }
  }

  claim if result is some(estimates) {
    every estimate in estimates { estimate.weights.sum() > 0 }
  }

  // No period spans an unlikely year, or one that the find's measurement or its depth rules out.
  claim if result is some(estimates) {
    every depth, estimate in estimates {
      estimate.periods.size > 0 and periods.are_separate(estimate.periods) and every year: Int {
        if covers(estimate.periods, year) {
          is_likely(estimate.weights, year) and can_be(finds, depth, year)
        }
      }
    }
  }

  // No likely year is dropped unless the likely years of the other finds leave no room for it.
  claim if result is some(estimates) {
    every depth, estimate in estimates {
      every year: Int {
        covers(estimate.periods, year) == is_likely_in_order(estimates, depth, year)
      }
    }
  }

  layers = deepest_first(finds)
  proof dates_turn_over(finds, layers)
  estimates = try sequence.combine(layers)
  proof likely_dates_turn_over(estimates, estimates.reversed())
  estimates.reversed()
}

pub fn trench_in_order() -> List<Estimate> {
  claim date(midden.trench()) == some(result)

  date(midden.trench()) else panic("the undisturbed trench has a conflict")
}
