// Dates a stack, which is the finds in use in a trench. Here, as on the page, the top one comes
// first. The work is done in sequence.stet, on bare layers of weights from the deepest up.
import ./calibration { Estimate }
import ./curve
import ./midden { Find, Sample }
import ./order
import ./periods { Weights, covers, is_likely }
import ./sequence
import ./strain
import ./weighing { max_layers }

part proofs/stack

// A conflict holds one clashing group, from the top down, and has no room for an estimate.
pub type Dating = dated(List<Estimate>) | conflict(List<Sample>)

pub fn in_use(finds: [Find], set_aside: [Sample]) -> List<Find> {
  finds.filter(find => not set_aside.has(find.sample))
}

// Whether a find's own measurement allows this year.
pub spec fn is_possible(find: Find, year: Int) -> Bool {
  spec weights = calibration.weigh_years(find.corrected(), :wiggly)
  0 <= year < weights.size and weights[year] > 0
}

// No year in this list, which runs from the top down, is later than one above it.
pub spec fn go_back_in_time(years: [Int]) -> Bool {
  every deeper in 0..years.size {
    every higher in 0..deeper { years[deeper] <= years[higher] }
  }
}

// Each find could be of its year, and no deeper one would be younger.
pub spec fn are_dates_of(finds: [Find], years: [Int]) -> Bool {
  years.size == finds.size
    and (every depth, find in finds { is_possible(find, years[depth]) })
    and go_back_in_time(years)
}

pub spec fn can_be_ordered(finds: [Find]) -> Bool {
  any years: List<Int> { are_dates_of(finds, years) }
}

// Whether some dates that keep the order give the find at this depth this year.
pub spec fn can_be(finds: [Find], depth: Int, year: Int) -> Bool {
  any years: List<Int> { are_dates_of(finds, years) and years[depth] == year }
}

pub spec fn are_likely_dates(estimates: [Estimate], years: [Int]) -> Bool {
  years.size == estimates.size
    and (every depth, estimate in estimates { is_likely(estimate.weights, years[depth]) })
    and go_back_in_time(years)
}

// The same, for dates that are likely at every depth.
pub spec fn is_likely_in_order(estimates: [Estimate], depth: Int, year: Int) -> Bool {
  any years: List<Int> { are_likely_dates(estimates, years) and years[depth] == year }
}

// Like `are_dates_of`, but only the finds of the chosen samples count.
pub spec fn are_dates_among(finds: [Find], chosen: [Sample], years: [Int]) -> Bool {
  years.size == finds.size and every deeper, find in finds {
    if chosen.has(find.sample) {
      is_possible(find, years[deeper]) and every higher in 0..deeper {
        if chosen.has(finds[higher].sample) { years[deeper] <= years[higher] }
      }
    }
  }
}

pub spec fn can_be_ordered_among(finds: [Find], chosen: [Sample]) -> Bool {
  any years: List<Int> { are_dates_among(finds, chosen, years) }
}

// No sample is listed twice.
pub spec fn are_distinct(finds: [Find]) -> Bool {
  every deeper in 0..finds.size {
    every higher in 0..deeper { finds[deeper].sample != finds[higher].sample }
  }
}

pub fn deepest_first(finds: [Find]) -> List<Weights> {
  require finds.size <= max_layers

  claim never panics
  claim are_layers_of(result, finds)
  claim every weights in result { weights.size == curve.last_year + 1 }

  finds.reversed().map(find => calibration.weigh_years(find.corrected(), :wiggly))
}

// Whether these finds would get dates, which is much quicker to tell than what their dates are.
pub fn fits(finds: [Find]) -> Bool {
  require finds.size <= max_layers

  claim never panics
  claim result == can_be_ordered(finds)

  layers = deepest_first(finds)
  proof dates_turn_over(finds, layers)
  strain.fits(layers)
}

// The same for just the chosen samples. It's given `deepest_first(finds)`, so that many choices can
// be tried without weighing the years again.
pub fn fit_among(finds: [Find], layers: [Weights], chosen: [Sample]) -> Bool {
  proved require are_layers_of(layers, finds), finds.size <= max_layers
  claim never panics
  claim result == can_be_ordered_among(finds, chosen)

  var positions = List<Int>()
  for layer in 0..finds.size {
    invariant strain.are_positions(positions, layer)

    if chosen.has(finds[finds.size - 1 - layer].sample) { positions.push(layer) }
  }

  proof same_choice_turns_over(finds, layers, positions, chosen)
  strain.fit_alone(layers, positions)
}

// Dates finds that are listed from the top down, and gives their estimates in the same order.
pub fn date(finds: [Find]) -> Dating {
  require finds.size <= max_layers

  claim never panics
  claim (result is :dated(_)) == can_be_ordered(finds)
  claim if result is :dated(estimates) {
    estimates.size == finds.size and every deeper in 0..estimates.size {
      every higher in 0..deeper {
        sequence.is_no_younger(estimates[deeper].periods, estimates[higher].periods)
      }
    }
  }

  claim if result is :dated(estimates) {
    every estimate in estimates { estimate.weights.size == curve.last_year + 1 }
  }

  claim if result is :dated(estimates) {
    every estimate in estimates { estimate.weights.sum() > 0 }
  }

  // No period spans an unlikely year, or one that the find's measurement or its depth rules out.
  claim if result is :dated(estimates) {
    every depth, estimate in estimates {
      estimate.periods.size > 0 and periods.are_separate(estimate.periods) and every year: Int {
        if covers(estimate.periods, year) {
          is_likely(estimate.weights, year) and can_be(finds, depth, year)
        }
      }
    }
  }

  // No likely year is dropped unless the likely years of the other finds leave no room for it.
  claim if result is :dated(estimates) {
    every depth, estimate in estimates {
      every year: Int {
        covers(estimate.periods, year) == is_likely_in_order(estimates, depth, year)
      }
    }
  }

  // The samples that a conflict names can't be put in order, even if the rest are ignored.
  claim if result is :conflict(clash) {
    not clash.is_empty() and not can_be_ordered_among(finds, clash) and every sample in clash {
      any find in finds { find.sample == sample }
    }
  }

  // No sample is named without cause: if it were set aside, the others that are named would fit.
  claim if result is :conflict(clash) and are_distinct(finds) {
    every blamed in clash {
      can_be_ordered_among(finds, clash.filter(sample => sample != blamed))
    }
  }

  layers = deepest_first(finds)
  proof dates_turn_over(finds, layers)
  if sequence.combine(layers) is some(estimates) {
    proof likely_dates_turn_over(estimates, estimates.reversed())
    return :dated(estimates.reversed())
  }

  clash = strain.clashing_layers(layers)
  samples = clash.reversed().map(layer => finds[finds.size - 1 - layer].sample)
  proof clash_turns_over(finds, layers, clash, samples)
  :conflict(samples)
}

pub fn trench_in_order() -> List<Estimate> {
  claim date(midden.trench()) == :dated(result)

  :dated(estimates) = date(midden.trench()) else panic("the undisturbed trench has a conflict")
  estimates
}
