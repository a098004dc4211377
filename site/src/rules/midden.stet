// What the researchers found. The site and all of its numbers are invented.
import ./calibration { Estimate, Measurement }
import ./curve
import ./order
import ./periods { Weights, covers, is_likely }
import ./sequence
import ./strain
import ./weighing { max_layers }

part proofs/midden

// How much older the lagoon's water makes a shell look.
pub const sea_offset = Measurement { age: 400, error: 20 }

// The lab's standard error, which is the same for every sample.
const lab_error = 20

// Radiocarbon can't measure anything older than this.
pub type LabAge = Int where 0 <= it <= 50_000

pub table Sample | title: Str      | is_from_sea: Bool | lab_age: LabAge {
  stray          | "Stray shell"   | true              | 910
  coconut        | "Burnt coconut" | false             | 600
  pearl          | "Pearl shell"   | true              | 1100
  candlenut      | "Candlenut"     | false             | 630
  clam           | "Giant clam"    | true              | 960
  charcoal       | "Oven charcoal" | false             | 720
}

pub const candlenut = Measurement { age: Sample.candlenut.lab_age, error: lab_error }

// This shell is from the same meal as the candlenut.
pub const meal_shell = Measurement { age: 1030, error: lab_error }

// A sample with its result from the lab, which the reader may have changed.
pub data Find { key sample: Sample, lab_age: LabAge }

// A conflict holds one clashing group, from the top down, and has no room for an estimate.
pub type Dating = dated(List<Estimate>) | conflict(List<Sample>)

pub fn Sample.as_found(self) -> Find { Find { sample: self, lab_age: @lab_age } }

// The undisturbed layers. Here, as on the page, the top one comes first.
pub fn trench() -> List<Find> {
  Sample.all.filter(sample => sample != :stray).map(sample => sample.as_found())
}

pub fn Find.corrected(self) -> Measurement {
  claim never panics
  claim result.age == @lab_age - (if @sample.is_from_sea { sea_offset.age } else { 0 })

  measured = Measurement { age: @lab_age, error: lab_error }
  if @sample.is_from_sea { measured.less(sea_offset) } else { measured }
}

pub fn Find.alone(self) -> Estimate { calibration.calibrate(@corrected()) }

// Whether a find's own measurement allows this year.
pub spec fn is_possible(find: Find, year: Int) -> Bool {
  spec weights = calibration.weigh_years(find.corrected(), :wiggly)
  0 <= year < weights.size and weights[year] > 0
}

// No year in this list, which runs from the top down, is later than one above it.
pub spec fn go_back_in_time(years: [Int]) -> Bool {
  every deeper in 0..years.size {
    every higher in 0..deeper { years[deeper] <= years[higher] }
  }
}

// Each find could be of its year, and no deeper one would be younger.
pub spec fn are_dates_of(finds: [Find], years: [Int]) -> Bool {
  years.size == finds.size
    and (every depth, find in finds { is_possible(find, years[depth]) })
    and go_back_in_time(years)
}

pub spec fn can_be_ordered(finds: [Find]) -> Bool {
  any years: List<Int> { are_dates_of(finds, years) }
}

// Whether some dates that keep the order give the find at this depth this year.
pub spec fn can_be(finds: [Find], depth: Int, year: Int) -> Bool {
  any years: List<Int> { are_dates_of(finds, years) and years[depth] == year }
}

pub spec fn are_likely_dates(estimates: [Estimate], years: [Int]) -> Bool {
  years.size == estimates.size
    and (every depth, estimate in estimates { is_likely(estimate.weights, years[depth]) })
    and go_back_in_time(years)
}

// The same, for dates that are likely at every depth.
pub spec fn is_likely_in_order(estimates: [Estimate], depth: Int, year: Int) -> Bool {
  any years: List<Int> { are_likely_dates(estimates, years) and years[depth] == year }
}

// Like `are_dates_of`, but only the finds of the chosen samples count.
pub spec fn are_dates_among(finds: [Find], chosen: [Sample], years: [Int]) -> Bool {
  years.size == finds.size and every deeper, find in finds {
    if chosen.has(find.sample) {
      is_possible(find, years[deeper]) and every higher in 0..deeper {
        if chosen.has(finds[higher].sample) { years[deeper] <= years[higher] }
      }
    }
  }
}

pub spec fn can_be_ordered_among(finds: [Find], chosen: [Sample]) -> Bool {
  any years: List<Int> { are_dates_among(finds, chosen, years) }
}

// No sample is listed twice.
pub spec fn are_distinct(finds: [Find]) -> Bool {
  every deeper in 0..finds.size {
    every higher in 0..deeper { finds[deeper].sample != finds[higher].sample }
  }
}

pub fn deepest_first(finds: [Find]) -> List<Weights> {
  require finds.size <= max_layers

  claim never panics
  claim are_layers_of(result, finds)
  claim every weights in result { weights.size == curve.last_year + 1 }

  finds.reversed().map(find => calibration.weigh_years(find.corrected(), :wiggly))
}

// Whether these finds would get dates, which is much quicker to tell than what their dates are.
pub fn fits(finds: [Find]) -> Bool {
  require finds.size <= max_layers

  claim never panics
  claim result == can_be_ordered(finds)

  layers = deepest_first(finds)
  proof dates_turn_over(finds, layers)
  strain.fits(layers)
}

// The same for just the chosen samples. It's given `deepest_first(finds)`, so that many choices can
// be tried without weighing the years again.
pub fn fit_among(finds: [Find], layers: [Weights], chosen: [Sample]) -> Bool {
  proved require are_layers_of(layers, finds), finds.size <= max_layers
  claim never panics
  claim result == can_be_ordered_among(finds, chosen)

  var positions = List<Int>()
  for layer in 0..finds.size {
    invariant strain.are_positions(positions, layer)

    if chosen.has(finds[finds.size - 1 - layer].sample) { positions.push(layer) }
  }

  proof same_choice_turns_over(finds, layers, positions, chosen)
  strain.fit_alone(layers, positions)
}

// Dates finds that are listed from the top down, and gives their estimates in the same order.
pub fn date(finds: [Find]) -> Dating {
  require finds.size <= max_layers

  claim never panics
  claim (result is :dated(_)) == can_be_ordered(finds)
  claim if result is :dated(estimates) {
    estimates.size == finds.size and every deeper in 0..estimates.size {
      every higher in 0..deeper {
        sequence.is_no_younger(estimates[deeper].periods, estimates[higher].periods)
      }
    }
  }

  claim if result is :dated(estimates) {
    every estimate in estimates { estimate.weights.size == curve.last_year + 1 }
  }

  claim if result is :dated(estimates) {
    every estimate in estimates { estimate.weights.sum() > 0 }
  }

  // No period spans an unlikely year, or one that the find's measurement or its depth rules out.
  claim if result is :dated(estimates) {
    every depth, estimate in estimates {
      estimate.periods.size > 0 and periods.are_separate(estimate.periods) and every year: Int {
        if covers(estimate.periods, year) {
          is_likely(estimate.weights, year) and can_be(finds, depth, year)
        }
      }
    }
  }

  // No likely year is dropped unless the likely years of the other finds leave no room for it.
  claim if result is :dated(estimates) {
    every depth, estimate in estimates {
      every year: Int {
        covers(estimate.periods, year) == is_likely_in_order(estimates, depth, year)
      }
    }
  }

  // The samples that a conflict names can't be put in order, even if the rest are ignored.
  claim if result is :conflict(clash) {
    not clash.is_empty() and not can_be_ordered_among(finds, clash) and every sample in clash {
      any find in finds { find.sample == sample }
    }
  }

  // No sample is named without cause: if it were set aside, the others that are named would fit.
  claim if result is :conflict(clash) and are_distinct(finds) {
    every blamed in clash {
      can_be_ordered_among(finds, clash.filter(sample => sample != blamed))
    }
  }

  layers = deepest_first(finds)
  proof dates_turn_over(finds, layers)
  if sequence.combine(layers) is some(estimates) {
    proof likely_dates_turn_over(estimates, estimates.reversed())
    return :dated(estimates.reversed())
  }

  clash = strain.clashing_layers(layers)
  samples = clash.reversed().map(layer => finds[finds.size - 1 - layer].sample)
  proof clash_turns_over(finds, layers, clash, samples)
  :conflict(samples)
}

pub fn trench_in_order() -> List<Estimate> {
  claim date(trench()) == :dated(result)

  :dated(estimates) = date(trench()) else panic("the undisturbed trench has a conflict")
  estimates
}
