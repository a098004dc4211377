// Turns the weight of each year into the periods that the page reports. Here a "year" is either a
// calendar year or a length in years, since both are reported by the same rules.

pub const max_weight = 1_000_000_000

// How likely a year is, compared with the others in its list. Zero rules the year out.
pub type Weight = Int where 0 <= it <= max_weight

// The weight of each year. A year's position in the list is its number, so AD 1300 is at 1300, and
// a length of 40 years is at 40.
pub type Weights = List<Weight>

// A run of whole years, which includes both of its ends.
pub data Period { first: Int, last: Int } where first <= last

// No list of weights has to be longer than this, so their sums can't overflow.
pub const max_years = 1_000_000

// The likely years hold at least this much of all the weight.
pub const likely_percent = 95

pub fn Period.length(self) -> Int { @last - @first + 1 }

pub fn allows(weights: [Weight], year: Int) -> Bool {
  0 <= year < weights.size and weights[year] > 0
}

pub spec fn covers(periods: [Period], year: Int) -> Bool {
  any period in periods { period.first <= year <= period.last }
}

// The periods run from earliest to latest, with at least a year between any two.
pub spec fn are_separate(periods: [Period]) -> Bool {
  every later in 0..periods.size {
    every earlier in 0..later { periods[earlier].last + 1 < periods[later].first }
  }
}

// Gathers the years that have any weight into periods.
pub fn periods_of(weights: [Weight]) -> List<Period> {
  claim every year: Int { covers(result, year) == allows(weights, year) }
  claim are_separate(result)

  var periods = List<Period>()
  for year, weight in weights {
    if weight == 0 { continue }
    if periods.last() is some(latest) and latest.last == year - 1 {
      periods[periods.size - 1] = Period { first: latest.first, last: year }
    } else {
      periods.push(Period { first: year, last: year })
    }
  }

  periods
}

// The total weight of the years that weigh at least `least` each.
pub fn weight_from(weights: [Weight], least: Int) -> Int {
  require weights.size <= max_years

  claim never panics
  claim 0 <= result <= max_years * max_weight
  claim result == weights.filter(weight => weight >= least).sum()
  claim if least <= 1 { result == weights.sum() }

  weights.sum(weight => if weight >= least { Int(weight) } else { 0 })
}

// Whether the years that weigh at least `least` hold 95% of the weight between them.
pub spec fn is_enough(weights: [Weight], least: Int) -> Bool {
  100 * weights.filter(weight => weight >= least).sum() >= 95 * weights.sum()
}

// The least that a likely year weighs. It's set as high as it can be, so that the likely years are
// the fewest that hold 95% of the weight, except that years which tie are kept or dropped together.
pub fn likely_cutoff(weights: [Weight]) -> Int {
  claim result >= 1 and is_enough(weights, result)
  claim result == max_weight or not is_enough(weights, result + 1)

  needed = likely_percent * weight_from(weights, 1)
  var low = 1, high = max_weight
  while low < high {
    middle = (low + high + 1) / 2
    if 100 * weight_from(weights, middle) >= needed { low = middle } else { high = middle - 1 }
  }

  low
}

// A year is likely if the years that are likelier don't hold 95% of the weight without it.
pub spec fn is_likely(weights: [Weight], year: Int) -> Bool {
  0 <= year < weights.size and not is_enough(weights, weights[year] + 1)
}

proof fn lower_cutoff_keeps_more(weights: [Weight], low: Int, high: Int) {
  claim if low <= high and is_enough(weights, high) { is_enough(weights, low) }
}

// Rules out every year but the likely ones.
pub fn keep_likely(weights: [Weight]) -> Weights {
  claim 100 * result.sum() >= 95 * weights.sum()
  claim result.size == weights.size
  claim every year in 0..weights.size {
    result[year] == if is_likely(weights, year) { weights[year] } else { 0 }
  }

  cutoff = likely_cutoff(weights)
  prove every year, weight in weights { is_likely(weights, year) == (weight >= cutoff) } by {
    lower_cutoff_keeps_more(weights, weight + 1, cutoff)
    lower_cutoff_keeps_more(weights, cutoff + 1, weight + 1)
  }

  kept: Weights = weights.map(weight => if weight >= cutoff { weight } else { 0 })
  prove every year in 0..weights.size + 1 {
    kept[..year].sum() == weights[..year].filter(weight => weight >= cutoff).sum()
  }

  kept
}

// The unlikely years between each period and the next.
pub fn gaps_between(periods: [Period]) -> List<Period> {
  claim result.size == max(periods.size - 1, 0)
  claim every at, gap in result {
    gap.first == periods[at].last + 1 and gap.last == periods[at + 1].first - 1
  }

  var gaps = List<Period>()
  for at in 1..periods.size {
    gaps.push(Period { first: periods[at - 1].last + 1, last: periods[at].first - 1 })
  }

  gaps
}
