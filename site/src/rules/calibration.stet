// Compares a measurement with the curve, to weigh each calendar year.
import ./chances { Chance }
import ./curve { Curve }
import ./periods { Period, Weight, Weights, max_weight }

// A year is ruled out if the curve misses the measurement by more than this many standard errors.
// Without such a limit, every year would be barely possible and no order could ever be refused.
pub const widest_miss = 3.0

// A radiocarbon age and its standard error, both in radiocarbon years.
pub data Measurement { age: Int, error: Int }

// The weight of each year, and the periods that are reported. The years are calendar years for a
// sample's date, and lengths in years for the time between two samples.
pub data Estimate { weights: Weights, periods: List<Period> }

// Takes off the years that seawater adds to a shell. Doubt about them adds to the lab's own.
pub fn Measurement.less(self, offset: Measurement) -> Measurement {
  claim result.age == @age - offset.age

  error = F64(@error).hypot(F64(offset.error)).round().to_int_clamped()
  Measurement { age: @age - offset.age, error }
}

// Whether two measurements are within two standard errors, and so could be of the same moment.
pub fn Measurement.agrees_with(self, other: Measurement) -> Bool {
  difference = @age - other.age
  difference * difference <= 4 * (@error * @error + other.error * other.error)
}

// Each year's weight follows a bell curve of how far the curve is from the measurement then.
pub fn weigh_years(measurement: Measurement, against: Curve) -> Weights {
  claim never panics
  claim result.size == curve.last_year + 1

  spread = F64(measurement.error).hypot(F64(curve.error))
  List.filled_by(curve.last_year + 1, year => {
    if year < curve.first_year { return 0 }
    weight_of_miss((against.age_in(year) - F64(measurement.age)) / spread)
  })
}

fn weight_of_miss(miss: F64) -> Weight {
  if miss.abs() > widest_miss { return 0 }
  (F64(max_weight) * (-miss * miss / 2.0).exp()).to_int_clamped(0, max_weight)
}

// Dates one sample on its own.
pub fn calibrate(measurement: Measurement, against: Curve = :wiggly) -> Estimate {
  // The periods have every likely year and no other, so none of them spans an unlikely gap.
  claim every year: Int {
    periods.covers(result.periods, year) == periods.is_likely(result.weights, year)
  }

  claim periods.are_separate(result.periods)
  claim result.weights == weigh_years(measurement, against)

  weights = weigh_years(measurement, against)
  Estimate { periods: periods.periods_of(periods.keep_likely(weights)), weights }
}

// The chance that the true year or length is in this period, as a whole percentage.
pub fn Estimate.percent_in(self, period: Period) -> Int {
  // It's within half a point of the exact share.
  claim (result * @weights.sum() - 100 * @weights[period.first..period.last + 1].sum()).abs() * 2
    <= @weights.sum()

  total = periods.weight_from(@weights, 1)
  inside = periods.weight_from(@weights[period.first..period.last + 1], 1)
  (200 * inside + total) / (2 * total)
}

// The same chance as it's reported, which tells a certainty from what only rounds to 100%.
pub fn Estimate.chance_in(self, period: Period) -> Chance {
  claim (result == :certain) == every year: Int {
    if periods.allows(@weights, year) { period.first <= year <= period.last }
  }

  claim result == :certain or result == :about(@percent_in(period))

  has_earlier = @weights[..period.first].any(weight => weight > 0)
  has_later = @weights[period.last + 1..].any(weight => weight > 0)
  if has_earlier or has_later { :about(@percent_in(period)) } else { :certain }
}

// How many years the periods have between them.
pub fn Estimate.year_count(self) -> Int { @periods.sum(period => period.length()) }
