// Measures how far a sample's mean year has moved. The mean may be in a gap, so it's never shown.
import ./curve
import ./periods { Weight, max_weight }

// A smaller move than this isn't worth a mention.
const least_push = 10

// How many years later a sample has been pushed, to the nearest year, or none if it hasn't been.
// Earlier is negative.
pub fn push_between(before: [Weight], after: [Weight]) -> Int? {
  require before.size <= curve.last_year + 1 and before.sum() > 0
  require after.size <= curve.last_year + 1 and after.sum() > 0

  // The mean year moves by exactly `move / year`.
  spec year = before.sum() * after.sum()
  spec move = weighted_years(after) * before.sum() - weighted_years(before) * after.sum()
  claim never panics
  claim (result is not none) == (move.abs() >= 10 * year)

  // The figure goes the way of the move and is within half a year of it. A half goes up in size.
  claim if result is some(years) {
    years.abs() >= 10
      and (years > 0) == (move > 0)
      and -year < 2 * (years.abs() * year - move.abs()) <= year
  }

  (from, to) = (mean_year(before), mean_year(after))
  numerator = to.numerator * from.denominator - from.numerator * to.denominator
  denominator = from.denominator * to.denominator
  if numerator.abs() < least_push * denominator { return none }
  size = Int((2 * numerator.abs() + denominator) / (2 * denominator))
  if numerator > 0 { size } else { -size }
}

// The product of two of these numbers can be too large for an Int.
data Fraction { numerator: i128, denominator: i128 }

// The average of the years, each counted by its weight.
fn mean_year(weights: [Weight]) -> Fraction {
  require weights.size <= curve.last_year + 1

  claim never panics
  claim result.numerator == weighted_years(weights) and result.denominator == weights.sum()
  claim 0 <= result.numerator <= curve.last_year * result.denominator
  claim result.denominator <= (curve.last_year + 1) * max_weight

  var total = 0, weighted = 0
  for year, weight in weights {
    invariant total == weights[..year].sum() and 0 <= total <= year * max_weight
    invariant weighted == range_list(0, year).sum(at => at * weights[at])
      and 0 <= weighted <= curve.last_year * total

    total += weight
    weighted += year * weight
  }

  Fraction { numerator: weighted, denominator: total }
}

spec fn weighted_years(weights: [Weight]) -> Int {
  range_list(0, weights.size).sum(year => year * weights[year])
}
