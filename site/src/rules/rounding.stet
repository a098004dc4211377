// Widens periods to multiples of ten, so that they're easier to read aloud.
import ./calibration { Estimate }
import ./periods { Period, are_separate, covers }

// The estimate as a list gives it. Its weights are the same either way, so a period's chance is
// that of all the years now in it.
pub fn as_written(estimate: Estimate, is_rounded: Bool) -> Estimate {
  claim result.weights == estimate.weights
  claim result.periods == if is_rounded { to_tens(estimate.periods) } else { estimate.periods }

  if not is_rounded { return estimate }
  Estimate { ..estimate, periods: to_tens(estimate.periods) }
}

// Each first year goes down to a multiple of ten, and each last year goes up to one. The two years
// beside a gap stay exact if that would close it, since periods are never merged across a gap.
pub fn to_tens(exact: [Period]) -> List<Period> {
  claim result.size == exact.size
  claim every at, period in exact {
    result[at].first
      == if at > 0 and not has_room(exact[at - 1], period) {
        period.first
      } else {
        ten_below(period.first)
      }
  }

  claim every at, period in exact {
    result[at].last
      == if at + 1 < exact.size and not has_room(period, exact[at + 1]) {
        period.last
      } else {
        ten_above(period.last)
      }
  }

  // No year is left out, and no two periods run together.
  claim every year: Int {
    if covers(exact, year) { covers(result, year) }
  }

  claim if are_separate(exact) { are_separate(result) }

  var rounded =
    exact.map(period => Period { first: ten_below(period.first), last: ten_above(period.last) })

  for at in 1..exact.size {
    if has_room(exact[at - 1], exact[at]) { continue }
    rounded[at - 1].last = exact[at - 1].last
    rounded[at].first = exact[at].first
  }

  rounded
}

// Whether some year would still lie between the two periods, if both were rounded.
fn has_room(earlier: Period, later: Period) -> Bool {
  ten_above(earlier.last) + 1 < ten_below(later.first)
}

fn ten_below(year: Int) -> Int {
  claim result % 10 == 0 and year - 10 < result <= year

  year.floor_div(10) * 10
}

fn ten_above(year: Int) -> Int {
  claim result % 10 == 0 and year <= result < year + 10

  year.ceil_div(10) * 10
}
