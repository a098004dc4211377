// Widens periods to multiples of ten, so that they're easier to read aloud.
import ./calibration { Estimate }
import ./periods { Period, are_separate, covers }

// The estimate as a list gives it. Its weights are the same either way, so a period's chance is
// that of all the years now in it.
pub fn as_written(estimate: Estimate, is_rounded: Bool) -> Estimate {
  claim result.weights == estimate.weights
  claim result.periods == if is_rounded { to_tens(estimate.periods) } else { estimate.periods }

  if not is_rounded { return estimate }
  Estimate { ..estimate, periods: to_tens(estimate.periods) }
}

// Each first year goes down to a multiple of ten, and each last year goes up to one. The two years
// beside a gap stay exact if that would close it, since periods are never merged across a gap.
pub fn to_tens(exact: [Period]) -> List<Period> {
  claim result.size == exact.size
  claim every at, period in exact {
    spec first = if is_crowded(exact, at) { period.first } else { ten_below(period.first) }
    spec last = if is_crowded(exact, at + 1) { period.last } else { ten_above(period.last) }
    result[at].first == first and result[at].last == last
  }

  // No year is left out, and no two periods run together.
  claim every year: Int {
    if covers(exact, year) { covers(result, year) }
  }

  claim if are_separate(exact) { are_separate(result) }

  List.filled_by(exact.size, at => {
    (first, last) = (exact[at].first, exact[at].last)
    Period {
      first: if is_crowded(exact, at) { first } else { ten_below(first) },
      last: if is_crowded(exact, at + 1) { last } else { ten_above(last) },
    }
  })
}

// Whether rounding would leave no year between this period and the one before it.
fn is_crowded(exact: [Period], at: Int) -> Bool {
  claim result
    == (0 < at < exact.size and ten_below(exact[at].first) - ten_above(exact[at - 1].last) - 1 < 1)

  0 < at < exact.size and ten_below(exact[at].first) <= ten_above(exact[at - 1].last)
}

fn ten_below(year: Int) -> Int {
  claim result % 10 == 0 and year - 10 < result <= year

  year.floor_div(10) * 10
}

fn ten_above(year: Int) -> Int {
  claim result % 10 == 0 and year <= result < year + 10

  year.ceil_div(10) * 10
}
