// The calibration curve, which says what radiocarbon age a lab would find for something that died
// in each calendar year. It's invented, and its wiggles are larger than the real curve's.

pub const first_year = 800
pub const last_year = 1800

// The curve's own uncertainty, in radiocarbon years.
pub const error = 8

// The straight curve is the one we'd have if the air had always held the same radiocarbon.
pub type Curve = wiggly | straight

// The wiggly curve passes through each of these years and ages.
const knots: List<(Int, Int)> = [
  (800, 1230), (850, 1185), (900, 1170), (950, 1120), (1000, 1030), (1040, 935), (1075, 905),
  (1105, 925), (1140, 895), (1175, 912), (1215, 850), (1255, 750), (1285, 640), (1312, 555),
  (1340, 630), (1367, 705), (1395, 630), (1425, 510), (1465, 385), (1505, 290), (1550, 325),
  (1595, 245), (1635, 275), (1685, 165), (1730, 190), (1800, 120),
]

const wiggly_ages: List<F64> =
  List.filled_by(last_year - first_year + 1, at => between_knots(first_year + at))

pub fn Curve.age_in(self, year: Int) -> F64 {
  require first_year <= year <= last_year

  match self {
    :wiggly => wiggly_ages[year - first_year]
    // Radiocarbon ages are counted back from 1950.
    :straight => F64(1950 - year)
  }
}

// Joins the knots on either side of the year with a cubic that leaves no corner at them.
fn between_knots(year: Int) -> F64 {
  at = min(knots.partition_point(knot => knot.0 <= year), knots.size - 1)
  ((from_year, from_age), (to_year, to_age)) = (knots[at - 1], knots[at])
  span = F64(to_year - from_year)
  done = F64(year - from_year) / span
  left = 1.0 - done

  left * left * (F64(from_age) * (1.0 + 2.0 * done) + slope_at(at - 1) * span * done)
    + done * done * (F64(to_age) * (1.0 + 2.0 * left) - slope_at(at) * span * left)
}

fn slope_at(knot: Int) -> F64 {
  (before, after) = (knots[max(knot - 1, 0)], knots[min(knot + 1, knots.size - 1)])
  F64(after.1 - before.1) / F64(after.0 - before.0)
}

test "the wiggly curve passes through its knots" {
  for (year, age) in knots { expect Curve.wiggly.age_in(year) == F64(age) }
}

test "the wiggly curve never jumps" {
  for year in first_year..last_year {
    expect (Curve.wiggly.age_in(year + 1) - Curve.wiggly.age_in(year)).abs() < 5.0
  }
}

expect Curve.straight.age_in(1320) == 630.0
