// The outlines in the charts, as SVG paths. Across is in calendar years, so that a drawing can be
// stretched to any width. SVG counts downward, so heights and ages are negated.
import ../rules/calibration { Measurement }
import ../rules/curve { Curve }
import ../rules/periods { Period, Weight }

pub const hill_height = 100

pub data Axis { low: Int, high: Int, tick: Int } where low < high and tick > 0

pub fn Axis.span(self) -> Int { @high - @low }

pub fn Axis.percent(self, value: Int) -> F64 { 100.0 * F64(value - @low) / F64(@span()) }

pub fn Axis.ticks(self) -> List<Int> {
  var ticks = List<Int>()
  for step in @low.ceil_div(@tick)..=@high.floor_div(@tick) { ticks.push(step * @tick) }
  ticks
}

// The chance of each year in these periods, scaled so that the likeliest year of all is at the top.
pub fn hills(weights: [Weight], within: [Period]) -> Text {
  peak = F64(weights.max() else 1)
  var path = ""
  for period in within {
    path.add("M{period.first},0 ")
    for year in period.first..=period.last {
      path.add(point(F64(year) + 0.5, F64(hill_height) * F64(weights[year]) / peak))
    }

    path.add("L{period.last + 1},0 Z ")
  }

  path
}

// The part of the curve that lies in a period, up to the end of its last year.
pub fn stretch(shape: Curve, period: Period) -> Text {
  var path = "M{period.first},{(-shape.age_in(period.first)).to_fixed(1)} "
  end = min(period.last + 1, curve.last_year)
  for year in period.first..=end { path.add(point(F64(year), shape.age_in(year))) }
  path
}

// Everything under that part of the curve.
pub fn under_stretch(shape: Curve, period: Period) -> Text {
  stretch(shape, period) + "V0 H{period.first} Z"
}

// A measurement's bell curve, lying on its side against the age axis.
pub fn bell(measurement: Measurement, left: Int, width: F64) -> Text {
  var path = "M{left},{-(measurement.age - 3 * measurement.error)} "
  for tenths in -30..=30 {
    miss = F64(tenths) / 10.0
    age = F64(measurement.age) + miss * F64(measurement.error)
    path.add(point(F64(left) + width * (-miss * miss / 2.0).exp(), age))
  }

  path + "H{left} Z"
}

fn point(across: F64, up: F64) -> Text { "L{across.to_fixed(1)},{(-up).to_fixed(1)} " }

expect Axis { low: 50, high: 600, tick: 200 }.ticks() == [200, 400, 600]
expect Axis { low: 800, high: 1800, tick: 100 }.percent(1050) == 25.0
expect hills([0, 2, 4, 1], [Period { first: 1, last: 2 }]) == "M1,0 L1.5,-50.0 L2.5,-100.0 L3,0 Z "
