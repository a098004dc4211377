// A strip of calendar years, and the hills of chance that are drawn on it.
import ../rules/calibration { Estimate }
import ../rules/periods
import ./shapes { Axis, hill_height }

// The room under the hills for the bars that mark the reported periods.
const bar_room = 16

pub view Strip(years: Axis, children: view()) {
  <svg
    class="strip"
    viewBox="{years.low} {-hill_height - 4} {years.span()} {hill_height + 4 + bar_room}"
    preserveAspectRatio="none"
    aria-hidden="true"
  >
    for year in years.ticks() {
      <line class="rule" x1={year} x2={year} y1={-hill_height - 4} y2={bar_room}/>
    }
    children()
  </svg>
}

// Every possible year is shaded, and the reported ones are solid and underlined.
pub view Hills(estimate: Estimate) {
  <g class="hills">
    <path class="possible" d={all_hills(estimate)}/>
    <path class="likely" d={shapes.hills(estimate.weights, estimate.periods)}/>
    for i, period in estimate.periods key i {
      <rect class="bar" x={period.first} width={period.length()} y="6" height={bar_room - 8}/>
    }
  </g>
}

// Every possible year is outlined, likely or not, and those before `year` are shaded.
pub view HillsBefore(estimate: Estimate, year: Size) {
  live before = periods.periods_of(estimate.weights[..year])

  <path class="whole" d={all_hills(estimate)}/>
  <path class="before" d={shapes.hills(estimate.weights, @before)}/>
}

// An estimate that's only there to compare with.
pub view Outline(estimate: Estimate) { <path class="outline" d={all_hills(estimate)}/> }

fn all_hills(estimate: Estimate) -> Text {
  shapes.hills(estimate.weights, periods.periods_of(estimate.weights))
}

pub view YearLabels(years: Axis) {
  <div class="year-labels" aria-hidden="true">
    for year in years.ticks() { <span style.left="{years.percent(year)}%">"{year}"</span> }
  </div>
}
