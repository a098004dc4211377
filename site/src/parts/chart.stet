// The calibration chart. A measurement lies across the curve, and its years pile up below.
import icons { Icon }
import ../rules/calibration { Estimate, Measurement }
import ../rules/curve { Curve }
import ../rules/periods { Period }
import ./drag_field { DragField }
import ./shapes { Axis }
import ./timeline
import ./words

const years = Axis { low: curve.first_year, high: curve.last_year, tick: 100 }
const ages = Axis { low: 100, high: 1250, tick: 200 }
const whole_curve = Period { first: curve.first_year, last: curve.last_year }
const bell_width = 55.0

// Under this age, the band meets the curve in about the right third of the chart. In a narrow chart
// the handle would hide that, so it goes to the left.
const low_age = 420

// For a corrected measurement, its age before the correction and a sample that it should match.
pub data Comparison { lab_age: Int, name: Text, estimate: Estimate }

// `on.drag` is given the age that the band has been dragged to, which may be off the chart.
pub view Chart(
  measurement: Measurement,
  against: Curve,
  estimate: Estimate,
  comparison: Comparison? = none,
  on.drag: Int,
) {
  <div class="chart">
    <p class="age-title">"Radiocarbon age from the lab, in years"</p>
    <DragField axis={ages} direction={:up} amount={measurement.age} on.drag={on.drag(value)}>
      for age in ages.ticks() {
        <span class="age-label" aria-hidden="true" style.bottom="{ages.percent(age)}%">
          "{age}"
        </span>
      }
      <Plot measurement={measurement} against={against} periods={estimate.periods}/>
      if comparison is some(other) { <Correction from={other.lab_age} to={measurement.age}/> }
      <div
        class="handle"
        class.low={measurement.age < low_age}
        style.bottom="{ages.percent(measurement.age)}%"
      >
        <span><Icon name={icons.chevrons_up_down}/>{words.reading(measurement)}</span>
      </div>
    </DragField>
    <timeline.Strip years={years}>
      for i, period in estimate.periods key i {
        <rect class="beam" x={period.first} width={period.length()} y="-200" height="200"/>
      }
      <timeline.Hills estimate={estimate}/>
      if comparison is some(other) { <timeline.Outline estimate={other.estimate}/> }
    </timeline.Strip>
    if comparison is some(other) and other.estimate.periods.last() is some(latest) {
      <div class="outline-name">
        <span style.left="{years.percent(latest.last)}%">{other.name}</span>
      </div>
    }
    <timeline.YearLabels years={years}/>
    <p class="year-title">"Calendar year, AD. Higher hills are likelier."</p>
  </div>
}

view Plot(measurement: Measurement, against: Curve, periods: [Period]) {
  <svg
    viewBox="{years.low} {-ages.high} {years.span()} {ages.span()}"
    preserveAspectRatio="none"
    role="img"
    aria-label="A measurement of {words.reading(measurement)} lying across the {against.name} curve"
  >
    for age in ages.ticks() {
      <line class="rule" x1={years.low} x2={years.high} y1={-age} y2={-age}/>
    }
    for year in years.ticks() {
      <line class="rule" x1={year} x2={year} y1={-ages.high} y2={-ages.low}/>
    }
    for i, period in periods key i {
      <path class="beam" d={shapes.under_stretch(against, period)}/>
    }
    <Band measurement={measurement}/>
    <path class="curve" d={shapes.stretch(against, whole_curve)}/>
    for i, period in periods key i { <path class="match" d={shapes.stretch(against, period)}/> }
  </svg>
}

// An arrow from the age that the lab measured down to the corrected one.
view Correction(from: Int, to: Int) {
  // A short arrow has no room for its words.
  if from - to >= 180 {
    <div
      class="correction"
      style.top="{100.0 - ages.percent(from)}%"
      style.bottom="{ages.percent(to)}%"
    >
      <span class="from">"The lab measured {from}"</span>
      <span class="amount">"−{from - to} for the sea"</span>
    </div>
  }
}

// The band reaches two standard errors to each side.
view Band(measurement: Measurement) {
  <g class="band">
    <rect
      x={years.low}
      width={years.span()}
      y={-(measurement.age + 2 * measurement.error)}
      height={4 * measurement.error}
    />
    <path d={shapes.bell(measurement, years.low, bell_width)}/>
    <line x1={years.low} x2={years.high} y1={-measurement.age} y2={-measurement.age}/>
  </g>
}
