// The first passage, in which one measurement spreads into several periods.
import ../parts/chart { Chart }
import ../parts/period_list { PeriodList }
import ../parts/slider { Limits, Slider }
import ../parts/tens
import ../rules/calibration { Estimate, Measurement }
import ../rules/curve { Curve }
import ../rules/rounding

// Within these limits, no possible year falls off either end of the curve.
const age_limits = Limits { least: 310, most: 990 }
const error_limits = Limits { least: 10, most: 50 }

table Place | title: Str       | age: Int {
  wiggle    | "A wiggle"       | 630
  slope     | "A steep slope"  | 440
  flat      | "A flat stretch" | 910
}

var age = Place.wiggle.age
var error = 20
var is_straight = false

live measurement = Measurement { age: @age, error: @error }
live against = if @is_straight { Curve.straight } else { Curve.wiggly }
live estimate = calibration.calibrate(@measurement, against: @against)
live written = rounding.as_written(@estimate, tens.is_on)

fn summary(estimate: Estimate, is_rounded: Bool) -> Text {
  count = estimate.periods.size
  if count == 1 {
    return "One likely period, {estimate.year_count()} years long"
  }

  // Rounding takes in some unlikely years.
  noun = if is_rounded { "years" } else { "likely years" }
  "{count} separate periods, {estimate.year_count()} {noun} in all"
}

pub view Passage() {
  <section id="wiggles" class="passage">
    <div class="story">
      <h2><small>"1 · The curve"</small>"One measurement, several answers"</h2>
      <p>
        "Someone cracked a candlenut and tossed its shell in the fire. Plants take radiocarbon from the air, and it fades once they die, so a lab can turn what’s left into an age. But the air held more in some years than in others. The result has to be matched against a wiggly curve, like this invented one."
      </p>
      <p class="prompt">
        "Drag the orange band up and down. The likely years are those where the curve comes closest to its middle."
      </p>
    </div>
    <Controls/>
    <figure>
      <Chart
        measurement={@measurement}
        against={@against}
        estimate={@estimate}
        on.drag={@age = age_limits.clamp(value)}
      />
      <figcaption>
        <h3 role="status">{summary(@written, tens.is_on)}</h3>
        <PeriodList estimate={@written}/>
        <tens.ExactNote written={@written}/>
      </figcaption>
    </figure>
  </section>
}

view Controls() {
  <div class="controls">
    <Slider
      label="Lab result"
      shown="{@age} radiocarbon years"
      limits={age_limits}
      amount={@age}
      on.slide={@age = value}
    />
    <Slider
      label="Lab’s uncertainty"
      shown="± {@error} years"
      limits={error_limits}
      amount={@error}
      on.slide={@error = value}
    />
    <div class="choices" role="group" aria-label="Places on the curve">
      for place in Place.all {
        <button
          aria-pressed={@age == place.age and not @is_straight}
          on.click={
            @age = place.age
            @is_straight = false
          }
        >
          {place.title}
        </button>
      }
    </div>
    <label>
      <input type="checkbox" role="switch" checked={edit @is_straight}/>
      "Imagine a curve with no wiggles"
    </label>
    <tens.Switch/>
  </div>
}
