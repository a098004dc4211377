// The second passage, in which the reader takes the sea's old carbon off a shell's age.
import ../parts/chart { Chart, Comparison }
import ../parts/period_list { PeriodList }
import ../parts/scrolling
import ../parts/slider { Limits, Slider }
import ../parts/tens
import ../parts/words
import ../rules/calibration { Measurement }
import ../rules/midden { candlenut, meal_shell, sea_offset }
import ../rules/rounding

const offset_limits = Limits { least: 0, most: 600 }
const doubt_limits = Limits { least: 0, most: 40 }

var offset = Measurement { age: 0, error: 0 }

live corrected = meal_shell.less(@offset)
live estimate = calibration.calibrate(@corrected)
live written = rounding.as_written(@estimate, tens.is_on)

live comparison = Comparison {
  lab_age: meal_shell.age,
  name: "The nut",
  estimate: calibration.calibrate(candlenut),
}

fn verdict(shell: Measurement) -> Text {
  if shell.agrees_with(candlenut) { return "Now the shell and the nut could be from one meal" }
  difference = shell.age - candlenut.age
  if difference > 0 {
    return "The shell looks {difference} radiocarbon years older than the nut"
  }

  "Too far: the shell looks {-difference} radiocarbon years younger than the nut"
}

pub view Passage() {
  <section id="seawater" class="passage">
    <div class="story">
      <h2><small>"2 · The sea"</small>"A shell is born looking old"</h2>
      <p>
        "A turban shell from the same meal lay beside the nut, yet the lab finds it centuries older. The sea holds carbon that has been out of the air for ages, and shellfish build their shells from it."
      </p>
      <p>
        "Researchers take those extra years off. They never know the amount exactly, so a shell’s ranges come out wider."
      </p>
      <p class="prompt">"Pull the band down until the shell’s hills match the nut’s."</p>
    </div>
    <Controls/>
    <figure>
      <Chart
        measurement={@corrected}
        against={:wiggly}
        estimate={@estimate}
        comparison={@comparison}
        on.drag={@offset.age = offset_limits.clamp(meal_shell.age - value)}
      />
      <figcaption>
        <h3 role="status" class.agreed={@corrected.agrees_with(candlenut)}>
          {verdict(@corrected)}
        </h3>
        <PeriodList estimate={@written}/>
        <tens.ExactNote written={@written}/>
      </figcaption>
    </figure>
  </section>
}

view Controls() {
  <div class="controls">
    <Slider
      label="Take off for the sea"
      shown="{@offset.age} years"
      limits={offset_limits}
      amount={@offset.age}
      on.slide={@offset.age = value}
    />
    <Slider
      label="Doubt about that amount"
      shown="± {@offset.error} years"
      limits={doubt_limits}
      amount={@offset.error}
      on.slide={@offset.error = value}
    />
    <div class="choices" role="group" aria-label="Corrections">
      <Choice label="No correction" choice={Measurement { age: 0, error: 0 }}/>
      <Choice label="This lagoon: {words.reading(sea_offset)}" choice={sea_offset}/>
    </div>
    <tens.Switch on.change={scrolling.stay_in_place("#seawater")}/>
  </div>
}

view Choice(label: Str, choice: Measurement) {
  <button aria-pressed={@offset == choice} on.click={@offset = choice}>{label}</button>
}
