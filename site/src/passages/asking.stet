// The fifth passage, in which the reader puts two questions to the crab's trench.
import icons { Icon }
import ../parts/crab_trench
import ../parts/drag_field { DragField }
import ../parts/layer { BareLayer, Key, Trench }
import ../parts/period_list { PeriodList }
import ../parts/row_notes { Badge }
import ../parts/scrolling
import ../parts/shapes { Axis }
import ../parts/slider { Limits, Slider }
import ../parts/timeline
import ../parts/words
import ../rules/midden { Sample }
import ../rules/questions { Interval }
import ../rules/review { Row }

const year_limits = Limits { least: layer.years.low, most: layer.years.high }
const length_axis = Axis { low: 0, high: 300, tick: 50 }

var year = 1350
var one = Sample.coconut
var other = Sample.charcoal

live evidence = questions.evidence_of(crab_trench.shown_finds, crab_trench.set_aside)
live interval = @evidence?.interval(@one, @other)

pub view Passage() {
  <section id="asking" class="passage">
    <div class="story">
      <h2><small>"5 · The questions"</small>"Ask the trench"</h2>
      <p>
        "People who have seen the ranges ask two things next. Was that meal before AD 1350? And how long did people eat here? The trench can answer both, just as the crab left it. Take every set of dates that keeps the layers in order, and let the likelier sets count for more."
      </p>
      <p>
        "Subtracting one range from another would mislead, and could even give a negative length. So each length is measured within one set of dates."
      </p>
      <p class="prompt">"Drag the line across the trench. Then choose two samples."</p>
    </div>
    <div class="controls">
      <crab_trench.Scenes on.show={scrolling.stay_in_place("#asking")}/>
      <Slider
        label="Before the year"
        shown="AD {@year}"
        limits={year_limits}
        amount={@year}
        on.slide={@year = value}
      />
    </div>
    <figure>
      <h3>"Was it before?"</h3>
      <Trench>
        view legend() {
          <span><Key class="key-before"/>"Before"</span>
          <span><Key class="key-later"/>"Not before"</span>
        }
        <div class="crossed">
          <ul class="layers" aria-label="Chances, from the top down">
            for row in crab_trench.shown_rows key row.find.sample {
              <li><ChanceRow row={row}/></li>
            }
          </ul>
          <YearLine/>
        </div>
      </Trench>
      <Caution/>
      <h3>"How long between?"</h3>
      <div class="pair">
        <SampleChoice label="One sample" sample={edit @one}/>
        <SampleChoice label="Another sample" sample={edit @other}/>
      </div>
      <figcaption role="status">
        if @interval is some(found) {
          <Lengths found={found}/>
        } else if not crab_trench.is_in_conflict {
          <p>"Choose two different samples that are in use."</p>
        }
      </figcaption>
    </figure>
  </section>
}

view ChanceRow(row: Row) {
  <BareLayer find={row.find}>
    <div class="summary">
      if @evidence?.chance_before(row.find.sample, @year) is some(chance) {
        <p class="chance"><b>{words.chance(chance)}</b>" before AD {@year}"</p>
      }
      <Badge standing={row.standing}/>
    </div>
    <div class="years">
      <timeline.Strip years={layer.years}>
        if row.combined is some(estimate) {
          <timeline.HillsBefore estimate={estimate} year={@year}/>
        }
      </timeline.Strip>
    </div>
  </BareLayer>
}

view YearLine() {
  <DragField
    axis={layer.years}
    direction={:right}
    amount={@year}
    on.drag={@year = year_limits.clamp(value)}
  >
    <div class="year-line" style.left="{layer.years.percent(@year)}%" aria-hidden="true">
      <span>"{@year}"<Icon name={icons.move_horizontal}/></span>
    </div>
  </DragField>
}

// It's there even when it's empty, so that a screen reader hears it change.
view Caution() {
  <div role="status">
    if crab_trench.is_in_conflict {
      <p class="caution conflict">"No dates fit this order, so the trench can’t answer."</p>
    } else if crab_trench.shown_rows.any(row => row.standing == :strained) {
      <p class="caution">"The trench is under strain, so these answers deserve less trust."</p>
    }
  </div>
}

view SampleChoice(label: Str, edit sample: Sample) {
  <label>
    {label}
    <select value={edit @sample}>
      for choice in Sample.all { <option value={choice.name}>{choice.title}</option> }
    </select>
  </label>
}

view Lengths(found: Interval) {
  <div class="lengths" aria-hidden="true">
    <timeline.Strip years={length_axis}><timeline.Hills estimate={found.lengths}/></timeline.Strip>
    <timeline.YearLabels years={length_axis}/>
    <p class="year-title">"Years between. Higher hills are likelier."</p>
  </div>
  <p>"From the {found.deeper.title.lower_ascii()} to the {found.higher.title.lower_ascii()}:"</p>
  <PeriodList estimate={found.lengths} scale={:length}/>
}
