// The fifth passage, in which the reader puts two questions to the crab's trench.
import icons { Icon }
import ../parts/drag_field { DragField }
import ../parts/layer { BareLayer, Trench }
import ../parts/slider { Limits, Slider }
import ../parts/timeline
import ../parts/words
import ../rules/questions
import ../rules/review { Row }
import ./stray
import ./verdict { Badge }

const year_limits = Limits { least: layer.years.low, most: layer.years.high }

var year = 1350

live evidence = questions.evidence_of(stray.shown_finds, stray.set_aside)

pub view Passage() {
  <section id="asking" class="passage">
    <div class="story">
      <h2><small>"5 · The questions"</small>"Was it before, and how long?"</h2>
      <p>
        "People who have seen the ranges ask two things next. Was that meal before AD 1350? And how long did people eat here? The trench can answer both, just as the crab left it. Take every set of dates that keeps the layers in order, and let the likelier sets count for more."
      </p>
      <p class="prompt">"Drag the line across the trench. Then choose two samples."</p>
    </div>
    <div class="controls">
      <stray.Scenes/>
      <Slider
        label="Before the year"
        shown="AD {@year}"
        limits={year_limits}
        amount={@year}
        on.slide={@year = value}
      />
    </div>
    <figure>
      <Trench>
        view legend() {
          <span>"Before"</span>
          <span class="key-later">"Not before"</span>
        }
        <div class="crossed">
          <ul class="layers" aria-label="Chances, from the top down">
            for row in stray.shown_rows key row.find.sample { <li><ChanceRow row={row}/></li> }
          </ul>
          <YearLine/>
        </div>
      </Trench>
      <Caution/>
    </figure>
  </section>
}

view ChanceRow(row: Row) {
  <BareLayer find={row.find}>
    <div class="summary">
      if @evidence?.chance_before(row.find.sample, @year) is some(chance) {
        <p class="chance"><b>{words.chance_before(chance)}</b>" before AD {@year}"</p>
      }
      <Badge standing={row.standing}/>
    </div>
    <div class="years">
      <timeline.Strip years={layer.years}>
        if row.combined is some(estimate) {
          <timeline.HillsBefore estimate={estimate} year={@year}/>
        }
      </timeline.Strip>
    </div>
  </BareLayer>
}

view YearLine() {
  <DragField
    axis={layer.years}
    direction={:right}
    amount={@year}
    on.drag={@year = year_limits.clamp(value)}
  >
    <div class="year-line" style.left="{layer.years.percent(@year)}%" aria-hidden="true">
      <span>"{@year}"<Icon name={icons.move_horizontal}/></span>
    </div>
  </DragField>
}

// It's there even when it's empty, so that a screen reader hears it change.
view Caution() {
  <figcaption role="status">
    if @evidence is none {
      <p class="caution conflict">"No dates fit this order, so the trench can’t answer."</p>
    } else if stray.shown_rows.any(row => row.standing == :strained) {
      <p class="caution">"The trench is under strain, so these answers deserve less trust."</p>
    }
  </figcaption>
}
