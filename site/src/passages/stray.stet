// The fourth passage, in which one shell out of place strains the sequence or breaks it.
import extra/sortable
import ../parts/crab_trench
import ../parts/layer { Layer, Trench }
import ../parts/row_notes { Badge, Push }
import ../parts/scrolling
import ../parts/slider { Limits, Slider }
import ../parts/steady_row { SteadyRow }
import ../rules/review { Row }
import ./verdict { Verdict }

// Within these limits, all of the shell's possible years are on the trench's axis.
const age_limits = Limits { least: 840, most: 1170 }

pub view Passage() {
  <section id="stray" class="passage">
    <div class="story">
      <h2><small>"4 · The crab"</small>"One shell out of place"</h2>
      <p>
        "All of that trusts the layers. But land crabs dig, and a shell from a late meal can tumble down a burrow. If nobody notices the hole, the shell is recorded as deep, and everything above it has to be later still."
      </p>
      <p class="prompt">"Be the crab. Drag the stray shell down through the layers."</p>
    </div>
    <Controls/>
    <figure>
      <Trench>
        <sortable.Column
          board={crab_trench.board}
          index={0}
          class="layers"
          label="Samples, from the top down"
        >
          view row(find) {
            if crab_trench.shown_rows.first_where(row => row.find == find) is some(row) {
              <SteadyRow row={row} keeps_height={crab_trench.is_moving}>
                <SampleRow row={row}/>
              </SteadyRow>
            }
          }
        </sortable.Column>
      </Trench>
      <Verdict/>
    </figure>
  </section>
}

view SampleRow(row: Row) {
  <Layer find={row.find} combined={row.combined}>
    view notes() {
      <Push row={row}/>
      <Badge standing={row.standing}/>
      <label class="use">
        <input
          type="checkbox"
          aria-label="Use {row.find.sample.title}"
          checked={row.standing != :set_aside}
          on.change={
            crab_trench.set_used(row.find.sample, checked)
            scrolling.stay_in_place("#stray .layer-{row.find.sample.name} .use")
          }
        />
        "Use"
      </label>
    }
  </Layer>
}

view Controls() {
  <div class="controls">
    <crab_trench.Scenes/>
    <Slider
      label="Stray shell’s lab result"
      shown="{crab_trench.stray_age} years"
      limits={age_limits}
      amount={crab_trench.stray_age}
      on.slide={crab_trench.set_stray_age(value)}
    />
    <p class="hint">
      "Any sample can be moved. Untick “Use” to set one aside, as researchers do when they have good reason to think that it was disturbed."
    </p>
  </div>
}
