// The fourth passage, in which one shell out of place strains the sequence or breaks it.
import page
import extra/sortable
import ../parts/layer { Layer, Trench }
import ../parts/scrolling
import ../parts/slider { Limits, Slider }
import ../rules/midden { Find, Sample }
import ../rules/review { Row }
import ./verdict { Standing, Verdict }

// Within these limits, all of the shell's possible years are on the trench's axis.
const age_limits = Limits { least: 840, most: 1170 }

pub table Scene | title: Str      | is_on_top: Bool | lab_age: Int {
  undisturbed   | "Left on top"   | true            | Sample.stray.lab_age
  burrow        | "Down a burrow" | false           | Sample.stray.lab_age
  younger       | "A later shell" | false           | 840
}

fn Scene.finds(self) -> List<Find> {
  shell = Find { sample: :stray, lab_age: @lab_age }
  if @is_on_top { [shell] + midden.trench() } else { midden.trench() + [shell] }
}

var finds = Scene.undisturbed.finds()
pub var set_aside: List<Sample> = []

live board = sortable.board(
  [@finds],
  find => find.sample,
  find => find.sample.title,
  on.move: @finds = after_move(@finds, value),
)

// The dates follow a sample while it's held, so they always suit the order that's on the screen.
pub live shown_finds = after_move(@finds, @board.planned)
pub live shown_rows = review.review(@shown_finds, @set_aside)
pub live is_in_conflict = @shown_rows.any(row => row.is_in_reason)

live stray_age =
  @finds.first_where(find => find.sample == :stray)?.lab_age else panic("no stray shell")

fn show(scene: Scene) {
  @finds = scene.finds()
  @set_aside = []
}

fn set_stray_age(lab_age: Int) {
  if edit @finds.first_where(find => find.sample == :stray) is some(shell) {
    shell.lab_age = lab_age
  }
}

fn set_used(sample: Sample, is_used: Bool) {
  @set_aside.retain(other => other != sample)
  if not is_used { @set_aside.push(sample) }
}

fn after_move(before: [Find], move: sortable.Move<Sample>?) -> List<Find> {
  var after: List<Find> = before
  if move is some(planned) { planned.apply(edit after, find => find.sample) }
  after
}

pub view Passage() {
  live is_moving = @board.is_pressed or @board.holding is not none

  <section id="stray" class="passage">
    <div class="story">
      <h2><small>"4 · The crab"</small>"One shell out of place"</h2>
      <p>
        "All of that trusts the layers. But land crabs dig, and a shell from a late meal can tumble down a burrow. If nobody notices the hole, the shell is recorded as deep, and everything above it has to be later still."
      </p>
      <p class="prompt">"Be the crab. Drag the stray shell down through the layers."</p>
    </div>
    <Controls/>
    <figure>
      <Trench>
        <sortable.Column board={@board} index={0} class="layers" label="Samples, from the top down">
          view row(find) {
            if @shown_rows.first_where(row => row.find == find) is some(row) {
              <SampleRow row={row} keeps_height={@is_moving}/>
            }
          }
        </sortable.Column>
      </Trench>
      <Verdict rows={@shown_rows}/>
    </figure>
  </section>
}

// A row keeps its height during a move. If it grew as its words wrapped, the pointer would be over
// another place, and the held sample would jump back and forth.
view SampleRow(row: Row, keeps_height: Bool) {
  var height: F64? = none
  var word_scale = 1.0
  live selector = "#stray .layer-{row.find.sample.name}"

  task measure {
    restart on keeps_height

    @height = if keeps_height { page.rect(@selector)?.height } else { none }
  }

  // Words that outgrow the whole row are shrunk until the drop, so that none is cut off.
  task fit_words {
    restart on row, @height

    @word_scale = 1.0
    if @height is none { return }
    await next_draw()
    (some(room), some(words)) =
      (page.rect("{@selector} .dates"), page.rect("{@selector} .summary")) else return
    @word_scale = min(room.height / words.height, 1.0)
  }

  <Layer find={row.find} combined={row.combined} height={@height} word_scale={@word_scale}>
    view notes() {
      <Standing row={row}/>
      <label class="use">
        <input
          type="checkbox"
          aria-label="Use {row.find.sample.title}"
          checked={row.standing != :set_aside}
          on.change={
            set_used(row.find.sample, checked)
            scrolling.stay_in_place("{@selector} .use")
          }
        />
        "Use"
      </label>
    }
  </Layer>
}

view Controls() {
  <div class="controls">
    <Scenes/>
    <Slider
      label="Stray shell’s lab result"
      shown="{@stray_age} years"
      limits={age_limits}
      amount={@stray_age}
      on.slide={set_stray_age(value)}
    />
    <p class="hint">
      "Any sample can be moved. Untick “Use” to set one aside, as researchers do when they have good reason to think that it was disturbed."
    </p>
  </div>
}

pub view Scenes(on.show) {
  <div class="choices" role="group" aria-label="What happened to the stray shell">
    for scene in Scene.all {
      <button
        aria-pressed={@finds == scene.finds() and @set_aside.is_empty()}
        on.click={
          show(scene)
          on.show()
        }
      >
        {scene.title}
      </button>
    }
  </div>
}
