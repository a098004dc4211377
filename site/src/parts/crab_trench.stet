// The crab's trench, which is the one that the reader can disturb. The fourth passage changes it,
// the fifth asks it questions, and the ending says when it has no answer.
import extra/sortable
import ../rules/midden { Find, Sample }
import ../rules/review

pub table Scene | title: Str      | is_on_top: Bool | lab_age: Int {
  undisturbed   | "Left on top"   | true            | Sample.stray.lab_age
  burrow        | "Down a burrow" | false           | Sample.stray.lab_age
  younger       | "A later shell" | false           | 840
}

fn Scene.finds(self) -> List<Find> {
  shell = Find { sample: :stray, lab_age: @lab_age }
  if @is_on_top { [shell] + midden.trench() } else { midden.trench() + [shell] }
}

var finds = Scene.undisturbed.finds()
pub var set_aside: List<Sample> = []

pub live board = sortable.board(
  [@finds],
  find => find.sample,
  find => find.sample.title,
  on.move: @finds = after_move(@finds, value),
)

pub live is_moving = @board.is_pressed or @board.holding is not none

// The dates follow a sample while it's held, so they always suit the order that's on the screen.
pub live shown_finds = after_move(@finds, @board.planned)
pub live shown_rows = review.review(@shown_finds, @set_aside)
pub live is_in_conflict = review.is_in_conflict(@shown_rows)

pub live stray_age =
  @finds.first_where(find => find.sample == :stray)?.lab_age else panic("no stray shell")

fn show(scene: Scene) {
  @finds = scene.finds()
  @set_aside = []
}

pub fn set_stray_age(lab_age: Int) {
  if edit @finds.first_where(find => find.sample == :stray) is some(shell) {
    shell.lab_age = lab_age
  }
}

pub fn set_used(sample: Sample, is_used: Bool) {
  @set_aside.retain(other => other != sample)
  if not is_used { @set_aside.push(sample) }
}

fn after_move(before: [Find], move: sortable.Move<Sample>?) -> List<Find> {
  var after: List<Find> = before
  if move is some(planned) { planned.apply(edit after, find => find.sample) }
  after
}

pub view Scenes(on.show) {
  <div class="choices" role="group" aria-label="What happened to the stray shell">
    for scene in Scene.all {
      <button
        aria-pressed={@finds == scene.finds() and @set_aside.is_empty()}
        on.click={
          show(scene)
          on.show()
        }
      >
        {scene.title}
      </button>
    }
  </div>
}
