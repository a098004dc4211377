// Keeps a row of the trench at its height during a move. If it grew as its words wrapped, the
// pointer would be over another place, and the held sample would jump back and forth.
import page
import ../rules/review { Row }

// `children` is the row's layer, which fills the height that's set here. Its hills give way to its
// words first.
pub view SteadyRow(row: Row, keeps_height: Bool, children: view()) {
  var height: F64? = none
  var word_scale = 1.0
  live selector = ".steady-row .layer-{row.find.sample.name}"

  task measure {
    restart on keeps_height

    @height = if keeps_height { page.rect(@selector)?.height } else { none }
  }

  // Words that outgrow the whole row are shrunk until the drop, so that none is cut off.
  task fit_words {
    restart on row, @height

    @word_scale = 1.0
    if @height is none { return }
    await next_draw()
    (some(room), some(words)) =
      (page.rect("{@selector} .dates"), page.rect("{@selector} .summary")) else return
    @word_scale = min(room.height / words.height, 1.0)
  }

  <div
    class="steady-row"
    style.height={if @height is some(pixels) { "{pixels}px" } else { none }}
    style.--word-scale={if @word_scale < 1.0 { "{@word_scale}" } else { none }}
  >
    children()
  </div>
}
