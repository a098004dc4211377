import page

// Blank pixels above and below the page. In a very tall window, it can't scroll far enough without.
var room_above = 0.0
var room_below = 0.0

pub view Scroller(children: view()) {
  <div style.padding-top="{@room_above}px" style.padding-bottom="{@room_below}px">children()</div>
}

// Keeps an element where it is on the screen. It's for a control that changes the height of
// something above it, and would otherwise move from under the finger.
pub action stay_in_place(selector: Text) {
  restart if running

  before = page.rect(selector) else return
  await next_draw()
  (some(after), some(whole)) = (page.rect(selector), page.rect("html")) else return

  // Where the window has to be on the page, not counting any room.
  top = after.y - before.y - whole.y - @room_above
  bottom = top + F64(Window.size().1)
  height = whole.height - @room_above - @room_below
  @room_above = max(-top, 0.0).round()
  @room_below = max(bottom - height, 0.0).round()
  Window.scroll("html", 0, (top + @room_above).round().to_int_clamped())
}
