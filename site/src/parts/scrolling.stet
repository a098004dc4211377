import page

// Keeps a passage where it is on the screen. It's for a control that changes the height of a
// passage above its own, and would otherwise move from under the finger.
pub action stay_in_place(passage: Text) {
  restart if running

  before = page.rect(passage) else return
  _ = await Window.next_frame()
  (some(after), some(whole)) = (page.rect(passage), page.rect("html")) else return
  Window.scroll("html", 0, (after.y - before.y - whole.y).round().to_int_clamped())
}
