// What a reader does to the page, for the tests of any passage to share.
import test_tabs { BrowserTab, css, open_blank_tab }
import ./rules/midden { Sample }

pub fn open_touch_screen() -> BrowserTab {
  tab = open_blank_tab()
  tab.add_touch_screen()
  tab.visit("/")
  tab
}

// The fifth passage, "asking", has the same three buttons as the fourth.
pub fn press_scene(tab: BrowserTab, title: Str, passage: Str = "stray") {
  tab.click(css("#{passage} button", text: title))
}

// Lifts a sample and carries it some places down, or up if they're negative. It's still held.
pub fn carry_by_keys(tab: BrowserTab, sample: Sample, places: Int) {
  tab.press_in("Move {sample.title}", "space")
  for _ in 0..places.abs() {
    tab.press(if places > 0 { "down" } else { "up" })
  }
}

pub fn move_by_keys(tab: BrowserTab, sample: Sample, places: Int) {
  carry_by_keys(tab, sample, places)
  tab.press("space")
}

// Drags the stray shell from the top of the trench to the second place. It's still held.
pub fn carry_shell_by_mouse(tab: BrowserTab) {
  tab.hover(css("#stray .layer-pearl .soil"))
  tab.point_at(css("#stray .layer-stray .soil"), 60.0, 30.0)
  tab.pointer_down()
  tab.point_at(css("#stray .layers"), 60.0, 80.0)
  tab.point_at(css("#stray .layers"), 60.0, 135.0)
}
