import test_tabs { css, open_tab }
import ./reader { press_scene }

with test_tabs

test "the page fits a phone and a tablet" {
  set_time_limit(120s)
  tab = open_tab("/")
  tab.resize(each(320, 390, 820, 1000), 800)
  tab.click("Guess once")
  press_scene(tab, "Down a burrow")
  expect not tab.overflows_horizontally(css("html"))
}

test "random use never breaks the page" {
  set_time_limit(120s)
  tab = open_tab("/")
  tab.run_random_steps(120)
}
