import test_tabs { BrowserTab, css, open_tab }
import ../reader { open_touch_screen }

with test_tabs

fn field() -> Text { css("#wiggles .field") }

// How far down the chart an age is. The chart runs from 1250 at the top to 100 at the bottom.
fn depth_of(tab: BrowserTab, age: F64) -> F64 {
  tab.bounding_box(field()).height * (1250.0 - age) / 1150.0
}

// A pixel is about four years.
fn is_band_near(tab: BrowserTab, age: Int) -> Bool {
  shown = tab.value("Lab result").to_int() else panic("the slider has no number")
  (shown - age).abs() <= 4
}

test "the band follows a drag, and stays where it's let go" {
  tab = open_tab("/")
  tab.point_at(field(), 200.0, depth_of(tab, 650.0))
  tab.pointer_down()
  expect tab.value("Lab result") == "630"
  tab.point_at(field(), 200.0, depth_of(tab, 460.0))
  expect is_band_near(tab, 440) and tab.count(css("#wiggles .period")) == 1
  tab.pointer_up()
  tab.point_at(field(), 200.0, depth_of(tab, 900.0))
  expect is_band_near(tab, 440)
}

test "a press away from the band brings it there, and it stops at its limits" {
  tab = open_tab("/")
  tab.point_at(field(), 200.0, depth_of(tab, 900.0))
  tab.pointer_down()
  expect is_band_near(tab, 900)
  tab.point_at(field(), 200.0, -30.0)
  expect tab.texts(css("#wiggles .handle")) == ["990 ± 20"]
  tab.point_at(field(), 200.0, depth_of(tab, 110.0))
  expect tab.texts(css("#wiggles .handle")) == ["310 ± 20"]
}

test "a right click leaves the band alone" {
  tab = open_tab("/")
  tab.click("A flat stretch")
  tab.right_click(field())
  expect tab.value("Lab result") == "910"
}

test "a finger moves the band only by taking hold of it" {
  tab = open_touch_screen()
  tab.finger_down(field(), 200.0, depth_of(tab, 950.0))
  tab.finger_up()
  expect tab.value("Lab result") == "630"

  tab.finger_down(field(), 200.0, depth_of(tab, 630.0))
  tab.finger_move(field(), 200.0, depth_of(tab, 800.0))
  tab.finger_up()
  expect is_band_near(tab, 800)
}

test "a second finger is ignored, and an interrupted drag puts the band back" {
  tab = open_touch_screen()
  tab.finger_down(field(), 200.0, depth_of(tab, 630.0))
  tab.finger_move(field(), 200.0, depth_of(tab, 800.0))
  tab.finger_down(field(), 300.0, depth_of(tab, 800.0), finger: 2)
  tab.finger_move(field(), 300.0, depth_of(tab, 400.0), finger: 2)
  expect is_band_near(tab, 800)
  tab.cancel_touch()
  expect tab.value("Lab result") == "630"
}
