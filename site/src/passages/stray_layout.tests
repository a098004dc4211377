// What has to keep its size or its place in the fourth passage.
import test_tabs { BrowserTab, css, open_tab, wait }
import ../parts/crab_trench { Scene }
import ../reader { open_touch_screen, press_scene }
import ./stray { heading, order_shown, ranges }

with test_tabs

fn row_heights(tab: BrowserTab) -> List<F64> {
  tab.bounding_boxes(css("#stray .layer")).map(box => box.height.round()).sorted()
}

// The place under the pointer depends on the rows' heights, so they mustn't depend on that place.
test "no row changes its height while a sample is held, whatever the window and the dates" {
  set_time_limit(120s)
  tab = open_tab("/")
  tab.resize(each(320, 390, 660, 1000), 1100)
  for scene in Scene.all {
    press_scene(tab, scene.title)
    before = row_heights(tab)
    tab.press_in("Move Stray shell", "space")
    for _ in 0..5 {
      tab.press(if scene.is_on_top { "down" } else { "up" })
      expect row_heights(tab) == before
    }

    // After the drop, each row has room for its words and all of its strip.
    tab.press("space")
    expect order_shown(tab)[if scene.is_on_top { 5 } else { 0 }] == "Stray shell"
    expect tab.bounding_boxes(css("#stray .strip")).all(strip => strip.height > 51.0)
  }
}

test "a second click in the same spot brings back a sample that the first set aside" {
  tab = open_tab("/")
  tab.resize(1000, 800)
  tab.hover("Use Candlenut")
  for is_used in [false, true] {
    tab.pointer_down()
    tab.pointer_up()
    wait(50ms)
    expect tab.is_checked("Use Candlenut") == is_used
  }

  expect ranges(tab)[3] == "AD 1326–1353"
}

test "a box stays under the finger as it ends a conflict, and as it brings it back" {
  set_time_limit(120s)
  tab = open_touch_screen()
  tab.resize(each(320, 390), 800)
  press_scene(tab, "A later shell")
  tab.hover("Use Stray shell")
  before = tab.bounding_box("Use Stray shell")
  for verdict in ["The layers and the lab agree", "Conflict: no dates fit this order"] {
    tab.tap("Use Stray shell")
    wait(50ms)
    after = tab.bounding_box("Use Stray shell")
    expect after.x.is_near(before.x, 2.0) and after.y.is_near(before.y, 2.0)
    expect heading(tab) == verdict
  }
}

test "every layer's strip lines up with the years that are written under the trench" {
  tab = open_tab("/")
  tab.resize(each(390, 1280), 800)
  for passage in ["#layers", "#stray"] {
    axis = tab.bounding_box(css("{passage} .year-labels"))
    for strip in tab.bounding_boxes(css("{passage} .strip")) {
      expect strip.x.is_near(axis.x, 0.5) and strip.width.is_near(axis.width, 0.5)
    }
  }
}
