// Moving a sample in the fourth passage, by the mouse, a finger or the keys.
import test_tabs { css, open_tab, wait }
import ../reader { carry_by_keys, carry_shell_by_mouse, move_by_keys, open_touch_screen }
import ./stray { heading, order_shown, ranges }

with test_tabs

test "the shell can be dragged down a layer" {
  tab = open_tab("/")
  shell = css("#stray .layer-stray .soil")
  carry_shell_by_mouse(tab)

  // While it's held, the shell is still in sight and the dates have already changed.
  wait(1s)
  expect tab.bounding_box(shell).overlaps(tab.bounding_box(css("#stray .sortable-gap")))
  expect tab.texts(css("#stray .layer-coconut .ranges")) == ["AD 1406–1418"]
  tab.pointer_up()
  expect order_shown(tab)[..3] == ["Burnt coconut", "Stray shell", "Pearl shell"]
  expect ranges(tab)[..2] == ["AD 1406–1418", "AD 1404–1415"]
}

test "a shell that's dragged steadily to the bottom stays there, though the rows' words wrap" {
  set_time_limit(120s)
  tab = open_tab("/")
  tab.resize(1000, 1100)
  tab.hover(css("#asking h2"))
  tab.point_at(css("#stray .layer-stray .soil"), 20.0, 50.0)
  tab.pointer_down()
  tab.point_at(css("#stray .layers"), 20.0, 100.0)
  for y in [430.0, 440.0, 450.0, 460.0] {
    tab.point_at(css("#stray .layers"), 20.0, y)
    wait(50ms)
    expect tab.texts(css("#stray .layer-charcoal .ranges")) == ["AD 1354–1381"]
  }

  tab.pointer_up()
  expect order_shown(tab)[5] == "Stray shell"
}

test "a finger moves a sample by resting on it and sliding, or by two taps" {
  set_time_limit(120s)
  tab = open_touch_screen()
  tab.resize(390, 1100)
  tab.hover(css("#asking h2"))
  tab.finger_down(css("#stray .layer-stray .soil"), 20.0, 50.0)
  wait(1s)
  tab.finger_move(css("#stray .layers"), 20.0, 160.0)
  tab.finger_up()
  expect order_shown(tab)[1] == "Stray shell" and ranges(tab)[0] == "AD 1406–1418"

  wait(1s)
  tab.tap("Move Stray shell")
  tab.tap(css("#stray .layer-charcoal .soil"))
  expect order_shown(tab)[5] == "Stray shell" and ranges(tab)[4] == "AD 1354–1381"
}

test "the keys move a sample too, and Escape leaves it where it was" {
  tab = open_tab("/")
  carry_by_keys(tab, :stray, 1)
  expect heading(tab) == "The order holds, but only under strain"
  tab.press("escape")
  expect order_shown(tab)[0] == "Stray shell" and heading(tab) == "The layers and the lab agree"

  move_by_keys(tab, :stray, 5)
  expect order_shown(tab)[5] == "Stray shell" and ranges(tab)[4] == "AD 1354–1381"
}
