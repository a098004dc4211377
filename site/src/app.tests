import test_tabs { css, open_tab }
import ./reader { press_scene }

with test_tabs

test "the example in README.md runs as it's shown" {
  tab = open_tab("/")
  nut = css("#layers .layer-candlenut .ranges")
  expect tab.texts(nut) == ["On its own: AD 1277–1298, 1328–1352 or 1384–1405"]
  tab.click("Use the layer order")
  expect tab.texts(nut) == ["AD 1326–1353"]
  press_scene(tab, "Down a burrow")
  expect tab.texts(css("#stray .layer-candlenut :is(.ranges, .push)"))
    == ["AD 1391–1398", "Pushed 55 years later"]
}

test "the page fits a phone and a tablet" {
  set_time_limit(120s)
  tab = open_tab("/")
  tab.resize(each(320, 390, 820, 1000), 800)
  tab.click("Guess once")
  press_scene(tab, "Down a burrow")
  expect not tab.overflows_horizontally(css("html"))
}

test "random use never breaks the page" {
  set_time_limit(120s)
  tab = open_tab("/")
  tab.run_random_steps(120)
}
