import test_tabs { css, open_tab }

with test_tabs

test "the ending gives the candlenut's years in the undisturbed trench, whatever the crab did" {
  tab = open_tab("/")
  tab.click(css("#stray button", text: "A later shell"))
  expect tab.texts(css(".answer")) == ["In the undisturbed trench, very likely in AD 1326–1353"]
  expect tab.has_text(css(".reason"), "alone said AD 1277–1298, 1328–1352 or 1384–1405.")
  expect tab.has_text(css(".reason"), "down to 28 years")
}

test "the page fits a phone and a tablet" {
  set_time_limit(120s)
  tab = open_tab("/")
  tab.resize(each(320, 390, 820, 1000), 800)
  tab.click("Guess once")
  tab.click(css("#stray button", text: "Down a burrow"))
  expect not tab.overflows_horizontally(css("html"))
}

test "random use never breaks the page" {
  set_time_limit(120s)
  tab = open_tab("/")
  tab.run_random_steps(120)
}
