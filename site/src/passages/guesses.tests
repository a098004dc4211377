import test_tabs { BrowserTab, css, open_tab, wait }

with test_tabs

fn tally_text(tab: BrowserTab) -> Text { tab.texts(css(".tally")).join("") }

test "a single guess pins a year on each layer, and says truly whether it fits" {
  tab = open_tab("/")
  var fitting = 0
  for round in 1..=60 {
    tab.click("Guess once")
    pins = tab.texts(css(".pin"))
    years = pins.map(pin => pin.first_bytes(4).to_int() else panic("a pin has no year"))
    expect years.size == 5 and 1271 <= years[2] <= 1412
    for depth, pin in pins {
      expect pin.ends_with("too young") == (years[depth] > (years[..depth].min() else 9999))
    }

    is_ordered = years == years.sorted().reversed()
    if is_ordered { fitting += 1 }
    expect tally_text(tab).starts_with(if is_ordered { "That one fits!" } else { "Thrown out" })
    expect tally_text(tab).contains(" {fitting} of {round} fit so far.")
  }
}

test "each pin stands at the year that it names" {
  tab = open_tab("/")
  tab.click("Guess once")
  axis = tab.bounding_box(css("#layers .year-labels"))
  names = tab.texts(css(".pin"))
  expect names.size == 5
  for depth, pin in tab.bounding_boxes(css(".pin")) {
    year = names[depth].first_bytes(4).to_int() else panic("a pin has no year")
    expect (1200.0 + 300.0 * (pin.x - axis.x) / axis.width).is_near(F64(year), 0.5)
  }
}

test "about one guess in forty fits, and its dots are on the hills that survive" {
  tab = open_tab("/")
  tab.click("Guess 1,000 times")
  tab.click("Guess 1,000 times")
  wait(3s)
  fitting = tab.count(css(".layer-candlenut .dot"))
  expect tally_text(tab).starts_with("{fitting} of 2,000 fit so far.")

  // The chance that a guess fits is 2.3%, so this is 46 give or take three standard errors.
  expect 26 <= fitting <= 66

  // On an axis from 1200 to 1500, the candlenut's middle hill is from 40% to 53% of the way across.
  style = tab.attribute(css(".layer-candlenut .dot:first-of-type"), "style") else ""
  (_, some(rest)) = style.cut_text("left:") else panic("the dot has no place")
  expect 40.0 <= (rest.cut('%').0.trim().to_float() else 0.0) <= 53.0
}

test "clearing stops the guesses that are running or waiting" {
  tab = open_tab("/")
  tab.click("Guess 1,000 times")
  tab.click("Guess 1,000 times")
  wait(500ms)
  tab.click("Clear")
  wait(3s)
  expect tab.count(css(".dot")) == 0 and tally_text(tab) == "" and tab.is_disabled("Clear")
}
