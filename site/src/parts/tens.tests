// The figures are the owner's, except beside narrow gaps, where they come from a separate
// calculation in Python.
import test_tabs { BrowserTab, css, open_tab, wait }
import ../reader { open_touch_screen }

with test_tabs

const exact_note = "Years beside a narrow gap stay exact, since rounding would close it."

fn switch_in(passage: Str) -> Text { css("#{passage} .tens input") }

fn open_rounded() -> BrowserTab {
  tab = open_tab("/")
  tab.click(switch_in("wiggles"))
  tab
}

fn are_on(tab: BrowserTab) -> (Bool, Bool) {
  (tab.is_checked(switch_in("wiggles")), tab.is_checked(switch_in("seawater")))
}

fn heading(tab: BrowserTab, passage: Str) -> Text { tab.texts(css("#{passage} h3")).join("") }

// All that's written under a passage's heading.
fn listed(tab: BrowserTab, passage: Str) -> List<Text> {
  tab.texts(css("#{passage} figcaption :is(.period > *, .gap, p)"))
}

test "the switch starts off, rounds the first list and its heading, and puts them back" {
  tab = open_tab("/")
  expect tab.texts(css(".tens")) == ["Round to tens", "Round to tens"]
  expect are_on(tab) == (false, false)

  tab.click(switch_in("wiggles"))
  expect heading(tab, "wiggles") == "3 separate periods, 103 years in all"
  expect listed(tab, "wiggles") == [
    "AD 1270–1300", "31% chance", "19 unlikely years", "AD 1320–1360", "36% chance",
    "19 unlikely years", "AD 1380–1410", "33% chance",
  ]

  tab.click(switch_in("wiggles"))
  expect heading(tab, "wiggles") == "3 separate periods, 69 likely years in all"
  expect listed(tab, "wiggles") == [
    "AD 1277–1298", "30% chance", "29 unlikely years", "AD 1328–1352", "34% chance",
    "31 unlikely years", "AD 1384–1405", "31% chance",
  ]
}

test "a rounded period reads 100% only if it has every possible year" {
  tab = open_rounded()
  tab.type("Lab result", "398")
  expect listed(tab, "wiggles") == ["AD 1440–1480", "over 99% chance"]

  tab.click("A steep slope")
  expect heading(tab, "wiggles") == "One likely period, 31 years long"
  expect listed(tab, "wiggles") == ["AD 1430–1460", "97% chance"]
  tab.type("Lab’s uncertainty", "10")
  expect listed(tab, "wiggles") == ["AD 1430–1460", "100% chance"]
}

test "a period that's already in tens keeps its years and its chance" {
  tab = open_tab("/")
  tab.type("Lab result", "385")
  expect listed(tab, "wiggles") == ["AD 1450–1480", "95% chance"]
  tab.click(switch_in("wiggles"))
  expect listed(tab, "wiggles") == ["AD 1450–1480", "95% chance"]

  tab.type("Lab result", "843")
  expect listed(tab, "wiggles")
    == ["AD 1130–1150", "3% chance", "39 unlikely years", "AD 1190–1240", "93% chance"]
}

test "the period of a curve with no wiggles is rounded too" {
  tab = open_rounded()
  tab.click("Imagine a curve with no wiggles")
  expect listed(tab, "wiggles") == ["AD 1270–1370", "98% chance"]
}

test "the second passage has the same setting, and keeps its verdict" {
  tab = open_tab("/")
  tab.click(switch_in("seawater"))
  expect are_on(tab) == (true, true) and listed(tab, "wiggles")[0] == "AD 1270–1300"
  expect heading(tab, "seawater") == "The shell looks 400 radiocarbon years older than the nut"
  expect listed(tab, "seawater") == ["AD 970–1020", "99% chance"]

  tab.click("This lagoon: 400 ± 20")
  expect heading(tab, "seawater") == "Now the shell and the nut could be from one meal"
  expect listed(tab, "seawater") == [
    "AD 1270–1310", "31% chance", "9 unlikely years", "AD 1320–1360", "35% chance",
    "9 unlikely years", "AD 1370–1410", "32% chance",
  ]

  tab.click(switch_in("wiggles"))
  expect are_on(tab) == (false, false) and listed(tab, "seawater")[0] == "AD 1272–1303"
}

test "periods that rounding would join keep their gap, and each passage says why" {
  tab = open_rounded()
  tab.type("Lab result", "600")
  expect heading(tab, "wiggles") == "3 separate periods, 95 years in all"
  expect listed(tab, "wiggles") == [
    "AD 1280–1309", "32% chance", "7 unlikely years", "AD 1317–1350", "36% chance",
    "39 unlikely years", "AD 1390–1420", "30% chance", exact_note,
  ]

  tab.click("This lagoon: 400 ± 20")
  tab.type("Take off for the sea", "410")
  expect listed(tab, "seawater") == [
    "AD 1270–1306", "31% chance", "12 unlikely years", "AD 1319–1360", "35% chance",
    "19 unlikely years", "AD 1380–1420", "31% chance", exact_note,
  ]

  tab.click(switch_in("seawater"))
  expect not tab.is_visible(exact_note)
}

// Where each shape that stands for a period begins on its chart's axis, and how wide it is.
fn drawn(tab: BrowserTab) -> List<(F64, F64)> {
  tab.bounding_boxes(css(".chart :is(.match, .beam, .bar, .likely, .outline)"))
    .map(box => (box.x, box.width))
}

test "the charts, the later passages and the ending don't change with it" {
  tab = open_tab("/")
  later = css("#seawater ~ section")
  (shapes, said) = (drawn(tab), tab.texts(later))
  expect shapes.size == 19 and said.size == 4

  tab.click(switch_in("wiggles"))
  expect drawn(tab) == shapes and tab.texts(later) == said
  expect tab.texts(css("#stray .layer-candlenut .ranges")) == ["AD 1326–1353"]
  expect tab.texts(css(".answer")) == ["In the undisturbed trench, very likely in AD 1326–1353"]
  expect tab.texts(css("#asking .period > *")) == ["123–155 years", "96% chance"]
}

test "it stays on through a drag and every button of its passages" {
  tab = open_rounded()
  for passage in ["wiggles", "seawater"] {
    before = listed(tab, passage)
    field = css("#{passage} .field")
    tab.hover(field)
    tab.pointer_down()
    tab.point_at(field, 100.0, 90.0)
    tab.pointer_up()
    expect listed(tab, passage) != before and are_on(tab) == (true, true)
    for title in tab.texts(css("#{passage} button")) { tab.click(title) }
    expect are_on(tab) == (true, true)
  }
}

test "it works by the keyboard and by a finger" {
  tab = open_touch_screen()
  tab.resize(390, 800)
  passage = each("wiggles", "seawater")
  tab.press_in(switch_in(passage), "space")
  expect are_on(tab) == (true, true)
  tab.tap(css("#{passage} .tens"))
  expect are_on(tab) == (false, false)
}

test "the second switch stays under the finger, though the first list changes its height" {
  set_time_limit(120s)
  tab = open_tab("/")
  (width, height) = each((390, 800), (820, 1400), (1000, 1400))
  tab.resize(width, height)
  tab.type("Lab result", "600")
  tab.hover(switch_in("seawater"))
  before = tab.bounding_box(switch_in("seawater")).y
  for _ in 0..2 {
    tab.click(switch_in("seawater"))
    wait(50ms)
    expect tab.bounding_box(switch_in("seawater")).y.is_near(before, 1.0)
  }
}
