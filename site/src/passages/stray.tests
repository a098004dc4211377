// The dates, pushes and strain in the fourth passage. The stray_*.tests beside this file have its
// other tests, and share these ways of reading it.
import test_tabs { BrowserTab, css, open_tab }
import ../reader { move_by_keys, press_scene }
import ../rules/midden { Find, Sample }
import ../rules/trench_checks

with test_tabs

pub fn ranges(tab: BrowserTab) -> List<Text> { tab.texts(css("#stray .ranges")) }

pub fn order_shown(tab: BrowserTab) -> List<Text> { tab.texts(css("#stray h4")) }

// One kind of note for each row, from the top down. It's empty if the row has none.
fn notes(tab: BrowserTab, kind: Str) -> List<Text> {
  List.filled_by(
    6,
    depth => tab.texts(css("#stray .layers > :nth-child({depth + 1}) {kind}")).join(""),
  )
}

pub fn pushes(tab: BrowserTab) -> List<Text> { notes(tab, ".push") }

pub fn badges(tab: BrowserTab) -> List<Text> { notes(tab, ".badge") }

pub fn heading(tab: BrowserTab) -> Text { tab.texts(css(".verdict h3")).join("") }

pub fn last_sentence(tab: BrowserTab) -> Text {
  verdict = tab.texts(css(".verdict p")).join("")
  verdict.cut_text("So there is no combined estimate. ").1 else panic("there's no conflict")
}

pub const undisturbed_ranges: List<Text> = [
  "AD 1392–1413", "AD 1347–1390", "AD 1326–1353", "AD 1293–1333", "AD 1251–1275",
]

test "on top, the stray shell agrees with the layers" {
  tab = open_tab("/")
  expect heading(tab) == "The layers and the lab agree"
  expect ranges(tab)[0] == "AD 1412–1442" and ranges(tab)[1..] == undisturbed_ranges
  expect tab.count(css("#stray .badge, #stray .push")) == 0
}

test "down a burrow, it strains the sequence and pushes the other dates later" {
  tab = open_tab("/")
  press_scene(tab, "Down a burrow")
  expect heading(tab) == "The order holds, but only under strain"
  expect ranges(tab) == [
    "AD 1396–1413", "AD 1392–1399", "AD 1391–1398", "AD 1391–1397", "AD 1354–1381", "AD 1300–1325",
  ]
  expect tab.has_text(css(".verdict"), "the pearl shell, the giant clam and the stray shell into")
  expect tab.texts(css("#stray .badge")) == ["Strained", "Strained", "Strained"]
  expect pushes(tab) == [
    "",
    "Pushed 28 years later",
    "Pushed 55 years later",
    "Pushed 81 years later",
    "Pushed 104 years later",
    "",
  ]
}

test "halfway down, it pushes the layers under it earlier" {
  tab = open_tab("/")
  move_by_keys(tab, :stray, 2)
  expect ranges(tab)[3] == "AD 1286–1304 or 1324–1327"
  expect tab.texts(css("#stray .push")) == ["Pushed 43 years earlier", "Pushed 19 years earlier"]
}

test "a sample is pushed only once it has moved ten whole years, and then to the nearest year" {
  tab = open_tab("/")
  move_by_keys(tab, :stray, 1)
  expect ranges(tab)[0] == "AD 1406–1418"
  expect tab.texts(css("#stray .layer-coconut .badge")) == ["Strained"]

  // The coconut's mean year moves by 9.1, 9.9, 10.4 and 10.8.
  for (lab_age, said) in [
    (910, ""),
    (904, ""),
    (898, "Pushed 10 years later"),
    (895, "Pushed 11 years later"),
  ] {
    tab.type("Stray shell’s lab result", "{lab_age}")
    expect pushes(tab)[0] == said
  }
}

test "a sample whose two periods stay put, and about as likely as before, isn't said to be pushed" {
  tab = open_tab("/")
  for sample in Sample.all[1..5] { tab.click("Use {sample.title}") }
  tab.type("Stray shell’s lab result", "898")

  // The shell only takes the charcoal's two periods from 47% and 48% to 49% and 46%.
  expect ranges(tab)[5] == "AD 1251–1274 or 1354–1381"
  expect tab.texts(css("#stray .push")) == []
}

test "a shell that's old enough belongs at the bottom, and not on top" {
  tab = open_tab("/")
  press_scene(tab, "Down a burrow")
  tab.type("Stray shell’s lab result", "1170")
  expect heading(tab) == "The layers and the lab agree"
  press_scene(tab, "Left on top")
  expect tab.value("Stray shell’s lab result") == "910"
  tab.type("Stray shell’s lab result", "1170")
  expect heading(tab) == "The order holds, but only under strain"
}

test "an old shell on top strains the two layers under it, and pushes just those earlier" {
  tab = open_tab("/")
  tab.type("Stray shell’s lab result", "1170")
  expect ranges(tab) == [
    "AD 1358–1378", "AD 1337–1350", "AD 1335–1348", "AD 1324–1347", "AD 1290–1333", "AD 1251–1275",
  ]
  expect badges(tab) == ["Strained", "Strained", "Strained", "", "", ""]
  expect pushes(tab) == ["", "Pushed 59 years earlier", "Pushed 27 years earlier", "", "", ""]
}

test "with every sample set aside there's no order, until a scene puts them back" {
  tab = open_tab("/")
  for sample in Sample.all { tab.click("Use {sample.title}") }
  expect heading(tab) == "There is no order to use" and tab.count(css("#stray .combined")) == 0
  press_scene(tab, "Left on top")
  expect tab.count(css("#stray .combined")) == 6
}

test "it takes two samples in use to make an order" {
  tab = open_tab("/")
  for sample in Sample.all[2..] { tab.click("Use {sample.title}") }
  expect heading(tab) == "The layers and the lab agree"
  tab.click("Use Stray shell")
  expect heading(tab) == "There is no order to use"
}

test "no setting of the shell's age runs off the trench's axis" {
  shell = Find { sample: :stray, lab_age: each(age_limits.least, age_limits.most) }
  for year, weight in shell.alone().weights {
    if weight > 0 { expect layer.years.low <= year < layer.years.high }
  }
}

test "the trenches that the rules are tested on cover the whole slider" {
  expect age_limits == Limits { least: trench_checks.least_age, most: trench_checks.most_age }
}
