// The figures here are the owner's.
import test_tabs { BrowserTab, css, open_tab, wait }
import ../reader {
  carry_by_keys, carry_shell_by_mouse, move_by_keys, open_touch_screen, press_scene,
}
import ../rules/midden { Sample }
import ../rules/trench_checks { first_year_shown, last_year_shown, longest_shown }
import ./stray { badges, heading, pushes, ranges }

with test_tabs

const strain_warning = "The trench is under strain, so these answers deserve less trust."
const no_answer = "No dates fit this order, so the trench can’t answer."
const no_pair = "Choose two different samples that are in use."

fn set_year(tab: BrowserTab, to: Int) { tab.type("Before the year", "{to}") }

fn choose(tab: BrowserTab, first: Sample, second: Sample) {
  tab.type("One sample", first.title)
  tab.type("Another sample", second.title)
}

// The spans, their chances and the gaps, in the order that they're listed.
fn lengths_shown(tab: BrowserTab) -> List<Text> {
  tab.texts(css("#asking .period > *, #asking .gap"))
}

// All that's shown under the two choices.
fn caption(tab: BrowserTab) -> List<Text> { tab.texts(css("#asking figcaption > *")) }

// From the top down.
fn chances(tab: BrowserTab) -> List<Text> { tab.texts(css("#asking .chance b")) }

// All that a sample's row says beside its name.
fn said_of(tab: BrowserTab, sample: Sample) -> Text {
  tab.texts(css("#asking .layer-{sample.name} .summary > *")).join(", ")
}

fn cautions(tab: BrowserTab) -> List<Text> { tab.texts(css("#asking .caution")) }

fn expect_undisturbed_answers(tab: BrowserTab) {
  expect chances(tab) == ["under 1%", "under 1%", "5%", "93%", "over 99%", "over 99%"]
  expect lengths_shown(tab) == ["123–155 years", "96% chance"]
  expect cautions(tab) == []
}

fn expect_burrow_answers(tab: BrowserTab) {
  expect tab.texts(css("#asking h4"))[4..] == ["Oven charcoal", "Stray shell"]
  expect chances(tab) == ["0%", "0%", "0%", "0%", "under 1%", "100%"]
  expect lengths_shown(tab) == ["20–52 years", "95% chance"]
  expect cautions(tab) == [strain_warning]
}

test "the questions come between the crab and the ending, and start with answers" {
  tab = open_tab("/")
  expect tab.texts(css("#stray + #asking:has(+ #ending) h2 small")) == ["5 · The questions"]
  expect tab.texts(css("#asking h4")) == Sample.all.map(sample => Text(sample.title))
  expect said_of(tab, :candlenut) == "93% before AD 1350"
  expect tab.is_visible("From the oven charcoal to the burnt coconut:")
  expect_undisturbed_answers(tab)
}

test "a chance reads 0% or 100% only beyond a sample's last possible year, however unlikely" {
  tab = open_tab("/")
  for (at, chance) in [(1283, "0%"), (1284, "under 1%"), (1340, "47%")] {
    set_year(tab, at)
    expect said_of(tab, :candlenut) == "{chance} before AD {at}"
  }

  for (at, chance) in [(1387, "over 99%"), (1388, "100%")] {
    set_year(tab, at)
    expect said_of(tab, :charcoal) == "{chance} before AD {at}"
  }

  expect tab.attribute("Before the year", "min") == "1200"
  set_year(tab, 1200)
  expect chances(tab) == List.filled(6, Text("0%"))

  expect tab.attribute("Before the year", "max") == "1500"
  set_year(tab, 1500)
  expect chances(tab) == List.filled(6, Text("100%"))
}

fn outline(tab: BrowserTab, path: Str) -> Text {
  tab.attribute(css("#asking .layer-candlenut {path}"), "d") else panic("there's no hill")
}

test "the part of a hill that's earlier than the year is shaded, unlikely years and all" {
  tab = open_tab("/")
  whole = outline(tab, ".whole")
  set_year(tab, 1340)
  expect whole.starts_with("M1283,0 ")
  expect outline(tab, ".before") == "{whole.cut_text("L1340.5,").0}L1340,0 Z "
  set_year(tab, 1283)
  expect outline(tab, ".before") == ""
  set_year(tab, 1500)
  expect outline(tab, ".before") == whole and outline(tab, ".whole") == whole
}

test "two samples give the same length in either order, and one sample twice gives none" {
  tab = open_tab("/")
  for (first, second) in [(Sample.candlenut, Sample.clam), (Sample.clam, Sample.candlenut)] {
    choose(tab, first, second)
    expect lengths_shown(tab) == ["0–49 years", "95% chance"]
    expect tab.is_visible("From the giant clam to the candlenut:")
  }

  choose(tab, :clam, :clam)
  expect caption(tab) == [no_pair] and chances(tab).size == 6
}

test "likely lengths are listed and drawn apart, with the gap between them" {
  tab = open_tab("/")
  tab.click("Use Pearl shell")
  tab.click("Use Giant clam")
  expect lengths_shown(tab)
    == ["20–82 years", "51% chance", "41 unlikely years", "124–155 years", "44% chance"]

  hills = tab.attribute(css(".lengths .likely"), "d") else ""
  expect hills.words().list().filter(step => step.ends_with(",0")).join(" ")
    == "M20,0 L83,0 M124,0 L156,0"
  expect tab.attribute(css(".lengths .strip"), "viewBox") == "0 -104 300 120"
  expect tab.texts(css(".lengths .year-labels span")).join(" ") == "0 50 100 150 200 250 300"
}

test "a chosen sample that's set aside stays chosen, and is answered for when it's back" {
  tab = open_tab("/")
  sample = each(Sample.coconut, Sample.charcoal)
  tab.click("Use {sample.title}")
  expect caption(tab) == [no_pair]
  tab.click("Use {sample.title}")
  expect_undisturbed_answers(tab)
}

test "a sample that's set aside says so, and has no chance, no hill and no say" {
  tab = open_tab("/")
  tab.click("Use Pearl shell")
  tab.click("Use Giant clam")
  expect said_of(tab, :coconut) == "40% before AD 1350"
  expect said_of(tab, :charcoal) == "86% before AD 1350"
  expect said_of(tab, :pearl) == "Set aside" and said_of(tab, :clam) == "Set aside"
  expect tab.count(css("#asking .layer-clam .strip path")) == 0
}

fn pressed_scenes(tab: BrowserTab) -> List<Text> {
  tab.texts(css("#stray [aria-pressed=true], #asking [aria-pressed=true]"))
}

test "the crab's buttons act on the one trench, and strain brings a warning" {
  tab = open_tab("/")
  press_scene(tab, "Down a burrow", passage: "asking")
  expect tab.texts(css("#stray h4"))[5] == "Stray shell"
  expect pressed_scenes(tab) == ["Down a burrow", "Down a burrow"]
  expect_burrow_answers(tab)

  tab.click("Use Stray shell")
  expect cautions(tab) == [] and said_of(tab, :candlenut) == "93% before AD 1350"
  expect lengths_shown(tab) == ["123–155 years", "96% chance"]
}

test "a crab's button shows as pressed, in both passages, exactly while the trench is its own" {
  tab = open_tab("/")
  press_scene(tab, "Down a burrow")
  tab.click("Use Giant clam")
  expect pressed_scenes(tab) == []
  tab.click("Use Giant clam")
  expect pressed_scenes(tab) == ["Down a burrow", "Down a burrow"]
  tab.type("Stray shell’s lab result", "840")
  expect pressed_scenes(tab) == ["A later shell", "A later shell"]
}

test "a move with the stray shell set aside pushes nothing, and leaves the undisturbed trench alone" {
  tab = open_tab("/")
  tab.click("Use the layer order")
  tab.click("Use Stray shell")
  move_by_keys(tab, :charcoal, -4)
  expect tab.texts(css("#asking h4"))[1..4] == ["Oven charcoal", "Burnt coconut", "Pearl shell"]
  expect ranges(tab)[1..4] == ["AD 1354–1381", "AD 1337–1350", "AD 1335–1349"]
  expect badges(tab) == ["Set aside", "", "Strained", "Strained", "", ""]
  expect pushes(tab) == ["", "", "", "", "", ""]
  expect tab.is_visible("From the burnt coconut to the oven charcoal:")
  expect lengths_shown(tab) == ["8–40 years", "95% chance"]
  expect tab.texts(css("#layers .layer-candlenut .ranges, .answer strong"))
    == ["AD 1326–1353", "AD 1326–1353"]
}

test "a later shell under the clam alone is strained, and the questions are still answered" {
  tab = open_tab("/")
  press_scene(tab, "A later shell")
  for sample in Sample.all {
    if sample is not :clam | :stray { tab.click("Use {sample.title}") }
  }

  expect heading(tab) == "The order holds, but only under strain"
  expect ranges(tab)[3] == "AD 1423–1435" and ranges(tab)[5] == "AD 1421–1433"
  expect badges(tab)[3] == "Strained" and badges(tab)[5] == "Strained"
  expect pushes(tab) == ["", "", "", "Pushed 82 years later", "", ""]

  set_year(tab, 1430)
  choose(tab, :clam, :stray)
  expect chances(tab) == ["51%", "74%"] and lengths_shown(tab) == ["0–7 years", "96% chance"]
  expect cautions(tab) == [strain_warning]
}

test "a conflict has no answers, and what was asked is answered when it ends" {
  tab = open_tab("/")
  answers = css("#asking .chance, #asking .strip path")
  choose(tab, :clam, :charcoal)
  set_year(tab, 1300)
  expect tab.count(answers) == 20

  press_scene(tab, "A later shell", passage: "asking")
  expect cautions(tab) == [no_answer] and tab.count(answers) == 0 and caption(tab) == []

  press_scene(tab, "Left on top", passage: "asking")
  expect cautions(tab) == [] and said_of(tab, :clam) == "13% before AD 1300"
  expect lengths_shown(tab) == ["25–73 years", "95% chance"]
}

test "a conflict says only that it can't answer, whichever samples are chosen" {
  tab = open_tab("/")
  press_scene(tab, "A later shell", passage: "asking")
  tab.click("Use Giant clam")
  choose(tab, :coconut, each(Sample.coconut, Sample.clam))
  expect cautions(tab) == [no_answer] and caption(tab) == []
  expect said_of(tab, :clam) == "Set aside" and said_of(tab, :stray) == "In conflict"
}

test "one sample alone still has a chance, and an empty trench has none" {
  tab = open_tab("/")
  for sample in Sample.all {
    if sample != :candlenut { tab.click("Use {sample.title}") }
  }

  expect chances(tab) == ["65%"] and said_of(tab, :candlenut) == "65% before AD 1350"
  expect caption(tab) == [no_pair]
  tab.click("Use Candlenut")
  expect chances(tab) == [] and cautions(tab) == [] and caption(tab) == [no_pair]
}

test "the answers follow a held sample, and go back if the move is canceled" {
  tab = open_tab("/")
  carry_by_keys(tab, :stray, 5)
  expect_burrow_answers(tab)
  tab.press("escape")
  expect_undisturbed_answers(tab)
}

test "the answers follow the stray shell's slider, and a shell that the mouse is holding" {
  tab = open_tab("/")
  tab.type("Stray shell’s lab result", "840")
  expect said_of(tab, :stray) == "0% before AD 1350"
  expect tab.texts(css("#asking .layer-stray small")) == ["Lab 840 − 400"]

  carry_shell_by_mouse(tab)
  expect tab.texts(css("#asking h4"))[1] == "Stray shell" and cautions(tab) == [no_answer]
}

test "the narrowest fit is a span of one length" {
  tab = open_tab("/")
  move_by_keys(tab, :stray, 1)

  // The shell's first possible year is then the coconut's last.
  tab.type("Stray shell’s lab result", "850")
  choose(tab, :stray, :coconut)
  expect lengths_shown(tab) == ["0 years", "100% chance"]
}

test "a span that leaves out a possible length reads over 99%, and not 100%" {
  tab = open_tab("/")
  tab.click("Use Giant clam")
  move_by_keys(tab, :candlenut, -3)
  move_by_keys(tab, :charcoal, -3)
  move_by_keys(tab, :pearl, -1)
  expect tab.texts(css("#asking h4"))[..5]
    == ["Candlenut", "Stray shell", "Oven charcoal", "Pearl shell", "Burnt coconut"]

  // Lengths up to 109 years are possible.
  tab.type("Stray shell’s lab result", "890")
  choose(tab, :stray, :candlenut)
  expect lengths_shown(tab) == ["0–2 years", "over 99% chance"]
}

// A chance's words as a number, with "under 1%" and "over 99%" between their neighbors.
fn level(chance: Str) -> F64 {
  match chance {
    "under 1%" => 0.5
    "over 99%" => 99.5
    else => chance.strip_suffix("%")?.to_float() else panic("that isn't a chance")
  }
}

test "as the page words them, chances never fall with depth or with the year" {
  set_time_limit(120s)
  tab = open_tab("/")
  press_scene(tab, each("Left on top", "Down a burrow"), passage: "asking")
  var before = List.filled(6, 0.0)
  for at in 1200..=1500 by 5 {
    set_year(tab, at)
    levels = chances(tab).map(chance => level(chance))
    expect levels == levels.sorted()
    for depth in 0..6 { expect levels[depth] >= before[depth] }
    before = levels
  }
}

fn field() -> Text { css("#asking .field") }

// How far across the trench a year begins.
fn across(tab: BrowserTab, at: Int) -> F64 {
  tab.bounding_box(field()).width * F64(at - 1200) / 300.0
}

fn year_shown(tab: BrowserTab) -> Int {
  expect tab.texts(css(".year-line")) == [tab.value("Before the year")]
  tab.value("Before the year").to_int() else panic("the slider has no number")
}

test "the line follows a drag to either end, and stays where it's let go" {
  tab = open_tab("/")
  tab.hover(field())

  // A press that's a little to one side takes hold of the line without moving it.
  tab.point_at(field(), across(tab, 1355), 200.0)
  tab.pointer_down()
  expect year_shown(tab) == 1350
  tab.point_at(field(), across(tab, 1150), 200.0)
  expect year_shown(tab) == 1200
  tab.point_at(field(), across(tab, 1520), 300.0)
  expect year_shown(tab) == 1500
  tab.point_at(field(), across(tab, 1345), 300.0)
  tab.pointer_up()
  tab.point_at(field(), across(tab, 1400), 300.0)
  expect said_of(tab, :candlenut) == "47% before AD 1340"
}

test "a press brings the line there, even in a conflict, and the arrow keys move it by a year" {
  tab = open_tab("/")
  press_scene(tab, "A later shell", passage: "asking")
  tab.hover(field())
  tab.point_at(field(), across(tab, 1299), 200.0)
  tab.pointer_down()
  tab.pointer_up()
  tab.press_in("Before the year", "right")
  expect year_shown(tab) == 1300
}

test "a finger drags the line only by taking hold of it, and an interrupted drag puts it back" {
  tab = open_touch_screen()
  tab.resize(390, 800)
  tab.hover(field())
  tab.finger_down(field(), across(tab, 1450), 200.0)
  tab.finger_up()
  expect year_shown(tab) == 1350

  tab.finger_down(field(), across(tab, 1350), 200.0)
  tab.finger_move(field(), across(tab, 1300), 200.0)
  tab.finger_up()
  expect year_shown(tab) == 1300

  tab.finger_down(field(), across(tab, 1300), 200.0)
  tab.finger_move(field(), across(tab, 1400), 200.0)
  expect year_shown(tab) == 1400
  tab.cancel_touch()
  expect year_shown(tab) == 1300
}

test "the line stands at its year on every strip, and nothing else moves or overflows as it goes" {
  set_time_limit(120s)
  tab = open_tab("/")
  tab.resize(each(320, 660, 1000), 800)
  press_scene(tab, "Down a burrow", passage: "asking")
  height = tab.bounding_box(css("#asking")).height
  for at in [1200, 1295, 1395, 1500] {
    set_year(tab, at)
    line = tab.bounding_box(css(".year-line"))
    for strip in tab.bounding_boxes(css("#asking .trench :is(.strip, .year-labels)")) {
      expect (line.x + line.width / 2.0).is_near(
        strip.x + strip.width * F64(at - 1200) / 300.0,
        0.5,
      )
    }

    expect tab.bounding_box(css("#asking")).height == height
    expect not tab.overflows_horizontally(css("html"))
  }
}

test "a button stays under the finger, though pressing it changes the height of the passage above" {
  set_time_limit(120s)
  tab = open_tab("/")
  tab.resize(each(390, 1280), 1000)
  tab.hover(css("#asking .choices"))
  before = tab.bounding_box(css("#asking .choices")).y
  for title in ["A later shell", "Down a burrow", "Left on top"] {
    press_scene(tab, title, passage: "asking")
    wait(50ms)
    expect tab.bounding_box(css("#asking .choices")).y.is_near(before, 1.0)
  }
}

test "the answers are checked over the whole of the page's own axes" {
  expect year_limits == Limits { least: first_year_shown, most: last_year_shown }
  expect length_axis.high == longest_shown
}
