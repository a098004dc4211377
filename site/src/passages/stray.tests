import random
import test_tabs { BrowserTab, css, open_tab, wait }
import ../reader {
  carry_by_keys, carry_shell_by_mouse, move_by_keys, open_touch_screen, press_scene,
}
import ../rules/trench_checks

with test_tabs

fn ranges(tab: BrowserTab) -> List<Text> { tab.texts(css("#stray .ranges")) }

fn order_shown(tab: BrowserTab) -> List<Text> { tab.texts(css("#stray h4")) }

// From the top down.
fn pushes(tab: BrowserTab) -> List<Text> {
  List.filled_by(
    6,
    depth => tab.texts(css("#stray .layers > :nth-child({depth + 1}) .shift")).join(""),
  )
}

fn heading(tab: BrowserTab) -> Text { tab.texts(css(".verdict h3")).join("") }

const undisturbed_ranges: List<Text> = [
  "AD 1392–1413", "AD 1347–1390", "AD 1326–1353", "AD 1293–1333", "AD 1251–1275",
]

test "on top, the stray shell agrees with the layers" {
  tab = open_tab("/")
  expect heading(tab) == "The layers and the lab agree"
  expect ranges(tab)[0] == "AD 1412–1442" and ranges(tab)[1..] == undisturbed_ranges
  expect tab.count(css("#stray .badge, #stray .shift")) == 0
}

test "down a burrow, it strains the sequence and pushes the other dates later" {
  tab = open_tab("/")
  press_scene(tab, "Down a burrow")
  expect heading(tab) == "The order holds, but only under strain"
  expect ranges(tab) == [
    "AD 1396–1413", "AD 1392–1399", "AD 1391–1398", "AD 1391–1397", "AD 1354–1381", "AD 1300–1325",
  ]
  expect tab.has_text(css(".verdict"), "the pearl shell, the giant clam and the stray shell into")
  expect tab.texts(css("#stray .badge")) == ["Strained", "Strained", "Strained"]
  expect pushes(tab) == [
    "",
    "Pushed 28 years later",
    "Pushed 55 years later",
    "Pushed 81 years later",
    "Pushed 104 years later",
    "",
  ]
}

test "halfway down, it pushes the layers under it earlier" {
  tab = open_tab("/")
  move_by_keys(tab, :stray, 2)
  expect ranges(tab)[3] == "AD 1286–1304 or 1324–1327"
  expect tab.texts(css("#stray .shift")) == ["Pushed 43 years earlier", "Pushed 19 years earlier"]
}

test "a sample is pushed only once it has moved ten whole years, and then to the nearest year" {
  tab = open_tab("/")
  move_by_keys(tab, :stray, 1)
  expect ranges(tab)[0] == "AD 1406–1418"
  expect tab.texts(css("#stray .layer-coconut .badge")) == ["Strained"]

  // The coconut's mean year moves by 9.1, 9.9, 10.4 and 10.8.
  for (lab_age, said) in [
    (910, ""),
    (904, ""),
    (898, "Pushed 10 years later"),
    (895, "Pushed 11 years later"),
  ] {
    tab.type("Stray shell’s lab result", "{lab_age}")
    expect pushes(tab)[0] == said
  }
}

test "a sample whose two periods stay put, and about as likely as before, isn't said to be pushed" {
  tab = open_tab("/")
  for sample in Sample.all[1..5] { tab.click("Use {sample.title}") }
  tab.type("Stray shell’s lab result", "898")

  // The shell only takes the charcoal's two periods from 47% and 48% to 49% and 46%.
  expect ranges(tab)[5] == "AD 1251–1274 or 1354–1381"
  expect tab.texts(css("#stray .shift")) == []
}

test "a conflict is reported with its reason, and nothing combined is written or drawn" {
  tab = open_tab("/")
  combined = css("#stray .combined, #stray .years:not(.alone), #stray .shift")
  expect tab.count(combined) == 12
  press_scene(tab, "A later shell")
  expect heading(tab) == "Conflict: no dates fit this order"
  expect tab.has_text(
    css(".verdict"),
    "the stray shell in AD 1421 at the earliest, yet it lies under the burnt coconut, from AD 1418",
  )
  expect tab.count(combined) == 0
  expect ranges(tab).all(range => range.starts_with("On its own: "))
  expect tab.texts(css("#stray .badge")) == List.filled(5, Text("In conflict"))
}

test "setting the shell aside ends the conflict, and using it again brings that back" {
  tab = open_tab("/")
  press_scene(tab, "A later shell")
  tab.click("Use Stray shell")
  expect heading(tab) == "The layers and the lab agree"
  expect ranges(tab)[..5] == undisturbed_ranges and tab.is_visible("Set aside")
  tab.click("Use Stray shell")
  expect heading(tab) == "Conflict: no dates fit this order"
}

test "a shell that's old enough belongs at the bottom, and not on top" {
  tab = open_tab("/")
  press_scene(tab, "Down a burrow")
  tab.type("Stray shell’s lab result", "1170")
  expect heading(tab) == "The layers and the lab agree"
  press_scene(tab, "Left on top")
  expect tab.value("Stray shell’s lab result") == "910"
  tab.type("Stray shell’s lab result", "1170")
  expect heading(tab) == "The order holds, but only under strain"
}

test "with every sample set aside there's no order, until a scene puts them back" {
  tab = open_tab("/")
  for sample in Sample.all { tab.click("Use {sample.title}") }
  expect heading(tab) == "There is no order to use" and tab.count(css("#stray .combined")) == 0
  press_scene(tab, "Left on top")
  expect tab.count(css("#stray .combined")) == 6
}

test "it takes two samples in use to make an order" {
  tab = open_tab("/")
  for sample in Sample.all[2..] { tab.click("Use {sample.title}") }
  expect heading(tab) == "The layers and the lab agree"
  tab.click("Use Stray shell")
  expect heading(tab) == "There is no order to use"
}

test "the shell can be dragged down a layer" {
  tab = open_tab("/")
  shell = css("#stray .layer-stray .soil")
  carry_shell_by_mouse(tab)

  // While it's held, the shell is still in sight and the dates have already changed.
  wait(1s)
  expect tab.bounding_box(shell).overlaps(tab.bounding_box(css("#stray .sortable-gap")))
  expect tab.texts(css("#stray .layer-coconut .ranges")) == ["AD 1406–1418"]
  tab.pointer_up()
  expect order_shown(tab)[..3] == ["Burnt coconut", "Stray shell", "Pearl shell"]
  expect ranges(tab)[..2] == ["AD 1406–1418", "AD 1404–1415"]
}

test "a shell that's dragged steadily to the bottom stays there, though the rows' words wrap" {
  set_time_limit(120s)
  tab = open_tab("/")
  tab.resize(1000, 1100)
  tab.hover(css("#asking h2"))
  tab.point_at(css("#stray .layer-stray .soil"), 20.0, 50.0)
  tab.pointer_down()
  tab.point_at(css("#stray .layers"), 20.0, 100.0)
  for y in [430.0, 440.0, 450.0, 460.0] {
    tab.point_at(css("#stray .layers"), 20.0, y)
    wait(50ms)
    expect tab.texts(css("#stray .layer-charcoal .ranges")) == ["AD 1354–1381"]
  }

  tab.pointer_up()
  expect order_shown(tab)[5] == "Stray shell"
}

test "a finger moves a sample by resting on it and sliding, or by two taps" {
  set_time_limit(120s)
  tab = open_touch_screen()
  tab.resize(390, 1100)
  tab.hover(css("#asking h2"))
  tab.finger_down(css("#stray .layer-stray .soil"), 20.0, 50.0)
  wait(1s)
  tab.finger_move(css("#stray .layers"), 20.0, 160.0)
  tab.finger_up()
  expect order_shown(tab)[1] == "Stray shell" and ranges(tab)[0] == "AD 1406–1418"

  wait(1s)
  tab.tap("Move Stray shell")
  tab.tap(css("#stray .layer-charcoal .soil"))
  expect order_shown(tab)[5] == "Stray shell" and ranges(tab)[4] == "AD 1354–1381"
}

fn row_heights(tab: BrowserTab) -> List<F64> {
  tab.bounding_boxes(css("#stray .layer")).map(box => box.height.round()).sorted()
}

// The place under the pointer depends on the rows' heights, so they mustn't depend on that place.
test "no row changes its height while a sample is held, whatever the window and the dates" {
  set_time_limit(120s)
  tab = open_tab("/")
  tab.resize(each(320, 390, 660, 1000), 1100)
  for scene in Scene.all {
    press_scene(tab, scene.title)
    before = row_heights(tab)
    tab.press_in("Move Stray shell", "space")
    for _ in 0..5 {
      tab.press(if scene.is_on_top { "down" } else { "up" })
      expect row_heights(tab) == before
    }

    // After the drop, each row has room for its words and all of its strip.
    tab.press("space")
    expect order_shown(tab)[if scene.is_on_top { 5 } else { 0 }] == "Stray shell"
    expect tab.bounding_boxes(css("#stray .strip")).all(strip => strip.height > 51.0)
  }
}

test "a second click in the same spot brings back a sample that the first set aside" {
  tab = open_tab("/")
  tab.resize(1000, 800)
  tab.hover("Use Candlenut")
  for is_used in [false, true] {
    tab.pointer_down()
    tab.pointer_up()
    wait(50ms)
    expect tab.is_checked("Use Candlenut") == is_used
  }

  expect ranges(tab)[3] == "AD 1326–1353"
}

test "a box stays under the finger as it ends a conflict, and as it brings it back" {
  set_time_limit(120s)
  tab = open_touch_screen()
  tab.resize(each(320, 390), 800)
  press_scene(tab, "A later shell")
  tab.hover("Use Stray shell")
  before = tab.bounding_box("Use Stray shell")
  for verdict in ["The layers and the lab agree", "Conflict: no dates fit this order"] {
    tab.tap("Use Stray shell")
    wait(50ms)
    after = tab.bounding_box("Use Stray shell")
    expect after.x.is_near(before.x, 2.0) and after.y.is_near(before.y, 2.0)
    expect heading(tab) == verdict
  }
}

test "the keys move a sample too, and Escape leaves it where it was" {
  tab = open_tab("/")
  carry_by_keys(tab, :stray, 1)
  expect heading(tab) == "The order holds, but only under strain"
  tab.press("escape")
  expect order_shown(tab)[0] == "Stray shell" and heading(tab) == "The layers and the lab agree"

  move_by_keys(tab, :stray, 5)
  expect order_shown(tab)[5] == "Stray shell" and ranges(tab)[4] == "AD 1354–1381"
}

test "a conflict that takes four samples names them all, and no others" {
  tab = open_tab("/")
  move_by_keys(tab, :stray, 2)
  move_by_keys(tab, :clam, 1)
  expect heading(tab) == "Conflict: no dates fit this order"
  expect tab.has_text(
    css(".verdict"),
    "puts the pearl shell, the stray shell, the oven charcoal and the giant clam in this order.",
  )
  expect tab.count(css("#stray .badge")) == 4
  expect tab.count(css("#stray .layer-coconut .badge, #stray .layer-candlenut .badge")) == 0
}

fn last_sentence(tab: BrowserTab) -> Text {
  verdict = tab.texts(css(".verdict p")).join("")
  verdict.cut_text("So there is no combined estimate. ").1 else panic("there's no conflict")
}

// The samples that are marked "In conflict", in the order of their table.
fn marked(tab: BrowserTab) -> List<Sample> {
  Sample.all.filter(sample => tab.has_text(css("#stray .layer-{sample.name}"), "In conflict"))
}

const stray_is_way_out = "Setting aside the stray shell would end the conflict."

test "a later shell clashes with four samples, and is the one way out" {
  tab = open_tab("/")
  press_scene(tab, "A later shell")
  expect tab.texts(css(".verdict p")) == [
    "The lab’s results put the stray shell in AD 1421 at the earliest, yet it lies under the burnt coconut, from AD 1418 at the latest. So there is no combined estimate. Setting aside the stray shell would end the conflict.",
  ]
  expect marked(tab) == [:stray, :coconut, :pearl, :candlenut, :charcoal]
  expect Sample.all.all(sample => tab.is_checked("Use {sample.title}"))

  tab.click("Use Burnt coconut")
  expect tab.texts(css("#stray .layer-coconut .badge")) == ["Set aside"]
  expect marked(tab) == [:stray, :pearl, :candlenut, :charcoal]
  expect last_sentence(tab) == stray_is_way_out

  tab.click("Use Stray shell")
  tab.click("Use Burnt coconut")
  expect heading(tab) == "The layers and the lab agree" and ranges(tab)[2] == "AD 1326–1353"
  expect marked(tab) == []
}

test "a conflict follows the slider, until it turns into strain at 868" {
  set_time_limit(120s)
  tab = open_tab("/")
  press_scene(tab, "A later shell")
  for lab_age in 849..=867 {
    tab.type("Stray shell’s lab result", "{lab_age}")
    expect last_sentence(tab) == stray_is_way_out
    if lab_age == 849 {
      expect marked(tab) == [:stray, :coconut, :pearl, :candlenut, :charcoal]
    } else {
      expect marked(tab) == [:stray, :pearl, :candlenut, :charcoal]
    }
  }

  tab.type("Stray shell’s lab result", "868")
  expect heading(tab) == "The order holds, but only under strain" and marked(tab) == []
}

test "a conflict follows a held sample, and either of two samples can be its way out" {
  either = "Setting aside the burnt coconut or the stray shell would end the conflict."
  tab = open_tab("/")
  tab.type("Stray shell’s lab result", "840")
  move_by_keys(tab, :stray, 1)
  expect last_sentence(tab) == either and marked(tab) == [:stray, :coconut]

  carry_by_keys(tab, :stray, 1)
  expect last_sentence(tab) == stray_is_way_out and marked(tab) == [:stray, :coconut, :pearl]

  tab.press("escape")
  expect last_sentence(tab) == either and marked(tab) == [:stray, :coconut]
}

test "two groups of four are both marked, and the ways out are the samples that they share" {
  tab = open_tab("/")
  move_by_keys(tab, :stray, 3)
  move_by_keys(tab, :clam, 1)
  tab.type("Stray shell’s lab result", "870")
  expect marked(tab) == [:stray, :pearl, :candlenut, :clam, :charcoal]
  expect tab.has_text(
    css(".verdict"),
    "puts the pearl shell, the stray shell, the oven charcoal and the giant clam in this order.",
  )
  expect last_sentence(tab)
    == "Setting aside the stray shell, the oven charcoal or the giant clam would end the conflict."

  tab.type("Stray shell’s lab result", "910")
  expect marked(tab) == [:stray, :pearl, :clam, :charcoal]
  expect last_sentence(tab)
    == "Setting aside the pearl shell, the stray shell, the oven charcoal or the giant clam would end the conflict."
}

// Checks one row's words, drawing and notes, and what a conflict's verdict says of it.
fn expect_shown(tab: BrowserTab, row: Row) {
  within = "#stray .layer-{row.find.sample.name}"
  shown = (row.combined else row.find.alone()).periods
  text = tab.texts(css("{within} .ranges")).join("")
  expect text.starts_with("On its own: ") == (row.combined is none)

  written = text.cut_text("AD ").1 else panic("a row has no years")
  expect written.replace(" or ", ", ")
    == shown
      .map(period => {
        if period.first == period.last { "{period.first}" } else { "{period.first}–{period.last}" }
      })
      .join(", ")

  expect tab.count(css("{within} .bar")) == shown.size
  for at, period in shown {
    bar = css("{within} .bar:nth-of-type({at + 1})")
    expect tab.attribute(bar, "x") == "{period.first}"
    expect tab.attribute(bar, "width") == "{period.last + 1 - period.first}"
  }

  // Each period is a hill of its own, so no gap is filled in.
  hills = tab.attribute(css("{within} .likely"), "d") else ""
  expect hills.words().list().filter(step => step.ends_with(",0")).join(" ")
    == shown.map(period => "M{period.first},0 L{period.last + 1},0").join(" ")

  expect tab.texts(css("{within} .shift")).join("") == match row.push {
    some(years) if years > 0 => "Pushed {years} years later"
    some(years) => "Pushed {years.abs()} years earlier"
    none => ""
  }

  expect tab.texts(css("{within} .badge")).join("") == match row.standing {
    :set_aside => "Set aside"
    :strained => "Strained"
    :clashing => "In conflict"
    :fitting | :undated => ""
  }

  if heading(tab).starts_with("Conflict") {
    verdict = tab.texts(css(".verdict p")).join("")
    name = row.find.sample.title.lower_ascii()
    expect verdict.cut('.').0.contains(name) == row.is_in_reason
    expect last_sentence(tab).contains(name) == row.is_way_out
  }
}

// From the crab's passage to the page's end, a conflict leaves no period to be taken for its
// answer.
fn expect_no_answer_in_conflict(tab: BrowserTab, is_conflict: Bool) {
  said = tab.texts(css(":is(#stray, #stray ~ *) :is(h2, h3, h4, p, .period)"))
  unexplained = said.filter(text => {
    text.contains("–") and not text.starts_with("On its own: ") and not text.contains("undisturbed")
  })

  if is_conflict { expect unexplained == [] }
  expect tab.has_text(css("#ending"), "that trench gives no answer") == is_conflict
}

// The claims stop at the rows, so this is what ties them to the screen.
test "after any moves, ticks and slides, the page shows the rows of the trench that it's left with" {
  set_time_limit(120s)
  tab = open_tab("/")
  var rng = random.new(2), headings = Set<Text>()
  var trench = [Sample.stray.as_found()] + midden.trench(), unticked = List<Sample>()
  for _ in 0..40 {
    depth = rng.below(trench.size)
    sample = trench[depth].sample
    match rng.below(4) {
      0 => {
        tab.click("Use {sample.title}")
        if unticked.find(sample) is some(at) {
          _ = unticked.remove(at)
        } else {
          unticked.push(sample)
        }
      }
      1 => {
        lab_age = [840, 880, 1000, 1170][rng.below(4)]
        tab.type("Stray shell’s lab result", "{lab_age}")
        trench =
          trench.map(find => if find.sample == :stray { Find { ..find, lab_age } } else { find })
      }
      else => {
        to = rng.below(trench.size)
        move_by_keys(tab, sample, to - depth)
        moved = trench.remove(depth)
        trench.insert(to, moved)
      }
    }

    rows = review.review(trench, unticked)
    expect order_shown(tab) == trench.map(find => Text(find.sample.title))
    for row in rows { expect_shown(tab, row) }
    expect heading(tab).starts_with("Conflict") == rows.any(row => row.standing == :clashing)
    expect_no_answer_in_conflict(tab, not midden.fits(review.in_use(trench, unticked)))
    _ = headings.add(heading(tab))
  }

  // The walk has to reach agreement, strain and a conflict, or it would show little.
  expect headings.size >= 3 and headings.has("Conflict: no dates fit this order")
}

test "every layer's strip lines up with the years that are written under the trench" {
  tab = open_tab("/")
  tab.resize(each(390, 1280), 800)
  for passage in ["#layers", "#stray"] {
    axis = tab.bounding_box(css("{passage} .year-labels"))
    for strip in tab.bounding_boxes(css("{passage} .strip")) {
      expect strip.x.is_near(axis.x, 0.5) and strip.width.is_near(axis.width, 0.5)
    }
  }
}

test "no setting of the shell's age runs off the trench's axis" {
  shell = Find { sample: :stray, lab_age: each(age_limits.least, age_limits.most) }
  for year, weight in shell.alone().weights {
    if weight > 0 { expect layer.years.low <= year < layer.years.high }
  }
}

test "the trenches that the rules are tested on cover the whole slider" {
  expect age_limits == Limits { least: trench_checks.least_age, most: trench_checks.most_age }
}
