// A random walk through the fourth passage, which compares all that it shows with the rules.
import random
import test_tabs { BrowserTab, css, open_tab }
import ../reader { move_by_keys }
import ../rules/midden { Find, Sample }
import ../rules/review { Row }
import ../rules/stack
import ../rules/trenches { with_stray_on_top }
import ./stray { heading, last_sentence, order_shown }

with test_tabs

// Checks one row's words, drawing and notes, and what a conflict's verdict says of it.
fn expect_shown(tab: BrowserTab, row: Row) {
  within = "#stray .layer-{row.find.sample.name}"
  shown = (row.combined else row.find.alone()).periods
  text = tab.texts(css("{within} .ranges")).join("")
  expect text.starts_with("On its own: ") == (row.combined is none)

  written = text.cut_text("AD ").1 else panic("a row has no years")
  expect written.replace(" or ", ", ")
    == shown
      .map(period => {
        if period.first == period.last { "{period.first}" } else { "{period.first}–{period.last}" }
      })
      .join(", ")

  expect tab.count(css("{within} .bar")) == shown.size
  for at, period in shown {
    bar = css("{within} .bar:nth-of-type({at + 1})")
    expect tab.attribute(bar, "x") == "{period.first}"
    expect tab.attribute(bar, "width") == "{period.last + 1 - period.first}"
  }

  // Each period is a hill of its own, so no gap is filled in.
  hills = tab.attribute(css("{within} .likely"), "d") else ""
  expect hills.words().list().filter(step => step.ends_with(",0")).join(" ")
    == shown.map(period => "M{period.first},0 L{period.last + 1},0").join(" ")

  expect tab.texts(css("{within} .push")).join("") == match row.push {
    some(years) if years > 0 => "Pushed {years} years later"
    some(years) => "Pushed {years.abs()} years earlier"
    none => ""
  }

  expect tab.texts(css("{within} .badge")).join("") == match row.standing {
    :set_aside => "Set aside"
    :strained => "Strained"
    :clashing => "In conflict"
    :fitting | :undated => ""
  }

  if heading(tab).starts_with("Conflict") {
    verdict = tab.texts(css(".verdict p")).join("")
    name = row.find.sample.title.lower_ascii()
    expect verdict.cut('.').0.contains(name) == row.is_in_reason
    expect last_sentence(tab).contains(name) == row.is_way_out
  }
}

// From the crab's passage to the page's end, a conflict leaves no period to be taken for its
// answer.
fn expect_no_answer_in_conflict(tab: BrowserTab, is_conflict: Bool) {
  said = tab.texts(css(":is(#stray, #stray ~ *) :is(h2, h3, h4, p, .period)"))
  unexplained = said.filter(text => {
    text.contains("–") and not text.starts_with("On its own: ") and not text.contains("undisturbed")
  })

  if is_conflict { expect unexplained == [] }
  expect tab.has_text(css("#ending"), "that trench gives no answer") == is_conflict
}

// The claims stop at the rows, so this is what ties them to the screen.
test "after any moves, ticks and slides, the page shows the rows of the trench that it's left with" {
  set_time_limit(120s)
  tab = open_tab("/")
  var rng = random.new(2), headings = Set<Text>()
  var trench = with_stray_on_top(), unticked = List<Sample>()
  for _ in 0..40 {
    depth = rng.below(trench.size)
    sample = trench[depth].sample
    match rng.below(4) {
      0 => {
        tab.click("Use {sample.title}")
        if unticked.find(sample) is some(at) {
          _ = unticked.remove(at)
        } else {
          unticked.push(sample)
        }
      }
      1 => {
        lab_age = [840, 880, 1000, 1170][rng.below(4)]
        tab.type("Stray shell’s lab result", "{lab_age}")
        trench =
          trench.map(find => if find.sample == :stray { Find { ..find, lab_age } } else { find })
      }
      else => {
        to = rng.below(trench.size)
        move_by_keys(tab, sample, to - depth)
        moved = trench.remove(depth)
        trench.insert(to, moved)
      }
    }

    rows = review.review(trench, unticked)
    expect order_shown(tab) == trench.map(find => Text(find.sample.title))
    for row in rows { expect_shown(tab, row) }
    expect heading(tab).starts_with("Conflict") == rows.any(row => row.standing == :clashing)
    expect_no_answer_in_conflict(tab, not stack.fits(stack.in_use(trench, unticked)))
    _ = headings.add(heading(tab))
  }

  // The walk has to reach agreement, strain and a conflict, or it would show little.
  expect headings.size >= 3 and headings.has("Conflict: no dates fit this order")
}
