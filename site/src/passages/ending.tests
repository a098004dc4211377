import test_tabs { BrowserTab, css, open_tab }
import ../reader { carry_by_keys, press_scene }
import ../rules/midden { Find, Sample }

with test_tabs

const answer = "In the undisturbed trench, very likely in AD 1326–1353"
const no_answer = "No dates fit the order that the crab left, so that trench gives no answer."

// All that's said from under the heading down to the answer.
fn conclusion(tab: BrowserTab) -> List<Text> {
  tab.texts(css("#ending > h2 ~ :is(.answer, :has(~ .answer))"))
}

test "the ending gives the candlenut's years in the undisturbed trench, whatever the crab did" {
  tab = open_tab("/")
  press_scene(tab, "A later shell")
  expect tab.texts(css(".answer")) == [answer]
  expect tab.has_text(css(".reason"), "alone said AD 1277–1298, 1328–1352 or 1384–1405.")
  expect tab.has_text(css(".reason"), "down to 28 years")
}

test "the answer says whose it is, and a conflict is owned up to above it" {
  tab = open_tab("/")
  expect conclusion(tab) == [answer]
  press_scene(tab, "Down a burrow")
  expect conclusion(tab) == [answer]
  press_scene(tab, "A later shell")
  expect conclusion(tab) == [no_answer, answer]
  tab.click("Use Stray shell")
  expect conclusion(tab) == [answer]
}

test "the sentence about the crab comes at 867, where strain turns into a conflict" {
  tab = open_tab("/")
  press_scene(tab, "Down a burrow")
  tab.type("Stray shell’s lab result", "868")
  expect conclusion(tab) == [answer]
  tab.type("Stray shell’s lab result", "867")
  expect conclusion(tab) == [no_answer, answer]
}

test "the sentence about the crab follows a held sample" {
  tab = open_tab("/")
  tab.type("Stray shell’s lab result", "840")
  carry_by_keys(tab, :stray, 1)
  expect conclusion(tab) == [no_answer, answer]
  tab.press("escape")
  expect conclusion(tab) == [answer]
}

fn method_note(tab: BrowserTab) -> Text {
  tab.click("How the page works out its dates")
  tab.texts(css(".method li")).join(" ")
}

test "the note on the method owns up to the range that holds the least" {
  under: List<Sample> = [:clam, :pearl, :candlenut, :charcoal, :coconut]
  finds = [Find { sample: :stray, lab_age: 1104 }] + under.map(sample => sample.as_found())
  estimates = stack.date(finds) else panic("a conflict")
  pearl = estimates[2]
  held = pearl.periods.sum(period => pearl.weights[period.first..period.last + 1].sum())
  expect 1000 * held / pearl.weights.sum() == 927
  expect method_note(open_tab("/")).contains("92.7%")
}

test "the note on the method says which samples a conflict marks" {
  note = method_note(open_tab("/"))
  expect note.contains("can’t be put in their trench order, but could be without any one of them.")
  expect note.contains("Every sample that belongs to such a group is marked “In conflict”")
  expect not note.contains("at a time")
}

test "the note on the method says how the two questions are answered" {
  note = method_note(open_tab("/"))
  expect note.contains("all the sets of possible dates that keep the order of the samples in use")
  expect note.contains("“0%” only if no set has the sample earlier, and “100%” only if every set")
  expect note.contains("the higher sample’s year less the deeper one’s, within one set of dates")
}

test "the note on the method says when a period or a span has a 100% chance" {
  note = method_note(open_tab("/"))
  expect note.contains("“100% chance” only if it holds every possible year or length.")
  expect note.contains("what would round to 100% reads “over 99% chance”")
}

test "the note on the method says how years are rounded to tens, and when they aren't" {
  note = method_note(open_tab("/"))
  expect note.contains("first year goes down to a multiple of ten and its last goes up to one")
  expect note.contains("If rounding would close a gap, the two years beside it stay exact")
}

test "the note on the method says whose date the ending gives" {
  expect method_note(open_tab("/")).contains("is always the undisturbed trench’s")
}

test "the note on the method says when a sample is pushed, and by how much" {
  note = method_note(open_tab("/"))
  expect note.contains("moves the average of its years by ten years or more, before any rounding.")
  expect note.contains("the size of that move to the nearest year, with a half going up.")
}
