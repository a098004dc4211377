import test_tabs { BrowserTab, css, open_tab }
import ../rules/midden { Find, Sample }

with test_tabs

fn method_note(tab: BrowserTab) -> Text {
  tab.click("How the page works out its dates")
  tab.texts(css(".method li")).join(" ")
}

test "the note on the method owns up to the range that holds the least" {
  under: List<Sample> = [:clam, :pearl, :candlenut, :charcoal, :coconut]
  finds = [Find { sample: :stray, lab_age: 1104 }] + under.map(sample => sample.as_found())
  :dated(estimates) = midden.date(finds) else panic("a conflict")
  pearl = estimates[2]
  held = pearl.periods.sum(period => pearl.weights[period.first..period.last + 1].sum())
  expect 1000 * held / pearl.weights.sum() == 927
  expect method_note(open_tab("/")).contains("92.7%")
}

test "the note on the method says which samples a conflict marks" {
  note = method_note(open_tab("/"))
  expect note.contains("can’t be put in their trench order, but could be without any one of them.")
  expect note.contains("Every sample that belongs to such a group is marked “In conflict”")
  expect not note.contains("at a time")
}

test "the note on the method says how the two questions are answered" {
  note = method_note(open_tab("/"))
  expect note.contains("all the sets of possible dates that keep the order of the samples in use")
  expect note.contains("“0%” only if no set has the sample earlier, and “100%” only if every set")
  expect note.contains("the higher sample’s year less the deeper one’s, within one set of dates")
}

test "the note on the method says when a period or a span has a 100% chance" {
  note = method_note(open_tab("/"))
  expect note.contains("“100% chance” only if it holds every possible year or length.")
  expect note.contains("what would round to 100% reads “over 99% chance”")
}

test "the note on the method says how years are rounded to tens, and when they aren't" {
  note = method_note(open_tab("/"))
  expect note.contains("first year goes down to a multiple of ten and its last goes up to one")
  expect note.contains("If rounding would close a gap, the two years beside it stay exact")
}
