import test_tabs { BrowserTab, css, open_tab }
import ../rules/midden { Find, Sample }

with test_tabs

fn method_note(tab: BrowserTab) -> Text {
  tab.click("How the page works out its dates")
  tab.texts(css(".method li")).join(" ")
}

test "the note on the method owns up to the range that holds the least" {
  under: List<Sample> = [:clam, :pearl, :candlenut, :charcoal, :coconut]
  finds = [Find { sample: :stray, lab_age: 1104 }] + under.map(sample => sample.as_found())
  :dated(estimates) = midden.date(finds) else panic("a conflict")
  pearl = estimates[2]
  held = pearl.periods.sum(period => pearl.weights[period.first..period.last + 1].sum())
  expect 1000 * held / pearl.weights.sum() == 927
  expect method_note(open_tab("/")).contains("92.7%")
}

test "the note on the method says that a sample with no mark may be in conflict too" {
  tab = open_tab("/")
  tab.click("A later shell")
  expect tab.count(css("#stray .layer-pearl .badge")) == 0
  tab.click("Use Burnt coconut")
  expect tab.texts(css("#stray .layer-pearl .badge")) == ["In conflict"]
  expect method_note(tab).contains("only one group is marked at a time")
}
