// What the fourth passage says in a conflict: its marks, its reason and its ways out.
import test_tabs { BrowserTab, css, open_tab }
import ../reader { carry_by_keys, move_by_keys, press_scene }
import ../rules/midden { Sample }
import ./stray { heading, last_sentence, ranges, undisturbed_ranges }

with test_tabs

// The samples that are marked "In conflict", in the order of their table.
fn marked(tab: BrowserTab) -> List<Sample> {
  Sample.all.filter(sample => tab.has_text(css("#stray .layer-{sample.name}"), "In conflict"))
}

const stray_is_way_out = "Setting aside the stray shell would end the conflict."

test "a conflict is reported with its reason, and nothing combined is written or drawn" {
  tab = open_tab("/")
  combined = css("#stray .combined, #stray .years:not(.alone), #stray .push")
  expect tab.count(combined) == 12
  press_scene(tab, "A later shell")
  expect heading(tab) == "Conflict: no dates fit this order"
  expect tab.has_text(
    css(".verdict"),
    "the stray shell in AD 1421 at the earliest, yet it lies under the burnt coconut, from AD 1418",
  )
  expect tab.count(combined) == 0
  expect ranges(tab).all(range => range.starts_with("On its own: "))
  expect tab.texts(css("#stray .badge")) == List.filled(5, Text("In conflict"))
}

test "setting the shell aside ends the conflict, and using it again brings that back" {
  tab = open_tab("/")
  press_scene(tab, "A later shell")
  tab.click("Use Stray shell")
  expect heading(tab) == "The layers and the lab agree"
  expect ranges(tab)[..5] == undisturbed_ranges and tab.is_visible("Set aside")
  tab.click("Use Stray shell")
  expect heading(tab) == "Conflict: no dates fit this order"
}

test "a conflict that takes four samples names them all, and no others" {
  tab = open_tab("/")
  move_by_keys(tab, :stray, 2)
  move_by_keys(tab, :clam, 1)
  expect heading(tab) == "Conflict: no dates fit this order"
  expect tab.has_text(
    css(".verdict"),
    "puts the pearl shell, the stray shell, the oven charcoal and the giant clam in this order.",
  )
  expect tab.count(css("#stray .badge")) == 4
  expect tab.count(css("#stray .layer-coconut .badge, #stray .layer-candlenut .badge")) == 0
}

test "a later shell clashes with four samples, and is the one way out" {
  tab = open_tab("/")
  press_scene(tab, "A later shell")
  expect tab.texts(css(".verdict p")) == [
    "The lab’s results put the stray shell in AD 1421 at the earliest, yet it lies under the burnt coconut, from AD 1418 at the latest. So there is no combined estimate. Setting aside the stray shell would end the conflict.",
  ]
  expect marked(tab) == [:stray, :coconut, :pearl, :candlenut, :charcoal]
  expect Sample.all.all(sample => tab.is_checked("Use {sample.title}"))

  tab.click("Use Burnt coconut")
  expect tab.texts(css("#stray .layer-coconut .badge")) == ["Set aside"]
  expect marked(tab) == [:stray, :pearl, :candlenut, :charcoal]
  expect last_sentence(tab) == stray_is_way_out

  tab.click("Use Stray shell")
  tab.click("Use Burnt coconut")
  expect heading(tab) == "The layers and the lab agree" and ranges(tab)[2] == "AD 1326–1353"
  expect marked(tab) == []
}

test "as samples are set aside, the reason moves down to the highest that still clashes" {
  tab = open_tab("/")
  press_scene(tab, "A later shell")
  tab.click("Use Burnt coconut")
  tab.click("Use Pearl shell")
  expect marked(tab) == [:stray, :candlenut, :charcoal] and last_sentence(tab) == stray_is_way_out
  expect tab.has_text(
    css(".verdict"),
    "the stray shell in AD 1421 at the earliest, yet it lies under the candlenut, from AD 1411 at the latest",
  )

  tab.click("Use Candlenut")
  expect tab.has_text(css(".verdict"), "the oven charcoal, from AD 1387 at the latest")
  expect last_sentence(tab)
    == "Setting aside the oven charcoal or the stray shell would end the conflict."
}

test "a conflict follows the slider, until it turns into strain at 868" {
  set_time_limit(120s)
  tab = open_tab("/")
  press_scene(tab, "A later shell")
  for lab_age in 849..=867 {
    tab.type("Stray shell’s lab result", "{lab_age}")
    expect last_sentence(tab) == stray_is_way_out
    if lab_age == 849 {
      expect marked(tab) == [:stray, :coconut, :pearl, :candlenut, :charcoal]
    } else {
      expect marked(tab) == [:stray, :pearl, :candlenut, :charcoal]
    }
  }

  tab.type("Stray shell’s lab result", "868")
  expect heading(tab) == "The order holds, but only under strain" and marked(tab) == []
}

test "a conflict follows a held sample, and either of two samples can be its way out" {
  either = "Setting aside the burnt coconut or the stray shell would end the conflict."
  tab = open_tab("/")
  tab.type("Stray shell’s lab result", "840")
  move_by_keys(tab, :stray, 1)
  expect last_sentence(tab) == either and marked(tab) == [:stray, :coconut]

  carry_by_keys(tab, :stray, 1)
  expect last_sentence(tab) == stray_is_way_out and marked(tab) == [:stray, :coconut, :pearl]

  tab.press("escape")
  expect last_sentence(tab) == either and marked(tab) == [:stray, :coconut]
}

test "two groups of four are both marked, and the ways out are the samples that they share" {
  tab = open_tab("/")
  move_by_keys(tab, :stray, 3)
  move_by_keys(tab, :clam, 1)
  tab.type("Stray shell’s lab result", "870")
  expect marked(tab) == [:stray, :pearl, :candlenut, :clam, :charcoal]
  expect tab.has_text(
    css(".verdict"),
    "puts the pearl shell, the stray shell, the oven charcoal and the giant clam in this order.",
  )
  expect last_sentence(tab)
    == "Setting aside the stray shell, the oven charcoal or the giant clam would end the conflict."

  tab.type("Stray shell’s lab result", "910")
  expect marked(tab) == [:stray, :pearl, :clam, :charcoal]
  expect last_sentence(tab)
    == "Setting aside the pearl shell, the stray shell, the oven charcoal or the giant clam would end the conflict."
}
