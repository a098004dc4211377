import test_tabs { BrowserTab, css, open_tab }

fn listed(tab: BrowserTab) -> List<Text> { tab.texts(css("#seawater .period strong")) }

fn heading(tab: BrowserTab) -> Text { tab.texts(css("#seawater h3")).join("") }

test "an uncorrected shell looks centuries older than the nut" with test_tabs {
  tab = open_tab("/")
  expect heading(tab) == "The shell looks 400 radiocarbon years older than the nut"
  expect listed(tab) == ["AD 979–1017"]

  // The nut's earliest possible year is 1271.
  expect tab.attribute(css("#seawater .outline"), "d")?.starts_with("M1271,0 ") == true
}

test "the lagoon's correction gives the nut's three periods, a little wider" with test_tabs {
  tab = open_tab("/")
  tab.click("This lagoon: 400 ± 20")
  expect heading(tab) == "Now the shell and the nut could be from one meal"
  expect listed(tab) == ["AD 1272–1303", "AD 1323–1357", "AD 1378–1410"]
  expect tab.texts(css("#seawater .handle")) == ["630 ± 28"]
  expect tab.texts(css("#seawater .correction span"))
    == ["The lab measured 1030", "−400 for the sea"]

  tab.type("Doubt about that amount", "0")
  expect listed(tab) == ["AD 1277–1298", "AD 1328–1352", "AD 1384–1405"]
  tab.click("No correction")
  expect listed(tab) == ["AD 979–1017"]
}

test "taking off too much makes the shell too young" with test_tabs {
  tab = open_tab("/")
  tab.type("Take off for the sea", "590")
  expect heading(tab) == "Too far: the shell looks 190 radiocarbon years younger than the nut"
  expect listed(tab) == ["AD 1433–1460"]
}

test "the shell and the nut agree within two standard errors, which doubt widens" with test_tabs {
  agreed = "Now the shell and the nut could be from one meal"
  tab = open_tab("/")
  for (taken, doubt, said) in [
    (343, 0, "The shell looks 57 radiocarbon years older than the nut"),
    (344, 0, agreed),
    (456, 0, agreed),
    (457, 0, "Too far: the shell looks 57 radiocarbon years younger than the nut"),
    (301, 40, "The shell looks 99 radiocarbon years older than the nut"),
    (302, 40, agreed),
  ] {
    tab.type("Take off for the sea", "{taken}")
    tab.type("Doubt about that amount", "{doubt}")
    expect heading(tab) == said
  }
}

test "the chart names a correction once its arrow has room for the words" with test_tabs {
  tab = open_tab("/")
  labels = css("#seawater .correction span")
  tab.type("Take off for the sea", "179")
  expect tab.texts(labels) == []
  tab.type("Take off for the sea", "180")
  expect tab.texts(labels) == ["The lab measured 1030", "−180 for the sea"]
}

test "dragging the band down takes years off, and dragging it up never adds any" with test_tabs {
  tab = open_tab("/")
  field = css("#seawater .field")
  height = tab.bounding_box(field).height
  tab.point_at(field, 100.0, height * 220.0 / 1150.0)
  tab.pointer_down()
  tab.point_at(field, 100.0, height * 620.0 / 1150.0)
  expect heading(tab) == "Now the shell and the nut could be from one meal"
  tab.point_at(field, 100.0, 1.0)
  expect tab.value("Take off for the sea") == "0"
}

test "no setting runs off the curve" {
  taken = Measurement {
    age: each(offset_limits.least, offset_limits.most),
    error: doubt_limits.most,
  }

  weights = calibration.weigh_years(meal_shell.less(taken), :wiggly)
  expect weights[800] == 0 and weights[1800] == 0
}
