import test_tabs { BrowserTab, css, open_tab }

fn listed(tab: BrowserTab) -> List<Text> { tab.texts(css("#wiggles .period > *, #wiggles .gap")) }

fn bars(tab: BrowserTab) -> List<Text> {
  List.filled_by(tab.count(css("#wiggles .bar")), at => {
    bar = css("#wiggles .bar:nth-of-type({at + 1})")
    "{tab.attribute(bar, "x") else ""}+{tab.attribute(bar, "width") else ""}"
  })
}

test "the page opens on three periods, with the gaps between them" with test_tabs {
  tab = open_tab("/")
  expect tab.is_visible("3 separate periods, 69 likely years in all")
  expect listed(tab) == [
    "AD 1277–1298", "30% chance", "29 unlikely years", "AD 1328–1352", "34% chance",
    "31 unlikely years", "AD 1384–1405", "31% chance",
  ]
  expect bars(tab) == ["1277+22", "1328+25", "1384+22"]
}

test "a single unlikely year keeps two periods apart" with test_tabs {
  tab = open_tab("/")
  tab.type("Lab result", "594")
  expect tab.is_visible("3 separate periods, 73 likely years in all")
  expect listed(tab) == [
    "AD 1287–1311", "32% chance", "1 unlikely year", "AD 1313–1341", "36% chance",
    "53 unlikely years", "AD 1395–1413", "27% chance",
  ]
}

test "each place on the curve gives what its name suggests" with test_tabs {
  tab = open_tab("/")
  tab.click("A steep slope")
  expect listed(tab) == ["AD 1433–1460", "96% chance"] and bars(tab) == ["1433+28"]
  tab.click("A flat stretch")
  expect tab.is_visible("One likely period, 156 years long")
  expect tab.value("Lab result") == "910"
}

test "the sliders move the band and change its width" with test_tabs {
  tab = open_tab("/")
  tab.type("Lab’s uncertainty", "10")
  expect bars(tab) == ["1281+13", "1333+15", "1388+14"]
  tab.type("Lab result", "500")
  band = css("#wiggles .band rect")
  expect tab.attribute(band, "y") == "-520" and tab.attribute(band, "height") == "40"
  expect tab.texts(css("#wiggles .handle")) == ["500 ± 10"]
}

test "without wiggles there's one period, until a place on the curve is chosen" with test_tabs {
  tab = open_tab("/")
  tab.click("Imagine a curve with no wiggles")
  expect listed(tab) == ["AD 1278–1362", "95% chance"]
  expect tab.attribute(css("#wiggles .curve"), "d")?.starts_with("M800,-1150.0 ") == true
  tab.click("A wiggle")
  expect not tab.is_checked("Imagine a curve with no wiggles") and bars(tab).size == 3
}

test "a period of one year is marked on the curve, and has a beam down to its hill" with test_tabs {
  tab = open_tab("/")
  tab.type("Lab result", "503")
  expect listed(tab)[..2] == ["AD 1312", "under 1% chance"]
  for shape in [".match", ".field .beam", ".strip .beam"] {
    expect tab.bounding_boxes(css("#wiggles {shape}")).count(box => box.width > 0.5) == 2
  }
}

test "each shape that stands for a period covers all of its years and no others" with test_tabs {
  set_time_limit(120s)
  tab = open_tab("/")
  for lab_age in [310, 379, 440, 503, 594, 667, 866, 952, 990] {
    tab.type("Lab result", "{lab_age}")
    found = calibration.calibrate(Measurement { age: lab_age, error: 20 }).periods
    axis = tab.bounding_box(css("#wiggles .year-labels"))
    for shape in [".match", ".field .beam", ".strip .beam", ".bar"] {
      drawn = tab.bounding_boxes(css("#wiggles {shape}"))
        .map(box => (year_at(box.x, axis), year_at(box.x + box.width, axis)))

      expect drawn == found.map(period => (period.first, period.last + 1))
    }
  }
}

// The year that begins nearest to a point on the chart's axis, which runs from 800 to 1800.
fn year_at(x: F64, axis: test_tabs.BoundingBox) -> Int {
  (800.0 + 1000.0 * (x - axis.x) / axis.width).round().to_int() else panic("the axis has no width")
}

test "no setting runs off the curve" {
  (extreme, shape) = (each(age_limits.least, age_limits.most), each(Curve.wiggly, Curve.straight))
  weights = calibration.weigh_years(Measurement { age: extreme, error: error_limits.most }, shape)
  expect weights[curve.first_year] == 0 and weights[curve.last_year] == 0
}

test "every age on the slider has a period, and just the years within three standard errors" {
  (lab_error, shape) = (each(error_limits.least, 27, error_limits.most), each(Curve.all))
  variance = F64(lab_error * lab_error + 8 * 8)
  for lab_age in age_limits.least..=age_limits.most {
    found = calibration.calibrate(Measurement { age: lab_age, error: lab_error }, against: shape)
    expect not found.periods.is_empty() and found.weights[..800].sum() == 0
    for year in 800..=1800 {
      miss = shape.age_in(year) - F64(lab_age)
      expect (found.weights[year] > 0) == (miss * miss <= 9.0 * variance)
    }
  }
}

test "the prompt doesn't promise that every year in the band is likely" with test_tabs {
  tab = open_tab("/")

  // The curve is also inside this band in 1036–1044 and 1201–1208.
  tab.type("Lab result", "904")
  expect tab.texts(css("#wiggles .period strong")) == ["AD 1045–1200"]
  expect tab.texts(css("#wiggles .prompt")) == [
    "Drag the orange band up and down. The likely years are those where the curve comes closest to its middle.",
  ]
}

// How far the curve is from the band's middle in each likely year, and in each of the others.
fn distances(measured: Measurement, shape: Curve) -> (List<F64>, List<F64>) {
  found = calibration.calibrate(measured, against: shape).periods
  var likely = List<F64>(), unlikely = List<F64>()
  for year in curve.first_year..=curve.last_year {
    distance = (shape.age_in(year) - F64(measured.age)).abs()
    if found.any(period => period.first <= year <= period.last) {
      likely.push(distance)
    } else {
      unlikely.push(distance)
    }
  }

  (likely, unlikely)
}

test "what the prompt says of the likely years is true at every setting" with test_tabs {
  set_time_limit(120s)
  prompt = open_tab("/").texts(css("#wiggles .prompt")).join("")
  expect prompt.ends_with("The likely years are those where the curve comes closest to its middle.")

  shape = each(Curve.all)
  for lab_error in error_limits.least..=error_limits.most {
    for lab_age in age_limits.least..=age_limits.most {
      (likely, unlikely) = distances(Measurement { age: lab_age, error: lab_error }, shape)
      farthest_likely = likely.max() else panic("no year is likely")
      nearest_unlikely = unlikely.min() else panic("every year is likely")
      expect farthest_likely < nearest_unlikely
    }
  }
}

test "the labels, the curve's highlights and the hills are where their numbers say" with test_tabs {
  tab = open_tab("/")
  (field, label) = (css("#wiggles .field"), css("#wiggles .age-label", text: "800"))
  tab.type("Lab result", "800")
  band = middle(tab.bounding_box(css("#wiggles .band rect")))

  // The bell reaches three standard errors each way, on an axis of 1150 years.
  bell = tab.bounding_box(css("#wiggles .band path"))
  expect middle(bell).1.is_near(band.1, 1.0)
  expect bell.height.is_near(tab.bounding_box(field).height * 120.0 / 1150.0, 1.0)
  expect middle(tab.bounding_box(label)).1.is_near(band.1, 1.0)
  expect middle(tab.bounding_box(css("#wiggles .handle"))).1.is_near(band.1, 1.0)

  // This gives one period, from 1433 to 1460, whose middle is 47 thousandths of the way past 1400.
  tab.click("A steep slope")
  year_1400 = middle(tab.bounding_box(css("#wiggles .year-labels span", text: "1400"))).0
  expected = year_1400 + 0.047 * tab.bounding_box(field).width
  for shape in [".match", ".likely", ".bar", ".strip .beam"] {
    expect middle(tab.bounding_box(css("#wiggles {shape}"))).0.is_near(expected, 1.0)
  }

  lowered = middle(tab.bounding_box(css("#wiggles .band rect")))
  expect middle(tab.bounding_box(css("#wiggles .match"))).1.is_near(lowered.1, 1.0)
}

fn middle(box: test_tabs.BoundingBox) -> (F64, F64) {
  (box.x + box.width / 2.0, box.y + box.height / 2.0)
}
