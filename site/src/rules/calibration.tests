// The expected years come from a separate calculation of the same model, in Python.

fn reported(age: Int, error: Int, against: Curve = :wiggly) -> List<(Int, Int, Int)> {
  estimate = calibrate(Measurement { age, error }, against: against)
  estimate.periods.map(period => (period.first, period.last, estimate.percent_in(period)))
}

test "a wiggle splits one measurement into three periods" {
  expect reported(630, 20) == [(1277, 1298, 30), (1328, 1352, 34), (1384, 1405, 31)]
}

test "a steep stretch gives one short period, and a flat one a long period" {
  expect reported(440, 20) == [(1433, 1460, 96)]
  expect reported(910, 20) == [(1041, 1196, 95)]
}

test "a rough measurement makes the years between the periods likely too" {
  expect reported(630, 60) == [(1264, 1417, 95)]
}

test "a straight curve gives about two standard errors on each side" {
  expect reported(630, 20, against: :straight) == [(1278, 1362, 95)]
}

test "years that miss by more than three standard errors are ruled out" {
  // With the curve's error of 8, an error of 6 makes 10.
  weights = weigh_years(Measurement { age: 630, error: 6 }, :straight)
  expect periods.periods_of(weights) == [Period { first: 1290, last: 1350 }]
}

test "a period is certain only if no year on either side of it has any weight" {
  (most, middle) = (max_weight, Period { first: 1, last: 2 })
  weighings: List<Weights> = [
    [0, most, 0, 0],
    [0, 1, 1],
    [1, most, 0, 0],
    [0, most, 0, 1],
    [1, 1, 2],
  ]
  expect weighings.map(weights => Estimate { weights, periods: [middle] }.chance_in(middle))
    == [:certain, :certain, :about(100), :about(100), :about(75)]
}

test "a measurement that the curve never comes near has no periods" {
  expect reported(5000, 20).is_empty()
}

test "the sea's offset makes a shell younger and less certain" {
  shell = Measurement { age: 1030, error: 30 }
  expect shell.less(Measurement { age: 400, error: 40 }) == Measurement { age: 630, error: 50 }
}

test "a corrected error is rounded to the nearest year" {
  // These are the square roots of 800 and of 2,000, which are 28.3 and 44.7.
  shell = Measurement { age: 1030, error: 20 }
  expect [20, 40].map(error => shell.less(Measurement { age: 400, error }).error) == [28, 45]
}

test "measurements agree up to two standard errors apart, in either direction" {
  nut = Measurement { age: 600, error: 30 }
  agreeing = [499, 500, 700, 701].map(age => nut.agrees_with(Measurement { age, error: 40 }))
  expect agreeing == [false, true, true, false]
}
