import ./calibration { Measurement }
import ./curve { Curve }

fn rounded(ends: List<(Int, Int)>) -> List<(Int, Int)> {
  to_tens(ends.map(((first, last)) => Period { first, last })).map(it => (it.first, it.last))
}

test "a first year goes down and a last year goes up, however near the other ten is" {
  expect rounded([(1277, 1298), (1329, 1351)]) == [(1270, 1300), (1320, 1360)]
  expect rounded([(1312, 1312)]) == [(1310, 1320)]
}

test "a multiple of ten stays as it is" {
  expect rounded([(0, 0), (10, 10), (1450, 1480)]) == [(0, 0), (10, 10), (1450, 1480)]
}

test "no periods round to none" { expect rounded([]).is_empty() }

test "the years beside a gap stay exact if the periods would share a year or overlap" {
  expect rounded([(1285, 1309), (1317, 1344)]) == [(1280, 1309), (1317, 1350)]
  expect rounded([(1287, 1311), (1313, 1341)]) == [(1280, 1311), (1313, 1350)]
  expect rounded([(1285, 1310), (1312, 1344)]) == [(1280, 1310), (1312, 1350)]
}

test "a narrow gap is rounded if it can be, and a wider one isn't if it can't" {
  expect rounded([(1285, 1309), (1321, 1344)]) == [(1280, 1310), (1320, 1350)]
  expect rounded([(1466, 1501), (1519, 1569)]) == [(1460, 1501), (1519, 1570)]
}

test "each gap is judged on its own" {
  expect rounded([(1, 2), (4, 4), (6, 13), (35, 36)]) == [(0, 2), (4, 4), (6, 20), (30, 40)]
}

// Walks outward from each end to a ten, and goes back if the two ends of a gap meet on the way.
fn walked(exact: [Period]) -> List<(Int, Int)> {
  var ends = List<(Int, Int)>()
  for at, period in exact {
    var first = period.first, last = period.last
    while first % 10 != 0 { first -= 1 }
    while last % 10 != 0 { last += 1 }
    if at > 0 and first - ends[at - 1].1 < 2 {
      ends[at - 1].1 = exact[at - 1].last
      first = period.first
    }

    ends.push((first, last))
  }

  ends
}

// These ranges take in every setting of both passages.
test "at every setting, the rounded periods and their chances are those of a plain calculation" {
  set_time_limit(120s)
  (shape, error) = (each(Curve.all), each(10..=50))
  for age in 310..=1030 {
    exact = calibration.calibrate(Measurement { age, error }, against: shape)
    written = as_written(exact, true)
    expect written.periods.map(period => (period.first, period.last)) == walked(exact.periods)

    total = exact.weights.sum()
    for period in written.periods {
      held = exact.weights[period.first..period.last + 1].sum()
      match written.chance_in(period) {
        :certain => expect held == total
        :about(percent) => {
          expect held < total and F64(percent).is_near(100.0 * F64(held) / F64(total), 0.5001)
        }
        :impossible => panic("a period has no chance")
      }
    }
  }
}
