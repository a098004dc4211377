fn likely_periods(weights: [Weight]) -> List<(Int, Int)> {
  periods_of(keep_likely(weights)).map(period => (period.first, period.last))
}

test "one unlikely year is enough to keep two periods apart" {
  expect likely_periods([0, 30, 20, 1, 25, 24, 0]) == [(1, 2), (4, 5)]
}

test "a period can be a single year, and can touch either end" {
  expect likely_periods([50, 0, 50]) == [(0, 0), (2, 2)]
}

test "years are added from the likeliest down until they hold 95%" {
  expect likely_periods([95, 5]) == [(0, 0)]
  expect likely_periods([94, 6]) == [(0, 1)]
}

test "years that tie are kept together" { expect likely_periods([4, 92, 4]) == [(0, 2)] }

test "there are no periods if every year is ruled out" {
  expect likely_periods([]).is_empty() and likely_periods([0, 0]).is_empty()
}

test "the gaps are the years between the periods" {
  periods = periods_of([1, 0, 0, 1, 1, 0, 1])
  expect gaps_between(periods) == [Period { first: 1, last: 2 }, Period { first: 5, last: 5 }]
  expect gaps_between([]).is_empty()
}

test "the cutoff is the one found by sorting the years" (weights: List<Weight>) {
  total = weights.sum(weight => Int(weight))
  var held = 0
  for weight in weights.sorted().reversed() {
    held += weight
    if weight > 0 and held * 20 >= total * 19 {
      expect likely_cutoff(weights) == weight
      return
    }
  }
}
