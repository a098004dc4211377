// Shares some weight between a year and the next.
fn split(year: Size, weight: Weight, next_weight: Weight) -> List<Weight> {
  var weights = List.filled(year, Weight(0))
  weights.extend([weight, next_weight])
  weights
}

test "a push takes ten whole years, in either direction" {
  start = split(1300, 7, 0)
  (just_short, ten_on) = (split(1309, 1, max_weight), split(1310, 3, 0))
  expect push_between(start, just_short) is none and push_between(just_short, start) is none
  expect push_between(start, ten_on) == 10 and push_between(ten_on, start) == -10
}

test "half a year goes up in size, in either direction" {
  start = split(1300, 7, 0)
  (under_half, half) = (split(1310, max_weight, max_weight - 1), split(1310, 5, 5))
  expect push_between(start, under_half) == 10 and push_between(under_half, start) == -10
  expect push_between(start, half) == 11 and push_between(half, start) == -11
}

test "neither mean year is rounded" {
  // These are 1300.4, 1309.6 and 1310.6.
  expect push_between(split(1300, 6, 4), split(1309, 4, 6)) is none
  expect push_between(split(1300, 6, 4), split(1310, 4, 6)) == 10
}

test "the heaviest weights don't overflow" {
  every_year = List.filled(curve.last_year + 1, Weight(max_weight))
  expect push_between(every_year, every_year[..curve.last_year - 99]) == -50
}
