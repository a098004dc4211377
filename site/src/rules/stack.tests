// The expected years come from a separate calculation of the same model, in Python.

fn reported(finds: [Find]) -> List<Text> {
  estimates = date(finds) else return ["conflict"]
  estimates.map(estimate => estimate.periods.map(it => "{it.first}-{it.last}").join(" "))
}

test "every sample has several periods alone, and one in the trench's order" {
  expect midden.trench().map(find => find.alone().periods.size) == [3, 2, 3, 2, 2]
  expect reported(midden.trench())
    == ["1392-1413", "1347-1390", "1326-1353", "1293-1333", "1251-1275"]
}

fn orders(finds: [Find]) -> List<List<Find>> {
  if finds.is_empty() { return [[]] }
  finds.flat_map(top => orders(finds.filter(find => find != top)).map(rest => [top] + rest))
}

test "in every order of the six samples, the ranges hold nearly 95% or there's a conflict" {
  set_time_limit(120s)
  var conflicts = 0
  for finds in orders(Sample.all.map(sample => sample.as_found())) {
    estimates = date(finds) else {
      conflicts += 1
      continue
    }

    for estimate in estimates {
      expect estimate.periods.sum(period => estimate.percent_in(period)) >= 93
    }
  }

  expect conflicts == 30
}
