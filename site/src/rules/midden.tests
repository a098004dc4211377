// The expected years come from a separate calculation of the same model, in Python.

fn reported(finds: [Find]) -> List<Text> {
  :dated(estimates) = date(finds) else return ["conflict"]
  estimates.map(estimate => estimate.periods.map(it => "{it.first}-{it.last}").join(" "))
}

test "only what came from the sea is corrected" {
  expect Sample.clam.as_found().corrected() == Measurement { age: 560, error: 28 }
  expect Sample.charcoal.as_found().corrected() == Measurement { age: 720, error: 20 }
}

test "every sample has several periods alone, and one in the trench's order" {
  expect trench().map(find => find.alone().periods.size) == [3, 2, 3, 2, 2]
  expect reported(trench()) == ["1392-1413", "1347-1390", "1326-1353", "1293-1333", "1251-1275"]
}

test "a conflict names its samples from the top down" {
  finds = trench() + [Find { sample: :stray, lab_age: 840 }]

  // The stray shell clashes with each of the top three. Just one clash is reported.
  expect date(finds) == :conflict([:coconut, :stray])
  expect date(finds[1..]) == :conflict([:pearl, :stray])
}
