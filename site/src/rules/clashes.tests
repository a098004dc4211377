test "a trench that fits has no clashing samples, and nor has an empty one" {
  expect clashing_samples(midden.trench()) == [] and clashing_samples([]) == []
}

test "two groups that share no sample are both found" {
  finds = [
    Find { sample: :coconut, lab_age: 440 },
    Find { sample: :candlenut, lab_age: 200 },
    Sample.clam.as_found(),
    Find { sample: :charcoal, lab_age: 1100 },
    Find { sample: :stray, lab_age: 1170 },
  ]

  expect clashing_samples(finds) == [:stray, :coconut, :candlenut, :charcoal]
}

test "a sample with no possible year is a group by itself, and brings in no other" {
  expect clashing_samples(midden.trench() + [Find { sample: :stray, lab_age: 50_000 }]) == [:stray]
}
