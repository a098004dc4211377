test "a sample that keeps one of two equal periods isn't strained" {
  expect agreement([4, 0, 4], [9, 0, 0]) == 1.0
}

test "a sample that's left only its unlikely years is strained" {
  // On its own, the mean weight is (81 + 1) / 10.
  expect agreement([9, 1], [0, 5]).is_near(1.0 / 8.2, 1e-12)
  expect is_strained([9, 1], [0, 5]) and not is_strained([9, 1], [5, 0])
}

test "strain begins under 60%" {
  expect is_strained([100, 49], [0, 1]) and not is_strained([100, 51], [0, 1])
}
