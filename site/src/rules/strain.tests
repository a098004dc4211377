import ./histories { SmallStack, all_histories, layers_of }

test "a sample that keeps one of two equal periods isn't strained" {
  expect agreement([4, 0, 4], [9, 0, 0]) == 1.0
}

test "a sample that's left only its unlikely years is strained" {
  // On its own, the mean weight is (81 + 1) / 10.
  expect agreement([9, 1], [0, 5]).is_near(1.0 / 8.2, 1e-12)
  expect is_strained([9, 1], [0, 5]) and not is_strained([9, 1], [5, 0])
}

test "strain begins under 60%" {
  expect is_strained([100, 49], [0, 1]) and not is_strained([100, 51], [0, 1])
}

test "a clash leaves out the layers that have no part in it" {
  expect clashing_layers([[1, 0, 0], [0, 0, 1], [1, 1, 1], [0, 1, 0]]) == [1, 3]
}

test "a clash has no history, and needs every one of its layers" (stack: SmallStack) {
  layers = layers_of(stack)
  clash = clashing_layers(layers)
  expect clash.is_empty() == not all_histories(layers).is_empty()
  if clash.is_empty() { return }

  expect all_histories(clash.map(layer => layers[layer])).is_empty()
  for left_out in clash {
    rest = clash.filter(layer => layer != left_out).map(layer => layers[layer])
    expect not all_histories(rest).is_empty()
  }
}
