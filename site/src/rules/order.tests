import ./histories { SmallStack, all_histories, layers_of }

test "two layers may share a year" {
  expect trim([[0, 1, 1], [1, 1, 0]]) == some([[0, 1, 0], [0, 1, 0]])
}

test "a deeper layer that's a single year younger is a conflict" {
  expect trim([[0, 0, 1], [1, 1, 0]]) is none
}

test "three layers can conflict although every two of them fit" {
  deep: Weights = [0, 1, 0, 0]
  middle: Weights = [1, 0, 0, 1]
  top: Weights = [0, 0, 1, 0]
  expect trim([deep, middle]) is not none and trim([middle, top]) is not none
  expect trim([deep, top]) is not none
  expect trim([deep, middle, top]) is none
}

test "trimming keeps just the years that some history uses" (stack: SmallStack) {
  layers = layers_of(stack)
  histories = all_histories(layers)
  trimmed = trim(layers) else {
    expect histories.is_empty()
    return
  }

  expect not histories.is_empty()
  for layer, weights in trimmed {
    for year, weight in weights {
      is_used = histories.any(history => history[layer] == year)
      expect weight == if is_used { layers[layer][year] } else { 0 }
    }
  }
}
