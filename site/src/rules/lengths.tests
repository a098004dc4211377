import ./histories { SmallStack, all_histories, layers_of, weight_of }

const most = max_weight

test "a length is measured within one history, so it's never negative, and may be 0" {
  expect weigh_lengths([[1, 1, 1, 1], [1, 1, 1, 1]], 0, 1)
    == [most, 3 * most / 4, most / 2, most / 4]
}

test "a layer between the two rules out the lengths that leave it no room" {
  ends: Weights = [1, 0, 1]
  expect weigh_lengths([ends, ends], 0, 1) == [most, 0, most / 2]
  expect weigh_lengths([ends, [0, 1, 0], ends], 0, 2) == [0, 0, most]
}

test "the layers over and under the two count as well" {
  // Three histories give no length, and only one gives a year.
  expect weigh_lengths([[1, 1], [1, 1], [1, 1]], 0, 1) == [most, 333_333_333]
  expect weigh_lengths([[1, 1], [1, 1], [1, 1]], 1, 2) == [most, 333_333_333]
}

test "a length is still possible if its weight rounds to nothing" {
  expect weigh_lengths([[1, most, 0], [0, most, 1]], 0, 1) == [most, 2, 1]
}

test "the most layers are still weighed, whether their weights are the least or the greatest" {
  layers: List<Weights> = List.filled(weighing.max_layers, List.filled(2, Weight(each(1, most))))

  // Of the twenty histories, all but two change year somewhere in the stack.
  expect weigh_lengths(layers, 0, layers.size - 1) == [111_111_111, most]
}

test "each length gets the weight of the histories that give it" (stack: SmallStack) {
  layers = layers_of(stack)
  histories = all_histories(layers)
  if histories.is_empty() { return }

  for upper in 0..layers.size {
    for lower in 0..upper {
      var totals = [0; 5]
      for history in histories {
        totals[history[upper] - history[lower]] += weight_of(history, layers)
      }

      peak = totals.max() else 0
      weights = weigh_lengths(layers, lower, upper)
      for length, total in totals {
        weight = weights.get(length) else 0
        expect (weight > 0) == (total > 0) and (weight - total * most / peak).abs() <= 1
      }
    }
  }
}
