import ./histories { SmallStack, all_histories, layers_of, weight_of }
import ./periods { max_weight }

// The chances that one layer is before year 0, year 1 and so on, up to the year after its last.
fn chances_before(layers: [Weights], layer: Int) -> List<Chance> {
  spreads = spreads_of(layers) else panic("the test's stack has a conflict")
  List.filled_by(layers[layer].size + 1, year => spreads[layer].chance_before(year))
}

test "a year isn't earlier than itself" {
  expect chances_before([[0, 1, 0, 2]], 0)
    == [:impossible, :impossible, :about(33), :about(33), :certain]
}

test "a chance goes to the nearest percent" {
  expect chances_before([[49, 2, 9898, 2, 49]], 0)[1..5]
    == [:about(0), :about(1), :about(99), :about(100)]
}

test "years that the order rules out have no chance" {
  layers: List<Weights> = [[0, 1, 0, 9], [9, 0, 1, 0]]
  expect chances_before(layers, 0) == [:impossible, :impossible, :certain, :certain, :certain]
  expect chances_before(layers, 1) == [:impossible, :impossible, :impossible, :certain, :certain]
}

test "a history that's too unlikely to get a share is still possible" {
  layers: List<Weights> = List.filled(4, [1, max_weight, 1])
  expect (spreads_of(layers) else [])[3].shares[0] == 0
  expect chances_before(layers, 3)[1] == :about(0) and chances_before(layers, 0)[2] == :about(100)
}

test "a chance is the share of the histories that have the layer earlier" (stack: SmallStack) {
  layers = layers_of(stack)
  histories = all_histories(layers)
  expect (spreads_of(layers) is none) == histories.is_empty()
  if histories.is_empty() { return }

  total = histories.sum(history => weight_of(history, layers))
  for layer in 0..layers.size {
    for year, chance in chances_before(layers, layer) {
      before = histories.filter(it => it[layer] < year).sum(it => weight_of(it, layers))
      match chance {
        :impossible => expect before == 0
        :certain => expect before == total
        :about(percent) => {
          expect 0 < before < total and (percent * total - 100 * before).abs() * 2 <= total
        }
      }
    }
  }
}
