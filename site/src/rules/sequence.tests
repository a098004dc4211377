import ./calibration { Measurement }
import ./histories { SmallStack, all_histories, layers_of, weight_of }

fn reported(layers: [Weights]) -> List<List<(Int, Int)>>? {
  estimates = try combine(layers)
  estimates.map(estimate => estimate.periods.map(period => (period.first, period.last)))
}

fn measured(ages: [Int]) -> List<Weights> {
  ages.map(age => calibration.weigh_years(Measurement { age, error: 20 }, :wiggly))
}

test "the order picks one period out of two" {
  expect reported([[5, 0, 0, 5], [0, 5, 5, 0]]) == some([[(0, 0)], [(1, 2)]])
}

test "the order doesn't join periods that are both still likely" {
  expect reported([[5, 0, 5, 0], [0, 0, 0, 5]]) == some([[(0, 0), (2, 2)], [(3, 3)]])
}

test "there's no estimate if the deeper sample has to be younger" {
  expect combine(measured([440, 910])) is none
  expect combine(measured([910, 440])) is not none
}

test "an empty stack has nothing to report, and a lone sample keeps its periods" {
  expect reported([]) == some([])
  expect reported(measured([630])) == some([[(1277, 1298), (1328, 1352), (1384, 1405)]])
}

test "a deeper layer's likely year isn't reported if it's after all those of the layer above" {
  // Year 2 is likely for the lower layer, where it ties with year 1, but not for the upper one.
  layers: List<Weights> = [[10, 5, 30], [100, 5, 1]]
  expect weighing.weigh_in_order(layers).map(weights => periods.keep_likely(weights)[2] > 0)
    == [true, false]
  expect reported(layers) == some([[(0, 1)], [(0, 1)]])
}

test "each year gets the weight of the histories that use it" (stack: SmallStack) {
  layers = layers_of(stack)
  histories = all_histories(layers)
  estimates = combine(layers) else {
    expect histories.is_empty()
    return
  }

  for layer, estimate in estimates {
    var totals = [0; 5]
    for history in histories { totals[history[layer]] += weight_of(history, layers) }
    peak = totals.max() else 0
    for year, total in totals {
      expect (estimate.weights[year] - total * periods.max_weight / peak).abs() <= 1
    }
  }
}

test "a year is reported if it's in a history that's likely in every layer" (stack: SmallStack) {
  estimates = combine(layers_of(stack)) else return
  likely = all_histories(estimates.map(estimate => periods.keep_likely(estimate.weights)))
  for layer, estimate in estimates {
    for year in 0..5 {
      expect estimate.periods.any(period => period.first <= year <= period.last)
        == likely.any(history => history[layer] == year)
    }
  }
}
