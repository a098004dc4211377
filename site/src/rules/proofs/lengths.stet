// Why the lengths that are found are just the possible ones. Once the lower layer has its year, the
// upper one can have any year that it allows, from the soonest that leaves room to its latest.
part of lengths

// These are histories, and every other is between them.
spec fn are_bounds(layers: [Weights], earliest: [Int], latest: [Int]) -> Bool {
  is_history(layers, earliest) and is_history(layers, latest) and every other: List<Int> {
    if is_history(layers, other) {
      every layer in 0..layers.size { earliest[layer] <= other[layer] <= latest[layer] }
    }
  }
}

// Of the histories that give the lower layer the same year, this one is the earliest.
spec fn is_soonest(layers: [Weights], years: [Int], lower: Int) -> Bool {
  is_history(layers, years) and every other: List<Int> {
    if is_history(layers, other) and other[lower] == years[lower] {
      every layer in 0..layers.size { years[layer] <= other[layer] }
    }
  }
}

// Some history gives this length, with the lower layer before `year`.
spec fn starts_before(layers: [Weights], lower: Int, upper: Int, length: Int, year: Int) -> Bool {
  any years: List<Int> {
    is_history(layers, years) and years[upper] - years[lower] == length and years[lower] < year
  }
}

// The history that shows it follows the soonest one below the upper layer, and the latest above it.
proof fn ends_are_between(
  layers: [Weights],
  soonest: List<Int>,
  latest: List<Int>,
  lower: Int,
  upper: Int,
) {
  require is_history(layers, soonest), is_history(layers, latest)
  require 0 <= lower < upper < layers.size <= weighing.max_layers
  claim every end in soonest[upper]..latest[upper] + 1 {
    if allows(layers[upper], end) {
      starts_before(layers, lower, upper, end - soonest[lower], soonest[lower] + 1)
    }
  } by {
    is_example(layers, soonest[..upper] + [end] + latest[upper + 1..], lower, upper)
  }
}

proof fn is_example(layers: [Weights], years: [Int], lower: Int, upper: Int) {
  require is_history(layers, years), 0 <= lower < upper < layers.size <= weighing.max_layers
  claim starts_before(layers, lower, upper, years[upper] - years[lower], years[lower] + 1)
}
