// What the order of the layers allows. Here it only matters whether a year is ruled out, so the
// answers are exact. In every list of layers, the deepest comes first.
import ./periods { Weight, Weights, allows }

// A history gives each layer a year that it allows, with no layer younger than one above it. Two
// layers may share a year.
pub spec fn is_history(layers: [Weights], years: [Int]) -> Bool {
  years.size == layers.size
    and (every layer in 0..years.size { allows(layers[layer], years[layer]) })
    and is_in_order(years)
}

pub spec fn is_in_order(years: [Int]) -> Bool {
  every upper in 0..years.size {
    every lower in 0..upper { years[lower] <= years[upper] }
  }
}

pub spec fn has_history(layers: [Weights]) -> Bool {
  any years: List<Int> { is_history(layers, years) }
}

pub fn first_allowed_from(weights: [Weight], start: Size) -> Size? {
  claim if result is some(year) { year >= start and allows(weights, year) }
  claim every year in start..(result else weights.size) { not allows(weights, year) }

  for year in start..weights.size {
    if weights[year] > 0 { return year }
  }

  none
}

// Gives each layer in turn the first year that isn't before the year of the layer below.
pub fn earliest_history(layers: [Weights]) -> List<Int>? {
  claim if result is some(earliest) { is_history(layers, earliest) }
  claim every other: List<Int> {
    if is_history(layers, other) {
      result is some(earliest) and every layer in 0..layers.size { earliest[layer] <= other[layer] }
    }
  }

  var years = List<Int>(), floor: Size = 0
  for weights in layers {
    invariant every other: List<Int> {
      if is_history(layers, other) {
        every layer in 0..years.size { years[layer] <= other[layer] }
      }
    }

    floor = try first_allowed_from(weights, floor)
    years.push(floor)
  }

  years
}

// Moves each layer of a history as late as it can go, starting from the top.
pub fn latest_history(layers: [Weights], start: [Int]) -> List<Int> {
  proved require is_history(layers, start)
  claim is_history(layers, result)
  claim every other: List<Int> {
    if is_history(layers, other) {
      every layer in 0..layers.size { other[layer] <= result[layer] }
    }
  }

  var years: List<Int> = start
  for layer in reverse 0..layers.size {
    ceiling = years.get(layer + 1) else layers[layer].size
    years[layer] = last_allowed_up_to(layers[layer], years[layer], ceiling)
  }

  years
}

// `known` is a year that's allowed, so the search never comes back empty.
fn last_allowed_up_to(weights: [Weight], known: Int, ceiling: Int) -> Int {
  proved require allows(weights, known) and known <= ceiling
  claim known <= result <= ceiling and allows(weights, result)
  claim every year in result + 1..ceiling + 1 { not allows(weights, year) }

  var year = min(ceiling, weights.size - 1)
  while weights[year] == 0 { year -= 1 }
  year
}

// Whether some history gives this layer this year.
pub spec fn can_be(layers: [Weights], layer: Int, year: Int) -> Bool {
  any years: List<Int> { is_history(layers, years) and years[layer] == year }
}

// A deeper layer's years neither start nor end later than those of any layer above it.
pub spec fn ends_are_in_order(layers: [Weights]) -> Bool {
  every upper in 0..layers.size {
    every lower in 0..upper {
      starts_no_later(layers[lower], layers[upper]) and ends_no_later(layers[lower], layers[upper])
    }
  }
}

pub spec fn starts_no_later(lower: [Weight], upper: [Weight]) -> Bool {
  every year: Int {
    if allows(upper, year) {
      any earlier: Int { earlier <= year and allows(lower, earlier) }
    }
  }
}

pub spec fn ends_no_later(lower: [Weight], upper: [Weight]) -> Bool {
  every year: Int {
    if allows(lower, year) {
      any later: Int { later >= year and allows(upper, later) }
    }
  }
}

// Rules out each year that no history uses. Returns none if there's no history at all.
pub fn trim(layers: [Weights]) -> List<Weights>? {
  claim never panics
  claim (result is not none) == has_history(layers)
  claim if result is some(trimmed) {
    trimmed.size == layers.size and every layer in 0..layers.size {
      every year: Int { allows(trimmed[layer], year) == can_be(layers, layer, year) }
    }
  }

  claim if result is some(trimmed) {
    every layer, weights in trimmed { weights.size == layers[layer].size }
  }

  claim if result is some(trimmed) { ends_are_in_order(trimmed) }
  claim if result is some(trimmed) {
    every weights in trimmed {
      any year: Int { allows(weights, year) }
    }
  }

  earliest = try earliest_history(layers)
  latest = latest_history(layers, earliest)
  prove every layer in 0..layers.size {
    every year in earliest[layer]..latest[layer] + 1 {
      if allows(layers[layer], year) { can_be(layers, layer, year) }
    }
  } by {
    splice(layers, earliest, latest, layer)
  }

  List.filled_by(layers.size, layer => keep_between(layers[layer], earliest[layer], latest[layer]))
}

// Any year that a layer allows between two histories is in a third, which follows the earlier one
// below that layer and the later one above it.
proof fn splice(layers: [Weights], early: List<Int>, late: List<Int>, layer: Int) {
  require is_history(layers, early), is_history(layers, late)
  require 0 <= layer < layers.size <= Size.max_items()
  claim every year in early[layer]..late[layer] + 1 {
    if allows(layers[layer], year) { can_be(layers, layer, year) }
  } by {
    is_example(layers, early[..layer] + [year] + late[layer + 1..], layer, year)
  }
}

proof fn is_example(layers: [Weights], years: [Int], layer: Int, year: Int) {
  require is_history(layers, years), 0 <= layer < layers.size <= Size.max_items()
  require years[layer] == year
  claim can_be(layers, layer, year)
}

fn keep_between(weights: [Weight], first: Int, last: Int) -> Weights {
  claim every year: Int {
    allows(result, year) == (allows(weights, year) and first <= year <= last)
  }

  List.filled_by(weights.size, year => if first <= year <= last { weights[year] } else { 0 })
}
