// Measures how badly the layers' order and their measurements disagree.
import ./order
import ./periods { Weight, Weights, weight_from }

// Archaeologists usually take a second look at a sample whose agreement is under 60%.
const least_agreement = 0.6

// How well the years that the order leaves a sample suit its own measurement. It's about 1 if
// they're as good as any, and near 0 if they're ones that the measurement only barely allows.
fn agreement(alone: [Weight], in_order: [Weight]) -> F64 {
  mean_weight(alone, in_order) / mean_weight(alone, alone)
}

// The average of `weights` for a year that's drawn at random by `chances`.
fn mean_weight(weights: [Weight], chances: [Weight]) -> F64 {
  var total = 0.0
  for year, chance in chances { total += F64(weights[year]) * F64(chance) }
  total / F64(weight_from(chances, 1))
}

pub fn is_strained(alone: [Weight], in_order: [Weight]) -> Bool {
  agreement(alone, in_order) < least_agreement
}

// Finds layers that can't be in order, and that could be if any one of them were left out. It
// returns their positions, deepest first, and none of them if the whole stack fits.
pub fn clashing_layers(layers: [Weights]) -> List<Int> {
  claim never panics
  claim are_positions(result, layers.size)
  claim result.is_empty() == order.has_history(layers)
  claim result.is_empty() or not can_be_ordered(layers, result)
  claim every blamed in result {
    can_be_ordered(layers, result.filter(layer => layer != blamed))
  }

  if fits(layers) { return [] }
  var suspects = List.filled_by(layers.size, layer => layer)
  for layer in 0..layers.size {
    invariant are_positions(suspects, layers.size) and not can_be_ordered(layers, suspects)
    invariant every kept in suspects {
      kept >= layer or can_be_ordered(layers, suspects.filter(suspect => suspect != kept))
    }

    others = suspects.filter(suspect => suspect != layer)
    prove every kept in others {
      if kept < layer {
        can_be_ordered(layers, others.filter(suspect => suspect != kept))
      }
    } by {
      fewer_fit_too(
        layers,
        suspects.filter(suspect => suspect != kept),
        others.filter(suspect => suspect != kept),
      )
    }

    if not fit_alone(layers, others) { suspects = others }
  }

  suspects
}

// These are positions in a stack of this size, deepest first.
pub spec fn are_positions(chosen: [Int], size: Int) -> Bool {
  every upper in 0..chosen.size {
    0 <= chosen[upper] < size and every lower in 0..upper { chosen[lower] < chosen[upper] }
  }
}

// The chosen layers allow their years and are in order. The other layers' years don't matter.
pub spec fn is_history_of(layers: [Weights], chosen: [Int], years: [Int]) -> Bool {
  years.size == layers.size and every upper in 0..layers.size {
    if chosen.has(upper) {
      periods.allows(layers[upper], years[upper]) and every lower in 0..upper {
        if chosen.has(lower) { years[lower] <= years[upper] }
      }
    }
  }
}

pub spec fn can_be_ordered(layers: [Weights], chosen: [Int]) -> Bool {
  any years: List<Int> { is_history_of(layers, chosen, years) }
}

pub fn fit_alone(layers: [Weights], chosen: [Int]) -> Bool {
  proved require are_positions(chosen, layers.size)
  claim never panics
  claim result == can_be_ordered(layers, chosen)

  stack = chosen.map(layer => layers[layer])
  prove every years: List<Int> {
    if is_history_of(layers, chosen, years) {
      order.is_history(stack, chosen.map(layer => years[layer]))
    }
  }

  prove every years: List<Int> {
    if order.is_history(stack, years) {
      is_history_of(layers, chosen, spread(years, chosen, layers.size))
    }
  }

  fits(stack)
}

proof fn fewer_fit_too(layers: [Weights], more: [Int], fewer: [Int]) {
  require can_be_ordered(layers, more), every layer in fewer { more.has(layer) }
  claim can_be_ordered(layers, fewer)
}

// Puts each year at its layer's position.
spec fn spread(years: [Int], chosen: [Int], size: Int) -> List<Int> {
  range_list(0, size).map(layer => years.get(chosen.find(layer) else 0) else 0)
}

pub fn fits(layers: [Weights]) -> Bool { order.earliest_history(layers) is not none }
