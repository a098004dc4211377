// Measures how badly the layers' order and their measurements disagree.
import ./order
import ./periods { Weight, Weights, weight_from }

// Archaeologists usually take a second look at a sample whose agreement is under 60%.
const least_agreement = 0.6

// How well the years that the order leaves a sample suit its own measurement. It's about 1 if
// they're as good as any, and near 0 if they're ones that the measurement only barely allows.
fn agreement(alone: [Weight], in_order: [Weight]) -> F64 {
  mean_weight(alone, in_order) / mean_weight(alone, alone)
}

// The average of `weights` for a year that's drawn at random by `chances`.
fn mean_weight(weights: [Weight], chances: [Weight]) -> F64 {
  var total = 0.0
  for year, chance in chances { total += F64(weights[year]) * F64(chance) }
  total / F64(weight_from(chances, 1))
}

pub fn is_strained(alone: [Weight], in_order: [Weight]) -> Bool {
  agreement(alone, in_order) < least_agreement
}

// Finds layers that can't be in order, and that could be if any one of them were left out. It
// returns their positions, deepest first, and none of them if the whole stack fits.
pub fn clashing_layers(layers: [Weights]) -> List<Int> {
  if fits(layers) { return [] }
  var suspects = List.filled_by(layers.size, layer => layer)
  for layer in 0..layers.size {
    others = suspects.filter(suspect => suspect != layer)
    if not fits(others.map(other => layers[other])) { suspects = others }
  }

  suspects
}

fn fits(layers: [Weights]) -> Bool { order.earliest_history(layers) is not none }
