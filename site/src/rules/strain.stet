// Measures how badly a sample's measurement and the layers' order disagree, short of a conflict.
import ./periods { Weight, weight_from }

// Archaeologists usually take a second look at a sample whose agreement is under 60%.
const least_agreement = 0.6

// How well the years that the order leaves a sample suit its own measurement. It's about 1 if
// they're as good as any, and near 0 if they're ones that the measurement only barely allows.
fn agreement(alone: [Weight], in_order: [Weight]) -> F64 {
  mean_weight(alone, in_order) / mean_weight(alone, alone)
}

// The average of `weights` for a year that's drawn at random by `chances`.
fn mean_weight(weights: [Weight], chances: [Weight]) -> F64 {
  var total = 0.0
  for year, chance in chances { total += F64(weights[year]) * F64(chance) }
  total / F64(weight_from(chances, 1))
}

pub fn is_strained(alone: [Weight], in_order: [Weight]) -> Bool {
  agreement(alone, in_order) < least_agreement
}
