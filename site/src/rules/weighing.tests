import random
import ./calibration { Measurement }

// A year's own weight, times the ways for the layers below to be no later, times the ways for those
// above to be no earlier. It's all in floats, and the likeliest year of each layer gets 1.
fn plain_weights(layers: [Weights]) -> List<List<F64>> {
  below = ways_below(layers)

  // The layers above are the layers below, if the stack is upside down and time runs backward.
  upside_down = layers.reversed().map(weights => weights.reversed())
  above = ways_below(upside_down).reversed().map(ways => ways.reversed())
  List.filled_by(layers.size, layer => {
    own = layers[layer]
    products =
      List.filled_by(own.size, year => F64(own[year]) * below[layer][year] * above[layer][year])
    peak = products.max() else 1.0
    products.map(product => product / peak)
  })
}

fn ways_below(layers: [Weights]) -> List<List<F64>> {
  var all = List<List<F64>>()
  var ways = List.filled(layers.first()?.size else 0, 1.0)
  for weights in layers {
    all.push(ways)
    var total = 0.0
    for year, weight in weights {
      total += ways[year] * F64(weight) / F64(max_weight)
      ways[year] = total
    }
  }

  all
}

// Rounding to a whole weight accounts for a half. The rest is for the rounding of the shares.
fn expect_plain_weights(layers: [Weights]) {
  trimmed = order.trim(layers) else panic("the test's stack has a conflict")
  plain = plain_weights(layers)
  for layer, weights in weigh_in_order(trimmed) {
    for year, weight in weights {
      expect F64(weight).is_near(plain[layer][year] * F64(max_weight), 0.51)
    }
  }
}

test "real measurements get the weights of a plain calculation, strained or not" {
  for deepest in [510, 560, 630, 720, 910] {
    ages = [deepest, 720, 560, 630, 700, 600]
    expect_plain_weights(
      ages.map(age => calibration.weigh_years(Measurement { age, error: 28 }, :wiggly))
    )
  }
}

test "so do the most layers, with weights from the least to the greatest" (seed: u32) {
  var rng = random.new(seed)
  var layers = List.filled(max_layers, Weights())
  for edit weights in layers {
    for _ in 0..30 { weights.push(Weight(Int(10).pow(rng.below(10)))) }
  }

  expect_plain_weights(layers)
}

test "a stack is still weighed if its only history is as unlikely as can be" {
  // Each layer would rather be older than the one below it.
  expect_plain_weights(List.filled_by(max_layers, layer => List.filled_by(40, year => {
    if year == 20 { 1 } else if year == 19 - layer and layer > 0 { max_weight } else { 0 }
  })))
}
