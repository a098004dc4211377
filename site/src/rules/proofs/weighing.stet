// Why some history is likely in every layer. Give each layer, from the deepest up, its first likely
// year that isn't before the year of the layer below. Each skips a run of unlikely years, which has
// under a nineteenth of the shares, so nineteen layers never run out of years.
part of weighing

proof fn some_history_is_likely(shares: [Shares], layers: [Weights]) {
  require shares.size == layers.size <= max_layers
  require every layer, own in shares {
    own.size <= max_years
      and own.sum() == whole
      and are_scaled(layers[layer], own, own.max() else 0)
  }

  require every layer in 1..shares.size { are_no_later(shares[layer - 1], shares[layer]) }
  claim any years: List<Int> { is_likely_in_all(layers, years) }

  prove every layer in 0..layers.size {
    periods.is_likely(layers[layer], earliest_likely(layers, layer))
  } by {
    shares_are_left(shares, layers, layer)
  }

  prove every upper in 0..layers.size {
    every lower in 0..upper {
      earliest_likely(layers, lower) <= earliest_likely(layers, upper)
    }
  }

  is_example(layers, range_list(0, layers.size).map(layer => earliest_likely(layers, layer)))
}

proof fn is_example(layers: [Weights], years: [Int]) {
  require is_likely_in_all(layers, years), layers.size <= max_layers
  require every weights in layers { weights.size <= max_years }
  claim any other: List<Int> { is_likely_in_all(layers, other) }
}

// The year that a layer is given. It's the end of the list if there's no likely year left.
spec fn earliest_likely(layers: [Weights], layer: Int) -> Int {
  claim result >= 0

  if not 0 <= layer < layers.size { return 0 }
  likely_from(layers[layer], earliest_likely(layers, layer - 1))
}

spec fn likely_from(weights: [Weight], start: Int) -> Int {
  decreases weights.size - start
  claim start <= result <= max(start, weights.size)
  claim result >= weights.size or periods.is_likely(weights, result)
  claim every year in start..result { not periods.is_likely(weights, year) }

  if start >= weights.size or periods.is_likely(weights, start) { return start }
  likely_from(weights, start + 1)
}

// Each layer up to this one has skipped under a nineteenth of the shares.
proof fn shares_are_left(shares: [Shares], layers: [Weights], layer: Int) {
  require 0 <= layer < shares.size, shares.size == layers.size <= max_layers
  require every at, own in shares {
    own.size <= max_years and own.sum() == whole and are_scaled(layers[at], own, own.max() else 0)
  }

  require every at in 1..shares.size { are_no_later(shares[at - 1], shares[at]) }

  spec year = earliest_likely(layers, layer)
  claim year < shares[layer].size
  claim max_layers * shares[layer][year..].sum() > (max_layers - 1 - layer) * whole

  if layer > 0 { shares_are_left(shares, layers, layer - 1) }
  unlikely_run_is_small(shares[layer], layers[layer], earliest_likely(layers, layer - 1), year)
}

proof fn unlikely_run_is_small(shares: [Share], weights: [Weight], from: Int, to: Int) {
  require 0 <= from <= to <= shares.size <= max_years, shares.sum() == whole

  spec peak = shares.max() else 0

  require are_scaled(weights, shares, peak)
  require every year in from..to { not periods.is_likely(weights, year) }

  claim max_layers * shares[from..to].sum() < whole

  prove 0 < peak <= whole
  prove 20 * weights[from..to].sum() <= weights.sum() by {
    run_is_left_out(weights, (weights[from..to].max() else 0) + 1, from, to)
  }

  rounding_adds_up(shares, weights, peak, from, to)
  rounding_adds_up(shares, weights, peak, 0, shares.size)

  // Rounding moves either sum by a thousandth at most, which fits between 1/20 and 1/19.
  prove 1000 * shares.size * peak <= max_weight * whole
}

proof fn run_is_left_out(weights: [Weight], least: Int, from: Int, to: Int) {
  require 0 <= from <= to <= weights.size, every year in from..to { weights[year] < least }
  claim weights[from..to].sum() + weights.filter(weight => weight >= least).sum() <= weights.sum()

  spec before = weights[..from]
  spec run = weights[from..to]
  prove weights == before + run + weights[to..]
  filter_join(before + run, weights[to..], weight => weight >= least)
  filter_join(before, run, weight => weight >= least)
  filter_none(run, weight => weight >= least)
}

proof fn rounding_adds_up(shares: [Share], weights: [Weight], peak: Int, from: Int, to: Int) {
  require 0 <= from <= to <= shares.size, are_scaled(weights, shares, peak)
  claim (weights[from..to].sum() * peak - shares[from..to].sum() * max_weight).abs()
    <= (to - from) * peak

  if from < to { rounding_adds_up(shares, weights, peak, from, to - 1) }
}
