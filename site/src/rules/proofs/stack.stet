// The page lists its finds from the top down, and the sequence's claims are about layers from the
// deepest up. These lemmas carry them over.
part of stack

pub spec fn are_layers_of(layers: [Weights], finds: [Find]) -> Bool {
  layers.size == finds.size and every depth, find in finds {
    every year: Int {
      periods.allows(layers[finds.size - 1 - depth], year) == is_possible(find, year)
    }
  }
}

pub proof fn dates_turn_over(finds: [Find], layers: [Weights]) {
  require are_layers_of(layers, finds), finds.size <= max_layers
  claim order.has_history(layers) == can_be_ordered(finds)
  claim every depth in 0..finds.size {
    every year: Int {
      if order.can_be(layers, finds.size - 1 - depth, year) { can_be(finds, depth, year) }
    }
  }

  prove every years: List<Int> {
    if order.is_history(layers, years) { are_dates_of(finds, years.reversed()) }
  }

  prove every years: List<Int> {
    if are_dates_of(finds, years) { order.is_history(layers, years.reversed()) }
  }
}

proof fn likely_dates_turn_over(deepest_first: [Estimate], top_first: [Estimate]) {
  require top_first == deepest_first.reversed(), top_first.size <= max_layers
  claim every depth in 0..top_first.size {
    every year: Int {
      is_likely_in_order(top_first, depth, year)
        == sequence.is_likely_in_order(deepest_first, top_first.size - 1 - depth, year)
    }
  }

  prove every years: List<Int> {
    if sequence.is_likely_history(deepest_first, years) {
      are_likely_dates(top_first, years.reversed())
    }
  }

  prove every years: List<Int> {
    if are_likely_dates(top_first, years) {
      sequence.is_likely_history(deepest_first, years.reversed())
    }
  }
}

proof fn clash_turns_over(finds: [Find], layers: [Weights], clash: [Int], samples: [Sample]) {
  require are_layers_of(layers, finds), finds.size <= max_layers
  require strain.are_positions(clash, layers.size), not strain.can_be_ordered(layers, clash)
  require every blamed in clash {
    strain.can_be_ordered(layers, clash.filter(layer => layer != blamed))
  }

  require samples == clash.reversed().map(layer => finds[finds.size - 1 - layer].sample)
  claim not can_be_ordered_among(finds, samples)
  claim if are_distinct(finds) {
    every blamed in samples {
      can_be_ordered_among(finds, samples.filter(sample => sample != blamed))
    }
  }

  prove every layer in clash { samples.has(finds[finds.size - 1 - layer].sample) }
  prove every years: List<Int> {
    if are_dates_among(finds, samples, years) {
      strain.is_history_of(layers, clash, years.reversed())
    }
  }

  prove every at, blamed in samples {
    if are_distinct(finds) {
      can_be_ordered_among(finds, samples.filter(sample => sample != blamed))
    }
  } by {
    choice_turns_over(
      finds,
      layers,
      clash.filter(layer => layer != clash[clash.size - 1 - at]),
      samples.filter(sample => sample != blamed),
    )
  }
}

proof fn choice_turns_over(finds: [Find], layers: [Weights], chosen: [Int], samples: [Sample]) {
  require are_layers_of(layers, finds), finds.size <= max_layers
  require every depth, find in finds {
    if samples.has(find.sample) { chosen.has(finds.size - 1 - depth) }
  }

  require strain.can_be_ordered(layers, chosen)
  claim can_be_ordered_among(finds, samples)

  prove every years: List<Int> {
    if strain.is_history_of(layers, chosen, years) {
      are_dates_among(finds, samples, years.reversed())
    }
  }
}

proof fn same_choice_turns_over(
  finds: [Find],
  layers: [Weights],
  chosen: [Int],
  samples: [Sample],
) {
  require are_layers_of(layers, finds), finds.size <= max_layers
  require every depth, find in finds {
    samples.has(find.sample) == chosen.has(finds.size - 1 - depth)
  }

  claim strain.can_be_ordered(layers, chosen) == can_be_ordered_among(finds, samples)

  if strain.can_be_ordered(layers, chosen) { choice_turns_over(finds, layers, chosen, samples) }
  prove every years: List<Int> {
    if are_dates_among(finds, samples, years) {
      strain.is_history_of(layers, chosen, years.reversed())
    }
  }
}

// It only matters which samples are named, and not how they're listed.
pub proof fn same_samples_clash(finds: [Find], clash: [Sample], named: [Sample]) {
  require every sample in clash { named.has(sample) }, every sample in named { clash.has(sample) }
  claim can_be_ordered_among(finds, clash) == can_be_ordered_among(finds, named)
  claim every blamed in named {
    if can_be_ordered_among(finds, clash.filter(sample => sample != blamed)) {
      can_be_ordered_among(finds, named.filter(sample => sample != blamed))
    }
  } by {
    fewer_fit_too(
      finds,
      clash.filter(sample => sample != blamed),
      named.filter(sample => sample != blamed),
    )
  }
}

proof fn fewer_fit_too(finds: [Find], more: [Sample], fewer: [Sample]) {
  require every sample in fewer { more.has(sample) }
  claim if can_be_ordered_among(finds, more) { can_be_ordered_among(finds, fewer) }
}
