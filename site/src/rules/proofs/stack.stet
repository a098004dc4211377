// The page lists its finds from the top down, and the sequence's claims are about layers from the
// deepest up. These lemmas carry them over.
part of stack

pub spec fn are_layers_of(layers: [Weights], finds: [Find]) -> Bool {
  layers.size == finds.size and every depth, find in finds {
    every year: Int {
      periods.allows(layers[finds.size - 1 - depth], year) == is_possible(find, year)
    }
  }
}

pub proof fn dates_turn_over(finds: [Find], layers: [Weights]) {
  require are_layers_of(layers, finds), finds.size <= max_layers
  claim order.has_history(layers) == can_be_ordered(finds)
  claim every depth in 0..finds.size {
    every year: Int {
      if order.can_be(layers, finds.size - 1 - depth, year) { can_be(finds, depth, year) }
    }
  }

  prove every years: List<Int> {
    if order.is_history(layers, years) { are_dates_of(finds, years.reversed()) }
  }

  prove every years: List<Int> {
    if are_dates_of(finds, years) { order.is_history(layers, years.reversed()) }
  }
}

proof fn likely_dates_turn_over(deepest_first: [Estimate], top_first: [Estimate]) {
  require top_first == deepest_first.reversed(), top_first.size <= max_layers
  claim every depth in 0..top_first.size {
    every year: Int {
      is_likely_in_order(top_first, depth, year)
        == sequence.is_likely_in_order(deepest_first, top_first.size - 1 - depth, year)
    }
  }

  prove every years: List<Int> {
    if sequence.is_likely_history(deepest_first, years) {
      are_likely_dates(top_first, years.reversed())
    }
  }

  prove every years: List<Int> {
    if are_likely_dates(top_first, years) {
      sequence.is_likely_history(deepest_first, years.reversed())
    }
  }
}
