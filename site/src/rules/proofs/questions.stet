// The questions are about finds from the top down, and are answered for layers from the deepest up.
// These lemmas carry the answers over.
part of questions

proof fn histories_turn_over(finds: [Find], layers: [Weights]) {
  require stack.are_layers_of(layers, finds), finds.size <= max_layers
  claim every years: List<Int> {
    if order.is_history(layers, years) { are_dates_of(finds, years.reversed()) }
  }

  claim every years: List<Int> {
    if are_dates_of(finds, years) { order.is_history(layers, years.reversed()) }
  }
}

proof fn years_turn_over(finds: [Find], layers: [Weights], depth: Int) {
  require stack.are_layers_of(layers, finds), 0 <= depth < finds.size <= max_layers
  claim every year: Int {
    order.can_be(layers, finds.size - 1 - depth, year) == stack.can_be(finds, depth, year)
  }

  claim every years: List<Int> {
    if are_dates_of(finds, years) { order.can_be(layers, finds.size - 1 - depth, years[depth]) }
  }

  histories_turn_over(finds, layers)
}

proof fn lengths_turn_over(finds: [Find], layers: [Weights], deeper: Int, higher: Int) {
  require stack.are_layers_of(layers, finds), 0 <= higher < deeper < finds.size <= max_layers
  claim every length: Int {
    lengths.can_be_apart(layers, finds.size - 1 - deeper, finds.size - 1 - higher, length)
      == can_be_apart(finds, deeper, higher, length)
  }

  histories_turn_over(finds, layers)
}
