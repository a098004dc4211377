// A slow and obvious model of layer order, which lists every history.
import ./periods { Weights }

pub type SmallWeight = Int where 0 <= it <= 3

// Up to four layers of five years each, which is few enough to try every choice.
pub type SmallStack = List<[SmallWeight; 5]> where it.size <= 4

pub fn layers_of(stack: SmallStack) -> List<Weights> {
  stack.map(layer => List.filled_by(5, year => periods.Weight(layer[year])))
}

pub fn all_histories(layers: [Weights]) -> List<List<Int>> {
  var histories: List<List<Int>> = [[]]
  for weights in layers {
    var longer = List<List<Int>>()
    for history in histories {
      for year, weight in weights {
        if weight > 0 and history.all(below => below <= year) { longer.push(history + [year]) }
      }
    }

    histories = longer
  }

  histories
}

pub fn weight_of(history: [Int], layers: [Weights]) -> Int {
  var product = 1
  for layer, year in history { product *= layers[layer][year] }
  product
}
