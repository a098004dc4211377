// The chance that a layer is earlier than a given year. In every list of layers, the deepest comes
// first.
import ./chances { Chance }
import ./order
import ./periods { Weights, allows }
import ./weighing { Shares, whole }

// How a layer's chance is spread over the years. Its `first` and `last` are those of any history,
// even one that's too unlikely to get a share.
pub data Spread { first: Int, last: Int, shares: Shares }

// An estimate's weights won't do for this. Each layer's are rounded on their own, which could leave
// a deeper layer with a slightly lower chance than a higher one.
pub fn spreads_of(layers: [Weights]) -> List<Spread>? {
  require weighing.is_within_limits(layers)

  claim never panics
  claim (result is not none) == order.has_history(layers)
  claim if result is some(spreads) { are_spreads_of(spreads, layers) }

  trimmed = try order.trim(layers)
  shares = weighing.share_out(trimmed)
  prove every upper in 0..shares.size {
    every lower in 0..upper { weighing.are_no_later(shares[lower], shares[upper]) }
  } by {
    no_later_all_the_way(shares, lower, upper)
  }

  List.filled_by(layers.size, layer => Spread {
    first: trimmed[layer].find_where(weight => weight > 0) else never,
    last: trimmed[layer].find_last_where(weight => weight > 0) else never,
    shares: shares[layer],
  })
}

proof fn no_later_all_the_way(shares: [Shares], lower: Int, upper: Int) {
  require 0 <= lower < upper < shares.size
  require every layer in 1..shares.size { weighing.are_no_later(shares[layer - 1], shares[layer]) }
  claim weighing.are_no_later(shares[lower], shares[upper])

  if lower < upper - 1 { no_later_all_the_way(shares, lower, upper - 1) }
}

pub spec fn are_spreads_of(spreads: [Spread], layers: [Weights]) -> Bool {
  spreads.size == layers.size
    and (every layer, spread in spreads { is_spread_of(spread, layers, layer) })
    and every upper in 0..spreads.size {
      every lower in 0..upper { is_no_later(spreads[lower], spreads[upper]) }
    }
}

spec fn is_spread_of(spread: Spread, layers: [Weights], layer: Int) -> Bool {
  is_whole(spread)
    and order.can_be(layers, layer, spread.first)
    and order.can_be(layers, layer, spread.last)
    and every year: Int {
      if order.can_be(layers, layer, year) { spread.first <= year <= spread.last }
    }
}

pub spec fn is_whole(spread: Spread) -> Bool {
  0 <= spread.first <= spread.last < spread.shares.size and spread.shares.sum() == whole
}

pub spec fn is_no_later(lower: Spread, upper: Spread) -> Bool {
  lower.first <= upper.first
    and lower.last <= upper.last
    and weighing.are_no_later(lower.shares, upper.shares)
}

// The year itself isn't earlier.
pub fn Spread.chance_before(self, year: Int) -> Chance {
  proved require is_whole(self)
  claim never panics
  claim (result == :impossible) == (year <= @first)
  claim (result == :certain) == (year > @last)

  // It's within half a point of the shares of the earlier years.
  claim if result is :about(percent) {
    (percent * whole - 100 * @shares[..year].sum()).abs() * 2 <= whole
  }

  if year <= @first { return :impossible }
  if year > @last { return :certain }
  :about((200 * @shares[..year].sum(share => Int(share)) + whole) / (2 * whole))
}
