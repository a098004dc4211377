// What a trench can be asked: whether a sample was before some year, and how long there was between
// two samples. Here, as on the page, the top one comes first.
import ./calibration { Estimate }
import ./chances { Chance, rank }
import ./earlier { Spread }
import ./lengths
import ./midden { Find, Sample }
import ./order
import ./periods { Weights, allows, covers, is_likely }
import ./stack { are_dates_of }
import ./weighing { max_layers }

part proofs/questions

// What the finds in use say together. Every answer comes from one of these, and a conflict has
// none.
pub type Evidence { pub readonly finds: List<Find>, layers: List<Weights>, spreads: List<Spread> }
  claim stack.can_be_ordered(@finds)
  claim stack.are_layers_of(@layers, @finds) and weighing.is_within_limits(@layers)
  claim earlier.are_spreads_of(@spreads, @layers)

pub data Interval { deeper: Sample, higher: Sample, lengths: Estimate }

pub fn evidence_of(finds: [Find], set_aside: [Sample]) -> Evidence? {
  require finds.size <= max_layers

  spec in_play = finds.filter(find => not set_aside.has(find.sample))
  claim never panics
  claim (result is not none) == stack.can_be_ordered(in_play)
  claim if result is some(evidence) { evidence.finds == in_play }

  used = stack.in_use(finds, set_aside)
  layers = stack.deepest_first(used)
  proof stack.dates_turn_over(used, layers)
  Evidence { spreads: try earlier.spreads_of(layers), finds: used, layers }
}

pub fn Evidence.depth_of(self, sample: Sample) -> Size? {
  claim (result is not none) == any find in @finds { find.sample == sample }
  claim if result is some(depth) { depth < @finds.size and @finds[depth].sample == sample }

  @finds.find_where(find => find.sample == sample)
}

// The layers are listed from the deepest up.
fn Evidence.layer_at(self, depth: Size) -> Size { @finds.size - 1 - depth }

// A sample that isn't in use has no chance.
pub fn Evidence.chance_before(self, sample: Sample, year: Int) -> Chance? {
  claim never panics
  claim (result is none) == (@depth_of(sample) is none)
  claim if @depth_of(sample) is some(depth) {
    (result == some(:impossible)) == every years: List<Int> {
      if are_dates_of(@finds, years) { years[depth] >= year }
    }
  }

  claim if @depth_of(sample) is some(depth) {
    (result == some(:certain)) == every years: List<Int> {
      if are_dates_of(@finds, years) { years[depth] < year }
    }
  }

  depth = try @depth_of(sample)
  proof years_turn_over(@finds, @layers, depth)
  @spreads[@layer_at(depth)].chance_before(year)
}

// Neither a deeper sample nor a later year ever has a lower chance.
pub proof fn chances_keep_order(
  evidence: Evidence,
  higher: Sample,
  deeper: Sample,
  year: Int,
  later: Int,
) {
  require evidence.depth_of(higher) is some(above)
    and evidence.depth_of(deeper) is some(below)
    and above <= below
  require year <= later

  claim evidence.chance_before(higher, year) is some(less)
    and evidence.chance_before(deeper, later) is some(more)
    and rank(less) <= rank(more)
}

// Whether some dates that keep the order put this many years between the finds at two depths.
pub spec fn can_be_apart(finds: [Find], deeper: Int, higher: Int, length: Int) -> Bool {
  any years: List<Int> {
    are_dates_of(finds, years) and years[higher] - years[deeper] == length
  }
}

// It takes two different samples that are in use, which may be given in either order.
pub fn Evidence.interval(self, one: Sample, other: Sample) -> Interval? {
  claim never panics
  claim (result is not none)
    == (one != other and @depth_of(one) is not none and @depth_of(other) is not none)
  claim if result is some(found) {
    (found.deeper == one and found.higher == other)
      or (found.deeper == other and found.higher == one)
  }

  // Every likely length is reported and no other, so no span crosses an unlikely gap.
  claim if result is some(found) {
    spec spans = found.lengths.periods
    spans.size > 0 and periods.are_separate(spans) and every length: Int {
      covers(spans, length) == is_likely(found.lengths.weights, length)
    }
  }

  // The hill has just the lengths that some dates in order give, and none outside it is reported.
  claim if result is some(found) {
    @depth_of(found.deeper) is some(below)
      and @depth_of(found.higher) is some(above)
      and above < below
      and every length: Int {
        allows(found.lengths.weights, length) == can_be_apart(@finds, below, above, length)
          and if covers(found.lengths.periods, length) {
            length >= 0 and can_be_apart(@finds, below, above, length)
          }
      }
  }

  if one == other { return none }
  (first, second) = (try @depth_of(one), try @depth_of(other))
  (deeper, higher) = (max(first, second), min(first, second))
  proof lengths_turn_over(@finds, @layers, deeper, higher)
  weights = lengths.weigh_lengths(@layers, @layer_at(deeper), @layer_at(higher))
  likely = periods.keep_likely(weights)
  prove any length in 0..likely.size { allows(likely, length) }
  Interval {
    deeper: @finds[deeper].sample,
    higher: @finds[higher].sample,
    lengths: Estimate { periods: periods.periods_of(likely), weights },
  }
}
