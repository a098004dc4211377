// Judges a trench that may have been disturbed, sample by sample.
import ./calibration { Estimate }
import ./clashes { Conflict }
import ./midden { Find, Sample }
import ./periods
import ./pushing
import ./sequence
import ./stack
import ./strain
import ./weighing { max_layers }

// What the page tells its reader that a sample's periods hold at the least, in any trench that can
// be made. It isn't proved, so slow/every_trench.stet tries them all.
pub const least_percent_held = 92.7

// In a conflict, the samples in any clashing group are clashing, and the rest are undated.
pub type Standing = set_aside | fitting | strained | clashing | undated

pub data Row {
  find: Find,
  standing: Standing,
  combined: Estimate? = none,
  // How many years later the stray shell has pushed the sample, if it has. Earlier is negative.
  push: Int? = none,
  // Whether it's in the one clashing group that's given as a conflict's reason.
  is_in_reason: Bool = false,
  // Whether there's a conflict that setting this sample aside would end.
  is_way_out: Bool = false,
}

pub fn is_in_conflict(rows: [Row]) -> Bool {
  claim result == not named_in(rows).is_empty()

  rows.any(row => row.is_in_reason)
}

// The samples that a conflict's reason names.
spec fn named_in(rows: [Row]) -> List<Sample> {
  rows.filter(row => row.is_in_reason).map(row => row.find.sample)
}

// Gives each find a row, from the top down.
pub fn review(finds: [Find], set_aside: [Sample]) -> List<Row> {
  require finds.size <= max_layers

  spec in_play = finds.filter(find => not set_aside.has(find.sample))
  spec fits = stack.can_be_ordered(in_play)
  claim never panics
  claim terminates
  claim result.size == finds.size and every depth, row in result { row.find == finds[depth] }

  // Every sample in use has an estimate if the order fits, and none has one if it doesn't.
  claim every row in result {
    if set_aside.has(row.find.sample) {
      row.standing == :set_aside and row.combined is none and row.push is none
    } else if fits {
      row.standing is :fitting | :strained and row.combined is not none
    } else {
      row.standing is :clashing | :undated and row.combined is none and row.push is none
    }
  }

  // The samples in use are dated as if the others weren't there, and each row has its own estimate.
  claim if stack.date(in_play) is some(estimates) {
    every depth, row in result {
      if row.combined is some(estimate) {
        spec place = finds[..depth].count(find => not set_aside.has(find.sample))
        in_play[place] == row.find and estimates[place] == estimate
      }
    }
  }

  // No row shows a deeper sample as younger.
  claim every deeper in 0..result.size {
    every higher in 0..deeper {
      if result[deeper].combined is some(lower) and result[higher].combined is some(upper) {
        sequence.is_no_younger(lower.periods, upper.periods)
      }
    }
  }

  // No row shows an unlikely year, or one that its own sample's measurement rules out.
  claim every row in result {
    if row.combined is some(estimate) {
      estimate.periods.size > 0 and periods.are_separate(estimate.periods) and every year: Int {
        if periods.covers(estimate.periods, year) {
          periods.is_likely(estimate.weights, year) and stack.is_possible(row.find, year)
        }
      }
    }
  }

  // A sample is marked exactly when it belongs to some clashing group of the samples in use.
  claim every row in result {
    (row.standing == :clashing) == clashes.is_in_a_clashing_group(in_play, row.find.sample)
  }

  // A conflict always has a reason. Its samples can't be in order, but could be without any one.
  claim fits == named_in(result).is_empty()
  claim is_in_conflict(result) == not fits
  claim fits or not clashes.can_be_ordered_among(in_play, named_in(result))
  claim every blamed in named_in(result) {
    clashes.can_be_ordered_among(in_play, named_in(result).filter(sample => sample != blamed))
  }

  // The reason never blames a sample that has no mark.
  claim every row in result {
    if row.is_in_reason { row.standing == :clashing }
  }

  // Setting aside a way out ends the conflict, and setting aside any other sample doesn't.
  claim every row in result {
    row.is_way_out == (not fits and clashes.fits_without(in_play, row.find.sample))
  }

  if date_by_depth(finds, set_aside) is some(estimates) {
    return dated_rows(finds, set_aside, estimates)
  }

  conflict = clashes.conflict_in(stack.in_use(finds, set_aside))
  rows = conflict_rows(finds, set_aside, conflict)
  proof clashes.same_samples_clash(in_play, conflict.reason, named_in(rows))
  rows
}

fn conflict_rows(finds: [Find], set_aside: [Sample], conflict: Conflict) -> List<Row> {
  proved require every sample in conflict.marked + conflict.reason + conflict.ways_out {
    not set_aside.has(sample) and any find in finds { find.sample == sample }
  }

  claim every sample in conflict.reason { named_in(result).has(sample) }
  claim every sample in named_in(result) { conflict.reason.has(sample) }
  claim every row in result {
    (row.standing == :clashing) == conflict.marked.has(row.find.sample)
  }

  claim every row in result { row.is_way_out == conflict.ways_out.has(row.find.sample) }

  finds.map(find => {
    if set_aside.has(find.sample) { return Row { find, standing: :set_aside } }
    Row {
      find,
      standing: if conflict.marked.has(find.sample) { :clashing } else { :undated },
      is_in_reason: conflict.reason.has(find.sample),
      is_way_out: conflict.ways_out.has(find.sample),
    }
  })
}

// Dates the finds in use, and gives an estimate for each depth of the whole trench, or none where
// the find is set aside. In a conflict there's no list.
fn date_by_depth(finds: [Find], set_aside: [Sample]) -> List<Estimate?>? {
  spread_out(try stack.date(stack.in_use(finds, set_aside)), finds, set_aside)
}

// A stack's estimates skip the finds that are set aside. This puts each at its own find's depth.
fn spread_out(estimates: [Estimate], finds: [Find], set_aside: [Sample]) -> List<Estimate?> {
  spec in_play = finds.filter(find => not set_aside.has(find.sample))

  require estimates.size == finds.count(find => not set_aside.has(find.sample))

  claim never panics
  claim result.size == finds.size
  claim every depth, find in finds { (result[depth] is none) == set_aside.has(find.sample) }
  claim every depth, find in finds {
    if result[depth] is some(estimate) {
      spec place = finds[..depth].count(above => not set_aside.has(above.sample))
      place < in_play.size and in_play[place] == find and estimates[place] == estimate
    }
  }

  List.filled_by(finds.size, depth => {
    if set_aside.has(finds[depth].sample) { return none }
    estimates[place_of(depth, finds, set_aside)]
  })
}

// Where the find at this depth comes among those in use.
fn place_of(depth: Size, finds: [Find], set_aside: [Sample]) -> Size {
  require depth < finds.size

  spec used = finds.filter(find => not set_aside.has(find.sample))
  claim never panics
  claim result == finds[..depth].count(find => not set_aside.has(find.sample))
  claim set_aside.has(finds[depth].sample) or (result < used.size and used[result] == finds[depth])

  stack.in_use(finds[..depth], set_aside).size
}

fn dated_rows(finds: [Find], set_aside: [Sample], estimates: [Estimate?]) -> List<Row> {
  without_stray = date_by_depth(finds, set_aside + [Sample.stray])
  List.filled_by(finds.size, depth => {
    find = finds[depth]
    combined = estimates[depth] else return Row { find, standing: :set_aside }
    dated_row(find, combined, if without_stray is some(before) { before[depth] } else { none })
  })
}

fn dated_row(find: Find, combined: Estimate, without_stray: read Estimate?) -> Row {
  is_strained = strain.is_strained(find.alone().weights, combined.weights)
  push = if without_stray is some(before) {
    pushing.push_between(before.weights, combined.weights)
  } else {
    none
  }

  Row { find, standing: if is_strained { :strained } else { :fitting }, combined, push }
}
