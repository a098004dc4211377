// Works out a conflict: the samples to mark, the reason to give and the ways out. Finds are listed
// from the top down, and a group is always a list of samples.
//
// The marks and the reason come from different searches, since a conflict can have several clashing
// groups. The marks have to take in all of them, so every group is tried. The reason is a sentence,
// which can only explain one. So it comes from leaving samples out until none can be spared, which
// ends at the group that lies highest.
import ./midden { Find, Sample }
import ./order
import ./periods { Weights, allows }
import ./stack { are_layers_of }
import ./weighing { max_layers }

part proofs/clashes

pub data Conflict { marked: List<Sample>, reason: List<Sample>, ways_out: List<Sample> }

// Like `stack.are_dates_of`, but only the finds of the chosen samples count.
pub spec fn are_dates_among(finds: [Find], chosen: [Sample], years: [Int]) -> Bool {
  years.size == finds.size and every deeper, find in finds {
    if chosen.has(find.sample) {
      stack.is_possible(find, years[deeper]) and every higher in 0..deeper {
        if chosen.has(finds[higher].sample) { years[deeper] <= years[higher] }
      }
    }
  }
}

pub spec fn can_be_ordered_among(finds: [Find], chosen: [Sample]) -> Bool {
  any years: List<Int> { are_dates_among(finds, chosen, years) }
}

// These samples can't be put in their trench order, but could be without any one of them.
pub spec fn is_clashing_group(finds: [Find], group: [Sample]) -> Bool {
  not can_be_ordered_among(finds, group) and every member in group {
    can_be_ordered_among(finds, group.filter(sample => sample != member))
  }
}

pub spec fn is_in_a_clashing_group(finds: [Find], sample: Sample) -> Bool {
  any group: List<Sample> { is_clashing_group(finds, group) and group.has(sample) }
}

pub spec fn fits_without(finds: [Find], sample: Sample) -> Bool {
  stack.can_be_ordered(finds.filter(find => find.sample != sample))
}

pub fn conflict_in(finds: [Find]) -> Conflict {
  proved require finds.size <= max_layers and not stack.can_be_ordered(finds)
  claim never panics
  claim every sample: Sample {
    result.marked.has(sample) == is_in_a_clashing_group(finds, sample)
  }

  claim not result.reason.is_empty() and is_clashing_group(finds, result.reason)
  claim every sample: Sample { result.ways_out.has(sample) == fits_without(finds, sample) }

  // No sample is blamed that isn't there.
  claim every sample in result.marked + result.reason + result.ways_out {
    any find in finds { find.sample == sample }
  }

  layers = stack.deepest_first(finds)
  proof members_are_found(finds)

  // Any dates suit a group of no samples, so that can't be the reason.
  prove are_dates_among(finds, [], List.filled(finds.size, 0))
  Conflict {
    marked: clashing_samples(finds, layers),
    reason: highest_clashing_group(finds, layers),
    ways_out: ways_out(finds),
  }
}

// Six samples only make 64 groups, so it tries them all.
fn clashing_samples(finds: [Find], layers: [Weights]) -> List<Sample> {
  proved require are_layers_of(layers, finds)
  claim never panics
  claim every sample: Sample { result.has(sample) == is_in_a_clashing_group(finds, sample) }

  groups = groups_of(Sample.all)
  var found = List<Sample>()
  for at, group in groups {
    invariant every sample in found { is_in_a_clashing_group(finds, sample) }
    invariant every tried in groups[..at] {
      if is_clashing_group(finds, tried) {
        every member in tried { found.has(member) }
      }
    }

    if does_clash(finds, layers, group) { found += group }
  }

  proof groups_can_be_relisted(finds)
  Sample.all.filter(sample => found.has(sample))
}

fn does_clash(finds: [Find], layers: [Weights], group: [Sample]) -> Bool {
  proved require are_layers_of(layers, finds)
  claim never panics
  claim result == is_clashing_group(finds, group)

  if fit_among(finds, layers, group) { return false }
  group.all(member => fit_among(finds, layers, group.filter(sample => sample != member)))
}

fn groups_of(samples: [Sample]) -> List<List<Sample>> {
  claim every wanted: List<Sample> { result.has(samples.filter(sample => wanted.has(sample))) }

  var groups: List<List<Sample>> = [[]]
  for sample in samples { groups += groups.map(group => group + [sample]) }
  groups
}

// From the deepest up, it leaves out each sample that the rest still clash without. It gives no
// samples if they all fit.
fn highest_clashing_group(finds: [Find], layers: [Weights]) -> List<Sample> {
  proved require layers.size == finds.size

  // The tests also give it small layers that are made up.
  spec is_conflict = are_layers_of(layers, finds) and not stack.can_be_ordered(finds)
  claim never panics
  claim if is_conflict { is_clashing_group(finds, result) }

  var suspects = finds.map(find => find.sample)
  if fit_among(finds, layers, suspects) { return [] }
  for depth in reverse 0..finds.size {
    invariant every suspect in suspects {
      any find in finds { find.sample == suspect }
    }

    invariant if is_conflict {
      not can_be_ordered_among(finds, suspects) and every tried in depth..finds.size {
        if suspects.has(finds[tried].sample) {
          can_be_ordered_among(finds, suspects.filter(sample => sample != finds[tried].sample))
        }
      }
    }

    others = suspects.filter(sample => sample != finds[depth].sample)
    proof fewer_fit_without(finds, suspects, others)
    if not fit_among(finds, layers, others) { suspects = others }
  }

  suspects
}

fn ways_out(finds: [Find]) -> List<Sample> {
  proved require finds.size <= max_layers and not stack.can_be_ordered(finds)
  claim never panics
  claim every sample: Sample { result.has(sample) == fits_without(finds, sample) }
  claim every sample in result {
    any find in finds { find.sample == sample }
  }

  samples = finds.map(find => find.sample)
  prove every sample: Sample {
    samples.has(sample) or finds.filter(find => find.sample != sample) == finds
  }

  samples.filter(sample => stack.fits(finds.filter(find => find.sample != sample)))
}

// Whether the chosen samples can be put in order. It's given `stack.deepest_first(finds)`, so that
// many choices can be tried without weighing the years again.
fn fit_among(finds: [Find], layers: [Weights], chosen: [Sample]) -> Bool {
  proved require layers.size == finds.size
  claim never panics
  claim if are_layers_of(layers, finds) { result == can_be_ordered_among(finds, chosen) }

  earliest_dates_among(finds, layers, chosen) is not none
}

// Gives each chosen find in turn the first year that isn't before the year of the one below it.
fn earliest_dates_among(finds: [Find], layers: [Weights], chosen: [Sample]) -> List<Int>? {
  proved require layers.size == finds.size
  claim never panics
  claim if are_layers_of(layers, finds) {
    match result {
      some(years) => are_dates_among(finds, chosen, years)
      none => not can_be_ordered_among(finds, chosen)
    }
  }

  var years = List.filled(finds.size, 0), floor: Size = 0
  for depth in reverse 0..finds.size {
    invariant every deeper in depth..finds.size {
      years[deeper] <= floor
        and if chosen.has(finds[deeper].sample) {
          allows(layers[finds.size - 1 - deeper], years[deeper]) and every higher in depth..deeper {
            if chosen.has(finds[higher].sample) { years[deeper] <= years[higher] }
          }
        }
    }

    invariant every other: List<Int> {
      if are_layers_of(layers, finds) and are_dates_among(finds, chosen, other) {
        every higher in 0..depth {
          if chosen.has(finds[higher].sample) { floor <= other[higher] }
        }
      }
    }

    if not chosen.has(finds[depth].sample) { continue }
    floor = try order.first_allowed_from(layers[finds.size - 1 - depth], floor)
    years[depth] = floor
  }

  years
}
