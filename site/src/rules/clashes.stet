// Finds every sample that has a part in a conflict.
import ./midden { Find, Sample }
import ./periods { Weights }
import ./stack { can_be_ordered_among }
import ./weighing { max_layers }

part proofs/clashes

// These samples can't be put in their trench order, but could be without any one of them.
pub spec fn is_clashing_group(finds: [Find], group: [Sample]) -> Bool {
  not can_be_ordered_among(finds, group) and every member in group {
    can_be_ordered_among(finds, group.filter(sample => sample != member))
  }
}

pub spec fn is_in_a_clashing_group(finds: [Find], sample: Sample) -> Bool {
  any group: List<Sample> { is_clashing_group(finds, group) and group.has(sample) }
}

// Six samples only make 64 groups, so it tries them all.
pub fn clashing_samples(finds: [Find]) -> List<Sample> {
  require finds.size <= max_layers

  claim never panics
  claim every sample: Sample { result.has(sample) == is_in_a_clashing_group(finds, sample) }
  claim every sample in result {
    any find in finds { find.sample == sample }
  }

  layers = stack.deepest_first(finds)
  groups = groups_of(Sample.all)
  var found = List<Sample>()
  for at, group in groups {
    invariant every sample in found { is_in_a_clashing_group(finds, sample) }
    invariant every tried in groups[..at] {
      if is_clashing_group(finds, tried) {
        every member in tried { found.has(member) }
      }
    }

    if does_clash(finds, layers, group) { found += group }
  }

  proof groups_can_be_relisted(finds)
  proof members_are_found(finds)
  Sample.all.filter(sample => found.has(sample))
}

fn does_clash(finds: [Find], layers: [Weights], group: [Sample]) -> Bool {
  proved require stack.are_layers_of(layers, finds), finds.size <= max_layers
  claim never panics
  claim result == is_clashing_group(finds, group)

  if stack.fit_among(finds, layers, group) { return false }
  group.all(member => stack.fit_among(finds, layers, group.filter(sample => sample != member)))
}

fn groups_of(samples: [Sample]) -> List<List<Sample>> {
  claim every wanted: List<Sample> { result.has(samples.filter(sample => wanted.has(sample))) }

  var groups: List<List<Sample>> = [[]]
  for sample in samples { groups += groups.map(group => group + [sample]) }
  groups
}
