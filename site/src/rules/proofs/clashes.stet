// A group may list its samples in any order, more than once, or without their being in the trench.
// These lemmas show that none of that matters.
part of clashes

proof fn groups_can_be_relisted(finds: [Find]) {
  claim every group: List<Sample> {
    if is_clashing_group(finds, group) {
      is_clashing_group(finds, Sample.all.filter(sample => group.has(sample)))
    }
  } by {
    same_group_clashes(finds, group, Sample.all.filter(sample => group.has(sample)))
  }
}

proof fn same_group_clashes(finds: [Find], group: [Sample], relisted: [Sample]) {
  require every sample: Sample { group.has(sample) == relisted.has(sample) }
  claim if is_clashing_group(finds, group) { is_clashing_group(finds, relisted) }

  stack.same_samples_clash(finds, group, relisted)
}

// If a member weren't in the trench, any dates for the rest of its group would do for all of it.
proof fn members_are_found(finds: [Find]) {
  claim every group: List<Sample> {
    every member in group {
      if is_clashing_group(finds, group) {
        any find in finds { find.sample == member }
      }
    }
  }
}
