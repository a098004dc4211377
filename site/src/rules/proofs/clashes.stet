// A group may list its samples in any order, more than once, or without their being in the trench.
// These lemmas show that none of that matters.
part of clashes

proof fn groups_can_be_relisted(finds: [Find]) {
  claim every group: List<Sample> {
    if is_clashing_group(finds, group) {
      is_clashing_group(finds, Sample.all.filter(sample => group.has(sample)))
    }
  } by {
    same_group_clashes(finds, group, Sample.all.filter(sample => group.has(sample)))
  }
}

proof fn same_group_clashes(finds: [Find], group: [Sample], relisted: [Sample]) {
  require every sample: Sample { group.has(sample) == relisted.has(sample) }
  claim if is_clashing_group(finds, group) { is_clashing_group(finds, relisted) }

  same_samples_clash(finds, group, relisted)
}

// If a member weren't in the trench, any dates for the rest of its group would do for all of it.
proof fn members_are_found(finds: [Find]) {
  claim every group: List<Sample> {
    every member in group {
      if is_clashing_group(finds, group) {
        any find in finds { find.sample == member }
      }
    }
  }
}

// It only matters which samples are named, and not how they're listed.
pub proof fn same_samples_clash(finds: [Find], clash: [Sample], named: [Sample]) {
  require every sample in clash { named.has(sample) }, every sample in named { clash.has(sample) }
  claim can_be_ordered_among(finds, clash) == can_be_ordered_among(finds, named)
  claim every blamed in named {
    if can_be_ordered_among(finds, clash.filter(sample => sample != blamed)) {
      can_be_ordered_among(finds, named.filter(sample => sample != blamed))
    }
  }

  fewer_fit_without(finds, clash, named)
}

// If leaving a sample out lets a group fit, it does the same for any part of that group.
proof fn fewer_fit_without(finds: [Find], more: [Sample], fewer: [Sample]) {
  require every sample in fewer { more.has(sample) }
  claim every blamed in fewer {
    if can_be_ordered_among(finds, more.filter(sample => sample != blamed)) {
      can_be_ordered_among(finds, fewer.filter(sample => sample != blamed))
    }
  } by {
    fewer_fit_too(
      finds,
      more.filter(sample => sample != blamed),
      fewer.filter(sample => sample != blamed),
    )
  }
}

proof fn fewer_fit_too(finds: [Find], more: [Sample], fewer: [Sample]) {
  require every sample in fewer { more.has(sample) }
  claim if can_be_ordered_among(finds, more) { can_be_ordered_among(finds, fewer) }
}
