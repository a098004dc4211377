import ./histories { SmallStack, all_histories, layers_of }
import ./trenches { with_stray_at_bottom }

fn marked(finds: [Find]) -> List<Sample> { clashing_samples(finds, stack.deepest_first(finds)) }

test "a trench that fits has no clashing samples, and nor has an empty one" {
  expect marked(midden.trench()) == [] and marked([]) == []
}

test "two groups that share no sample are both found" {
  finds = [
    Find { sample: :coconut, lab_age: 440 },
    Find { sample: :candlenut, lab_age: 200 },
    Sample.clam.as_found(),
    Find { sample: :charcoal, lab_age: 1100 },
    Find { sample: :stray, lab_age: 1170 },
  ]

  expect marked(finds) == [:stray, :coconut, :candlenut, :charcoal]
}

test "a sample with no possible year is a group by itself, and brings in no other" {
  expect marked(with_stray_at_bottom(50_000)) == [:stray]
}

test "a conflict names its samples from the top down" {
  finds = with_stray_at_bottom(840)
  expect stack.date(finds) is none and stack.date(finds[1..]) is none

  // The stray shell clashes with all but the clam. Just one group is given as the reason.
  expect conflict_in(finds).reason == [:coconut, :stray]
  expect conflict_in(finds[1..]).reason == [:pearl, :stray]
}

// The positions of the layers that a reason would name, deepest first.
fn clashing_layers(layers: [Weights]) -> List<Int> {
  finds = Sample.all[..layers.size].reversed().map(sample => sample.as_found())
  highest_clashing_group(finds, layers).reversed().map(sample => Int(sample))
}

test "a clash leaves out the layers that have no part in it" {
  expect clashing_layers([[1, 0, 0], [0, 0, 1], [1, 1, 1], [0, 1, 0]]) == [1, 3]
}

test "a clash has no history, and needs every one of its layers" (small: SmallStack) {
  layers = layers_of(small)
  clash = clashing_layers(layers)
  expect clash.is_empty() == not all_histories(layers).is_empty()
  if clash.is_empty() { return }

  expect all_histories(clash.map(layer => layers[layer])).is_empty()
  for left_out in clash {
    rest = clash.filter(layer => layer != left_out).map(layer => layers[layer])
    expect not all_histories(rest).is_empty()
  }
}
