// The expected figures are the owner's.
import random
import ./review
import ./trench_checks { fault_in_answers, least_age, most_age }
import ./trenches { with_stray_at_bottom, with_stray_on_top }

fn asked(finds: [Find], set_aside: [Sample]) -> Evidence {
  evidence_of(finds, set_aside) else panic("the test's trench has a conflict")
}

// Each span's ends, and its chance.
fn spans(evidence: Evidence, one: Sample, other: Sample) -> List<(Int, Int, Int)> {
  interval = evidence.interval(one, other) else return []
  interval.lengths.periods.map(span => (span.first, span.last, interval.lengths.percent_in(span)))
}

test "each sample in use has its own chance, and one that's set aside has none" {
  whole = asked(with_stray_on_top(), [])
  expect Sample.all.filter_map(sample => whole.chance_before(sample, 1350))
    == [:about(0), :about(0), :about(5), :about(93), :about(100), :about(100)]

  fewer = asked(with_stray_on_top(), [:pearl, :clam])
  expect fewer.chance_before(:coconut, 1350) == some(:about(40))
  expect fewer.chance_before(:pearl, 1350) is none
}

test "two samples have the same interval in either order, which runs from the deeper one" {
  evidence = asked(with_stray_at_bottom(910), [])
  expect spans(evidence, :coconut, :charcoal) == [(20, 52, 95)]
  expect evidence.interval(:stray, :clam) == evidence.interval(:clam, :stray)
  expect evidence.interval(:stray, :clam).map(it => (it.deeper, it.higher)) == some((:stray, :clam))
}

test "likely lengths aren't merged across a gap" {
  expect spans(asked(with_stray_on_top(), [:pearl, :clam]), :coconut, :charcoal)
    == [(20, 82, 51), (124, 155, 44)]
}

test "an interval takes two different samples that are in use" {
  evidence = asked(with_stray_on_top(), [:pearl])
  expect evidence.interval(:clam, :clam) is none
  expect evidence.interval(:clam, :pearl) is none and evidence.interval(:pearl, :clam) is none
}

test "a conflict leaves nothing to ask, unless its way out is set aside" {
  expect evidence_of(with_stray_at_bottom(840), []) is none
  expect spans(asked(with_stray_at_bottom(840), [:stray]), :coconut, :charcoal) == [(123, 155, 96)]
}

test "an empty trench has no conflict, and no answers" {
  evidence = asked(with_stray_on_top(), Sample.all)
  expect evidence.chance_before(:clam, 1350) is none and evidence.interval(:clam, :pearl) is none
}

// slow/every_trench.stet tries them all.
test "the answers agree with the samples' hills in shuffled trenches of any size" {
  set_time_limit(120s)
  var rng = random.new(1)
  for _ in 0..300 {
    var finds = with_stray_at_bottom(least_age + rng.below(most_age - least_age + 1))
    rng.shuffle(edit finds)
    finds.truncate(6 - rng.below(3) * rng.below(4))
    expect fault_in_answers(finds, review.review(finds, [])) == none
  }
}
