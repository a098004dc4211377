// The expected figures come from a separate calculation of the same model, in Python.
import random
import ./trench_checks { fault_in, least_age, most_age }
import ./trenches { with_stray_at_bottom, with_stray_on_top }

test "a stray shell on top fits, and pushes nothing" {
  rows = review(with_stray_on_top(), [])
  expect rows.all(row => row.standing == :fitting and row.push is none)
}

test "a stray shell at the bottom strains the layers above it, and makes them later" {
  rows = review(with_stray_at_bottom(910), [])
  expect rows.map(row => row.standing)
    == [:fitting, :strained, :fitting, :strained, :fitting, :strained]
  expect rows.map(row => row.push) == [none, 28, 55, 81, 104, none]
}

test "a sample is pushed if nearly half of its chance moves to a later period" {
  above: List<Sample> = [:pearl, :clam, :coconut, :candlenut, :charcoal]
  finds = above.map(sample => sample.as_found()) + [Find { sample: :stray, lab_age: 980 }]
  nut = review(finds, [])[3]

  // Without the shell it's in 1276–1296. With it, 42% of its chance is a century later.
  expect (nut.combined?.periods else []).map(period => period.first) == [1279, 1383]
  expect nut.push == 47
}

test "a conflict leaves every sample without a combined estimate" {
  rows = review(with_stray_at_bottom(840), [])
  expect rows.map(row => row.standing)
    == [:clashing, :clashing, :clashing, :undated, :clashing, :clashing]
  expect rows.all(row => row.combined is none)
}

test "a sample that's set aside has no say, and the rest keep their own estimates" {
  rows = review(with_stray_at_bottom(840), [:stray, :pearl])
  estimates = stack.date(stack.in_use(midden.trench(), [:pearl])) else panic("a conflict")
  expect rows.filter_map(row => row.combined) == estimates
  expect rows.map(row => row.combined is none) == [false, true, false, false, false, true]
}

test "a push is measured against the same samples, less the stray shell" {
  rows = review(with_stray_at_bottom(910), [:candlenut])
  without = review(midden.trench().filter(find => find.sample != :candlenut), [])
  for before in without {
    row = rows.first_where(row => row.find == before.find) else panic("a sample has no row")
    (some(from), some(to)) = (before.combined, row.combined) else panic("a sample has no estimate")
    expect row.push == pushing.push_between(from.weights, to.weights)
  }

  // So without the stray shell nothing is pushed, whatever else is set aside.
  expect review(with_stray_at_bottom(910), [:stray, each(Sample.all)]).all(row => row.push is none)
}

test "every sample can be set aside" {
  expect review(midden.trench(), Sample.all).all(row => row.standing == :set_aside)
}

test "two finds that are alike each get the estimate for their own depth" {
  nut = Sample.candlenut.as_found()
  finds = [nut, Sample.pearl.as_found(), nut]
  estimates = stack.date(finds) else panic("a conflict")
  expect review(finds, []).filter_map(row => row.combined?.periods)
    == estimates.map(it => it.periods)
  expect_sound(finds, [])
}

fn expect_sound(finds: [Find], set_aside: [Sample]) {
  rows = review(finds, set_aside)
  for depth, find in finds {
    if set_aside.has(find.sample) { expect rows[depth] == Row { find, standing: :set_aside } }
  }

  used = rows.filter(row => row.standing != :set_aside)
  expect fault_in(finds.filter(find => not set_aside.has(find.sample)), used) == none
}

test "the rows are sound wherever the stray shell lies, at every age on its slider" {
  set_time_limit(120s)
  depth = each(0..=5)
  for lab_age in least_age..=most_age {
    var finds = midden.trench()
    finds.insert(depth, Find { sample: :stray, lab_age })
    expect_sound(finds, [])
  }
}

// slow/every_trench.stet tries them all.
test "the rows are sound in shuffled trenches, with some samples set aside" {
  set_time_limit(120s)
  var rng = random.new(1)
  for _ in 0..1000 {
    var finds = with_stray_at_bottom(least_age + rng.below(most_age - least_age + 1))
    rng.shuffle(edit finds)
    var set_aside = List<Sample>()
    for _ in 0..rng.below(4) { set_aside.push(finds[rng.below(finds.size)].sample) }
    expect_sound(finds, set_aside)
  }
}
