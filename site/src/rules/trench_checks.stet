// Checks of the trenches that a reader can make in the crab's passage. The page doesn't use them.
// They aren't in a .tests file because slow/every_trench.stet shares them with the rules' tests.
import ./curve
import ./midden { Find }
import ./periods { Weight }
import ./questions { Evidence }
import ./review { Row }
import ./stack

// The ends of the stray shell's slider.
pub const least_age = 840
pub const most_age = 1170

// The ends of the trench's axis of years, and the far end of the axis of lengths. The page's tests
// check that all of these limits are its own.
pub const first_year_shown = 1200
pub const last_year_shown = 1500
pub const longest_shown = 300

// Every order of every choice of these finds.
pub fn stacks_of(finds: [Find]) -> List<List<Find>> {
  var stacks: List<List<Find>> = [[]]
  for top in finds {
    for rest in stacks_of(finds.filter(find => find != top)) { stacks.push([top] + rest) }
  }

  stacks
}

// Goes down the trench, and gives each find the latest year that's left for it.
fn can_be_ordered(finds: [Find]) -> Bool {
  var year = curve.last_year
  for find in finds {
    year = find.alone().weights[..year + 1].find_last_where(weight => weight > 0) else return false
  }

  true
}

// Leaves out one find after another, in every way that keeps a conflict. A group may come up twice.
fn clashing_groups(finds: [Find]) -> List<List<Find>> {
  if can_be_ordered(finds) { return [] }
  smaller = finds.flat_map(left_out => clashing_groups(finds.filter(find => find != left_out)))
  if smaller.is_empty() { [finds] } else { smaller }
}

// Says what's wrong with the rows of these finds, if anything is.
pub fn fault_in(finds: [Find], rows: [Row]) -> Text? {
  if rows.map(row => row.find) != finds { return "the rows aren't the finds" }
  if not can_be_ordered(finds) { return fault_in_conflict(rows) }
  if fault_in_dates(rows) is some(fault) { return fault }
  fault_in_pushes(rows)
}

fn fault_in_conflict(rows: [Row]) -> Text? {
  if rows.any(row => row.combined is not none or row.push is not none) {
    return "a conflict is dated"
  }

  finds = rows.map(row => row.find)
  groups = clashing_groups(finds)
  for row in rows {
    name = row.find.sample.title
    if (row.standing == :clashing) != groups.any(group => group.has(row.find)) {
      return "{name} has the wrong mark"
    }

    if row.is_way_out != can_be_ordered(finds.filter(find => find != row.find)) {
      return "the verdict is wrong about setting {name} aside"
    }
  }

  if not rows.any(row => row.is_way_out) { return "a conflict has no way out" }
  reason = rows.filter(row => row.is_in_reason).map(row => row.find)
  if not groups.has(reason) { return "the reason's samples aren't a clashing group" }
  none
}

fn fault_in_dates(rows: [Row]) -> Text? {
  var first_above = curve.last_year, last_above = curve.last_year
  for row in rows {
    name = row.find.sample.title
    if row.standing == :clashing or row.is_in_reason or row.is_way_out {
      return "{name} has a part in a conflict that isn't there"
    }

    estimate = row.combined else return "{name} has no estimate"
    (some(earliest), some(latest)) =
      (estimate.periods.first(), estimate.periods.last()) else return "{name} has no period"

    if earliest.first > first_above or latest.last > last_above { return "{name} is too young" }
    (first_above, last_above) = (earliest.first, latest.last)

    own = row.find.alone().weights
    if estimate.periods.any(period => own[period.first..period.last + 1].has(0)) {
      return "{name} has a year that its measurement rules out"
    }

    held = estimate.periods.sum(period => estimate.weights[period.first..period.last + 1].sum())
    if 100.0 * F64(held) < review.least_percent_held * F64(estimate.weights.sum()) {
      return "{name}'s periods hold less than the page says"
    }
  }

  none
}

fn fault_in_pushes(rows: [Row]) -> Text? {
  others = rows.filter(row => row.find.sample != :stray)
  before = stack.date(others.map(row => row.find)) else return "the stray shell is needed"
  for depth, row in others {
    name = row.find.sample.title
    after = row.combined else return "{name} has no estimate"
    moved = years_moved(before[depth].weights, after.weights)
    is_right = match row.push {
      some(years) => moved.abs() >= 10.0 and (F64(years) - moved).abs() <= 0.5
      none => moved.abs() < 10.0
    }

    if not is_right {
      return "{name} has the wrong push for a move of {moved.to_fixed(2)} years"
    }
  }

  none
}

// Says what's wrong with the answers to the two questions, given sound rows for the same finds.
pub fn fault_in_answers(finds: [Find], rows: [Row]) -> Text? {
  hills = rows.filter_map(row => row.combined?.weights)
  evidence = questions.evidence_of(finds, []) else {
    return if hills.is_empty() { none } else { "a trench that fits has no answers" }
  }

  if hills.size != finds.size { return "a conflict has answers" }
  for deeper, find in finds {
    if fault_in_chances(evidence, find, hills[deeper]) is some(fault) { return fault }
    for higher in 0..deeper {
      name = "From {find.sample.title} to {finds[higher].sample.title}"
      found = evidence.interval(find.sample, finds[higher].sample) else return "{name}: no length"
      lengths = found.lengths.weights
      if lengths.size > longest_shown { return "{name}: a length is off the axis" }

      // However the two samples' years depend on each other, their averages are this far apart.
      apart = mean(hills[higher]) - mean(hills[deeper])
      if (mean(lengths) - apart).abs() > 0.001 { return "{name}: the average length is wrong" }
    }
  }

  none
}

// A chance has to be the share of its sample's hill that's shaded.
fn fault_in_chances(evidence: Evidence, find: Find, hill: [Weight]) -> Text? {
  name = find.sample.title
  total = F64(hill.sum())
  for year in first_year_shown..=last_year_shown by 25 {
    shaded = 100.0 * F64(hill[..year].sum()) / total
    chance = evidence.chance_before(find.sample, year) else return "{name} has no chance"
    is_right = match chance {
      :impossible => shaded == 0.0
      :about(percent) => (F64(percent) - shaded).abs() < 0.5001
      :certain => shaded == 100.0
    }

    if not is_right { return "{name} has the wrong chance before {year}" }
  }

  none
}

fn mean(weights: [Weight]) -> F64 {
  var total = 0.0
  for at, weight in weights { total += F64(at) * F64(weight) }
  total / F64(weights.sum())
}

// How far a sample's chance has moved. It adds up the chance that has crossed each New Year, going
// forward, less what has crossed it going back.
fn years_moved(before: [Weight], after: [Weight]) -> F64 {
  (total_before, total_after) = (F64(before.sum()), F64(after.sum()))
  var crossed = 0.0, moved = 0.0
  for year in 0..before.size {
    crossed += F64(before[year]) / total_before - F64(after[year]) / total_after
    moved += crossed
  }

  moved
}

expect years_moved([1, 0, 0, 1], [0, 0, 0, 5]) == 1.5 and years_moved([0, 0, 3], [7, 0, 0]) == -2.0
