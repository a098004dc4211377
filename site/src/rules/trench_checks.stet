// Checks of the trenches that a reader can make in the crab's passage. The page doesn't use them.
// They aren't in a .tests file because slow/every_trench.stet shares them with review.tests.
import ./curve
import ./midden { Find }
import ./review { Row }

// The ends of the stray shell's slider.
pub const least_age = 840
pub const most_age = 1170

// Every order of every choice of these finds.
pub fn stacks_of(finds: [Find]) -> List<List<Find>> {
  var stacks: List<List<Find>> = [[]]
  for top in finds {
    for rest in stacks_of(finds.filter(find => find != top)) { stacks.push([top] + rest) }
  }

  stacks
}

// Goes down the trench, and gives each find the latest year that's left for it.
fn can_be_ordered(finds: [Find]) -> Bool {
  var year = curve.last_year
  for find in finds {
    year = find.alone().weights[..year + 1].find_last_where(weight => weight > 0) else return false
  }

  true
}

// Says what's wrong with the rows of these finds, if anything is.
pub fn fault_in(finds: [Find], rows: [Row]) -> Text? {
  if rows.map(row => row.find) != finds { return "the rows aren't the finds" }
  if can_be_ordered(finds) { fault_in_dates(rows) } else { fault_in_conflict(rows) }
}

fn fault_in_conflict(rows: [Row]) -> Text? {
  if rows.any(row => row.combined is not none or row.shift != 0) { return "a conflict is dated" }
  clash = rows.filter(row => row.standing == :clashing).map(row => row.find)
  if can_be_ordered(clash) { return "the samples that are named could be in order" }
  for blamed in clash {
    if not can_be_ordered(clash.filter(find => find != blamed)) {
      return "{blamed.sample.title} has no part in the conflict"
    }
  }

  none
}

fn fault_in_dates(rows: [Row]) -> Text? {
  var first_above = curve.last_year, last_above = curve.last_year
  for row in rows {
    name = row.find.sample.title
    estimate = row.combined else return "{name} has no estimate"
    (some(earliest), some(latest)) =
      (estimate.periods.first(), estimate.periods.last()) else return "{name} has no period"

    if earliest.first > first_above or latest.last > last_above { return "{name} is too young" }
    (first_above, last_above) = (earliest.first, latest.last)

    own = row.find.alone().weights
    if estimate.periods.any(period => own[period.first..period.last + 1].has(0)) {
      return "{name} has a year that its measurement rules out"
    }

    // The least in any trench is 92.7%.
    held = estimate.periods.sum(period => estimate.weights[period.first..period.last + 1].sum())
    if 1000 * held < 927 * estimate.weights.sum() { return "{name}'s periods hold too little" }
  }

  none
}
