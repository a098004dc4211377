import ../rules/midden { Sample }
import ../rules/stack
import ../rules/trench_checks { least_age, most_age }

fn possible_years(find: Find) -> List<Int> {
  weights = find.alone().weights
  List.filled_by(weights.size, year => year).filter(year => weights[year] > 0)
}

test "the reason for any two samples' conflict gives years that really are out of order" {
  var conflicts = 0
  for lab_age in least_age..=most_age {
    shell = Find { sample: :stray, lab_age }
    for other in midden.trench() {
      for (upper, lower) in [(shell, other), (other, shell)] {
        if stack.date([upper, lower]) is not none { continue }
        conflicts += 1
        (earliest, latest) =
          (possible_years(lower).min() else 0, possible_years(upper).max() else 0)
        expect earliest > latest
        expect conflict_reason([upper, lower])
          == "The lab’s results put {name(lower)} in AD {earliest} at the earliest, yet it lies under {name(upper)}, from AD {latest} at the latest."
      }
    }
  }

  expect conflicts > 0
}

// No reader can make this trench, since only the stray shell's result can be changed.
test "two conflicts that share no sample have no one way out" {
  finds = [
    Find { sample: :coconut, lab_age: 720 },
    Find { sample: :candlenut, lab_age: 440 },
    Find { sample: :pearl, lab_age: 1170 },
    Find { sample: :stray, lab_age: 840 },
  ]

  expect way_out(review.review(finds, []))
    == "Setting aside just one sample wouldn’t end the conflict."
}
