// Tries all 540,000 trenches that a reader can make. It takes minutes, so the gate leaves it out:
//
//     stet build slow/every_trench.stet && tmp/every_trench
import parallel
import ../site/src/rules/midden { Find }
import ../site/src/rules/review
import ../site/src/rules/trench_checks {
  fault_in, fault_in_answers, least_age, most_age, stacks_of,
}

fn first_fault(finds: [Find]) -> Text? {
  rows = review.review(finds, [])
  if fault_in(finds, rows) is some(fault) { return fault }
  fault_in_answers(finds, rows)
}

fn main() -> u8 {
  for lab_age in least_age..=most_age {
    stacks = stacks_of([Find { sample: :stray, lab_age }] + midden.trench())
    for at, found in parallel.map(stacks, finds => first_fault(finds)) {
      fault = found else continue
      names = stacks[at].map(find => "{find.sample.name}").join(", ")
      Console.print("With {names}, and the stray shell at {lab_age}: {fault}")
      return 1
    }
  }

  Console.print("Every trench is sound.")
  0
}
