// Judges a trench that may have been disturbed, sample by sample.
import ./calibration { Estimate }
import ./midden { Dating, Find, Sample }
import ./strain

// In a conflict, the samples behind it are clashing and the rest are undated.
pub type Standing = set_aside | fitting | strained | clashing | undated

// `shift` is how many years later the stray shell has made the sample's middle year.
pub data Row { find: Find, standing: Standing, combined: Estimate? = none, shift: Int = 0 }

pub fn in_use(finds: [Find], set_aside: [Sample]) -> List<Find> {
  finds.filter(find => not set_aside.has(find.sample))
}

// Gives each find a row, from the top down.
pub fn review(finds: [Find], set_aside: [Sample]) -> List<Row> {
  claim if midden.date(in_use(finds, set_aside)) is :conflict(_) {
    every row in result { row.combined is none }
  }

  used = in_use(finds, set_aside)
  dating = midden.date(used)
  undisturbed = in_use(used, [:stray])
  baseline = midden.date(undisturbed)
  finds.map(find => {
    if set_aside.has(find.sample) { return Row { find, standing: :set_aside } }
    if dating is :conflict(clash) {
      return Row { find, standing: if clash.has(find.sample) { :clashing } else { :undated } }
    }

    combined = estimate_of(find, used, dating) else panic("a sample in use has no estimate")
    dated_row(find, combined, estimate_of(find, undisturbed, baseline))
  })
}

fn estimate_of(find: Find, finds: [Find], dating: Dating) -> Estimate? {
  :dated(estimates) = dating else return none
  estimates[try finds.find(find)]
}

fn dated_row(find: Find, combined: Estimate, without_stray: Estimate?) -> Row {
  is_strained = strain.is_strained(find.alone().weights, combined.weights)
  shift = without_stray.map(before => combined.middle_year() - before.middle_year()) else 0
  Row { find, standing: if is_strained { :strained } else { :fitting }, combined, shift }
}
