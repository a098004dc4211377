// What the researchers found. The site and all of its numbers are invented.
import ./calibration { Estimate, Measurement }
import ./order
import ./periods { Weights }
import ./sequence
import ./strain

// How much older the lagoon's water makes a shell look.
pub const sea_offset = Measurement { age: 400, error: 20 }

// The lab's standard error, which is the same for every sample.
const lab_error = 20

pub table Sample | title: Str      | is_from_sea: Bool | lab_age: Int {
  stray          | "Stray shell"   | true              | 910
  coconut        | "Burnt coconut" | false             | 600
  pearl          | "Pearl shell"   | true              | 1100
  candlenut      | "Candlenut"     | false             | 630
  clam           | "Giant clam"    | true              | 960
  charcoal       | "Oven charcoal" | false             | 720
}

pub const candlenut = Measurement { age: Sample.candlenut.lab_age, error: lab_error }

// This shell is from the same meal as the candlenut.
pub const meal_shell = Measurement { age: 1030, error: lab_error }

// A sample with its result from the lab, which the reader may have changed.
pub data Find { key sample: Sample, lab_age: Int }

// A conflict holds the samples behind it, from the top down, and has no room for an estimate.
pub type Dating = dated(List<Estimate>) | conflict(List<Sample>)

pub fn Sample.as_found(self) -> Find { Find { sample: self, lab_age: @lab_age } }

// The undisturbed layers. Here, as on the page, the top one comes first.
pub fn trench() -> List<Find> {
  Sample.all.filter(sample => sample != :stray).map(sample => sample.as_found())
}

pub fn Find.corrected(self) -> Measurement {
  measured = Measurement { age: @lab_age, error: lab_error }
  if @sample.is_from_sea { measured.less(sea_offset) } else { measured }
}

pub fn Find.alone(self) -> Estimate { calibration.calibrate(@corrected()) }

fn deepest_first(finds: [Find]) -> List<Weights> {
  finds.reversed().map(find => calibration.weigh_years(find.corrected(), :wiggly))
}

// Dates finds that are listed from the top down, and gives their estimates in the same order.
pub fn date(finds: [Find]) -> Dating {
  claim (result is :dated(_)) == order.has_history(deepest_first(finds))
  claim if result is :dated(estimates) {
    estimates.size == finds.size and every deeper in 0..estimates.size {
      every higher in 0..deeper {
        sequence.is_no_younger(estimates[deeper].periods, estimates[higher].periods)
      }
    }
  }

  layers = deepest_first(finds)
  if sequence.combine(layers) is some(estimates) { return :dated(estimates.reversed()) }
  clash = strain.clashing_layers(layers).reversed()
  :conflict(clash.map(layer => finds[finds.size - 1 - layer].sample))
}

pub fn trench_in_order() -> List<Estimate> {
  :dated(estimates) = date(trench()) else panic("the undisturbed trench has a conflict")
  estimates
}
