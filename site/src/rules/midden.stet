// What the researchers found. The site and all of its numbers are invented.
import ./calibration { Estimate, Measurement }

// How much older the lagoon's water makes a shell look.
pub const sea_offset = Measurement { age: 400, error: 20 }

// The lab's standard error, which is the same for every sample.
const lab_error = 20

// Radiocarbon can't measure anything older than this.
pub type LabAge = Int where 0 <= it <= 50_000

pub table Sample | title: Str      | is_from_sea: Bool | lab_age: LabAge {
  stray          | "Stray shell"   | true              | 910
  coconut        | "Burnt coconut" | false             | 600
  pearl          | "Pearl shell"   | true              | 1100
  candlenut      | "Candlenut"     | false             | 630
  clam           | "Giant clam"    | true              | 960
  charcoal       | "Oven charcoal" | false             | 720
}

pub const candlenut = Measurement { age: Sample.candlenut.lab_age, error: lab_error }

// This shell is from the same meal as the candlenut.
pub const meal_shell = Measurement { age: 1030, error: lab_error }

// A sample with its result from the lab, which the reader may have changed.
pub data Find { key sample: Sample, lab_age: LabAge }

pub fn Sample.as_found(self) -> Find { Find { sample: self, lab_age: @lab_age } }

// The undisturbed layers. Here, as on the page, the top one comes first.
pub fn trench() -> List<Find> {
  Sample.all.filter(sample => sample != :stray).map(sample => sample.as_found())
}

pub fn Find.corrected(self) -> Measurement {
  claim never panics
  claim result.age == @lab_age - (if @sample.is_from_sea { sea_offset.age } else { 0 })

  measured = Measurement { age: @lab_age, error: lab_error }
  if @sample.is_from_sea { measured.less(sea_offset) } else { measured }
}

pub fn Find.alone(self) -> Estimate { calibration.calibrate(@corrected()) }
