// What the researchers found. The site and all of its numbers are invented.
import ./calibration { Measurement }

// How much older the lagoon's water makes a shell look.
pub const sea_offset = Measurement { age: 400, error: 20 }

// The lab's standard error, which is the same for every sample.
pub const lab_error = 20

pub const candlenut = Measurement { age: 630, error: lab_error }

// This shell is from the same meal as the candlenut.
pub const meal_shell = Measurement { age: 1030, error: lab_error }
