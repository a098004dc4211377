// A chance as the page reports it, whether of a period, a span of lengths or being before a year.

pub type Percent = Int where 0 <= it <= 100

// A chance that only rounds to 0% isn't impossible, and one that rounds to 100% isn't certain.
pub type Chance = impossible | about(Percent) | certain

// Puts chances in order, from the lowest to the highest.
pub spec fn rank(chance: Chance) -> Int {
  match chance {
    :impossible => -1
    :about(percent) => percent
    :certain => 101
  }
}
