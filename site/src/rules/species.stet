// The five kinds of bird in a mixed flock. Sentinels keep watch, and the rest feed with their heads
// down.
pub table Species | title: Str | is_sentinel: Bool {
  drongo          | "Drongo"   | true
  shrike          | "Shrike"   | true
  tit             | "Tit"      | true
  babbler         | "Babbler"  | false
  warbler         | "Warbler"  | false
}

pub const species_count = 5
