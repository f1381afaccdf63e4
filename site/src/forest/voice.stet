// When a bird raises an alarm.
import random { Rng }
import ../rules/species { Species }
import ./call { Motive }

// A bird keeps quiet for this many ticks after it calls, or hears its own kind do so.
const hush_ticks = 50

// This is the chance that a babbler repeats an alarm that has made it dive.
const gossip_chance = 0.025

// How close the eagle has to be for a bird to warn of it, and its chance of doing so in each tick.
table wariness(species: Species) -> (F32, F64) {
  :drongo or :shrike   => (56, 0.07)
  :tit                 => (56, 0.028)
  :babbler or :warbler => (22, 0.003)
}

pub type Voice { pub readonly species: Species, hush: Int = 0 }

pub fn Voice.new(species: Species) -> Voice { Voice { species } }

pub fn Voice.hear(edit self, other: Species) {
  if other == @species { @hush = hush_ticks }
}

// Lets a tick pass, and says why the bird calls, if it does. `eagle_distance` is none unless it
// sees the eagle.
pub fn Voice.tick(edit self, eagle_distance: F32?, has_dived: Bool, edit rng: Rng) -> Motive? {
  if @hush > 0 {
    @hush -= 1
    return none
  }

  motive = try @urge(eagle_distance, has_dived, edit rng)
  @hush = hush_ticks
  motive
}

fn Voice.urge(self, eagle_distance: F32?, has_dived: Bool, edit rng: Rng) -> Motive? {
  if eagle_distance is some(distance) {
    (too_close, chance) = wariness(@species)
    if distance < too_close and rng.chance(chance) { return :sighting }
  } else if has_dived and @species == :babbler and rng.chance(gossip_chance) {
    return :hearsay
  }

  none
}
