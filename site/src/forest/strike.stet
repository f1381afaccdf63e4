// Which bird the eagle takes.
import ../rules/ticks { ticks_per_second }
import ./bird { Bird }
import ./eagle { Eagle }
import ./forest { Slot }
import ./ground { is_within }
import ./witness { Surroundings, is_exposed }
import ./wood { Wood }

// This is measured from the center of the eagle's shadow.
const reach: F32 = 4

// The eagle's catches are at least this far apart.
pub const ticks_between_catches = ticks_per_second / 2

// The nearest bird that the eagle can get at, if there is one.
pub fn prey_of(eagle: Eagle, birds: [Bird], wood: Wood) -> Slot? {
  spec around = Surroundings { calls: [], eagle, wood }
  claim (result is none) == every bird in birds { not is_exposed(bird, around) }
  claim if result is some(slot) {
    any prey in birds { prey.slot == slot and is_exposed(prey, around) }
  }

  if not eagle.is_present() { return none }

  exposed = birds.filter(bird => {
    at = bird.body.at
    bird.is_alive()
      and is_within(at, eagle.at, reach)
      and not wood.is_under_bush(at)
      and wood.has_clear_view(at, eagle.at)
  })

  exposed.min_by(bird => ((bird.body.at - eagle.at).length_squared(), bird.number))?.slot
}
