// The insects that diving birds let go of. The ledger decides what becomes of each, and this adds
// where it is.
import math { tau }
import random { Rng }
import shading { Vec2, direction, saturate }
import ../rules/bird_number { BirdNumber }
import ../rules/ledger { Ledger, fall_ticks }
import ./forest { Slot }
import ./ground { between, is_within }

// An insect that has landed can be seen for this long, before it's lost among the leaves.
const lingering_ticks = 45

// `owner` is the bird that dropped it. It's flung from `from`, and lands at `to`. `age` is in
// ticks.
pub data Insect { number: Int, owner: Slot, from: Vec2, to: Vec2, age: Int = 0 }

fn Insect.progress(self) -> F32 { saturate(F32(@age) / F32(fall_ticks)) }

pub fn Insect.at(self) -> Vec2 { @from.mix(@to, @progress()) }

// It's tossed up quickly, and flutters down slowly.
pub fn Insect.height(self) -> F32 { (@progress().sqrt() - @progress()) * 18 }

// This is 1 until it lands, and then falls to 0.
pub fn Insect.visibility(self) -> F32 {
  saturate(1 - F32(@age - fall_ticks) / F32(lingering_ticks))
}

pub type Insects {
  pub readonly ledger: Ledger = Ledger(),
  pub readonly in_sight: List<Insect> = [],
}
  // No insect is in two places.
  claim every i, a in @in_sight {
    every j, b in @in_sight { i == j or a.number != b.number }
  }
  claim every insect in @in_sight { insect.number < @ledger.dropped }
  // The insects that are seen in the air are just those that the ledger has there.
  claim every insect in @in_sight {
    if insect.age < fall_ticks {
      @ledger.falling.get(insect.number) == @ledger.now + fall_ticks - insect.age
    } else {
      not @ledger.falling.has(insect.number)
    }
  }
  claim every number, _ in @ledger.falling {
    any insect in @in_sight { insect.number == number }
  }
  claim every method { @ledger.follows(old @ledger) }

pub fn Insects.new() -> Insects { Insects {} }

pub fn Insects.drop_at(edit self, from: Vec2, owner: Slot, edit rng: Rng) {
  claim @ledger.dropped == old @ledger.dropped + 1
  claim identical(@ledger.snatched, old @ledger.snatched)
  claim @in_sight.last() is some(insect) and insect.owner == owner and identical(insect.from, from)

  to = from + direction(between(edit rng, 0, tau)) * between(edit rng, 1, 5)
  @in_sight.push(Insect { number: @ledger.drop_insect(), owner, from, to })
}

pub fn Insects.nearest_falling(self, to: Vec2, range: F32) -> Insect? {
  @in_sight
    .filter(insect => is_within(insect.at(), to, range) and @ledger.falling.has(insect.number))
    .min_by(insect => (insect.at() - to).length_squared())
}

// Returns false if the insect is no longer in the air.
pub fn Insects.snatch(edit self, number: Int, bird: BirdNumber) -> Bool {
  claim result == (old @ledger).falling.has(number) and not @ledger.falling.has(number)
  claim if not result { identical(self, old self) }
  claim if result {
    every insect in @in_sight { insect.number != number }
  }

  if not @ledger.snatch(number, bird) { return false }
  @in_sight.retain(insect => insect.number != number)
  true
}

pub fn Insects.tick(edit self) {
  @ledger.tick()
  for edit insect in @in_sight { insect.age += 1 }
  @in_sight.retain(insect => insect.age < fall_ticks + lingering_ticks)
}
