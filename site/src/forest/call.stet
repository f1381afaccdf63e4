// An alarm call, which spreads as a ring. A bird hears it once, as the ring passes.
import shading { Vec2 }
import ../rules/opinion { Loudness, full_voice }
import ../rules/species { Species }
import ../rules/ticks { tick_seconds }
import ./body { Body }
import ./forest { Slot }
import ./ground { Bounds, is_within }

// This is faster than any bird, so none can get back outside a ring.
pub const ring_growth: F32 = 46 * tick_seconds

// Why a bird called. The viewer is shown this, but a listener can't tell.
pub type Motive = sighting | hearsay | lie

// `age` is in ticks.
pub data Call { caller: Slot, voice: Species, motive: Motive, from: Vec2, age: Size = 0 }

pub table range_of(voice: Species) -> F32 {
  :drongo or :shrike => 56
  :tit               => 50
  :babbler           => 48
  :warbler           => 26
}

pub fn Call.radius(self) -> F32 { radius_at(@age) }

fn radius_at(age: Int) -> F32 { F32(age) * ring_growth }

pub fn Call.has_faded(self) -> Bool { @radius() > range_of(@voice) }

// Whether the ring has overtaken this body in the last tick.
pub fn Call.reaches(self, body: Body) -> Bool {
  is_within(body.at, @from, @radius())
    and (@age == 1 or not is_within(body.was_at, @from, radius_at(@age - 1)))
}

// A quick test for a whole flock. It has a unit to spare, so that rounding can't lose a listener.
pub fn Call.may_reach(self, bounds: Bounds) -> Bool {
  claim if not result and not @has_faded() {
    every body: Body { not (bounds.has(body.at) and @reaches(body)) }
  }

  prove every body: Body {
    if not @has_faded() and bounds.has(body.at) and bounds.is_beyond(@from, @radius() + 1) {
      not is_within(body.at, @from, @radius())
    }
  } by {
    ground.beyond_is_not_within(bounds, body.at, @from, @radius())
  }

  not bounds.is_beyond(@from, @radius() + 1)
}

// It falls to 40% of a full voice at the edge of its range.
pub fn Call.loudness(self) -> Loudness {
  (F32(full_voice) * (1 - 0.6 * @radius() / range_of(@voice))).to_int_clamped(1, full_voice)
}

// A lie reaches the same birds as a true alarm would, and sounds the same to them.
pub proof fn motive_is_inaudible(call: Call, motive: Motive, body: Body) {
  spec other = Call { ..call, motive }
  claim other.reaches(body) == call.reaches(body) and other.has_faded() == call.has_faded()
  claim other.loudness() == call.loudness()
}
