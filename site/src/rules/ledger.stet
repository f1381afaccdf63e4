// The account of every insect that has been dropped. Each is in the air, in one beak or on the
// ground, and only the methods here can move it from the first to the others.
import ./bird_number { BirdNumber }
import ./ticks { ticks_per_second }

// A dropped insect flutters for this long before it lands.
pub const fall_ticks = 3 * ticks_per_second

// `falling` has the tick at which each insect in the air will land, by the insect's number.
// `snatched` has how many each bird has caught.
pub type Ledger {
  pub readonly dropped: Int = 0,
  pub readonly falling: Map<Int, Int> = Map(),
  pub readonly snatched: Map<BirdNumber, Int> = Map(),
  pub readonly on_ground: Int = 0,
  pub readonly now: Int = 0,
}
  claim @dropped == @falling.size + @snatched.values().sum() + @on_ground
  // No number is given out twice, so an insect that has left the air can't come back to it.
  claim every insect, _ in @falling { insect < @dropped }
  // None stays in the air for longer than its fall.
  claim every _, lands_at in @falling { @now < lands_at <= @now + fall_ticks }
  claim every method { @follows(old self) }

// What has become of an insect is final, and none is given longer to fall.
pub spec fn Ledger.follows(self, earlier: Ledger) -> Bool {
  @dropped >= earlier.dropped
    and @on_ground >= earlier.on_ground
    and (every bird: BirdNumber { @snatched_by(bird) >= earlier.snatched_by(bird) })
    and every insect, lands_at in @falling {
      insect >= earlier.dropped or earlier.falling.get(insect) == lands_at
    }
}

pub fn Ledger.new() -> Ledger { Ledger {} }

pub fn Ledger.in_beaks(self) -> Int { @snatched.values().sum() }

pub fn Ledger.snatched_by(self, bird: BirdNumber) -> Int { @snatched.get(bird) else 0 }

// Returns the new insect's number.
pub fn Ledger.drop_insect(edit self) -> Int {
  claim result == old @dropped and @dropped == old @dropped + 1
  claim @falling.get(result) == @now + fall_ticks
  claim every insect, lands_at in old @falling { @falling.get(insect) == lands_at }
  claim identical(@snatched, old @snatched) and @on_ground == old @on_ground and @now == old @now

  @falling[@dropped] = @now + fall_ticks
  @dropped += 1
  @dropped - 1
}

// Returns false if the insect has landed, or another bird got to it first.
pub fn Ledger.snatch(edit self, insect: Int, bird: BirdNumber) -> Bool {
  claim result == (old @falling).has(insect) and not @falling.has(insect)
  claim if not result { identical(self, old self) }
  claim if result { @snatched_by(bird) == old @snatched_by(bird) + 1 }
  claim every other: BirdNumber {
    other == bird or @snatched_by(other) == old @snatched_by(other)
  }

  claim every other: Int {
    other == insect or @falling.get(other) == (old @falling).get(other)
  }

  claim @dropped == old @dropped and @on_ground == old @on_ground and @now == old @now

  if @falling.swap_remove(insect) is none { return false }
  @snatched.get_or_insert(bird, 0) += 1
  true
}

// Lets a tick pass, which lands just the insects whose fall is over.
pub fn Ledger.tick(edit self) {
  claim @now == old @now + 1
  claim every insect, lands_at in old @falling { @falling.has(insect) == (lands_at > @now) }
  claim every insect, lands_at in @falling { (old @falling).get(insect) == lands_at }
  claim @dropped == old @dropped and identical(@snatched, old @snatched)

  (now, were_falling) = (@now + 1, @falling.size)
  @falling.retain((_, lands_at) => lands_at > now)
  @on_ground += were_falling - @falling.size
  @now = now
}
