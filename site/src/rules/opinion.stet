// What one bird thinks of one species' alarms. Other modules can't write an Opinion's fields, so
// the methods here are the only ways in which trust can change.
import ./ticks { ticks_per_second }

pub const full_trust = 1000
pub const first_trust = 700

// This is one call from right beside the listener. A chorus can be twice as loud.
pub const full_voice = 100
pub const loudest = 2 * full_voice
pub const fading_per_tick = 3

// A bird gives the eagle this long to appear, before it decides that an alarm was false.
pub const patience_ticks = 3 * ticks_per_second

pub type Trust = Int where 0 <= it <= full_trust
pub type Loudness = Int where 1 <= it <= full_voice
type Din = Int where 0 <= it <= loudest
type Patience = Int where 0 <= it <= patience_ticks

// `din` is how loudly the species' calls still ring in the bird's ears. `patience` counts down from
// the last of them to the verdict.
pub type Opinion {
  pub readonly trust: Trust,
  pub readonly din: Din,
  pub readonly patience: Patience,
}

pub fn Opinion.new() -> Opinion {
  claim result.trust == first_trust and result.din == 0 and not result.awaits_eagle()

  Opinion { trust: first_trust, din: 0, patience: 0 }
}

// Whether the bird has heard an alarm that it hasn't judged yet.
pub fn Opinion.awaits_eagle(self) -> Bool { @patience > 0 }

// How much the species' calls count toward a dive, on the same scale as trust.
pub fn Opinion.weight(self) -> Int {
  claim if @din == 0 or @trust == 0 { result == 0 }

  @din * @trust / full_voice
}

pub fn Opinion.hear(edit self, loudness: Loudness) {
  claim @trust == old @trust
  claim @din == min(old @din + loudness, loudest) and @patience == patience_ticks

  @din = min(@din + loudness, loudest)
  @patience = patience_ticks
}

// Lets a tick pass. An eagle bears out an alarm at once, and an empty sky refutes it in the end.
pub fn Opinion.review(edit self, knows_of_eagle: Bool) {
  spec is_borne_out = old @awaits_eagle() and knows_of_eagle
  spec is_refuted = old @patience == 1 and not knows_of_eagle
  claim (@trust > old @trust) == (is_borne_out and old @trust < full_trust)
  claim (@trust < old @trust) == (is_refuted and old @trust > 0)

  // A true alarm earns a quarter of what's missing, and a false one costs a seventh of what's left.
  claim if is_borne_out { full_trust - @trust == (full_trust - old @trust) * 3 / 4 }
  claim if is_refuted { @trust == old @trust * 6 / 7 }

  // No alarm is judged twice, and every call dies away.
  claim @patience == if knows_of_eagle { 0 } else { max(old @patience - 1, 0) }
  claim @din < old @din or @din == 0

  @din = max(@din - fading_per_tick, 0)
  if not @awaits_eagle() { return }

  if knows_of_eagle {
    @patience = 0
    @trust += (full_trust - @trust).ceil_div(4)
  } else {
    @patience -= 1
    if @patience == 0 { @trust -= @trust.ceil_div(7) }
  }
}

// Being robbed costs the thief's species more than an empty sky does.
pub fn Opinion.resent_theft(edit self) {
  claim @trust == old @trust * 2 / 3
  claim @din == old @din and @patience == old @patience

  @trust -= @trust.ceil_div(3)
}
