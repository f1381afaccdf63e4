// What one bird believes, and when that sends it diving for cover. A Mind knows nothing of the
// world but what its bird is told through `hear`, `see_theft` and `think`.
import ./opinion {
  Loudness, Opinion, Trust, fading_per_tick, first_trust, full_trust, full_voice, loudest,
  patience_ticks,
}
import ./species { Species, species_count }
import ./ticks { ticks_per_second }

// A bird stays in cover for this long after its last reason to be there.
pub const fear_ticks = 3 * ticks_per_second

// An alarm that arrives this soon after the bird saw the eagle still counts as true.
pub const memory_ticks = 3 * ticks_per_second

// Doubt is on the same scale as trust. A bird whose doubt is 300 dives at one nearby call from any
// species that it trusts by more than 300.
pub type Doubt = Int where 1 <= it <= full_trust
type Fear = Int where 0 <= it <= fear_ticks
type Memory = Int where 0 <= it <= memory_ticks

// What each voice's calls weigh, in the species' order.
pub type Weights = [Int; species_count]

// `heaviest` has the calls at the heaviest that the bird has weighed them since its latest dive.
// It's kept for the viewer, and decides nothing.
pub type Mind {
  opinions: [Opinion; species_count],
  pub readonly doubt: Doubt,
  pub readonly fear: Fear = 0,
  pub readonly eagle_memory: Memory = 0,
  pub readonly heaviest: Weights = [0; species_count],
}
  claim @eagle_memory <= @fear
  // A fear that the eagle doesn't account for came from calls that outweighed the doubt.
  claim if @eagle_memory < @fear { @heaviest.sum() > @doubt }

pub fn Mind.new(doubt: Doubt) -> Mind {
  claim result.doubt == doubt and not result.is_afraid() and not result.knows_of_eagle()
  claim every species: Species { result.trust_in(species) == first_trust }
  claim every opinion in result.opinions { opinion.din == 0 and not opinion.awaits_eagle() }

  Mind { opinions: [Opinion(); species_count], doubt }
}

pub fn Mind.opinion_of(self, species: Species) -> Opinion { @opinions[Int(species)] }

pub fn Mind.trust_in(self, species: Species) -> Trust { @opinions[Int(species)].trust }

// A bird makes for cover, and stays there, for just as long as it's afraid.
pub fn Mind.is_afraid(self) -> Bool { @fear > 0 }

pub fn Mind.knows_of_eagle(self) -> Bool { @eagle_memory > 0 }

// Whether it has heard any alarm that it hasn't judged yet.
pub fn Mind.awaits_eagle(self) -> Bool { @opinions.any(opinion => opinion.awaits_eagle()) }

// Whether two minds are alike in all but their opinions.
pub spec fn Mind.feels_as(self, other: Mind) -> Bool {
  identical(self, Mind { ..other, opinions: @opinions })
}

pub fn Mind.weights(self) -> Weights {
  var weights: Weights = [0; species_count]
  for k, opinion in @opinions { weights[k] = opinion.weight() }
  weights
}

// The weight of all the calls that the bird hears now.
pub fn Mind.alarm(self) -> Int { @opinions.sum(opinion => opinion.weight()) }

// Whether it has acted on all that it hears, as it has once it has thought.
pub spec fn Mind.has_weighed_calls(self) -> Bool { @is_afraid() or @alarm() <= @doubt }

// Hearing a call changes no trust, and by itself frightens nobody.
pub fn Mind.hear(edit self, voice: Species, loudness: Loudness) {
  claim @trust_in(voice) == old @trust_in(voice)
  claim @opinion_of(voice).patience == patience_ticks
  claim @opinion_of(voice).din == min(old @opinion_of(voice).din + loudness, loudest)
  claim differ_only_about(voice, self, old self)

  @opinions[Int(voice)].hear(loudness)
}

pub fn Mind.see_theft(edit self, thief: Species) {
  claim @trust_in(thief) < old @trust_in(thief) or @trust_in(thief) == 0
  claim @opinion_of(thief).din == old @opinion_of(thief).din
  claim @opinion_of(thief).patience == old @opinion_of(thief).patience
  claim differ_only_about(thief, self, old self)

  @opinions[Int(thief)].resent_theft()
}

spec fn differ_only_about(species: Species, a: Mind, b: Mind) -> Bool {
  a.feels_as(b) and every other: Species {
    other == species or a.opinion_of(other) == b.opinion_of(other)
  }
}

// Lets a tick pass, and returns true if the bird dives for cover.
pub fn Mind.think(edit self, sees_eagle: Bool) -> Bool {
  // A bird in the open dives just when it sees the eagle, or the calls outweigh its doubt.
  spec calls = (old @opinions).sum(heard => heard.din * heard.trust / full_voice)
  spec has_reason = sees_eagle or calls > old @doubt
  claim result == (has_reason and not old @is_afraid())
  claim result == (@is_afraid() and not old @is_afraid())
  claim @doubt == old @doubt and @has_weighed_calls()

  // These two are weaker, and are kept as cross-checks. No bird is left in the open with the eagle
  // in sight, and none is scared off its food by silence or by callers that it has given up on.
  claim if sees_eagle { @is_afraid() }
  claim if result and not sees_eagle {
    any heard in old @opinions { heard.din > 0 and heard.trust > 0 }
  }

  // No bird hides for ever.
  claim @fear == if has_reason { fear_ticks } else { max(old @fear - 1, 0) }

  // A dive starts the record of the heaviest calls afresh, and it then only rises.
  claim if @is_afraid() {
    @heaviest.sum() == if result { calls } else { max(old @heaviest.sum(), calls) }
  }

  // Trust moves only on an alarm that this bird heard, by whether this bird saw the eagle.
  claim @eagle_memory == if sees_eagle { memory_ticks } else { max(old @eagle_memory - 1, 0) }
  claim every species: Species {
    is_fair_verdict(old @opinion_of(species), @opinion_of(species), @knows_of_eagle())
  }

  // A bird never imagines a call, and those that it has heard die away.
  claim every species: Species {
    is_fading(old @opinion_of(species), @opinion_of(species), @knows_of_eagle())
  }

  (was_afraid, alarm) = (@is_afraid(), @alarm())
  is_frightened = sees_eagle or alarm > @doubt
  dives = is_frightened and not was_afraid
  if dives or (was_afraid and alarm > @heaviest.sum()) { @heaviest = @weights() }
  @fear = if is_frightened { fear_ticks } else { max(@fear - 1, 0) }
  @eagle_memory = if sees_eagle { memory_ticks } else { max(@eagle_memory - 1, 0) }

  knows_of_eagle = @knows_of_eagle()
  for k in 0..species_count {
    invariant every done in 0..k {
      is_fair_verdict(old @opinions[done], @opinions[done], knows_of_eagle)
        and is_fading(old @opinions[done], @opinions[done], knows_of_eagle)
    }

    // Most species are silent most of the time, and there's then nothing to review.
    if @opinions[k].din > 0 or @opinions[k].awaits_eagle() { @opinions[k].review(knows_of_eagle) }
  }

  dives
}

spec fn is_fair_verdict(earlier: Opinion, later: Opinion, saw_eagle: Bool) -> Bool {
  should_rise = earlier.awaits_eagle() and saw_eagle and earlier.trust < full_trust
  should_fall = earlier.patience == 1 and not saw_eagle and earlier.trust > 0
  (later.trust > earlier.trust) == should_rise
    and (later.trust < earlier.trust) == should_fall
    and (not should_rise or full_trust - later.trust == (full_trust - earlier.trust) * 3 / 4)
    and (not should_fall or later.trust == earlier.trust * 6 / 7)
}

spec fn is_fading(earlier: Opinion, later: Opinion, saw_eagle: Bool) -> Bool {
  later.din == max(earlier.din - fading_per_tick, 0)
    and later.patience == if saw_eagle { 0 } else { max(earlier.patience - 1, 0) }
}
