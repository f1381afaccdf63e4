// The forest's rules, in terms of what a bird can hear and see from where it is. Nothing here runs.
// These are the words in which Bird and Forest make their claims.
import shading { Vec2 }
import ../rules/mind { Mind, fear_ticks, memory_ticks }
import ../rules/opinion { fading_per_tick, full_trust, full_voice, loudest, patience_ticks }
import ../rules/species { Species }
import ./bird { Bird }
import ./call { Call }
import ./eagle { Eagle }
import ./fate { Toll }
import ./ground { is_within }
import ./wood { Wood }

pub spec fn is_liar(species: Species) -> Bool { species is :drongo | :shrike }

pub spec fn can_see(bird: Bird, place: Vec2, wood: Wood) -> Bool {
  is_within(bird.body.at, place, bird.sight()) and wood.has_clear_view(bird.body.at, place)
}

pub spec fn can_hear(bird: Bird, call: Call) -> Bool {
  call.reaches(bird.body) and call.caller != bird.slot and bird.activity != :thieving
}

// How loud a voice's calls are, of those that the bird hears in this tick.
pub spec fn clamor(bird: Bird, voice: Species, calls: [Call]) -> Int {
  calls.sum(call => if call.voice == voice and can_hear(bird, call) { call.loudness() } else { 0 })
}

// All that there is to hear and see in one tick.
pub spec data Surroundings { calls: [Call], eagle: Eagle, wood: Wood }

pub spec fn sees_eagle(bird: Bird, around: Surroundings) -> Bool {
  around.eagle.is_present() and can_see(bird, around.eagle.at, around.wood)
}

// New calls add to those that still ring in the bird's ears.
spec fn din(bird: Bird, voice: Species, around: Surroundings) -> Int {
  min(bird.mind.opinion_of(voice).din + clamor(bird, voice, around.calls), loudest)
}

pub spec fn weight_of_calls(bird: Bird, around: Surroundings) -> Int {
  Species.all.sum(voice => din(bird, voice, around) * bird.mind.trust_in(voice) / full_voice)
}

pub spec fn has_reason_to_hide(bird: Bird, around: Surroundings) -> Bool {
  sees_eagle(bird, around) or weight_of_calls(bird, around) > bird.mind.doubt
}

// The first rule. A bird takes cover if it has a reason to, and not otherwise.
pub spec fn hides_for_a_reason(was: Bird, bird: Bird, around: Surroundings) -> Bool {
  if has_reason_to_hide(was, around) {
    bird.activity == :sheltering and bird.mind.fear == fear_ticks
  } else {
    (bird.activity != :sheltering or was.activity == :sheltering)
      and bird.mind.fear == max(was.mind.fear - 1, 0)
  }
}

// Whether a call's motive is the truth about its caller. Only a babbler passes on what it has
// heard, and a liar has neither seen the eagle nor believed in it.
pub spec fn has_true_motive(call: Call, caller: Bird, around: Surroundings) -> Bool {
  match call.motive {
    :sighting => sees_eagle(caller, around)
    :hearsay => caller.species == :babbler
      and not sees_eagle(caller, around)
      and has_reason_to_hide(caller, around)
    :lie => not has_reason_to_hide(caller, around)
  }
}

pub spec fn drops_insect(bird: Bird, around: Surroundings) -> Bool {
  bird.has_insect and has_reason_to_hide(bird, around)
}

// How many ticks the bird will give the eagle to appear, counting this one. It's 0 if there's no
// alarm to judge.
spec fn patience(bird: Bird, voice: Species, around: Surroundings) -> Int {
  if clamor(bird, voice, around.calls) > 0 {
    patience_ticks
  } else {
    bird.mind.opinion_of(voice).patience
  }
}

spec fn eagle_memory(bird: Bird, around: Surroundings) -> Int {
  if sees_eagle(bird, around) { memory_ticks } else { max(bird.mind.eagle_memory - 1, 0) }
}

// The second rule, apart from thefts. This is how far a bird should trust a voice after the tick.
pub spec fn earned_trust(bird: Bird, voice: Species, around: Surroundings) -> Int {
  trust = bird.mind.trust_in(voice)
  if patience(bird, voice, around) > 0 and eagle_memory(bird, around) > 0 {
    full_trust - (full_trust - trust) * 3 / 4
  } else if patience(bird, voice, around) == 1 {
    trust * 6 / 7
  } else {
    trust
  }
}

// Both rules go by the bird's memory, so that has to hold just what it heard and saw.
pub spec fn remembers_truly(was: Bird, bird: Bird, around: Surroundings) -> Bool {
  bird.mind.eagle_memory == eagle_memory(was, around) and every voice: Species {
    kept = bird.mind.opinion_of(voice)
    kept.din == max(din(was, voice, around) - fading_per_tick, 0)
      and kept.patience
        == if bird.mind.knows_of_eagle() { 0 } else { max(patience(was, voice, around) - 1, 0) }
  }
}

pub spec fn is_same_bird(was: Bird, bird: Bird) -> Bool {
  (bird.slot, bird.number, bird.species, bird.flock, bird.mind.doubt)
    == (was.slot, was.number, was.species, was.flock, was.mind.doubt)
}

// Whether a bird is just where it was, in or out of cover, with the same fear and memories. Only
// its trust may differ.
pub spec fn is_unmoved(was: Bird, bird: Bird) -> Bool {
  is_same_bird(was, bird)
    and bird.fate == was.fate
    and identical(bird.body.at, was.body.at)
    and (bird.activity == :sheltering) == (was.activity == :sheltering)
    and bird.mind.feels_as(was.mind)
    and every voice: Species {
      (earlier, later) = (was.mind.opinion_of(voice), bird.mind.opinion_of(voice))
      later.din == earlier.din and later.patience == earlier.patience
    }
}

// Whether a bird is alive both before and after a tick.
pub spec fn survives(was: Bird, bird: Bird) -> Bool { was.is_alive() and bird.is_alive() }

// Whether the eagle is there, and can get at the bird.
pub spec fn is_exposed(bird: Bird, around: Surroundings) -> Bool {
  bird.is_alive()
    and around.eagle.is_present()
    and is_within(bird.body.at, around.eagle.at, 4)
    and (every bush in around.wood.bushes { not is_within(bird.body.at, bush.at, bush.radius) })
    and around.wood.has_clear_view(bird.body.at, around.eagle.at)
}

// Whether a bird has just been taken, where it stood and with its mind as it was.
pub spec fn is_taken(was: Bird, bird: Bird, now: Int) -> Bool {
  is_same_bird(was, bird)
    and bird.fate?.tick == now
    and identical((bird.body, bird.mind), (was.body, was.mind))
}

pub spec fn birds_taken(toll: Toll) -> Int { toll.too_slow + toll.ignored_alarm + toll.unwarned }

// Whether it's sixty seconds since a bird was taken.
pub spec fn is_due_a_newcomer(bird: Bird, now: Int) -> Bool {
  bird.fate is some(fate) and now == fate.tick + 1800
}

// A newcomer is of the same kind and flock as the bird that it replaces, and has an untouched mind.
pub spec fn is_newcomer(was: Bird, bird: Bird) -> Bool {
  (bird.slot, bird.species, bird.flock) == (was.slot, was.species, was.flock)
    and bird.is_alive()
    and bird.activity == :foraging
    and not bird.has_insect
    and bird.mind == Mind(bird.mind.doubt)
}

// Even a feeding bird sees as far as the eagle reaches.
pub proof fn exposed_bird_sees_eagle(bird: Bird, around: Surroundings) {
  require is_exposed(bird, around)
  claim sees_eagle(bird, around)
}
