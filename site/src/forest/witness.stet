// The words in which Forest and its birds make their claims, in the order of README.md's rules.
// Nothing here runs. `earlier` and `later` are the forest, and `was` and `bird` are one bird, as a
// tick begins and as it ends.
import shading { Vec2 }
import ../rules/bird_number { BirdNumber }
import ../rules/mind { Mind, fear_ticks, memory_ticks }
import ../rules/opinion { fading_per_tick, full_trust, full_voice, loudest, patience_ticks }
import ../rules/species { Species }
import ./bird { Bird }
import ./call { Call }
import ./eagle { Eagle }
import ./fate { Toll }
import ./flock { flock_size }
import ./forest { Forest }
import ./ground { is_within }
import ./heist { Heist, beak_reach }
import ./wood { Wood }

// These are README.md's figures, with its times in ticks. The code has constants of its own for
// them, and they're kept apart on purpose: if a claim used the code's, one slip would change both.
// That goes for the fractions of trust in the claims too.
pub const birds_in_a_flock = 200
const four_units: F32 = 4
const half_a_second = 15
pub const four_seconds = 120
const sixty_seconds = 1800

// ---- Words that several rules use

// All that there is to hear and see in one tick.
pub spec data Surroundings { calls: [Call], eagle: Eagle, wood: Wood }

// A call that was made in the latest tick has no ring yet.
pub spec fn surroundings(forest: Forest) -> Surroundings {
  calls = forest.calls.filter(call => call.age > 0)
  Surroundings { calls, eagle: forest.eagle, wood: forest.wood }
}

pub spec fn can_see(bird: Bird, place: Vec2, wood: Wood) -> Bool {
  is_within(bird.body.at, place, bird.sight()) and wood.has_clear_view(bird.body.at, place)
}

pub spec fn sees_eagle(bird: Bird, around: Surroundings) -> Bool {
  around.eagle.is_present() and can_see(bird, around.eagle.at, around.wood)
}

pub spec fn can_hear(bird: Bird, call: Call) -> Bool {
  call.reaches(bird.body) and call.caller != bird.slot and bird.activity != :thieving
}

// How loud a voice's calls are, of those that the bird hears in this tick.
pub spec fn clamor(bird: Bird, voice: Species, calls: [Call]) -> Int {
  calls.sum(call => if call.voice == voice and can_hear(bird, call) { call.loudness() } else { 0 })
}

// Whether a bird is alive both before and after a tick.
pub spec fn survives(was: Bird, bird: Bird) -> Bool { was.is_alive() and bird.is_alive() }

pub spec fn is_same_bird(was: Bird, bird: Bird) -> Bool {
  (bird.slot, bird.number, bird.species, bird.flock, bird.mind.doubt)
    == (was.slot, was.number, was.species, was.flock, was.mind.doubt)
}

// Whether a bird is just where it was, in or out of cover, with the same fear and memories. Only
// its trust may differ.
pub spec fn is_unmoved(was: Bird, bird: Bird) -> Bool {
  is_same_bird(was, bird)
    and bird.fate == was.fate
    and identical(bird.body.at, was.body.at)
    and (bird.activity == :sheltering) == (was.activity == :sheltering)
    and bird.mind.feels_as(was.mind)
    and every voice: Species {
      (earlier, later) = (was.mind.opinion_of(voice), bird.mind.opinion_of(voice))
      later.din == earlier.din and later.patience == earlier.patience
    }
}

pub spec fn the_living_keep_their_slots(earlier: Forest, later: Forest) -> Bool {
  every k, was in earlier.birds {
    if was.is_alive() { is_same_bird(was, later.birds[k]) }
  }
}

// ---- Rule 1: why a bird dives

// New calls add to those that still ring in the bird's ears.
spec fn din(bird: Bird, voice: Species, around: Surroundings) -> Int {
  min(bird.mind.opinion_of(voice).din + clamor(bird, voice, around.calls), loudest)
}

pub spec fn weight_of_calls(bird: Bird, around: Surroundings) -> Int {
  Species.all.sum(voice => din(bird, voice, around) * bird.mind.trust_in(voice) / full_voice)
}

pub spec fn has_reason_to_hide(bird: Bird, around: Surroundings) -> Bool {
  sees_eagle(bird, around) or weight_of_calls(bird, around) > bird.mind.doubt
}

// A bird takes cover if it has a reason to, and not otherwise.
pub spec fn hides_for_a_reason(was: Bird, bird: Bird, around: Surroundings) -> Bool {
  if has_reason_to_hide(was, around) {
    bird.activity == :sheltering and bird.mind.fear == fear_ticks
  } else {
    (bird.activity != :sheltering or was.activity == :sheltering)
      and bird.mind.fear == max(was.mind.fear - 1, 0)
  }
}

pub spec fn birds_hide_for_a_reason(earlier: Forest, later: Forest) -> Bool {
  every k, was in earlier.birds {
    if survives(was, later.birds[k]) {
      hides_for_a_reason(was, later.birds[k], surroundings(later))
    }
  }
}

// Every ring comes from a call that was made, and is a tick older than it was.
pub spec fn rings_come_from_calls(earlier: Forest, later: Forest) -> Bool {
  every call in surroundings(later).calls {
    any was in earlier.calls { identical(was, Call { ..call, age: call.age - 1 }) }
  }
}

// No ring stops short of its range, whether or not it's a lie's.
pub spec fn rings_spread_on(earlier: Forest, later: Forest) -> Bool {
  every was in earlier.calls {
    call = Call { ..was, age: was.age + 1 }
    call.has_faded() or any ring in surroundings(later).calls { identical(ring, call) }
  }
}

// `birds_hide_for_a_reason` covers this. It's kept as a cross-check, in case of a slip in that.
pub spec fn none_stays_out_in_sight_of_the_eagle(earlier: Forest, later: Forest) -> Bool {
  every k, was in earlier.birds {
    if survives(was, later.birds[k]) and sees_eagle(was, surroundings(later)) {
      later.birds[k].activity == :sheltering
    }
  }
}

// ---- Rule 2: how trust changes

// How many ticks the bird will give the eagle to appear, counting this one. It's 0 if there's no
// alarm to judge.
spec fn patience(bird: Bird, voice: Species, around: Surroundings) -> Int {
  if clamor(bird, voice, around.calls) > 0 {
    patience_ticks
  } else {
    bird.mind.opinion_of(voice).patience
  }
}

spec fn eagle_memory(bird: Bird, around: Surroundings) -> Int {
  if sees_eagle(bird, around) { memory_ticks } else { max(bird.mind.eagle_memory - 1, 0) }
}

// Rules 1 and 2 go by the bird's memory, so that has to hold just what it heard and saw.
pub spec fn remembers_truly(was: Bird, bird: Bird, around: Surroundings) -> Bool {
  bird.mind.eagle_memory == eagle_memory(was, around) and every voice: Species {
    kept = bird.mind.opinion_of(voice)
    kept.din == max(din(was, voice, around) - fading_per_tick, 0)
      and kept.patience
        == if bird.mind.knows_of_eagle() { 0 } else { max(patience(was, voice, around) - 1, 0) }
  }
}

pub spec fn birds_remember_truly(earlier: Forest, later: Forest) -> Bool {
  every k, was in earlier.birds {
    if survives(was, later.birds[k]) { remembers_truly(was, later.birds[k], surroundings(later)) }
  }
}

// How far a bird should trust a voice after the tick, apart from thefts.
pub spec fn earned_trust(bird: Bird, voice: Species, around: Surroundings) -> Int {
  trust = bird.mind.trust_in(voice)
  if patience(bird, voice, around) > 0 and eagle_memory(bird, around) > 0 {
    full_trust - (full_trust - trust) * 3 / 4
  } else if patience(bird, voice, around) == 1 {
    trust * 6 / 7
  } else {
    trust
  }
}

// Whether one of a species has snatched an insect since `earlier`, where the bird can see it.
pub spec fn shows_theft(earlier: Forest, later: Forest, bird: Bird, species: Species) -> Bool {
  any thief in later.birds {
    thief.species == species
      and thief.is_alive()
      and later.insects.ledger.snatched_by(thief.number)
        > earlier.insects.ledger.snatched_by(thief.number)
      and any place: Vec2 {
        is_within(thief.body.at, place, beak_reach) and can_see(bird, place, later.wood)
      }
  }
}

pub spec fn trust_is_earned(earlier: Forest, later: Forest) -> Bool {
  every k, was in earlier.birds {
    every species: Species {
      bird = later.birds[k]
      (trust, earned) =
        (bird.mind.trust_in(species), earned_trust(was, species, surroundings(later)))
      if survives(was, bird) {
        trust == earned or (trust < earned and shows_theft(earlier, later, bird, species))
      }
    }
  }
}

// An honest species can't lose its name with a bird that hasn't heard its voice, whoever steals.
// That follows from the other rules, and is kept as a cross-check on `trust_is_earned`.
pub spec fn unheard_honest_species_keep_their_name(earlier: Forest, later: Forest) -> Bool {
  every k, was in earlier.birds {
    every species: Species {
      has_heard = was.mind.opinion_of(species).awaits_eagle()
        or clamor(was, species, surroundings(later).calls) > 0
      if was.is_alive() and not is_liar(species) and not has_heard {
        later.birds[k].mind.trust_in(species) == was.mind.trust_in(species)
      }
    }
  }
}

// ---- Rule 3: which insects are dropped. rules/ledger.stet says what then becomes of them.

pub spec fn drops_insect(bird: Bird, around: Surroundings) -> Bool {
  bird.has_insect and has_reason_to_hide(bird, around)
}

pub spec fn taken_birds_drop_their_insects(earlier: Forest, later: Forest) -> Bool {
  every k, was in earlier.birds {
    if was.has_insect and not later.birds[k].is_alive() { drops_insect(was, surroundings(later)) }
  }
}

// Every insect that a diving or taken bird held goes into the ledger, and no other does.
pub spec fn dropped_insects_are_counted(earlier: Forest, later: Forest) -> Bool {
  drops = earlier.birds.count(was => drops_insect(was, surroundings(later)))
  later.insects.ledger.dropped == earlier.insects.ledger.dropped + drops
}

// ---- Rule 4: who calls, lies and steals

pub spec fn is_liar(species: Species) -> Bool { species is :drongo | :shrike }

pub spec fn is_in_character(call: Call, caller: Species) -> Bool {
  if call.motive == :lie {
    is_liar(caller) and (call.voice == caller or caller == :drongo)
  } else {
    call.voice == caller
  }
}

// Whether a call's motive is the truth about its caller. Only a babbler passes on what it has
// heard, and a liar has neither seen the eagle nor believed in it.
pub spec fn has_true_motive(call: Call, caller: Bird, around: Surroundings) -> Bool {
  match call.motive {
    :sighting => sees_eagle(caller, around)
    :hearsay => caller.species == :babbler
      and not sees_eagle(caller, around)
      and has_reason_to_hide(caller, around)
    :lie => not has_reason_to_hide(caller, around)
  }
}

pub spec fn is_explained(call: Call, birds: [Bird], around: Surroundings) -> Bool {
  birds.get(Int(call.caller)) is some(caller)
    and caller.is_alive()
    and has_true_motive(call, caller, around)
}

// No alarm is raised without cause, unless it's counted as a lie.
pub spec fn alarms_have_true_motives(earlier: Forest, later: Forest) -> Bool {
  every call in later.calls {
    call.age > 0 or is_explained(call, earlier.birds, surroundings(later))
  }
}

// This serves rule 6 too, since a taken thief's loot then stays in the ledger as it was.
pub spec fn only_living_liars_steal(earlier: Forest, later: Forest) -> Bool {
  every number: BirdNumber {
    later.insects.ledger.snatched_by(number) == earlier.insects.ledger.snatched_by(number)
      or any thief in later.birds {
        thief.number == number
          and is_liar(thief.species)
          and survives(earlier.birds[thief.slot], thief)
      }
  }
}

// ---- Rule 5: the strike

// Whether the eagle is there, and can get at the bird.
pub spec fn is_exposed(bird: Bird, around: Surroundings) -> Bool {
  bird.is_alive()
    and around.eagle.is_present()
    and is_within(bird.body.at, around.eagle.at, four_units)
    and (every bush in around.wood.bushes { not is_within(bird.body.at, bush.at, bush.radius) })
    and around.wood.has_clear_view(bird.body.at, around.eagle.at)
}

// Even a feeding bird sees as far as the eagle reaches.
pub proof fn exposed_bird_sees_eagle(bird: Bird, around: Surroundings) {
  require is_exposed(bird, around)
  claim sees_eagle(bird, around)
}

// Whether a bird has just been taken, where it stood and with its mind as it was.
pub spec fn is_taken(was: Bird, bird: Bird, now: Int) -> Bool {
  is_same_bird(was, bird)
    and bird.fate?.tick == now
    and identical((bird.body, bird.mind), (was.body, was.mind))
}

pub spec fn only_the_exposed_are_taken(earlier: Forest, later: Forest) -> Bool {
  every k, was in earlier.birds {
    if was.is_alive() and not later.birds[k].is_alive() {
      is_exposed(was, surroundings(later)) and is_taken(was, later.birds[k], later.now)
    }
  }
}

pub spec fn birds_taken(toll: Toll) -> Int { toll.too_slow + toll.ignored_alarm + toll.unwarned }

// The eagle takes one bird whenever it can, and then none for half a second.
pub spec fn eagle_strikes_if_able(earlier: Forest, later: Forest, around: Surroundings) -> Bool {
  toll = birds_taken(later.chronicle.toll) - birds_taken(earlier.chronicle.toll)
  if later.now >= earlier.next_strike and any bird in earlier.birds { is_exposed(bird, around) } {
    toll == 1 and later.next_strike == later.now + half_a_second
  } else {
    toll == 0 and later.next_strike == earlier.next_strike
  }
}

// ---- Rule 6: a taken bird

pub spec fn the_taken_stay_as_they_were(earlier: Forest, later: Forest) -> Bool {
  every k, was in earlier.birds {
    was.is_alive() or is_due_a_newcomer(was, later.now) or identical(later.birds[k], was)
  }
}

pub spec fn only_the_living_call(earlier: Forest, later: Forest) -> Bool {
  every call in later.calls {
    call.age > 0 or survives(earlier.birds[call.caller], later.birds[call.caller])
  }
}

// ---- Rule 7: newcomers

pub spec fn is_due_a_newcomer(bird: Bird, now: Int) -> Bool {
  bird.fate is some(fate) and now == fate.tick + sixty_seconds
}

// A newcomer is of the same kind and flock as the bird that it replaces, and has an untouched mind.
pub spec fn is_newcomer(was: Bird, bird: Bird) -> Bool {
  (bird.slot, bird.species, bird.flock) == (was.slot, was.species, was.flock)
    and bird.is_alive()
    and bird.activity == :foraging
    and not bird.has_insect
    and bird.mind == Mind(bird.mind.doubt)
}

// Each has a number above any that had been given out.
pub spec fn newcomers_come_when_due(earlier: Forest, later: Forest) -> Bool {
  every k, was in earlier.birds {
    if is_due_a_newcomer(was, later.now) {
      is_newcomer(was, later.birds[k])
        and Int(later.birds[k].number) > later.birds.size + earlier.newcomers
    }
  }
}

// ---- Rule 8: a request to cry eagle

// How many of the latest tick's lies were told by birds that weren't slipping in to tell one.
pub spec fn asked_lies(earlier: Forest, later: Forest) -> Int {
  later.calls.count(
    call => call.age == 0
      and call.motive == :lie
      and not any heist in earlier.heists { heist.thief == call.caller and heist.is_creeping() }
  )
}

pub spec fn can_lie_in(forest: Forest, heist: Heist, flock: Int) -> Bool {
  forest.birds.get(Int(heist.thief)) is some(thief)
    and thief.flock == flock
    and heist.can_lie(thief)
}

// Whether one of a flock's birds lied in the latest tick.
pub spec fn has_lie_in(forest: Forest, flock: Int) -> Bool {
  any call in forest.calls {
    call.age == 0 and call.motive == :lie and Int(call.caller) / flock_size == flock
  }
}

// It's met whenever one of that flock's liars is alive, in the open, and done with its last lie.
pub spec fn request_is_met_if_it_can_be(earlier: Forest, later: Forest) -> Bool {
  if earlier.request is some(bird) {
    has_lie_in(later, bird.flock) or every heist in earlier.heists {
      not (earlier.birds[heist.thief].is_alive() and can_lie_in(later, heist, bird.flock))
    }
  }
}
