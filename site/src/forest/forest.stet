// The whole living forest. It has no pictures in it, so it runs the same in a test as on the page.
// The claims here go by the numbers of README.md's rules, and witness.stet defines their words.
import random { Rng }
import shading { Vec2 }
import ../rules/bird_number { BirdNumber }
import ../rules/mind { Mind }
import ../rules/species { Species }
import ./bird { Bird }
import ./call { Call }
import ./chronicle { Chronicle }
import ./eagle { Eagle }
import ./fate { vacant_ticks }
import ./flock { Flock, flock_size }
import ./ground { Bounds, is_within }
import ./heist { Deed, Heist }
import ./insects { Insects }
import ./strike { prey_of, ticks_between_catches }
import ./witness {
  Surroundings, asked_lies, birds_in_a_flock, birds_taken, can_lie_in, can_see, clamor,
  drops_insect, earned_trust, has_lie_in, hides_for_a_reason, is_due_a_newcomer, is_explained,
  is_exposed, is_in_character, is_liar, is_newcomer, is_same_bird, is_taken, is_unmoved,
  remembers_truly, sees_eagle, shows_theft, surroundings, survives,
}
import ./wood { Wood }

part phases, proofs/forest

// Where a bird is in the forest's list. A newcomer takes over the slot of the bird that it
// replaces, so over time a slot holds several birds. To name one for good, use its BirdNumber.
pub type Slot = index of Forest.birds

// A taken bird stays in `birds` until a newcomer replaces it. `next_strike` is the first tick in
// which another can be taken. `request` is the bird beside which the viewer wants a lie in the next
// tick.
pub type Forest {
  pub readonly wood: Wood,
  pub readonly flocks: List<Flock>,
  pub readonly birds: List<Bird>,
  pub eagle: Eagle = Eagle(),
  pub readonly calls: List<Call> = [],
  pub readonly insects: Insects = Insects(),
  pub readonly now: Int = 0,
  pub readonly chronicle: Chronicle = Chronicle(),
  pub readonly drongos_mimic: Bool = false,
  pub readonly newcomers: Int = 0,
  pub readonly request: Bird? = none,
  pub readonly next_strike: Int = 0,
  pub readonly heists: List<Heist>,
  rng: Rng,
}
  claim @birds.size == @flocks.size * flock_size
  claim every k, bird in @birds { Int(bird.slot) == k and bird.flock == k / flock_size }
  // Rule 1. No bird is unafraid with calls above its doubt, and no ring outlasts its range.
  claim every bird in @birds { bird.mind.has_weighed_calls() }
  claim every call in @calls { not call.has_faded() }
  // Rule 3. The ledger keeps the forest's time, and is never swapped or turned back.
  claim @insects.ledger.now == @now
  claim every method { @insects.ledger.follows(old @insects.ledger) }
  // Rule 4. Only drongos and shrikes lie or steal, and only a lying drongo uses another's voice.
  claim every call in @calls {
    @birds.get(Int(call.caller)) is some(caller) and is_in_character(call, caller.species)
  }
  claim every heist in @heists {
    @birds.get(Int(heist.thief)) is some(thief)
      and is_liar(thief.species)
      and (heist.voice == thief.species or (@drongos_mimic and thief.species == :drongo))
  }
  claim every number: BirdNumber {
    if @insects.ledger.snatched_by(number) != 0 {
      0 < Int(number) <= @birds.size + @newcomers
        and every bird in @birds { bird.number != number or is_liar(bird.species) }
    }
  }
  // Rule 7. The living are those that there were at first, less those taken, plus the newcomers,
  // and no number is given out twice.
  claim @birds.count(bird => bird.is_alive())
    == @birds.size - birds_taken(@chronicle.toll) + @newcomers
  claim @newcomers >= 0
    and every bird in @birds { 0 < Int(bird.number) <= @birds.size + @newcomers }
  claim every i, a in @birds {
    every j, b in @birds { i == j or a.number != b.number }
  }
  // Every rule relies on this. Nothing that the viewer does reaches a bird, except through a tick.
  claim every pub method except [tick] {
    identical((@birds, @calls, @insects), old (@birds, @calls, @insects))
      and (@next_strike, @newcomers) == old (@next_strike, @newcomers)
  }

pub fn Forest.new(seed: Int, flock_count: Size = 14) -> Forest {
  claim result.calls.is_empty() and result.insects.ledger.dropped == 0
  claim result.living() == flock_count * birds_in_a_flock and result.newcomers == 0
  claim result.insects.ledger.snatched.is_empty()
  claim every bird in result.birds {
    bird.activity == :foraging and bird.mind == Mind(bird.mind.doubt)
  }

  var rng = random.new(seed)
  wood = Wood(edit rng)
  flocks = flock.gather(flock_count, edit rng)
  birds = List.filled_by(flock_count * flock_size, k => Bird(Slot(k), flocks, edit rng))

  heists = birds.filter_map(bird => Heist.planned_by(bird, edit rng))
  Forest { wood, flocks, birds, heists, rng }
}

// Sends the eagle over the flock that's nearest to a place, and on over the next few.
pub fn Forest.raid(edit self, start: Vec2) { @eagle.tour(flock.route(@flocks, start, 5)) }

pub fn Forest.let_drongos_mimic(edit self, may_mimic: Bool) {
  @drongos_mimic = may_mimic
  for edit heist in @heists { heist.use_voice(@birds[heist.thief].species) }
}

// Asks for a lie beside a bird in the next tick. It does nothing while none of its flock can lie.
pub fn Forest.cry_eagle(edit self, beside: Bird) {
  // Rule 8. Asking changes nothing but the request.
  spec is_possible = any heist in old @heists { can_lie_in(old self, heist, beside.flock) }
  claim identical(self, if is_possible { Forest { ..old self, request: beside } } else { old self })

  if @can_cry_eagle(beside) { @request = beside }
}

pub fn Forest.can_cry_eagle(self, beside: Bird) -> Bool { @heist_nearest(beside) is not none }

// Which of `heists` has the nearest thief to a bird, of those in its flock that can lie now.
fn Forest.heist_nearest(self, bird: Bird) -> Int? {
  claim (result is none) == every heist in @heists { not can_lie_in(self, heist, bird.flock) }
  claim if result is some(k) {
    @heists.get(k) is some(heist) and can_lie_in(self, heist, bird.flock)
  }

  at = @latest_of(bird).body.at
  able = List.filled_by(@heists.size, k => k).filter(k => {
    thief = @birds[@heists[k].thief]
    thief.flock == bird.flock and @heists[k].can_lie(thief)
  })

  able.min_by(k => {
    thief = @birds[@heists[k].thief]
    ((thief.body.at - at).length_squared(), thief.number)
  })
}

// What has become of a bird. It stays as it was last seen, once a newcomer has its slot.
pub fn Forest.latest_of(self, bird: Bird) -> Bird {
  claim result.number == bird.number

  latest = @birds[bird.slot]
  if latest.number == bird.number { latest } else { bird }
}

pub fn Forest.living(self) -> Int { @birds.count(bird => bird.is_alive()) }

// The mean of the living birds' trust in a species.
pub fn Forest.trust_in(self, species: Species) -> Int {
  @birds.sum(bird => if bird.is_alive() { bird.mind.trust_in(species) } else { 0 }) / @living()
}

pub fn Forest.tick(edit self) {
  claim @now == old @now + 1 and @birds.size == old @birds.size and identical(@wood, old @wood)
  claim witness.the_living_keep_their_slots(old self, self)

  // Rule 1. A bird dives just when it sees the eagle, or the calls outweigh its doubt.
  claim witness.birds_hide_for_a_reason(old self, self)
  claim witness.rings_come_from_calls(old self, self)
  claim witness.rings_spread_on(old self, self)
  claim witness.none_stays_out_in_sight_of_the_eagle(old self, self)  // This is a cross-check.

  // Rule 2. Trust changes only through what that bird witnessed.
  claim witness.birds_remember_truly(old self, self)
  claim witness.trust_is_earned(old self, self)
  claim witness.unheard_honest_species_keep_their_name(old self, self)  // This is a cross-check.

  // Rule 3. Each dropped insect ends up in one beak or on the ground.
  claim witness.taken_birds_drop_their_insects(old self, self)
  claim witness.dropped_insects_are_counted(old self, self)

  // Rule 4. Only drongos and shrikes lie or steal, and any other alarm has a cause.
  claim witness.alarms_have_true_motives(old self, self)
  claim witness.only_living_liars_steal(old self, self)

  // Rule 5. The eagle takes only a bird that it can get at, and then none for half a second.
  claim witness.only_the_exposed_are_taken(old self, self)
  claim witness.eagle_strikes_if_able(old self, self, surroundings(self))

  // Rule 6. A taken bird is gone.
  claim witness.the_taken_stay_as_they_were(old self, self)
  claim witness.only_the_living_call(old self, self)

  // Rule 7. A newcomer replaces it after sixty seconds.
  claim witness.newcomers_come_when_due(old self, self)
  claim @newcomers == old @newcomers + (old @birds).count(was => is_due_a_newcomer(was, @now))

  // Rule 8. A request raises one lie at most, is met if it can be, and never outlasts its tick.
  claim asked_lies(old self, self) <= if old @request is none { 0 } else { 1 }
  claim witness.request_is_met_if_it_can_be(old self, self)
  claim @request is none

  @now += 1
  flock.drift(edit @flocks, edit @rng)
  @eagle.tick(@wood)
  if @eagle.is_present() { @chronicle.note_eagle(@now) }
  if @request is not none { @chronicle.note_request(@now) }
  @insects.tick()
  prove @insects.ledger.now == @now  // This spares the prover a long search.
  for edit call in @calls { call.age += 1 }
  @calls.retain(call => not call.has_faded())
  @let_eagle_strike()
  spec struck = self
  @move_birds()
  spec moved = self
  @run_heists()
  spec robbed = self
  @welcome_newcomers()
  proof thefts_still_show(old self, moved, robbed, self)
  proof birds_add_up(old self, struck, moved, robbed, self)
  proof calls_add_up(old self, struck, moved, robbed, self)
  proof loot_adds_up(old self, struck, moved, robbed, self)
  proof honest_names_are_kept(old self, self)
}
