// The whole living forest. It has no pictures in it, so it runs the same in a test as on the page.
import random { Rng }
import shading { Vec2 }
import ../rules/bird_number { BirdNumber }
import ../rules/mind { Mind }
import ../rules/species { Species }
import ./bird { Bird }
import ./call { Call }
import ./chronicle { Chronicle }
import ./eagle { Eagle }
import ./fate { vacant_ticks }
import ./flock { Flock, flock_size }
import ./ground { Bounds, is_within }
import ./heist { Deed, Heist, beak_reach }
import ./insects { Insects }
import ./strike { prey_of, ticks_between_catches }
import ./witness {
  Surroundings, birds_taken, can_see, clamor, drops_insect, earned_trust, has_true_motive,
  hides_for_a_reason, is_due_a_newcomer, is_exposed, is_liar, is_newcomer, is_same_bird, is_taken,
  is_unmoved, remembers_truly, sees_eagle, survives,
}
import ./wood { Wood }

part proofs/forest

// Where a bird is in the forest's list. A newcomer takes over the slot of the bird that it
// replaces, so over time a slot holds several birds. To name one for good, use its BirdNumber.
pub type Slot = index of Forest.birds

// A taken bird stays in `birds` until a newcomer replaces it. `next_strike` is the first tick in
// which another can be taken. `request` is the bird beside which the viewer wants a lie in the next
// tick.
pub type Forest {
  pub readonly wood: Wood,
  pub readonly flocks: List<Flock>,
  pub readonly birds: List<Bird>,
  pub eagle: Eagle = Eagle(),
  pub readonly calls: List<Call> = [],
  pub readonly insects: Insects = Insects(),
  pub readonly now: Int = 0,
  pub readonly chronicle: Chronicle = Chronicle(),
  pub readonly drongos_mimic: Bool = false,
  pub readonly newcomers: Int = 0,
  pub readonly request: Bird? = none,
  next_strike: Int = 0,
  heists: List<Heist>,
  rng: Rng,
}
  claim @birds.size == @flocks.size * flock_size
  claim every k, bird in @birds { Int(bird.slot) == k and bird.flock == k / flock_size }
  // The living are those that there were at first, less those taken, plus the newcomers.
  claim @birds.count(bird => bird.is_alive())
    == @birds.size - birds_taken(@chronicle.toll) + @newcomers
  // No number is given out twice.
  claim @newcomers >= 0
    and every bird in @birds { 0 < Int(bird.number) <= @birds.size + @newcomers }
  claim every i, a in @birds {
    every j, b in @birds { i == j or a.number != b.number }
  }
  // No bird is ever found unafraid with calls above its doubt.
  claim every bird in @birds { bird.mind.has_weighed_calls() }
  claim every call in @calls { not call.has_faded() }
  // Only drongos and shrikes lie or steal, and only a lying drongo uses another's voice.
  claim every call in @calls {
    @birds.get(Int(call.caller)) is some(caller) and is_in_character(call, caller.species)
  }
  claim every heist in @heists {
    @birds.get(Int(heist.thief)) is some(thief)
      and is_liar(thief.species)
      and (heist.voice == thief.species or (@drongos_mimic and thief.species == :drongo))
  }
  claim every number: BirdNumber {
    if @insects.ledger.snatched_by(number) != 0 {
      0 < Int(number) <= @birds.size + @newcomers
        and every bird in @birds { bird.number != number or is_liar(bird.species) }
    }
  }
  // The third rule. The ledger keeps the forest's time, and is never swapped or turned back.
  claim @insects.ledger.now == @now
  claim every method { @insects.ledger.follows(old @insects.ledger) }
  // Nothing that the viewer does reaches a bird, except through a tick.
  claim every pub method except [tick] {
    identical((@birds, @calls, @insects), old (@birds, @calls, @insects))
      and (@next_strike, @newcomers) == old (@next_strike, @newcomers)
  }

spec fn is_in_character(call: Call, caller: Species) -> Bool {
  if call.motive == :lie {
    is_liar(caller) and (call.voice == caller or caller == :drongo)
  } else {
    call.voice == caller
  }
}

spec fn is_explained(call: Call, birds: [Bird], around: Surroundings) -> Bool {
  birds.get(Int(call.caller)) is some(caller)
    and caller.is_alive()
    and has_true_motive(call, caller, around)
}

pub fn Forest.new(seed: Int, flock_count: Size = 14) -> Forest {
  claim result.calls.is_empty() and result.insects.ledger.dropped == 0
  claim result.living() == flock_count * 200 and result.newcomers == 0
  claim result.insects.ledger.snatched.is_empty()
  claim every bird in result.birds {
    bird.activity == :foraging and bird.mind == Mind(bird.mind.doubt)
  }

  var rng = random.new(seed)
  wood = Wood(edit rng)
  flocks = flock.gather(flock_count, edit rng)
  birds = List.filled_by(flock_count * flock_size, k => Bird(Slot(k), flocks, edit rng))

  heists = birds.filter_map(bird => Heist.planned_by(bird, edit rng))
  Forest { wood, flocks, birds, heists, rng }
}

// Sends the eagle over the flock that's nearest to a place, and on over the next few.
pub fn Forest.raid(edit self, start: Vec2) { @eagle.tour(flock.route(@flocks, start, 5)) }

pub fn Forest.let_drongos_mimic(edit self, may_mimic: Bool) {
  @drongos_mimic = may_mimic
  for edit heist in @heists { heist.use_voice(@birds[heist.thief].species) }
}

// Asks for a lie beside a bird in the next tick. It does nothing while none of its flock can lie.
pub fn Forest.cry_eagle(edit self, beside: Bird) {
  spec is_possible = any heist in old @heists { (old self).can_lie_in(heist, beside.flock) }
  claim identical(self, if is_possible { Forest { ..old self, request: beside } } else { old self })

  if @can_cry_eagle(beside) { @request = beside }
}

pub fn Forest.can_cry_eagle(self, beside: Bird) -> Bool { @heist_nearest(beside) is not none }

// Which of `heists` has the nearest thief to a bird, of those in its flock that can lie now.
fn Forest.heist_nearest(self, bird: Bird) -> Int? {
  claim (result is none) == every heist in @heists { not @can_lie_in(heist, bird.flock) }
  claim if result is some(k) {
    @heists.get(k) is some(heist) and @can_lie_in(heist, bird.flock)
  }

  at = @latest_of(bird).body.at
  able = List.filled_by(@heists.size, k => k).filter(k => {
    thief = @birds[@heists[k].thief]
    thief.flock == bird.flock and @heists[k].can_lie(thief)
  })

  able.min_by(k => {
    thief = @birds[@heists[k].thief]
    ((thief.body.at - at).length_squared(), thief.number)
  })
}

// What there was to hear and see in the latest tick. A call that was made in it has no ring yet.
pub spec fn Forest.surroundings(self) -> Surroundings {
  Surroundings { calls: @calls.filter(call => call.age > 0), eagle: @eagle, wood: @wood }
}

// Whether one of a species has snatched an insect since `earlier`, where the bird can see it.
pub spec fn Forest.shows_theft(self, earlier: Forest, bird: Bird, species: Species) -> Bool {
  any thief in @birds {
    thief.species == species
      and thief.is_alive()
      and @insects.ledger.snatched_by(thief.number)
        > earlier.insects.ledger.snatched_by(thief.number)
      and any place: Vec2 {
        is_within(thief.body.at, place, beak_reach) and can_see(bird, place, @wood)
      }
  }
}

pub spec fn Forest.has_struck_if_able(self, earlier: Forest, around: Surroundings) -> Bool {
  toll = birds_taken(@chronicle.toll) - birds_taken(earlier.chronicle.toll)
  if @now >= earlier.next_strike and any bird in earlier.birds { is_exposed(bird, around) } {
    toll == 1 and @next_strike == @now + 15
  } else {
    toll == 0 and @next_strike == earlier.next_strike
  }
}

// How many of the latest tick's lies were told by birds that weren't slipping in to tell one.
pub spec fn Forest.asked_lies(self, earlier: Forest) -> Int {
  @calls.count(
    call => call.age == 0
      and call.motive == :lie
      and not any heist in earlier.heists { heist.thief == call.caller and heist.is_creeping() }
  )
}

pub spec fn Forest.can_lie_in(self, heist: Heist, flock: Int) -> Bool {
  @birds.get(Int(heist.thief)) is some(thief) and thief.flock == flock and heist.can_lie(thief)
}

// Whether one of a flock's birds lied in the latest tick.
pub spec fn Forest.has_lie_in(self, flock: Int) -> Bool {
  any call in @calls {
    call.age == 0 and call.motive == :lie and Int(call.caller) / flock_size == flock
  }
}

pub fn Forest.tick(edit self) {
  claim @now == old @now + 1 and @birds.size == old @birds.size and identical(@wood, old @wood)
  claim every k, was in old @birds {
    if was.is_alive() { is_same_bird(was, @birds[k]) }
  }

  // A bird is taken only by an eagle that's there and within reach, and never under a bush.
  claim every k, was in old @birds {
    if was.is_alive() and not @birds[k].is_alive() {
      is_exposed(was, @surroundings()) and is_taken(was, @birds[k], @now)
    }
  }

  // The eagle takes one bird whenever it can, and then none for half a second.
  claim @has_struck_if_able(old self, @surroundings())

  // Nothing more happens to a taken bird, until a bird that has never been seen takes its place.
  claim every k, was in old @birds {
    if is_due_a_newcomer(was, @now) {
      is_newcomer(was, @birds[k]) and Int(@birds[k].number) > @birds.size + old @newcomers
    } else {
      was.is_alive() or identical(@birds[k], was)
    }
  }

  claim @newcomers == old @newcomers + (old @birds).count(was => is_due_a_newcomer(was, @now))

  // Only the living call or steal, and a taken thief's loot stays in the ledger as it was.
  claim every call in @calls {
    call.age > 0 or survives((old self).birds[call.caller], @birds[call.caller])
  }

  claim every number: BirdNumber {
    @insects.ledger.snatched_by(number) == old @insects.ledger.snatched_by(number)
      or any thief in @birds {
        thief.number == number
          and is_liar(thief.species)
          and survives((old self).birds[thief.slot], thief)
      }
  }

  // Every ring comes from a call that was made, and is a tick older than it was.
  claim every call in @surroundings().calls {
    any was in old @calls { identical(was, Call { ..call, age: call.age - 1 }) }
  }

  // No ring stops short of its range, whether or not it's a lie's.
  claim every was in old @calls {
    call = Call { ..was, age: was.age + 1 }
    call.has_faded() or any ring in @surroundings().calls { identical(ring, call) }
  }

  // No alarm is raised without cause, unless it's counted as a lie.
  claim every call in @calls {
    call.age > 0 or is_explained(call, old @birds, @surroundings())
  }

  // A request raises one lie at most, and never outlasts its tick. Without one, only a bird that
  // has slipped in among the feeders lies.
  claim @request is none
  claim @asked_lies(old self) <= if old @request is none { 0 } else { 1 }

  // It's met whenever one of that flock's liars is alive, in the open, and done with its last lie.
  claim if old @request is some(bird) {
    @has_lie_in(bird.flock) or every heist in old @heists {
      not ((old self).birds[heist.thief].is_alive() and @can_lie_in(heist, bird.flock))
    }
  }

  // A bird dives only when it sees the eagle, or the calls that it hears outweigh its doubt.
  claim every k, was in old @birds {
    if survives(was, @birds[k]) { hides_for_a_reason(was, @birds[k], @surroundings()) }
  }

  // Trust changes only through events that the bird witnessed.
  claim every k, was in old @birds {
    if survives(was, @birds[k]) { remembers_truly(was, @birds[k], @surroundings()) }
  }

  claim every k, was in old @birds {
    every species: Species {
      (trust, earned) =
        (@birds[k].mind.trust_in(species), earned_trust(was, species, @surroundings()))
      if survives(was, @birds[k]) {
        trust == earned or (trust < earned and @shows_theft(old self, @birds[k], species))
      }
    }
  }

  // Every insect that a diving or taken bird held goes into the ledger, and no other does.
  claim every k, was in old @birds {
    if was.has_insect and not @birds[k].is_alive() { drops_insect(was, @surroundings()) }
  }

  claim @insects.ledger.dropped
    == old @insects.ledger.dropped + (old @birds).count(was => drops_insect(was, @surroundings()))

  // No bird is left in the open with the eagle in sight.
  claim every k, was in old @birds {
    if survives(was, @birds[k]) and sees_eagle(was, @surroundings()) {
      @birds[k].activity == :sheltering
    }
  }

  // An honest species can't lose its name with a bird that hasn't heard its voice, whoever steals.
  claim every k, was in old @birds {
    every species: Species {
      has_heard = was.mind.opinion_of(species).awaits_eagle()
        or clamor(was, species, @surroundings().calls) > 0
      if was.is_alive() and not is_liar(species) and not has_heard {
        @birds[k].mind.trust_in(species) == was.mind.trust_in(species)
      }
    }
  }

  @now += 1
  flock.drift(edit @flocks, edit @rng)
  @eagle.tick(@wood)
  if @eagle.is_present() { @chronicle.note_eagle(@now) }
  @insects.tick()
  prove @insects.ledger.now == @now  // This spares the prover a long search.
  for edit call in @calls { call.age += 1 }
  @calls.retain(call => not call.has_faded())
  @let_eagle_strike()
  spec struck = self
  @move_birds()
  spec moved = self
  @run_heists()
  spec robbed = self
  @welcome_newcomers()
  proof thefts_still_show(old self, moved, robbed, self)
  proof parts_add_up(old self, struck, moved, robbed, self, @surroundings())
}

fn Forest.let_eagle_strike(edit self) {
  proved require every call in @calls { call.age > 0 }

  spec around = Surroundings { calls: old @calls, eagle: old @eagle, wood: old @wood }
  claim identical(
    (@calls, @eagle, @wood, @now, @newcomers),
    old (@calls, @eagle, @wood, @now, @newcomers),
  )
  claim identical(@insects.ledger.snatched, old @insects.ledger.snatched)
  claim @birds.size == old @birds.size
  claim every k, was in old @birds { is_spared_or_taken(was, @birds[k], around, @now) }

  claim @has_struck_if_able(old self, around)
  claim identical((@heists, @request), old (@heists, @request))
  claim @insects.ledger.dropped + @birds.count(bird => drops_insect(bird, around))
    == old @insects.ledger.dropped + (old @birds).count(was => drops_insect(was, around))

  if @now < @next_strike { return }

  slot = prey_of(@eagle, @birds, @wood) else return
  proof witness.exposed_bird_sees_eagle(@birds[slot], around)
  @chronicle.note_catch(@birds[slot].reason_if_taken())
  @birds[slot].fall_prey(@now, edit @insects, edit @rng)
  @next_strike = @now + ticks_between_catches
}

fn Forest.move_birds(edit self) {
  proved require every call in @calls { call.age > 0 }

  spec around = Surroundings { calls: old @calls, eagle: old @eagle, wood: old @wood }
  claim identical(@surroundings(), around) and @now == old @now and @birds.size == old @birds.size
  claim every k, was in old @birds { has_reacted(was, @birds[k], around) }
  claim every call in @calls { call.age > 0 or is_explained(call, old @birds, around) }
  claim every call in @calls { call.age > 0 or call.motive != :lie }
  claim @keeps_count_as(old self) and identical((@heists, @request), old (@heists, @request))
  claim identical(@insects.ledger.snatched, old @insects.ledger.snatched)
  claim @insects.ledger.dropped
    == old @insects.ledger.dropped + (old @birds).count(was => drops_insect(was, around))

  calls_by_flock = List.filled_by(@flocks.size, flock => @calls_near_flock(flock))
  for k, edit bird in @birds {
    invariant every done in 0..k { has_reacted(old @birds[done], @birds[done], around) }
    invariant every call in @calls { call.age > 0 or is_explained(call, old @birds, around) }
    invariant every call in @calls { call.age > 0 or call.motive != :lie }
    invariant identical(@calls.filter(call => call.age > 0), old @calls)
    invariant @insects.ledger.dropped
      == old @insects.ledger.dropped + (old @birds)[..k].count(was => drops_insect(was, around))

    if not bird.is_alive() { continue }

    (calls, flock_at) = (calls_by_flock[bird.flock][..], @flocks[bird.flock].at)
    alarm = bird.tick(calls, @eagle, @wood, flock_at, edit @insects, edit @rng)
    proof unheard_calls_do_nothing(old @birds[k], bird, calls, around)
    if alarm is some(call) {
      @calls.push(call)
      @chronicle.note_call(bird.species, call.motive)
    }
  }
}

// The calls that could reach any of a flock's birds, which saves trying every call on every bird.
fn Forest.calls_near_flock(self, flock: Int) -> List<Call> {
  proved require 0 <= flock < @flocks.size

  claim every bird in @birds {
    every voice: Species {
      if bird.flock == flock { clamor(bird, voice, result) == clamor(bird, voice, @calls) }
    }
  }

  members = @birds[flock * flock_size..(flock + 1) * flock_size]
  var bounds = Bounds.around(@flocks[flock].at)
  for k, bird in members {
    invariant every done in members[..k] { bounds.has(done.body.at) }

    bounds.stretch_to(bird.body.at)
  }

  @calls.filter(call => call.may_reach(bounds))
}

fn Forest.run_heists(edit self) {
  claim @is_only_robbed(old self)
  claim @adds_only_lies(old self)
  claim @request is none
  claim @asked_lies(old self)
    <= (old self).asked_lies(old self) + if old @request is none { 0 } else { 1 }
  claim if old @request is some(bird) {
    @has_lie_in(bird.flock)
      or every heist in old @heists { not (old self).can_lie_in(heist, bird.flock) }
  }

  asked = if @request.take() is some(bird) { @heist_nearest(bird) } else { none }
  for k in 0..@heists.size {
    // One bird may be robbed by several thieves in a tick.
    invariant @is_only_robbed(old self)
    invariant every later in k..@heists.size { identical(@heists[later], old @heists[later]) }
    invariant @asked_lies(old self)
      <= (old self).asked_lies(old self) + if asked is some(done) and done < k { 1 } else { 0 }
    invariant if asked is some(done) and done < k {
      @has_lie_in(Int(old @heists[done].thief) / flock_size)
    }

    spec before = self
    @run_heist(k, asked == k)
    proof thefts_add_up(old self, before, self)
  }
}

fn Forest.run_heist(edit self, k: Int, is_asked: Bool) {
  claim @is_only_robbed(old self)
  claim @adds_only_lies(old self)
  claim identical(@request, old @request) and @heists.size == old @heists.size
  claim every other, heist in old @heists { other == k or identical(@heists[other], heist) }

  spec was = old @heists[k]
  claim if identical(@calls, old @calls) {
    not (is_asked and was.can_lie(old @birds[was.thief]))
  } else {
    @adds_one_lie(old self, was.thief) and (is_asked or was.is_creeping())
  }

  thief = @heists[k].thief
  if not @birds[thief].is_alive() { return }

  flock_at = @flocks[@birds[thief].flock].at
  deed = @heists[k].tick(edit @birds[thief], is_asked, flock_at, @wood, edit @insects, edit @rng)
    else return
  @carry_out(deed, thief)
  if deed is :getaway(_) and @drongos_mimic and @birds[thief].species == :drongo {
    @heists[k].rethink_voice(edit @rng)
  }
}

fn Forest.carry_out(edit self, deed: Deed, thief: Slot) {
  proved require Int(thief) < @birds.size
  proved require if deed is :lie(voice) {
    is_in_character(Call { ..@birds[thief].cry(:lie), voice }, @birds[thief].species)
  }

  // Only the insect's owner resents a theft, if it sees it, and it blames the thief's own species.
  claim @birds.size == old @birds.size
  claim every k, was in old @birds {
    is_unmoved(was, @birds[k]) and every kind: Species {
      is_blamed = deed is :theft(insect)
        and insect.owner == was.slot
        and was.is_alive()
        and kind == old @birds[thief].species
        and can_see(was, insect.at(), @wood)
      trust = was.mind.trust_in(kind)
      @birds[k].mind.trust_in(kind) == if is_blamed { trust * 2 / 3 } else { trust }
    }
  }

  claim identical(@surroundings(), old @surroundings()) and identical(@insects, old @insects)
  claim if deed is :lie(_) { @adds_one_lie(old self, thief) } else { identical(@calls, old @calls) }
  claim identical((@heists, @request), old (@heists, @request)) and @keeps_count_as(old self)
  claim every k, was in old @birds { was.is_alive() or identical(@birds[k], was) }
  claim every call in @calls {
    (any was in old @calls { identical(was, call) })
      or (deed is :lie(_) and call.motive == :lie and call.caller == thief)
  }

  species = @birds[thief].species
  match deed {
    :lie(voice) => {
      @calls.push(Call { ..@birds[thief].cry(:lie), voice })
      @chronicle.note_call(species, :lie)
    }
    :theft(insect) => {
      @birds[insect.owner].suffer_theft(species, insect.at(), @wood)
      @chronicle.note_theft(species)
    }
    :getaway(getaway) => @chronicle.note_getaway(getaway, @now)
  }
}

fn Forest.welcome_newcomers(edit self) {
  claim identical(
    (@calls, @eagle, @wood, @insects, @now),
    old (@calls, @eagle, @wood, @insects, @now),
  )
  claim identical((@chronicle, @request), old (@chronicle, @request))
    and @next_strike == old @next_strike
  claim @birds.size == old @birds.size
  claim every k, was in old @birds { @has_welcomed(old self, was, @birds[k]) }
  claim @newcomers == old @newcomers + (old @birds).count(was => is_due_a_newcomer(was, @now))

  for k in 0..@birds.size {
    invariant identical(
      (@calls, @eagle, @wood, @insects, @now),
      old (@calls, @eagle, @wood, @insects, @now),
    )
    invariant identical((@chronicle, @request), old (@chronicle, @request))
      and @next_strike == old @next_strike
    invariant @birds.size == old @birds.size
    invariant every done in 0..k { @has_welcomed(old self, old @birds[done], @birds[done]) }
    invariant every later in k..@birds.size { identical(@birds[later], old @birds[later]) }
    invariant @newcomers
      == old @newcomers + (old @birds)[..k].count(was => is_due_a_newcomer(was, @now))

    if @birds[k].fate is some(fate) and @now - fate.tick == vacant_ticks { @welcome(Slot(k)) }
  }
}

fn Forest.welcome(edit self, slot: Slot) {
  proved require Int(slot) < @birds.size and not @birds[slot].is_alive()

  number = BirdNumber(@birds.size + @newcomers + 1)
  @birds[slot] = Bird.newcomer(slot, number, @flocks, @wood, edit @rng)
  @newcomers += 1
  heist = Heist.planned_by(@birds[slot], edit @rng) else return
  for edit other in @heists {
    if other.thief == slot { other = heist }
  }
}

// What has become of a bird. It stays as it was last seen, once a newcomer has its slot.
pub fn Forest.latest_of(self, bird: Bird) -> Bird {
  claim result.number == bird.number

  latest = @birds[bird.slot]
  if latest.number == bird.number { latest } else { bird }
}

pub fn Forest.living(self) -> Int { @birds.count(bird => bird.is_alive()) }

// The mean of the living birds' trust in a species.
pub fn Forest.trust_in(self, species: Species) -> Int {
  @birds.sum(bird => if bird.is_alive() { bird.mind.trust_in(species) } else { 0 }) / @living()
}
