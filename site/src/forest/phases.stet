// The four phases of Forest.tick: the eagle strikes, the birds move, the liars work, and newcomers
// arrive. Their claims are steps toward tick's own, and proofs/forest.stet adds them up.
part of forest

fn Forest.let_eagle_strike(edit self) {
  proved require every call in @calls { call.age > 0 }

  spec around = Surroundings { calls: old @calls, eagle: old @eagle, wood: old @wood }
  claim identical(
    (@calls, @eagle, @wood, @now, @newcomers),
    old (@calls, @eagle, @wood, @now, @newcomers),
  )
  claim identical(@insects.ledger.snatched, old @insects.ledger.snatched)
  claim @birds.size == old @birds.size
  claim every k, was in old @birds { is_spared_or_taken(was, @birds[k], around, @now) }

  claim witness.eagle_strikes_if_able(old self, self, around)
  claim identical((@heists, @request), old (@heists, @request))
  claim @insects.ledger.dropped + @birds.count(bird => drops_insect(bird, around))
    == old @insects.ledger.dropped + (old @birds).count(was => drops_insect(was, around))

  if @now < @next_strike { return }

  slot = prey_of(@eagle, @birds, @wood) else return
  proof witness.exposed_bird_sees_eagle(@birds[slot], around)
  @chronicle.note_catch(@birds[slot].reason_if_taken())
  @birds[slot].fall_prey(@now, edit @insects, edit @rng)
  @next_strike = @now + ticks_between_catches
}

fn Forest.move_birds(edit self) {
  proved require every call in @calls { call.age > 0 }

  spec around = Surroundings { calls: old @calls, eagle: old @eagle, wood: old @wood }
  claim identical(surroundings(self), around)
    and @now == old @now
    and @birds.size == old @birds.size
  claim every k, was in old @birds { has_reacted(was, @birds[k], around) }
  claim every call in @calls { call.age > 0 or is_explained(call, old @birds, around) }
  claim every call in @calls { call.age > 0 or call.motive != :lie }
  claim @keeps_count_as(old self) and identical((@heists, @request), old (@heists, @request))
  claim identical(@insects.ledger.snatched, old @insects.ledger.snatched)
  claim @insects.ledger.dropped
    == old @insects.ledger.dropped + (old @birds).count(was => drops_insect(was, around))

  calls_by_flock = List.filled_by(@flocks.size, flock => @calls_near_flock(flock))
  for k, edit bird in @birds {
    invariant every done in 0..k { has_reacted(old @birds[done], @birds[done], around) }
    invariant every call in @calls { call.age > 0 or is_explained(call, old @birds, around) }
    invariant every call in @calls { call.age > 0 or call.motive != :lie }
    invariant identical(@calls.filter(call => call.age > 0), old @calls)
    invariant @insects.ledger.dropped
      == old @insects.ledger.dropped + (old @birds)[..k].count(was => drops_insect(was, around))

    if not bird.is_alive() { continue }

    (calls, flock_at) = (calls_by_flock[bird.flock][..], @flocks[bird.flock].at)
    alarm = bird.tick(calls, @eagle, @wood, flock_at, edit @insects, edit @rng)
    proof unheard_calls_do_nothing(old @birds[k], bird, calls, around)
    if alarm is some(call) {
      @calls.push(call)
      @chronicle.note_call(bird.species, call.motive)
    }
  }
}

// The calls that could reach any of a flock's birds, which saves trying every call on every bird.
fn Forest.calls_near_flock(self, flock: Int) -> List<Call> {
  proved require 0 <= flock < @flocks.size

  claim every bird in @birds {
    every voice: Species {
      if bird.flock == flock { clamor(bird, voice, result) == clamor(bird, voice, @calls) }
    }
  }

  members = @birds[flock * flock_size..(flock + 1) * flock_size]
  var bounds = Bounds.around(@flocks[flock].at)
  for k, bird in members {
    invariant every done in members[..k] { bounds.has(done.body.at) }

    bounds.stretch_to(bird.body.at)
  }

  @calls.filter(call => call.may_reach(bounds))
}

fn Forest.run_heists(edit self) {
  claim @is_only_robbed(old self)
  claim @adds_only_lies(old self)
  claim @request is none
  claim asked_lies(old self, self)
    <= asked_lies(old self, old self) + if old @request is none { 0 } else { 1 }
  claim if old @request is some(bird) {
    has_lie_in(self, bird.flock)
      or every heist in old @heists { not can_lie_in(old self, heist, bird.flock) }
  }

  asked = if @request.take() is some(bird) { @heist_nearest(bird) } else { none }
  for k in 0..@heists.size {
    // One bird may be robbed by several thieves in a tick.
    invariant @is_only_robbed(old self)
    invariant every later in k..@heists.size { identical(@heists[later], old @heists[later]) }
    invariant asked_lies(old self, self)
      <= asked_lies(old self, old self) + if asked is some(done) and done < k { 1 } else { 0 }
    invariant if asked is some(done) and done < k {
      has_lie_in(self, Int(old @heists[done].thief) / flock_size)
    }

    spec before = self
    @run_heist(k, asked == k)
    proof thefts_add_up(old self, before, self)
  }
}

fn Forest.run_heist(edit self, k: Int, is_asked: Bool) {
  claim @is_only_robbed(old self)
  claim @adds_only_lies(old self)
  claim identical(@request, old @request) and @heists.size == old @heists.size
  claim every other, heist in old @heists { other == k or identical(@heists[other], heist) }

  spec was = old @heists[k]
  claim if identical(@calls, old @calls) {
    not (is_asked and was.can_lie(old @birds[was.thief]))
  } else {
    @adds_one_lie(old self, was.thief) and (is_asked or was.is_creeping())
  }

  thief = @heists[k].thief
  if not @birds[thief].is_alive() { return }

  flock_at = @flocks[@birds[thief].flock].at
  deed = @heists[k].tick(
    edit @birds[thief],
    is_asked,
    @now,
    flock_at,
    @wood,
    edit @insects,
    edit @rng,
  ) else return
  @carry_out(deed, thief)
  if deed is :getaway(_) and @drongos_mimic and @birds[thief].species == :drongo {
    @heists[k].rethink_voice(edit @rng)
  }
}

fn Forest.carry_out(edit self, deed: Deed, thief: Slot) {
  proved require Int(thief) < @birds.size
  proved require if deed is :lie(voice) {
    is_in_character(Call { ..@birds[thief].cry(:lie), voice }, @birds[thief].species)
  }

  // Only the insect's owner resents a theft, if it sees it, and it blames the thief's own species.
  claim @birds.size == old @birds.size
  claim every k, was in old @birds {
    is_unmoved(was, @birds[k]) and every kind: Species {
      is_blamed = deed is :theft(insect)
        and insect.owner == was.slot
        and was.is_alive()
        and kind == old @birds[thief].species
        and can_see(was, insect.at(), @wood)
      trust = was.mind.trust_in(kind)
      @birds[k].mind.trust_in(kind) == if is_blamed { trust * 2 / 3 } else { trust }
    }
  }

  claim identical(surroundings(self), surroundings(old self)) and identical(@insects, old @insects)
  claim if deed is :lie(_) { @adds_one_lie(old self, thief) } else { identical(@calls, old @calls) }
  claim identical((@heists, @request), old (@heists, @request)) and @keeps_count_as(old self)
  claim every k, was in old @birds { was.is_alive() or identical(@birds[k], was) }
  claim every call in @calls {
    (any was in old @calls { identical(was, call) })
      or (deed is :lie(_) and call.motive == :lie and call.caller == thief)
  }

  species = @birds[thief].species
  match deed {
    :lie(voice) => {
      @calls.push(Call { ..@birds[thief].cry(:lie), voice })
      @chronicle.note_call(species, :lie)
    }
    :theft(insect) => {
      @birds[insect.owner].suffer_theft(species, insect.at(), @wood)
      @chronicle.note_theft(species)
    }
    :getaway(getaway) => @chronicle.note_getaway(getaway)
  }
}

fn Forest.welcome_newcomers(edit self) {
  claim identical(
    (@calls, @eagle, @wood, @insects, @now),
    old (@calls, @eagle, @wood, @insects, @now),
  )
  claim identical((@chronicle, @request), old (@chronicle, @request))
    and @next_strike == old @next_strike
  claim @birds.size == old @birds.size
  claim every k, was in old @birds { @has_welcomed(old self, was, @birds[k]) }
  claim @newcomers == old @newcomers + (old @birds).count(was => is_due_a_newcomer(was, @now))

  for k in 0..@birds.size {
    invariant every done in 0..k { @has_welcomed(old self, old @birds[done], @birds[done]) }
    invariant every later in k..@birds.size { identical(@birds[later], old @birds[later]) }
    invariant @newcomers
      == old @newcomers + (old @birds)[..k].count(was => is_due_a_newcomer(was, @now))

    if @birds[k].fate is some(fate) and @now - fate.tick == vacant_ticks { @welcome(Slot(k)) }
  }
}

fn Forest.welcome(edit self, slot: Slot) {
  proved require Int(slot) < @birds.size and not @birds[slot].is_alive()

  number = BirdNumber(@birds.size + @newcomers + 1)
  @birds[slot] = Bird.newcomer(slot, number, @flocks, @wood, edit @rng)
  @newcomers += 1
  heist = Heist.planned_by(@birds[slot], edit @rng) else return
  for edit other in @heists {
    if other.thief == slot { other = heist }
  }
}
