// What each phase of Forest.tick does, and the lemmas that join those into its claims. No rule is
// stated in these words.
part of forest

spec fn is_spared_or_taken(was: Bird, bird: Bird, around: Surroundings, now: Int) -> Bool {
  identical(bird, was)
    or (is_exposed(was, around) and sees_eagle(was, around) and is_taken(was, bird, now))
}

spec fn has_reacted(was: Bird, bird: Bird, around: Surroundings) -> Bool {
  if not was.is_alive() { return identical(bird, was) }

  is_same_bird(was, bird)
    and bird.is_alive()
    and hides_for_a_reason(was, bird, around)
    and remembers_truly(was, bird, around)
    and every voice: Species {
      bird.mind.trust_in(voice) == earned_trust(was, voice, around)
    }
}

// A bird does the same in any two surroundings that look and sound the same to it.
proof fn unheard_calls_do_nothing(was: Bird, bird: Bird, near: [Call], around: Surroundings) {
  require every voice: Species { clamor(was, voice, near) == clamor(was, voice, around.calls) }
  require has_reacted(was, bird, Surroundings { ..around, calls: near })
  claim has_reacted(was, bird, around)
  claim witness.has_reason_to_hide(was, around)
    == witness.has_reason_to_hide(was, Surroundings { ..around, calls: near })
  claim drops_insect(was, around) == drops_insect(was, Surroundings { ..around, calls: near })

  prove witness.weight_of_calls(was, around)
    == witness.weight_of_calls(was, Surroundings { ..around, calls: near })
}

// Whether the only calls since `earlier` are lies, by birds that were in the open.
spec fn Forest.adds_only_lies(self, earlier: Forest) -> Bool {
  every call in @calls {
    (any was in earlier.calls { identical(was, call) })
      or (call.motive == :lie
        and earlier.birds.get(Int(call.caller)) is some(liar)
        and liar.is_alive()
        and liar.activity != :sheltering)
  }
}

spec fn Forest.adds_one_lie(self, earlier: Forest, liar: Slot) -> Bool {
  @calls.last() is some(call)
    and identical(@calls, earlier.calls + [call])
    and (call.caller, call.motive, call.age) == (liar, :lie, 0)
}

// Whether all that has happened to the birds since `earlier` is that some have seen a theft.
spec fn Forest.is_only_robbed(self, earlier: Forest) -> Bool {
  identical(surroundings(self), surroundings(earlier))
    and @now == earlier.now
    and @insects.ledger.dropped == earlier.insects.ledger.dropped
    and @birds.size == earlier.birds.size
    and @keeps_count_as(earlier)
    and (every k, was in earlier.birds { was.is_alive() or identical(@birds[k], was) })
    and (every number: BirdNumber {
      @insects.ledger.snatched_by(number) == earlier.insects.ledger.snatched_by(number)
        or any thief in earlier.birds {
          thief.number == number and is_liar(thief.species) and thief.is_alive()
        }
    })
    and every k, was in earlier.birds {
      is_unmoved(was, @birds[k]) and every species: Species {
        loss = was.mind.trust_in(species) - @birds[k].mind.trust_in(species)
        loss == 0 or (loss > 0 and shows_theft(earlier, self, @birds[k], species))
      }
    }
}

proof fn thefts_add_up(first: Forest, middle: Forest, last: Forest) {
  require middle.is_only_robbed(first), middle.insects.ledger.follows(first.insects.ledger)
  require last.is_only_robbed(middle), last.insects.ledger.follows(middle.insects.ledger)
  claim last.is_only_robbed(first)

  prove every k, bird in middle.birds {
    every species: Species {
      if shows_theft(first, middle, bird, species) {
        shows_theft(first, last, last.birds[k], species)
      }
    }
  }

  prove every bird in last.birds {
    every species: Species {
      if shows_theft(middle, last, bird, species) { shows_theft(first, last, bird, species) }
    }
  }
}

// Whether no catch and no newcomer has been counted since `earlier`.
spec fn Forest.keeps_count_as(self, earlier: Forest) -> Bool {
  (@chronicle.toll, @next_strike, @newcomers)
    == (earlier.chronicle.toll, earlier.next_strike, earlier.newcomers)
}

spec fn Forest.has_welcomed(self, earlier: Forest, was: Bird, bird: Bird) -> Bool {
  if is_due_a_newcomer(was, @now) {
    is_newcomer(was, bird) and Int(bird.number) > @birds.size + earlier.newcomers
  } else {
    identical(bird, was)
  }
}

// A theft is one of the whole tick's, since nothing else in it snatches or replaces a living bird.
proof fn thefts_still_show(first: Forest, before: Forest, after: Forest, last: Forest) {
  require identical(before.insects.ledger.snatched, first.insects.ledger.snatched)
  require identical((last.insects, last.wood), (after.insects, after.wood))
  require last.birds.size == after.birds.size
  require every k, bird in after.birds {
    if bird.is_alive() { identical(last.birds[k], bird) }
  }

  claim every bird in after.birds {
    every species: Species {
      if shows_theft(before, after, bird, species) { shows_theft(first, last, bird, species) }
    }
  }
}

// Whether these are the forests at the start of a tick, and after each of its four phases.
spec fn are_phases(
  first: Forest,
  struck: Forest,
  moved: Forest,
  robbed: Forest,
  last: Forest,
) -> Bool {
  around = surroundings(last)
  first.birds.size == struck.birds.size == moved.birds.size == last.birds.size
    and (every k, was in first.birds { is_spared_or_taken(was, struck.birds[k], around, last.now) })
    and (every k, was in struck.birds { has_reacted(was, moved.birds[k], around) })
    and robbed.is_only_robbed(moved)
    and every k, was in robbed.birds { last.has_welcomed(robbed, was, last.birds[k]) }
}

proof fn birds_add_up(first: Forest, struck: Forest, moved: Forest, robbed: Forest, last: Forest) {
  require are_phases(first, struck, moved, robbed, last)
  require every bird in robbed.birds {
    every species: Species {
      if shows_theft(moved, robbed, bird, species) { shows_theft(first, last, bird, species) }
    }
  }

  claim every k, was in first.birds {
    if was.is_alive() and not last.birds[k].is_alive() { sees_eagle(was, surroundings(last)) }
  }

  claim witness.only_the_exposed_are_taken(first, last)
  claim witness.birds_hide_for_a_reason(first, last)
  claim witness.birds_remember_truly(first, last)
  claim witness.trust_is_earned(first, last)

  prove every k, was in first.birds {
    if survives(was, last.birds[k]) {
      identical(struck.birds[k], was) and identical(last.birds[k], robbed.birds[k])
    }
  }
}

proof fn calls_add_up(first: Forest, struck: Forest, moved: Forest, robbed: Forest, last: Forest) {
  require are_phases(first, struck, moved, robbed, last)
  require every call in moved.calls {
    call.age > 0 or is_explained(call, struck.birds, surroundings(last))
  }

  require robbed.adds_only_lies(moved), identical(last.calls, robbed.calls)
  claim witness.only_the_living_call(first, last)
  claim witness.alarms_have_true_motives(first, last)
}

proof fn loot_adds_up(first: Forest, struck: Forest, moved: Forest, robbed: Forest, last: Forest) {
  require are_phases(first, struck, moved, robbed, last)
  require identical(moved.insects.ledger.snatched, first.insects.ledger.snatched)
  require identical(last.insects, robbed.insects)
  claim witness.only_living_liars_steal(first, last)
}

proof fn honest_names_are_kept(first: Forest, last: Forest) {
  require first.birds.size == last.birds.size, witness.only_the_exposed_are_taken(first, last)
  require witness.trust_is_earned(first, last), witness.only_living_liars_steal(first, last)
  claim witness.unheard_honest_species_keep_their_name(first, last)
}
