// What each half of Forest.tick does, and the lemmas that join those into its claims.
part of forest

spec fn has_reacted(was: Bird, bird: Bird, around: Surroundings) -> Bool {
  is_same_bird(was, bird)
    and hides_for_a_reason(was, bird, around)
    and remembers_truly(was, bird, around)
    and every voice: Species {
      bird.mind.trust_in(voice) == earned_trust(was, voice, around)
    }
}

// A bird does the same in any two surroundings that look and sound the same to it.
proof fn unheard_calls_do_nothing(was: Bird, bird: Bird, near: [Call], around: Surroundings) {
  require every voice: Species { clamor(was, voice, near) == clamor(was, voice, around.calls) }
  require has_reacted(was, bird, Surroundings { ..around, calls: near })
  claim has_reacted(was, bird, around)
  claim witness.has_reason_to_hide(was, around)
    == witness.has_reason_to_hide(was, Surroundings { ..around, calls: near })
  claim drops_insect(was, around) == drops_insect(was, Surroundings { ..around, calls: near })

  prove witness.weight_of_calls(was, around)
    == witness.weight_of_calls(was, Surroundings { ..around, calls: near })
}

// Whether the only calls since `earlier` are lies, by birds that were in the open.
spec fn Forest.adds_only_lies(self, earlier: Forest) -> Bool {
  every call in @calls {
    (any was in earlier.calls { identical(was, call) })
      or (call.motive == :lie
        and earlier.birds.get(call.caller) is some(liar)
        and liar.activity != :sheltering)
  }
}

// Whether all that has happened to the birds since `earlier` is that some have seen a theft.
spec fn Forest.is_only_robbed(self, earlier: Forest) -> Bool {
  identical(@surroundings(), earlier.surroundings())
    and @now == earlier.now
    and @insects.ledger.dropped == earlier.insects.ledger.dropped
    and @birds.size == earlier.birds.size
    and every k, was in earlier.birds {
      is_unmoved(was, @birds[k]) and every species: Species {
        loss = was.mind.trust_in(species) - @birds[k].mind.trust_in(species)
        loss == 0 or (loss > 0 and @shows_theft(earlier, @birds[k], species))
      }
    }
}

proof fn thefts_add_up(first: Forest, middle: Forest, last: Forest) {
  require middle.is_only_robbed(first), middle.insects.ledger.follows(first.insects.ledger)
  require last.is_only_robbed(middle), last.insects.ledger.follows(middle.insects.ledger)
  claim last.is_only_robbed(first)

  prove every k, bird in middle.birds {
    every species: Species {
      if middle.shows_theft(first, bird, species) {
        last.shows_theft(first, last.birds[k], species)
      }
    }
  }

  prove every bird in last.birds {
    every species: Species {
      if last.shows_theft(middle, bird, species) { last.shows_theft(first, bird, species) }
    }
  }
}
