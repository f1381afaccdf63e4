// What the panel makes of one bird: what it's doing, and how much the calls weigh with it.
import ../forest/bird { Bird }
import ../forest/fate { Reason }
import ./report { percent }

pub type Doing =
  | taken(Reason)
  | hiding_from_eagle
  | hiding_on_their_word
  | coming_out
  | lurking
  | thieving
  | ignoring_alarm
  | keeping_watch
  | holding_insect
  | feeding

pub fn doing_of(bird: Bird) -> Doing {
  if bird.fate is some(fate) { return :taken(fate.reason) }

  match bird.activity {
    :sheltering if bird.mind.knows_of_eagle() => :hiding_from_eagle
    :sheltering if bird.mind.is_afraid() => :hiding_on_their_word
    :sheltering => :coming_out
    :lurking => :lurking
    :thieving => :thieving
    :foraging if bird.mind.awaits_eagle() => :ignoring_alarm
    :foraging if bird.species.is_sentinel => :keeping_watch
    :foraging if bird.has_insect => :holding_insect
    :foraging => :feeding
  }
}

// The width of each voice's part of "Calls weigh", in percent. The figure is their sum.
pub fn bar_of(bird: Bird) -> List<Int> {
  // It never belies what the bird is said to be doing.
  claim if doing_of(bird) == :hiding_on_their_word { result.sum() >= percent(bird.mind.doubt) }
  claim if doing_of(bird) == :ignoring_alarm and bird.mind.has_weighed_calls() {
    result.sum() <= percent(bird.mind.doubt)
  }

  shows_heaviest = doing_of(bird) == :hiding_on_their_word
  weights = if shows_heaviest { bird.mind.heaviest } else { bird.mind.weights() }

  // Each part's ends are rounded, and not its width, or the parts could add up to the wrong side
  // of the mark.
  List.filled_by(weights.size, k => percent(weights[..k + 1].sum()) - percent(weights[..k].sum()))
}
