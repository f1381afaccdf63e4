// One bird's own scores, and the calls that it's weighing against its doubt.
import ../forest/bird { Bird }
import ../forest/fate { Reason }
import ../rules/species { Species }
import ./game
import ./report { percent }
import ./standings { TrustBar }

table epitaph(reason: Reason) -> Str {
  :too_slow      => "was taken: it was too slow"
  :ignored_alarm => "was taken: it ignored an alarm"
  :unwarned      => "was taken: it was unwarned"
}

const takes_their_word = "is hiding, on the word of others"
const ignores_alarm = "is ignoring an alarm"

fn doing(bird: Bird) -> Str {
  if bird.fate is some(fate) { return epitaph(fate.reason) }

  match bird.activity {
    :sheltering if bird.mind.knows_of_eagle() => "has seen the eagle"
    :sheltering if bird.mind.is_afraid() => takes_their_word
    :sheltering => "is about to come out"
    :lurking => "is about to lie"
    :thieving => "is after dropped insects"
    :foraging if bird.mind.awaits_eagle() => ignores_alarm
    :foraging if bird.species.is_sentinel => "is keeping watch"
    :foraging if bird.has_insect => "has found an insect"
    :foraging => "is feeding"
  }
}

// The width of each voice's part of "Calls weigh", in percent. The figure is their sum.
fn bar_of(bird: Bird) -> List<Int> {
  // It never belies the words above it.
  claim if doing(bird) == takes_their_word { result.sum() >= percent(bird.mind.doubt) }
  claim if doing(bird) == ignores_alarm and bird.mind.has_weighed_calls() {
    result.sum() <= percent(bird.mind.doubt)
  }

  weights = if doing(bird) == takes_their_word { bird.mind.heaviest } else { bird.mind.weights() }

  // Each part's ends are rounded, and not its width, or the parts could add up to the wrong side
  // of the mark.
  List.filled_by(weights.size, k => percent(weights[..k + 1].sum()) - percent(weights[..k].sum()))
}

pub view MindReader() {
  live bird = game.report.followed
  live doubt = percent(@bird.mind.doubt)

  <p class="doing of-{@bird.species.name}">
    <b>"{@bird.species.title} {@bird.number}"</b>" {doing(@bird)}."
  </p>
  <dl class="mind">
    for voice in Species.all {
      <dt>"Trusts {voice.name}s"</dt>
      <dd>
        <TrustBar species={voice} percent={percent(@bird.mind.trust_in(voice))} doubt={@doubt}/>
      </dd>
    }
    <dt>"Calls weigh"</dt>
    <dd><Scales bird={@bird}/></dd>
  </dl>
  if doing(@bird) == takes_their_word {
    <p>"That's their heaviest since it dived, past its doubt of {@doubt}%."</p>
  } else if @bird.is_alive() {
    <p>"It dives when calls pass the mark, its doubt of {@doubt}%."</p>
  } else {
    <p>"These are its last scores, and its doubt of {@doubt}%."</p>
  }
}

view Scales(bird: Bird) {
  live bar = bar_of(bird)

  <span class="trust">
    <span class="track">
      for voice in Species.all {
        <span class="fill of-{voice.name}" style.width="{@bar[Int(voice)]}%"></span>
      }
      <span class="doubt" style.left="{percent(bird.mind.doubt)}%"></span>
    </span>
    <span class="figure">"{@bar.sum()}%"</span>
  </span>
}
