// One bird's own scores, and the calls that it's weighing against its doubt.
import ../rules/species { Species }
import ./bar { Bar }
import ./game
import ./reading { Doing, bar_of, doing_of }
import ./report { percent }

table words_for(doing: Doing) -> Str {
  :taken(:too_slow)      => "was taken: it was too slow"
  :taken(:ignored_alarm) => "was taken: it ignored an alarm"
  :taken(:unwarned)      => "was taken: it was unwarned"
  :hiding_from_eagle     => "has seen the eagle"
  :hiding_on_their_word  => "is hiding, on the word of others"
  :coming_out            => "is about to come out"
  :lurking               => "is about to lie"
  :thieving              => "is after dropped insects"
  :ignoring_alarm        => "is ignoring an alarm"
  :keeping_watch         => "is keeping watch"
  :holding_insect        => "has found an insect"
  :feeding               => "is feeding"
}

pub view MindReader() {
  live bird = game.report.followed
  live doing = doing_of(@bird)
  live doubt = percent(@bird.mind.doubt)
  live calls = bar_of(@bird)

  <p class="doing of-{@bird.species.name}">
    <b>"{@bird.species.title} {@bird.number}"</b>" {words_for(@doing)}."
  </p>
  <dl class="mind">
    for voice in Species.all {
      <dt>"Trusts {voice.name}s"</dt>
      <dd><Bar parts={[(voice, percent(@bird.mind.trust_in(voice)))]} doubt={@doubt}/></dd>
    }
    <dt>"Calls weigh"</dt>
    <dd><Bar parts={Species.all.map(voice => (voice, @calls[Int(voice)]))} doubt={@doubt}/></dd>
  </dl>
  match @doing {
    :hiding_on_their_word => <p>
      "That's their heaviest since it dived, past its doubt of {@doubt}%."
    </p>
    :taken(_) => <p>"These are its last scores, and its doubt of {@doubt}%."</p>
    else => <p>"It dives when calls pass the mark, its doubt of {@doubt}%."</p>
  }
}
