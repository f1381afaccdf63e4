// A liar's trade: bide its time, slip in among the feeders, cry eagle, and snatch what they drop.
import random { Rng }
import shading { Vec2 }
import ../rules/bird_number { BirdNumber }
import ../rules/species { Species }
import ../rules/ticks { ticks_per_second }
import ./bird { Bird }
import ./chronicle { Getaway }
import ./forest { Slot }
import ./ground { is_within }
import ./insects { Insect, Insects }
import ./witness { four_seconds, is_liar, is_unmoved }
import ./wood { Wood }

const snatching_ticks = 4 * ticks_per_second
const hunting_range: F32 = 45
pub const beak_reach: F32 = 2

// A mimic gives up on a voice that has won it fewer insects than this.
const poor_loot = 4

// About how many seconds a bird leaves between lies. It's none for a species that never lies.
table seconds_between_lies(species: Species) -> Int? {
  :drongo => 80
  :shrike => 200
  else    => none
}

type Stage = biding | creeping | snatching(lied_as: Species, was_asked: Bool)

// What a liar has just done, for the forest to act on.
pub type Deed = lie(voice: Species) | theft(Insect) | getaway(Getaway)

// `wait` is how many ticks are left of biding or snatching. `voice` is the one that the thief's
// next lie will be in.
pub type Heist {
  pub readonly thief: Slot,
  pub readonly voice: Species,
  usual_wait: Int,
  wait: Int,
  stage: Stage = :biding,
  loot: Int = 0,
}

// This is none for an honest bird.
pub fn Heist.planned_by(bird: Bird, edit rng: Rng) -> Heist? {
  claim (result is not none) == is_liar(bird.species)
  claim if result is some(heist) { heist.thief == bird.slot and heist.voice == bird.species }

  usual_wait = (try seconds_between_lies(bird.species)) * ticks_per_second

  // A few lie at once, so that there's something to watch from the start.
  is_newcomer = Int(bird.number) != Int(bird.slot) + 1
  is_first = Int(bird.slot) % 1000 == 0 and not is_newcomer
  wait = if is_first { Int(bird.slot) / 30 } else { rng.below(usual_wait) }
  Heist { thief: bird.slot, voice: bird.species, usual_wait, wait }
}

pub spec fn Heist.is_creeping(self) -> Bool { @stage == :creeping }

// Whether the thief could cry eagle now, if it were asked to.
pub fn Heist.can_lie(self, thief: Bird) -> Bool {
  thief.is_alive() and thief.activity != :sheltering and @stage is not :snatching(_, _)
}

// A thief that `is_asked` lies from where it stands, if it can.
pub fn Heist.tick(
  edit self,
  edit thief: Bird,
  is_asked: Bool,
  now: Int,
  flock_at: Vec2,
  wood: Wood,
  edit insects: Insects,
  edit rng: Rng,
) -> Deed? {
  proved require thief.slot == @thief and is_liar(thief.species) and thief.is_alive()

  claim @thief == old @thief and @voice == old @voice
  claim is_unmoved(old thief, thief) and identical(thief.mind, old thief.mind)
  claim if old thief.activity == :sheltering {
    identical(thief, old thief) and result is not some(:lie(_))
  }

  claim if result is some(:lie(voice)) { voice == @voice and @loot == 0 }
  claim if result is some(:lie(_)) { is_asked or (old self).is_creeping() }
  claim if is_asked and (old self).can_lie(old thief) { result is some(:lie(_)) }

  // A lie gives its thief four seconds, whoever asks, and nothing gives it more.
  claim if result is some(:lie(voice)) {
    @stage == :snatching(voice, is_asked) and @wait == four_seconds
  }

  claim if old @stage is :snatching(_, _) {
    result is some(:getaway(_)) or (result is not some(:lie(_)) and @wait == old @wait - 1 > 0)
  }

  // A getaway is put down to the viewer just when its lie was asked for.
  claim if old @stage is :snatching(voice, was_asked) {
    getaway = Getaway { thief: thief.species, voice, loot: old @loot, was_asked, tick: now }
    @stage == old @stage or result == :getaway(getaway)
  }

  claim if result is some(:getaway(getaway)) { getaway.loot == old @loot }

  // A theft is reported, and counted as loot, just when an insect goes from the air to this beak.
  claim if result is some(:theft(insect)) {
    (any seen in old insects.in_sight { identical(seen, insect) })
      and is_within(thief.body.at, insect.at(), beak_reach)
      and (old insects.ledger).falling.has(insect.number)
      and not insects.ledger.falling.has(insect.number)
      and insects.ledger.snatched_by(thief.number)
        == old insects.ledger.snatched_by(thief.number) + 1
      and @loot == old @loot + 1
  } else {
    identical(insects, old insects) and (@loot == old @loot or result is some(:lie(_)))
  }

  claim every other: BirdNumber {
    other == thief.number
      or insects.ledger.snatched_by(other) == old insects.ledger.snatched_by(other)
  }

  claim insects.ledger.follows(old insects.ledger) and insects.ledger.now == old insects.ledger.now
  claim insects.ledger.dropped == old insects.ledger.dropped

  if is_asked and @can_lie(thief) { return @cry_eagle(edit thief, is_asked) }

  @wait -= 1
  is_scared_off = thief.activity == :sheltering
  match @stage {
    :biding => if @wait <= 0 and not is_scared_off { @creep_in(edit thief, flock_at, wood) }
    :creeping if is_scared_off => (@stage, @wait) = (:biding, 10 * ticks_per_second)
    :creeping if thief.body.has_arrived() => return @cry_eagle(edit thief, is_asked)
    :creeping => {}
    :snatching(lied_as, was_asked) if @wait <= 0 or is_scared_off =>
      return @get_away(edit thief, lied_as, was_asked, now, edit rng)
    :snatching(_, _) => return @chase(edit thief, edit insects)
  }

  none
}

fn Heist.creep_in(edit self, edit thief: Bird, flock_at: Vec2, wood: Wood) {
  proved require thief.activity != :sheltering and is_liar(thief.species)

  @stage = :creeping
  thief.take_up(:lurking)
  thief.body.head_for(wood.in_the_open(flock_at + thief.spot * 0.2), :flying)
}

fn Heist.cry_eagle(edit self, edit thief: Bird, is_asked: Bool) -> Deed {
  proved require thief.activity != :sheltering and is_liar(thief.species)

  (@stage, @wait, @loot) = (:snatching(@voice, is_asked), snatching_ticks, 0)
  thief.take_up(:thieving)
  :lie(@voice)
}

fn Heist.chase(edit self, edit thief: Bird, edit insects: Insects) -> Deed? {
  insect = try insects.nearest_falling(thief.body.at, hunting_range)
  thief.body.head_for(insect.at(), :darting)
  if not is_within(thief.body.at, insect.at(), beak_reach) { return none }
  if not insects.snatch(insect.number, thief.number) { return none }

  @loot += 1
  :theft(insect)
}

fn Heist.get_away(
  edit self,
  edit thief: Bird,
  lied_as: Species,
  was_asked: Bool,
  now: Int,
  edit rng: Rng,
) -> Deed {
  (@stage, @wait) = (:biding, @usual_wait / 2 + rng.below(@usual_wait))
  if thief.activity == :thieving { thief.take_up(:foraging) }
  :getaway(Getaway { thief: thief.species, voice: lied_as, loot: @loot, was_asked, tick: now })
}

// Real drongos do this: when one alarm stops working, they copy another species'.
pub fn Heist.rethink_voice(edit self, edit rng: Rng) {
  if @loot >= poor_loot { return }
  others = Species.all.filter(species => species.is_sentinel and species != @voice)
  @voice = rng.choice(others) else panic("there are three kinds of sentinel")
}

pub fn Heist.use_voice(edit self, voice: Species) { @voice = voice }
