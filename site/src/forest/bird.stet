// One bird, and what it does with itself.
import math { tau }
import random { Rng }
import shading { Vec2, direction, vec2 }
import ../rules/bird_number { BirdNumber }
import ../rules/mind { Mind }
import ../rules/opinion { loudest, patience_ticks }
import ../rules/species { Species }
import ./body { Body }
import ./call { Call, Motive }
import ./eagle { Eagle }
import ./fate { Fate, Reason }
import ./flock { Flock, flock_size, species_of_member, spot_of_member }
import ./forest { Slot }
import ./ground { between, is_within }
import ./insects { Insects }
import ./voice { Voice }
import ./witness {
  Surroundings, can_see, clamor, drops_insect, earned_trust, has_true_motive, hides_for_a_reason,
  is_liar, is_same_bird, is_taken, is_unmoved, remembers_truly, sees_eagle, weight_of_calls,
}
import ./wood { Wood }

const longest_hop: F32 = 8

// A bird that's lurking or thieving is steered by its Heist.
pub type Activity = foraging | sheltering | lurking | thieving

// `spot` is its usual place, measured from the middle of its flock. `pause` is how many more ticks
// it will stay where it is. `dive_reason` is what will be said if it's taken before it next comes
// out of cover. Once it has a `fate`, the rest stays as it was when the bird was taken.
pub type Bird {
  pub readonly slot: Slot,
  pub readonly number: BirdNumber,
  pub readonly species: Species,
  pub readonly flock: Int,
  pub readonly mind: Mind,
  voice: Voice,
  pub body: Body,
  pub readonly spot: Vec2,
  pub readonly activity: Activity = :foraging,
  pause: Int = 0,
  pub readonly has_insect: Bool = false,
  dive_reason: Reason = :unwarned,
  pub readonly fate: Fate? = none,
}
  claim @voice.species == @species and @species == species_of_member(Int(@slot) % flock_size)
  claim @fate is none or not @has_insect
  // A frightened bird is in cover or making for it, and takes no insect there.
  claim if @mind.is_afraid() { @activity == :sheltering }
  claim if @activity == :sheltering { not @has_insect }
  // A thieving bird hears no alarms, and an honest one is never left deaf like that.
  claim if @activity is :lurking | :thieving { is_liar(@species) }

// One of the first birds. They fill the forest's slots a flock at a time.
pub fn Bird.new(slot: Slot, flocks: [Flock], edit rng: Rng) -> Bird {
  (flock, member) = (Int(slot) / flock_size, Int(slot) % flock_size)
  species = species_of_member(member)
  spot = spot_of_member(member).rotate(direction(F32(flock))) + small_step(edit rng) / 2
  var body = Body(ground.keep_inside(flocks[flock].at + spot))
  body.head_for(ground.keep_inside(body.at + small_step(edit rng)), :hopping)
  mind = Mind(rng.between(110, 380))
  voice = Voice(species)
  number = BirdNumber(Int(slot) + 1)
  Bird { slot, number, species, flock, mind, voice, body, spot, pause: rng.below(40) }
}

// It flies to its spot from the bush that's nearest to its flock.
pub fn Bird.newcomer(
  slot: Slot,
  number: BirdNumber,
  flocks: [Flock],
  wood: Wood,
  edit rng: Rng,
) -> Bird {
  claim (result.slot, result.number, result.flock) == (slot, number, Int(slot) / flock_size)
  claim result.is_alive() and result.activity == :foraging and not result.has_insect
  claim result.mind == Mind(result.mind.doubt)

  var bird = Bird { ..Bird(slot, flocks, edit rng), number }
  flock_at = flocks[bird.flock].at
  bird.body = Body(wood.nearest_bush(flock_at).at)
  bird.go_to_spot(flock_at, wood, edit rng)
  bird
}

fn small_step(edit rng: Rng) -> Vec2 { vec2(between(edit rng, -2, 2), between(edit rng, -2, 2)) }

pub fn Bird.is_alive(self) -> Bool { @fate is none }

pub fn Bird.is_hidden(self) -> Bool { @activity == :sheltering and @body.has_arrived() }

// How far off it would notice the eagle. A bird with its head down sees very little, and a
// frightened one searches the whole sky, which is how it finds out whether an alarm was true.
pub fn Bird.sight(self) -> F32 {
  if @mind.is_afraid() { 115 } else if @species.is_sentinel { 60 } else { 15 }
}

// Lets a tick pass, and returns the bird's alarm if it raises one.
pub fn Bird.tick(
  edit self,
  calls: [Call],
  eagle: Eagle,
  wood: Wood,
  flock_at: Vec2,
  edit insects: Insects,
  edit rng: Rng,
) -> Call? {
  proved require @is_alive()

  spec around = Surroundings { calls, eagle, wood }
  claim is_same_bird(old self, self) and @is_alive()
  claim hides_for_a_reason(old self, self, around)
  claim every voice: Species {
    @mind.trust_in(voice) == earned_trust(old self, voice, around)
  }

  claim remembers_truly(old self, self, around)

  // A bird that dives lets go of its insect, and nothing else drops one.
  claim if drops_insect(old self, around) {
    insects.ledger.dropped == old insects.ledger.dropped + 1
      and insects.in_sight.last()?.owner == @slot
  } else {
    identical(insects, old insects)
  }

  claim identical(insects.ledger.snatched, old insects.ledger.snatched)
  claim insects.ledger.follows(old insects.ledger) and insects.ledger.now == old insects.ledger.now

  // Its own alarms are honest. Only a Heist tells lies.
  claim if result is some(call) {
    identical(call, (old self).cry(if sees_eagle(old self, around) { :sighting } else { :hearsay }))
      and has_true_motive(call, old self, around)
  }

  eagle_distance = eagle.distance_if_seen(@body.at, @sight(), wood)

  // This comes before it listens, since a call that arrives along with the eagle is no warning.
  reason = if eagle_distance is none { Reason.too_slow } else { @reason_if_taken() }
  was_out = @activity != :sheltering
  @listen(calls)
  prove (eagle_distance is not none) == sees_eagle(old self, around)
  prove @mind.alarm() == weight_of_calls(old self, around)
  dives = @dive_if_alarmed(eagle_distance is not none, wood, edit insects, edit rng)
  if dives and was_out { @dive_reason = reason }
  alarm = @voice.tick(eagle_distance, dives, edit rng).map(motive => @cry(motive))
  @act(flock_at, wood, edit rng)
  alarm
}

fn Bird.listen(edit self, calls: [Call]) {
  claim has_listened(old self, self, calls)

  // A thief knows that the uproar is its own doing.
  if @activity == :thieving { return }

  for k, call in calls {
    invariant has_listened(old self, self, calls[..k])

    if call.reaches(@body) and call.caller != @slot {
      @mind.hear(call.voice, call.loudness())
      @voice.hear(call.voice)
    }
  }
}

spec fn has_listened(was: Bird, bird: Bird, calls: [Call]) -> Bool {
  identical(bird, Bird { ..was, mind: bird.mind, voice: bird.voice })
    and bird.mind.feels_as(was.mind)
    and every voice: Species {
      (earlier, later) = (was.mind.opinion_of(voice), bird.mind.opinion_of(voice))
      heard = clamor(was, voice, calls)
      later.trust == earlier.trust
        and later.din == min(earlier.din + heard, loudest)
        and later.patience == if heard > 0 { patience_ticks } else { earlier.patience }
    }
}

// A bird only holds a theft against the thief's species if it sees it happen.
pub fn Bird.suffer_theft(edit self, thief: Species, at: Vec2, wood: Wood) {
  claim is_unmoved(old self, self)
  claim @is_alive() or identical(self, old self)
  claim every species: Species {
    trust = old @mind.trust_in(species)
    is_blamed = species == thief and @is_alive() and can_see(old self, at, wood)
    @mind.trust_in(species) == if is_blamed { trust * 2 / 3 } else { trust }
  }

  if @is_alive() and is_within(@body.at, at, @sight()) and wood.has_clear_view(@body.at, at) {
    @mind.see_theft(thief)
  }
}

pub fn Bird.reason_if_taken(self) -> Reason {
  if @activity == :sheltering { return @dive_reason }
  if @mind.awaits_eagle() { :ignored_alarm } else { :unwarned }
}

pub fn Bird.fall_prey(edit self, now: Int, edit insects: Insects, edit rng: Rng) {
  proved require @is_alive()

  claim is_taken(old self, self, now)
  claim if old @has_insect {
    insects.ledger.dropped == old insects.ledger.dropped + 1
      and insects.in_sight.last()?.owner == @slot
  } else {
    identical(insects, old insects)
  }

  if @has_insect { insects.drop_at(@body.at, @slot, edit rng) }
  (@fate, @has_insect) = (Fate { tick: now, reason: @reason_if_taken() }, false)
}

pub fn Bird.cry(self, motive: Motive) -> Call {
  Call { caller: @slot, voice: @species, motive, from: @body.at }
}

// Returns true if the bird dives.
fn Bird.dive_if_alarmed(
  edit self,
  is_eagle_seen: Bool,
  wood: Wood,
  edit insects: Insects,
  edit rng: Rng,
) -> Bool {
  if not @mind.think(is_eagle_seen) { return false }
  if @has_insect { insects.drop_at(@body.at, @slot, edit rng) }

  bush = wood.nearest_bush(@body.at)
  perch =
    direction(between(edit rng, 0, tau)) * (between(edit rng, 0, 1).sqrt() * bush.radius * 0.85)
  @body.head_for(bush.at + perch, :darting)
  (@activity, @pause, @has_insect) = (:sheltering, rng.between(1, 60), false)
  true
}

// Begins or ends a part of a heist. Only the bird itself decides when to enter or leave cover.
pub fn Bird.take_up(edit self, activity: Activity) {
  proved require @activity != :sheltering and activity != :sheltering and is_liar(@species)

  (@activity, @pause) = (activity, 0)
}

// Gets on with whatever it's doing, for a tick.
fn Bird.act(edit self, flock_at: Vec2, wood: Wood, edit rng: Rng) {
  proved require @is_alive()

  claim is_same_bird(old self, self) and identical(@mind, old @mind) and @is_alive()
  claim if @activity == :sheltering { old @activity == :sheltering }

  match @activity {
    :lurking | :thieving => {}
    :sheltering => @wait_in_cover(flock_at, wood, edit rng)
    :foraging if @species.is_sentinel => @keep_watch(flock_at, wood, edit rng)
    :foraging => @feed(flock_at, wood, edit rng)
  }

  if not @body.is_still() { @body.tick() }
}

fn Bird.wait_in_cover(edit self, flock_at: Vec2, wood: Wood, edit rng: Rng) {
  if @mind.is_afraid() or not @finish_pause() { return }

  (@activity, @pause) = (:foraging, rng.between(10, 50))
  @go_to_spot(flock_at, wood, edit rng)
}

// A feeding bird hops, pecks, and sometimes finds an insect, which takes a while to swallow.
fn Bird.feed(edit self, flock_at: Vec2, wood: Wood, edit rng: Rng) {
  proved require @activity == :foraging and @is_alive()

  if not @finish_pause() { return }

  @pause = rng.between(25, 75)
  @has_insect = not @has_insect and rng.chance(0.3)
  if not @has_insect { @go_to_spot(flock_at, wood, edit rng) }
}

// A sentinel flits from post to post around its flock.
fn Bird.keep_watch(edit self, flock_at: Vec2, wood: Wood, edit rng: Rng) {
  if not @finish_pause() { return }

  @pause = rng.between(60, 180)
  @spot = @spot.rotate(direction(between(edit rng, -0.9, 0.9)))
  @go_to_spot(flock_at, wood, edit rng)
}

// Counts off a tick of the pause, if the bird is standing, and says whether it's over.
fn Bird.finish_pause(edit self) -> Bool {
  if not @body.has_arrived() { return false }
  @pause -= 1
  @pause <= 0
}

fn Bird.go_to_spot(edit self, flock_at: Vec2, wood: Wood, edit rng: Rng) {
  goal = ground.keep_inside(wood.in_the_open(flock_at + @spot + small_step(edit rng)))
  @body.head_for(goal, if is_within(goal, @body.at, longest_hop) { :hopping } else { :flying })
}
