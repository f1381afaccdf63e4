import ./wood { Bush, Trunk }

const one_trunk = Wood {
  trunks: [Trunk { at: vec2(5, 400), radius: 2 }],
  bushes: [Bush { at: vec2(-50, 400), radius: 6 }],
}

fn feeder_at(place: Vec2) -> Bird {
  var rng = random.new(1)
  Bird { ..Bird(Slot(100), [Flock { at: place, heading: 0 }], edit rng), body: Body(place) }
}

test "a theft that's behind a trunk, or too far off to see, changes no trust" {
  (place, trust) = each((vec2(-10, 400), 466), (vec2(10, 400), 700), (vec2(-20, 400), 700))
  var bird = feeder_at(vec2(0, 400))
  bird.suffer_theft(:drongo, place, one_trunk)
  expect bird.mind.trust_in(:drongo) == trust
}

test "a trunk hides the eagle" {
  var eagle = Eagle()
  eagle.steer(vec2(-20, 400))
  for _ in 0..20 { eagle.tick(one_trunk) }

  trunk = one_trunk.trunks[0].at
  beyond = (trunk - eagle.at).normalize_or_zero() * 4
  expect eagle.distance_if_seen(trunk - beyond, 60, one_trunk) is not none
  expect eagle.distance_if_seen(trunk + beyond, 60, one_trunk) is none
}

// Spreads a call from (0, 400) until its ring has passed the bird.
fn hear_out(edit bird: Bird, voice: Species, motive: Motive, caller: Slot = Slot(0)) {
  var call = Call { caller, voice, motive, from: vec2(0, 400), age: 1 }
  while not call.has_faded() {
    bird.listen([call])
    call.age += 1
  }
}

fn dins(bird: Bird) -> List<Int> {
  Species.all.map(voice => Int(bird.mind.opinion_of(voice).din))
}

test "a call is fainter the farther off it is, whether or not it's true" {
  // A drongo's ring passes these places at 1.5, 21.5, 41.4 and 55.2 of the 56 that it carries.
  (distance, din) = each((1, 98), (20, 77), (40, 55), (55, 40), (57, 0))
  var bird = feeder_at(vec2(F32(distance), 400))
  hear_out(edit bird, :drongo, each(Motive.sighting, Motive.hearsay, Motive.lie))
  expect dins(bird) == [din, 0, 0, 0, 0]
}

test "a bird doesn't heed its own call" {
  var bird = feeder_at(vec2(0, 400))
  hear_out(edit bird, :babbler, :hearsay, caller: bird.slot)
  expect dins(bird) == [0, 0, 0, 0, 0]
}

test "a bird listens whatever it's doing, unless it's thieving" {
  var rng = random.new(1)
  drongo = Bird(Slot(1), [Flock { at: vec2(0, 400), heading: 0 }], edit rng)
  var bird = Bird { ..drongo, body: Body(vec2(0, 400)), activity: Activity.all[each(0..4)] }
  hear_out(edit bird, :tit, :sighting)
  expect dins(bird) == [0, 0, if bird.activity == :thieving { 0 } else { 98 }, 0, 0]
}

const far_bush = Wood { trunks: [], bushes: [Bush { at: vec2(-150, 400), radius: 6 }] }

// A warbler with a doubt of 30%, which trusts drongos 5% and every other voice 70%.
fn warbler() -> Bird {
  var mind = Mind(300)
  while mind.trust_in(:drongo) > 54 {
    mind.hear(:drongo, 1)
    for _ in 0..90 { _ = mind.think(false) }
  }

  var rng = random.new(1)
  Bird { ..Bird(Slot(102), [Flock { at: vec2(0, 400), heading: 0 }], edit rng), mind }
}

// What happens to a bird in one tick, or in several quiet ones.
type Event = hears(Species) | sees_eagle | hears_and_sees(Species) | waits(ticks: Int)

fn live_through(edit bird: Bird, event: Event) {
  var eagle = Eagle(), calls = List<Call>(), insects = Insects(), rng = random.new(1)
  if event is :hears(voice) | :hears_and_sees(voice) {
    calls.push(Call { caller: Slot(0), voice, motive: :sighting, from: bird.body.at, age: 1 })
  }

  if event is :sees_eagle | :hears_and_sees(_) {
    eagle.steer(bird.body.at)
    while not eagle.is_present() or not is_within(eagle.at, bird.body.at, 15) {
      eagle.tick(far_bush)
    }
  }

  ticks = if event is :waits(count) { count } else { 1 }
  for _ in 0..ticks {
    _ = bird.tick(calls, eagle, far_bush, vec2(0, 400), edit insects, edit rng)
  }
}

fn reason_after(events: [Event]) -> Reason? {
  var bird = warbler(), insects = Insects(), rng = random.new(1)
  for event in events { live_through(edit bird, event) }
  bird.fall_prey(0, edit insects, edit rng)
  bird.fate?.reason
}

test "a bird is too slow if calls sent it diving before it saw the eagle" {
  expect reason_after([:hears(:tit), :waits(5), :sees_eagle]) == :too_slow
  expect reason_after([:hears(:tit)]) == :too_slow
  expect reason_after([:hears(:drongo), :waits(5), :hears(:tit), :sees_eagle]) == :too_slow
}

test "it has ignored an alarm if it stayed out with one unjudged" {
  expect reason_after([:hears(:drongo), :waits(29), :sees_eagle, :waits(5)]) == :ignored_alarm
  expect reason_after([:hears(:drongo), :waits(88), :sees_eagle]) == :ignored_alarm
  expect reason_after([:hears(:drongo), :hears_and_sees(:drongo)]) == :ignored_alarm
  expect reason_after([:hears(:drongo), :hears_and_sees(:tit)]) == :ignored_alarm
  expect reason_after([:hears(:drongo)]) == :ignored_alarm
}

test "it's unwarned if its last alarm was judged, or came no sooner than the eagle" {
  expect reason_after([]) == :unwarned
  expect reason_after([:hears(:drongo), :waits(149), :sees_eagle]) == :unwarned
  expect reason_after([:hears(:drongo), :waits(89), :sees_eagle]) == :unwarned
  expect reason_after([:hears_and_sees(each(Species.drongo, Species.tit))]) == :unwarned
  expect reason_after([:sees_eagle, :hears(:tit), :waits(5)]) == :unwarned
}

test "a dive that it has come back from has no part in its reason" {
  expect reason_after([:hears(:tit), :waits(300), :sees_eagle]) == :unwarned
  expect reason_after([:sees_eagle, :waits(300), :hears(:tit), :sees_eagle]) == :too_slow
}
