import ./wood { Bush, Trunk }

const one_trunk = Wood {
  trunks: [Trunk { at: vec2(5, 400), radius: 2 }],
  bushes: [Bush { at: vec2(-50, 400), radius: 6 }],
}

fn feeder_at(place: Vec2) -> Bird {
  var rng = random.new(1)
  Bird { ..Bird(100, [Flock { at: place, heading: 0 }], edit rng), body: Body(place) }
}

test "a theft that's behind a trunk, or too far off to see, changes no trust" {
  (place, trust) = each((vec2(-10, 400), 466), (vec2(10, 400), 700), (vec2(-20, 400), 700))
  var bird = feeder_at(vec2(0, 400))
  bird.suffer_theft(:drongo, place, one_trunk)
  expect bird.mind.trust_in(:drongo) == trust
}

test "a trunk hides the eagle" {
  var eagle = Eagle()
  eagle.steer(vec2(-20, 400))
  for _ in 0..20 { eagle.tick(one_trunk) }

  trunk = one_trunk.trunks[0].at
  beyond = (trunk - eagle.at).normalize_or_zero() * 4
  expect eagle.distance_if_seen(trunk - beyond, 60, one_trunk) is not none
  expect eagle.distance_if_seen(trunk + beyond, 60, one_trunk) is none
}

// Spreads a call from (0, 400) until its ring has passed the bird.
fn hear_out(edit bird: Bird, voice: Species, motive: Motive, caller: Int = 0) {
  var call = Call { caller, voice, motive, from: vec2(0, 400), age: 1 }
  while not call.has_faded() {
    bird.listen([call])
    call.age += 1
  }
}

fn dins(bird: Bird) -> List<Int> {
  Species.all.map(voice => Int(bird.mind.opinion_of(voice).din))
}

test "a call is fainter the farther off it is, whether or not it's true" {
  // A drongo's ring passes these places at 1.5, 21.5, 41.4 and 55.2 of the 56 that it carries.
  (distance, din) = each((1, 98), (20, 77), (40, 55), (55, 40), (57, 0))
  var bird = feeder_at(vec2(F32(distance), 400))
  hear_out(edit bird, :drongo, each(Motive.sighting, Motive.hearsay, Motive.lie))
  expect dins(bird) == [din, 0, 0, 0, 0]
}

test "a bird doesn't heed its own call" {
  var bird = feeder_at(vec2(0, 400))
  hear_out(edit bird, :babbler, :hearsay, caller: 100)
  expect dins(bird) == [0, 0, 0, 0, 0]
}

test "a bird listens whatever it's doing, unless it's thieving" {
  var rng = random.new(1)
  drongo = Bird(1, [Flock { at: vec2(0, 400), heading: 0 }], edit rng)
  var bird = Bird { ..drongo, body: Body(vec2(0, 400)), activity: Activity.all[each(0..4)] }
  hear_out(edit bird, :tit, :sighting)
  expect dins(bird) == [0, 0, if bird.activity == :thieving { 0 } else { 98 }, 0, 0]
}
