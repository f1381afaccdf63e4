import ./eagle { Eagle }
import ./wood { Bush, Trunk }

const one_trunk = Wood {
  trunks: [Trunk { at: vec2(5, 400), radius: 2 }],
  bushes: [Bush { at: vec2(-50, 400), radius: 6 }],
}

fn feeder_at(place: Vec2) -> Bird {
  var rng = random.new(1)
  Bird { ..Bird(100, [Flock { at: place, heading: 0 }], edit rng), body: Body(place) }
}

test "a theft that's behind a trunk, or too far off to see, changes no trust" {
  (place, trust) = each((vec2(-10, 400), 466), (vec2(10, 400), 700), (vec2(-20, 400), 700))
  var bird = feeder_at(vec2(0, 400))
  bird.suffer_theft(:drongo, place, one_trunk)
  expect bird.mind.trust_in(:drongo) == trust
}

test "a trunk hides the eagle" {
  var eagle = Eagle()
  eagle.steer(vec2(-20, 400))
  for _ in 0..20 { eagle.tick(one_trunk) }

  trunk = one_trunk.trunks[0].at
  beyond = (trunk - eagle.at).normalize_or_zero() * 4
  expect eagle.distance_if_seen(trunk - beyond, 60, one_trunk) is not none
  expect eagle.distance_if_seen(trunk + beyond, 60, one_trunk) is none
}
