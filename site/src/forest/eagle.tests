import random

test "it circles where it's held, and is gone a second after it's let go" {
  var rng = random.new(1), eagle = Eagle()
  wood = Wood(edit rng)
  expect not eagle.is_present()
  eagle.steer(vec2(20, 380))
  for _ in 0..300 {
    eagle.tick(wood)
    expect is_within(eagle.at, vec2(20, 380), 32)
  }

  expect eagle.is_present()
  eagle.leave()
  for _ in 0..30 { eagle.tick(wood) }
  expect eagle.nearness == 0
}

test "it passes every stop of a tour, hits no trunk, and leaves" (seed: u32) {
  var rng = random.new(seed), eagle = Eagle()
  wood = Wood(edit rng)
  var stops = List.filled_by(3, _ => ground.random_place(edit rng, 0)) + [wood.trunks[0].at]
  eagle.tour(stops)
  for _ in 0..1200 {
    eagle.tick(wood)
    stops.retain(stop => not is_within(stop, eagle.at, 18))
    expect not wood.trunks.any(trunk => is_within(trunk.at, eagle.at, trunk.radius + 3))
  }

  expect stops.is_empty() and not eagle.is_present()
}

test "it comes down for a stop that's just where it last left" {
  var rng = random.new(1302072420), eagle = Eagle()
  wood = Wood(edit rng)
  eagle.tour([vec2(17, 537.7)])
  for _ in 0..8 { eagle.tick(wood) }
  expect eagle.is_present()
}
