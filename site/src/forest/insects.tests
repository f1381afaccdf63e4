import shading { vec2 }

test "an insect is in reach just while it's drawn above the ground" {
  var insects = Insects(), rng = random.new(1)
  insects.drop_at(vec2(0, 0), Slot(3), edit rng)
  for _ in 0..fall_ticks + 10 {
    insects.tick()
    is_in_reach = insects.nearest_falling(vec2(0, 0), 6) is not none
    expect is_in_reach == (insects.in_sight[0].height() > 0)
  }

  expect not insects.snatch(0, BirdNumber(9))
  expect insects.in_sight.size == 1 and insects.ledger.on_ground == 1
  for _ in 0..lingering_ticks { insects.tick() }
  expect insects.in_sight.is_empty()
}

test "a snatched insect is gone from sight, and the next nearest is left" {
  var insects = Insects(), rng = random.new(1)
  for x in [30, 10, 20] { insects.drop_at(vec2(F32(x), 0), Slot(3), edit rng) }
  expect insects.nearest_falling(vec2(0, 0), 50)?.number == 1
  expect insects.snatch(1, BirdNumber(9))
  expect not insects.snatch(1, BirdNumber(8))
  expect insects.in_sight.map(insect => insect.number) == [0, 2]
  expect insects.nearest_falling(vec2(0, 0), 50)?.number == 2
  expect insects.nearest_falling(vec2(0, 0), 15) is none
}
