import shading { vec2 }
import ../picture/plumage { plumages }
import ../picture/stage { to_stage }

// Where the middle of a bird is drawn, or its head if that's all that shows.
fn middle_of(figure: Figure) -> Vec2 {
  size = plumages[figure.species].size * (0.92 + figure.seed * 0.16)
  ahead: F32 = if figure.pose == :peeking { 0.37 } else { 0 }
  up: F32 = if figure.pose == :peeking { 0.73 } else { 0.48 }
  to_stage(figure.at + vec2(ahead * size * figure.facing, 0), figure.height + up * size)
}

test "a tap picks the bird that's drawn there, whatever it's doing" (seed: u32, ticks: u8) {
  set_time_limit(2m)
  var forest = Forest(seed, flock_count: 1)
  for _ in 0..ticks { forest.tick() }
  figures = forest.birds.map(bird => Figure.of(bird, 0.5, none))
  targets = targets_in(forest, 0.5, Slot(100))
  for k, figure in figures {
    is_drawn = figure.pose != :peeking or figure.peeks_out(figures[100])
    expect (nearest(targets, middle_of(figure)) == Slot(k)) == is_drawn
  }
}

test "a taken bird can't be picked, and a tap on its place picks a living one" {
  var forest = Forest(1, flock_count: 1)
  forest.raid(vec2(0, 400))
  while forest.living() == 200 { forest.tick() }
  taken = forest.birds.first_where(bird => not bird.is_alive()) else panic("one is taken")
  targets = targets_in(forest, 0, none)
  expect targets.all(target => target.slot != taken.slot)
  expect forest.birds[nearest(targets, middle_of(Figure.of(taken, 0, none)))].is_alive()
}
