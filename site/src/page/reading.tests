import random
import ../driving { first_followed, run_twin }
import ../forest/call { Call }
import ../forest/forest { Forest, Slot }
import ../forest/insects { Insects }

fn tick_alone(edit bird: Bird, calls: [Call], forest: Forest) {
  var insects = Insects(), rng = random.new(1)
  _ = bird.tick(calls, forest.eagle, forest.wood, forest.flocks[0].at, edit insects, edit rng)
}

fn lie_beside(bird: Bird) -> Call {
  Call { caller: Slot(0), voice: :drongo, motive: :lie, from: bird.body.at, age: 1 }
}

test "what a bird is doing follows what it has heard and seen" {
  var forest = Forest(1, flock_count: 1)
  var bird = copy forest.birds[100]
  expect doing_of(bird) == :feeding
  tick_alone(edit bird, [lie_beside(bird)], forest)
  expect doing_of(bird) == :hiding_on_their_word

  for _ in 0..15 {
    for _ in 0..300 { tick_alone(edit bird, [], forest) }
    tick_alone(edit bird, [lie_beside(bird)], forest)
  }

  expect doing_of(bird) == :ignoring_alarm
  forest.eagle.steer(bird.body.at)
  for _ in 0..20 { forest.eagle.tick(forest.wood) }
  tick_alone(edit bird, [], forest)
  expect doing_of(bird) == :hiding_from_eagle
}

test "a bird that saw the eagle, and heard nothing, is never said to have taken another's word" {
  var forest = Forest(1, flock_count: 1)
  quiet_forest = copy forest
  var bird = copy forest.birds[100]
  forest.eagle.steer(bird.body.at)
  for _ in 0..20 { forest.eagle.tick(forest.wood) }
  tick_alone(edit bird, [], forest)

  var doings = List<Doing>()
  while bird.activity == :sheltering {
    if not doings.has(doing_of(bird)) { doings.push(doing_of(bird)) }
    tick_alone(edit bird, [], quiet_forest)
  }

  expect doings == [:hiding_from_eagle, :coming_out]
}

test "the bar gives each voice its part, and ends just where the figure says" {
  var forest = Forest(1)
  run_twin(edit forest, 37s)
  expect bar_of(forest.birds[first_followed]).sum() == 40
  for bird in forest.birds {
    weights = if doing_of(bird) == :hiding_on_their_word {
      bird.mind.heaviest
    } else {
      bird.mind.weights()
    }

    expect bar_of(bird).sum() == (weights.sum() + 5) / 10
    for k, width in bar_of(bird) { expect (width * 10 - weights[k]).abs() < 10 }
  }

  expect forest.birds.any(bird => bar_of(bird).count(width => width > 0) > 1)
}
