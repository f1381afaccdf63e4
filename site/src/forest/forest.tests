import ../rules/species { Species }
import ./ground { is_within }

fn run_for(edit forest: Forest, seconds: Int) {
  for _ in 0..seconds * 30 { forest.tick() }
}

test "there are thousands of birds, and few of them are sentinels" {
  birds = Forest(1).birds
  counts = Species.all.map(species => birds.count(bird => bird.species == species))
  expect counts == [42, 42, 168, 1260, 1288]
}

test "birds keep up with their flock as it drifts, and find insects" {
  var forest = Forest(1, flock_count: 1)
  start = forest.flocks[0].at
  run_for(edit forest, 120)
  expect not is_within(forest.flocks[0].at, start, 10)
  expect forest.birds.all(bird => is_within(bird.body.at, forest.flocks[0].at, 55))
  expect 20 < forest.birds.count(bird => bird.has_insect) < 70
}

test "birds hide in bushes from the eagle, and come out when it has gone" {
  var forest = Forest(1, flock_count: 1)
  forest.eagle.steer(forest.flocks[0].at)
  run_for(edit forest, 8)
  hidden = forest.birds.filter(bird => bird.is_hidden())
  expect hidden.size > 150
  for bird in hidden {
    expect forest.wood.bushes.any(bush => is_within(bird.body.at, bush.at, bush.radius))
  }

  forest.eagle.leave()
  run_for(edit forest, 8)
  expect forest.birds.count(bird => bird.is_hidden()) == 0
}

fn mean_trust(birds: [Bird], species: Species) -> Int {
  birds.sum(bird => bird.mind.trust_in(species)) / birds.size
}

test "real attacks build trust in every sentinel" {
  var forest = Forest(1, flock_count: 1)
  forest.eagle.steer(forest.flocks[0].at)
  run_for(edit forest, 12)
  expect mean_trust(forest.birds, each(Species.drongo, Species.shrike, Species.tit)) > 850
}
