// The whole living forest. It has no pictures in it, so it runs the same in a test as on the page.
import random { Rng }
import ./bird { Bird }
import ./eagle { Eagle }
import ./flock { Flock, flock_size }
import ./wood { Wood }

pub type Forest {
  pub readonly wood: Wood,
  pub readonly flocks: List<Flock>,
  pub readonly birds: List<Bird>,
  pub eagle: Eagle = Eagle(),
  pub readonly now: Int = 0,
  rng: Rng,
}

pub fn Forest.new(seed: Int, flock_count: Size = 14) -> Forest {
  var rng = random.new(seed)
  wood = Wood(edit rng)
  flocks = flock.gather(flock_count, edit rng)
  birds = List.filled_by(flock_count * flock_size, k => {
    home = k / flock_size
    Bird(k % flock_size, home, flocks[home].at, edit rng)
  })

  Forest { wood, flocks, birds, rng }
}

pub fn Forest.tick(edit self) {
  @now += 1
  flock.drift(edit @flocks, edit @rng)
  @eagle.tick(@wood)
  @move_birds()
}

fn Forest.move_birds(edit self) {
  for edit bird in @birds {
    sees_eagle = @eagle.is_seen_from(bird.body.at, bird.sight(), @wood)
    if bird.mind.think(sees_eagle) { bird.dive(@wood, edit @rng) }
    bird.act(@flocks[bird.flock].at, @wood, edit @rng)
  }
}
