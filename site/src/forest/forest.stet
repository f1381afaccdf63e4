// The whole living forest. It has no pictures in it, so it runs the same in a test as on the page.
import random { Rng }
import ./bird { Bird }
import ./call { Call }
import ./eagle { Eagle }
import ./flock { Flock, flock_size }
import ./ground { is_within }
import ./insects { Insects }
import ./wood { Wood }

pub type Forest {
  pub readonly wood: Wood,
  pub readonly flocks: List<Flock>,
  pub readonly birds: List<Bird>,
  pub eagle: Eagle = Eagle(),
  pub readonly calls: List<Call> = [],
  pub readonly insects: Insects = Insects(),
  pub readonly now: Int = 0,
  rng: Rng,
}

pub fn Forest.new(seed: Int, flock_count: Size = 14) -> Forest {
  var rng = random.new(seed)
  wood = Wood(edit rng)
  flocks = flock.gather(flock_count, edit rng)
  birds = List.filled_by(flock_count * flock_size, number => Bird(number, flocks, edit rng))

  Forest { wood, flocks, birds, rng }
}

pub fn Forest.tick(edit self) {
  @now += 1
  flock.drift(edit @flocks, edit @rng)
  @eagle.tick(@wood)
  @insects.tick()
  for edit call in @calls { call.age += 1 }
  @calls.retain(call => not call.has_faded())
  @move_birds()
}

fn Forest.move_birds(edit self) {
  calls_by_flock = List.filled_by(@flocks.size, number => @calls_near_flock(number))
  for edit bird in @birds {
    bird.listen(calls_by_flock[bird.flock])
    eagle_distance = @eagle.distance_if_seen(bird.body.at, bird.sight(), @wood)
    dives = bird.mind.think(eagle_distance is not none)
    if dives { bird.dive(@wood, edit @insects, edit @rng) }
    if bird.voice.tick(eagle_distance, dives, edit @rng) is some(motive) {
      @calls.push(bird.cry(motive))
    }

    bird.act(@flocks[bird.flock].at, @wood, edit @rng)
  }
}

// The calls that could reach any of a flock's birds, which saves trying every call on every bird.
fn Forest.calls_near_flock(self, number: Int) -> List<Call> {
  middle = @flocks[number].at
  var widest: F32 = 0
  for bird in @birds[number * flock_size..(number + 1) * flock_size] {
    widest = max(widest, (bird.body.at - middle).length_squared())
  }

  @calls.filter(call => is_within(call.from, middle, call.radius() + widest.sqrt() + 1))
}
