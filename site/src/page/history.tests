import ../driving { first_followed }

fn sample_of(shrike: F64, has_eagle: Bool = false) -> Sample {
  Sample { trust: [1.0, shrike, 1.0, 1.0, 1.0], has_eagle }
}

test "time runs to the right, and more trust is higher" {
  var history = History(sample_of(1.0))
  history.add(sample_of(0.0))
  history.add(sample_of(0.5, has_eagle: true))
  expect history.line_of(:shrike) == "0.0,0.0 5.0,70.0 10.0,35.0"
  expect history.eagle_marks() == [5.0]
  expect (history.start_time(), history.end_time()) == ("0:00", "1:00")
}

test "after six minutes the oldest samples go, and the line ends at the right edge" {
  var history = History(sample_of(0.0, has_eagle: true))
  for _ in 0..361 { history.add(sample_of(0.5)) }
  line = history.line_of(:shrike)
  expect line.starts_with("0.0,35.0 ") and line.ends_with(" 300.0,35.0")
  expect history.eagle_marks().is_empty()
  expect (history.start_time(), history.end_time()) == ("0:01", "6:01")
}

// Each step holds the eagle, or leaves it, for a few ticks.
type Steps = List<(Bool, u8)> where it.size <= 8

test "a second is shaded just if the eagle was there at any tick of it" (steps: Steps) {
  var forest = Forest(1, flock_count: 1), has_come = false
  expect not Sample.of(forest).has_eagle
  for (is_held, ticks) in steps {
    if is_held { forest.eagle.steer(forest.flocks[0].at) } else { forest.eagle.leave() }
    for _ in 0..ticks % 40 {
      forest.tick()
      has_come = has_come or forest.eagle.is_present()
      if forest.now % 30 == 0 {
        expect Sample.of(forest).has_eagle == replace(edit has_come, false)
      }
    }
  }
}

test "each catch has one dot, in its own second" {
  var forest = Forest(1)
  var history = History(Sample.of(forest))

  // This raid takes birds at ticks 5, 20, 59 and 92.
  forest.raid(forest.birds[first_followed].body.at)
  for _ in 0..8 {
    for _ in 0..30 { forest.tick() }
    history.add(Sample.of(forest))
  }

  expect history.catch_marks() == [(2.5, 65.0), (2.5, 60.0), (7.5, 65.0), (17.5, 65.0)]
}
