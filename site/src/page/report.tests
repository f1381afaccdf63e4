import ../driving { first_followed, run_twin }
import ../forest/forest { Slot, quiet_forest }

expect [0, 4, 5, 704, 995, 1000].map(percent) == [0, 0, 1, 70, 100, 100]

fn story(thief: Species, voice: Species, loot: Int) -> Text {
  tell_of(Getaway { thief, voice, loot, was_asked: false, tick: 0 })
}

expect story(:drongo, :drongo, 0) == "A drongo cried eagle, and got nothing for it."
expect story(:shrike, :shrike, 1) == "A shrike cried eagle, and stole 1 insect."
expect story(:drongo, :drongo, 9) == "A drongo cried eagle, and stole 9 insects."
expect story(:drongo, :tit, 9) == "A drongo cried eagle in a tit's voice, and stole 9 insects."

test "left alone for ten minutes, the page's forest runs as it always has" {
  set_time_limit(4m)
  var forest = Forest(1)
  for _ in 0..18000 { forest.tick() }
  report = Report.of(forest, forest.birds[0])
  expect report.birds == BirdCounts { alive: 2800, taken: Toll {}, newcomers: 0 }
  expect report.insects == InsectCounts { dropped: 5076, stolen: 2808, on_ground: 2268, falling: 0 }
  expect (report.standings[0].trust, report.standings[2].trust) == (1, 70)
  expect report.standings.map(row => row.rumors) == [0, 0, 0, 247, 0]
  expect report.standings.map(row => row.lies) == [296, 120, 0, 0, 0]
}

test "after five minutes of mimics, even the honest tits have lost some trust" {
  set_time_limit(4m)
  var forest = Forest(1)
  forest.let_drongos_mimic(true)
  for _ in 0..9000 { forest.tick() }
  report = Report.of(forest, forest.birds[0])
  expect report.standings.map(row => row.trust) == [8, 25, 67, 12, 70]
  expect report.standings.map(row => row.lies) == [147, 58, 0, 0, 0]
  expect report.standings.map(row => row.rumors) == [0, 0, 0, 244, 0]
  expect report.insects == InsectCounts { dropped: 4959, stolen: 2649, on_ground: 2306, falling: 4 }
}

test tell_of_toll {
  Toll {}                                => "No bird was caught."
  Toll { unwarned: 1 }                   => "It took 1 bird, which hadn't ignored an alarm."
  Toll { ignored_alarm: 1 }              => "It took 1 bird, which had ignored an alarm."
  Toll { too_slow: 2, unwarned: 1 }      => "It took 3 birds, and none had ignored an alarm."
  Toll { too_slow: 3, ignored_alarm: 2 } => "It took 5 birds, and 2 had ignored an alarm."
}

test "the news gives each visit's own toll while it lasts, and for ten seconds after" {
  var forest = Forest(1)
  for _ in 0..2 {
    start = forest.now
    forest.raid(forest.birds[first_followed].body.at)
    while not forest.eagle.is_present() { forest.tick() }
    var toll = Toll {}
    while forest.eagle.is_present() {
      toll = Toll {}
      for fate in forest.birds.filter_map(bird => bird.fate) {
        if fate.tick > start { toll.add(fate.reason) }
      }

      expect news_of(forest).ends_with(" birds. Taken so far: {toll.total()}.")
      forest.tick()
    }

    expect toll.total() > 0
    getaway = copy forest.chronicle.last_getaway
    for _ in 0..300 {
      is_spreading = forest.calls.any(call => call.motive == :sighting)
      alarms = if is_spreading { ", but true alarms are still spreading" } else { "" }
      expect news_of(forest) == "The eagle has gone{alarms}. {tell_of_toll(toll)}"
      forest.tick()
    }

    expect forest.chronicle.last_getaway != getaway and news_of(forest).contains(" cried eagle")
  }
}

test "a bird is in cover only once it's hiding under a bush, and is counted out of the living" {
  var forest = Forest(1)
  forest.raid(forest.birds[first_followed].body.at)
  for _ in 0..24 { forest.tick() }
  hiding = forest.birds.filter(bird => bird.is_alive() and bird.activity == :sheltering)
  covered = hiding.count(
    bird => forest.wood.bushes.any(bush => (bush.at - bird.body.at).length() <= bush.radius)
  )
  expect 0 < covered < hiding.size
  expect news_of(forest)
    == "This time it's real. In cover: {covered} of 2,798 birds. Taken so far: 2."
}

test "a lie that was asked for is counted against its caller, and the news tells of it" {
  (voice, disguise) = each((Species.drongo, ""), (:tit, " in a tit's voice"))
  var forest = quiet_forest(drongos_voice: voice)
  forest.cry_eagle(copy forest.birds[1])
  forest.tick()
  expect forest.calls.map(call => (call.caller, call.voice, call.motive))
    == [(Slot(1), voice, :lie)]
  expect Report.of(forest, forest.birds[1]).standings.map(row => row.lies) == [1, 0, 0, 0, 0]

  for _ in 0..120 {
    expect news_of(forest) == empty_sky
    forest.tick()
  }

  loot = forest.insects.ledger.snatched_by(forest.birds[1].number)
  expect news_of(forest)
    == "At your word, a drongo cried eagle{disguise}, and stole {loot} insects."
}

// Presses C after each of these ticks, and returns the news after every tick, from the first.
fn news_with_cries(presses: [Int], ticks: Int) -> List<Text> {
  var forest = Forest(1), news = List<Text>()
  while forest.now <= ticks {
    news.push(news_of(forest))
    if presses.has(forest.now) { forest.cry_eagle(copy forest.birds[first_followed]) }
    forest.tick()
  }

  news
}

fn my_shrike_stole(loot: Int) -> Text {
  "At your word, a shrike cried eagle, and stole {loot} insects."
}

test "the news tells of my lie for five seconds, whatever others end" {
  set_time_limit(2m)
  early = news_with_cries([60], 348)
  expect early[181..331].all(news => news == my_shrike_stole(18))
  expect early[331..].all(news => news.starts_with("A "))
  expect early[348] == "A drongo cried eagle, and stole 19 insects."
  expect news_with_cries([720], 990)[841..].all(news => news == my_shrike_stole(2))
}

test "a later lie of mine replaces it on ending" {
  set_time_limit(2m)
  twice = news_with_cries([60, 90], 360)
  expect twice[181..211].all(news => news == my_shrike_stole(15))
  expect twice[211..].all(news => news == my_shrike_stole(16))
}

test "README.md's example goes as it says, wherever in the first two seconds C is pressed" {
  set_time_limit(4m)
  var forest = Forest(1)
  for _ in 0..each(0, 20, 60) { forest.tick() }
  forest.cry_eagle(copy forest.birds[first_followed])
  run_twin(edit forest, 4100ms)
  expect news_of(forest).starts_with("At your word, a shrike cried eagle, and stole")

  run_twin(edit forest, 10m)
  standings = Report.of(forest, forest.birds[first_followed]).standings
  expect standings[0].trust < 5 and standings[2].trust == 70

  forest.raid(forest.birds[first_followed].body.at)
  run_twin(edit forest, 1s)
  expect news_of(forest).starts_with("This time it's real.")
  run_twin(edit forest, 10s)
  expect news_of(forest).starts_with("The eagle has gone. It took")
}
