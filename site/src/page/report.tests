expect [0, 4, 5, 704, 995, 1000].map(percent) == [0, 0, 1, 70, 100, 100]

fn story(thief: Species, voice: Species, loot: Int) -> Text {
  tell_of(Getaway { thief, voice, loot })
}

expect story(:drongo, :drongo, 0) == "A drongo cried eagle, and got nothing for it."
expect story(:shrike, :shrike, 1) == "A shrike cried eagle, and stole 1 insect."
expect story(:drongo, :drongo, 9) == "A drongo cried eagle, and stole 9 insects."
expect story(:drongo, :tit, 9) == "A drongo cried eagle in a tit's voice, and stole 9 insects."

test "left alone for ten minutes, the page's forest runs as it always has" {
  set_time_limit(4m)
  var forest = Forest(1)
  for _ in 0..18000 { forest.tick() }
  report = Report.of(forest, forest.birds[0])
  expect report.birds == BirdCounts { alive: 2800, taken: Toll {}, newcomers: 0 }
  expect report.insects == InsectCounts { dropped: 5076, stolen: 2808, on_ground: 2268, falling: 0 }
  expect (report.standings[0].trust, report.standings[2].trust) == (1, 70)
  expect report.standings.map(row => row.rumors) == [0, 0, 0, 247, 0]
}
