expect [0, 4, 5, 704, 995, 1000].map(percent) == [0, 0, 1, 70, 100, 100]

expect tell_of(Getaway { thief: :drongo, loot: 0 })
  == "A drongo cried eagle, and got nothing for it."

expect tell_of(Getaway { thief: :shrike, loot: 1 }) == "A shrike cried eagle, and stole 1 insect."
expect tell_of(Getaway { thief: :drongo, loot: 9 }) == "A drongo cried eagle, and stole 9 insects."
