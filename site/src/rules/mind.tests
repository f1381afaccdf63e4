fn wait_quietly(edit mind: Mind, ticks: Int) {
  for _ in 0..ticks { _ = mind.think(false) }
}

test "a call has to outweigh the doubt, and a tie isn't enough" {
  // Half a voice, trusted by 700, weighs 350.
  (doubt, dives) = each((349, true), (350, false))
  var mind = Mind(doubt)
  mind.hear(:tit, 50)
  expect mind.think(false) == dives
}

test "two species together convince a bird that neither would alone" {
  var mind = Mind(400)
  mind.hear(:tit, 50)
  expect not mind.think(false)
  mind.hear(:babbler, 20)
  expect mind.think(false)
}

test "a bird dives once, and comes out three seconds after the eagle has gone" {
  var mind = Mind(1000)
  expect mind.think(true)
  expect not mind.think(true)
  wait_quietly(edit mind, 89)
  expect mind.is_afraid()
  wait_quietly(edit mind, 1)
  expect not mind.is_afraid()
}

test "a liar is believed six times, and then only the others are" {
  var mind = Mind(300), dives = 0
  for _ in 0..20 {
    mind.hear(:drongo, full_voice)
    if mind.think(false) { dives += 1 }
    wait_quietly(edit mind, 200)
  }

  // Its trust goes 700, 600, 514, 440, 377, 323 and 276.
  expect dives == 6
  mind.hear(:tit, full_voice)
  expect mind.think(false)
}

test "an alarm that comes just after the eagle has passed is true, and a much later one is false" {
  (delay, trust) = each((30, 775), (120, 600))
  var mind = Mind(300)
  _ = mind.think(true)
  wait_quietly(edit mind, delay)
  mind.hear(:shrike, 60)
  wait_quietly(edit mind, 200)
  expect Species.all.map(species => mind.trust_in(species)) == [700, trust, 700, 700, 700]
}
