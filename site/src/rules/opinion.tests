fn hear_false_alarm(edit opinion: Opinion) {
  opinion.hear(full_voice)
  for _ in 0..patience_ticks { opinion.review(false) }
}

test "an alarm that the eagle bears out earns a quarter of the missing trust, once" {
  var opinion = Opinion()
  opinion.hear(40)
  for _ in 0..10 { opinion.review(true) }
  expect opinion.trust == 775
}

test "an alarm costs a seventh of the trust when three seconds bring no eagle" {
  var opinion = Opinion()
  opinion.hear(40)
  for _ in 0..89 { opinion.review(false) }
  expect opinion.trust == 700
  opinion.review(false)
  expect opinion.trust == 600
}

test "a theft costs a third of the trust" {
  var opinion = Opinion()
  opinion.resent_theft()
  expect opinion.trust == 466
}

test "a species that stays silent is never judged" (sightings: List<Bool>) {
  var opinion = Opinion()
  for sees_eagle in sightings { opinion.review(sees_eagle) }
  expect opinion.trust == first_trust
}

test "enough lies wear trust down to nothing, and one true alarm starts to mend it" {
  var opinion = Opinion()
  for _ in 0..40 { hear_false_alarm(edit opinion) }
  opinion.hear(full_voice)
  expect opinion.trust == 0 and opinion.weight() == 0
  opinion.review(true)
  expect opinion.trust == 250
}

test "calls add up to a chorus of twice one voice" {
  var opinion = Opinion()
  opinion.hear(50)
  expect opinion.weight() == 350
  for _ in 0..5 { opinion.hear(50) }
  expect opinion.weight() == 1400
}
