test "of two birds that reach one insect, only the first gets it" {
  var ledger = Ledger()
  (insect, first, second) = (ledger.drop_insect(), BirdNumber(7), BirdNumber(8))
  expect ledger.snatch(insect, first)
  expect not ledger.snatch(insect, second)
  for _ in 0..fall_ticks { ledger.tick() }
  expect (ledger.snatched_by(first), ledger.snatched_by(second), ledger.on_ground) == (1, 0, 0)
}

test "an insect lands after three seconds, and is then out of reach" {
  var ledger = Ledger()
  insect = ledger.drop_insect()
  for _ in 0..89 { ledger.tick() }
  expect ledger.on_ground == 0
  ledger.tick()
  expect not ledger.snatch(insect, BirdNumber(7))
  expect (ledger.in_beaks(), ledger.on_ground) == (0, 1)
}

type Few = Int where 0 <= it < 6
type Event = drop | snatch(insect: Few, bird: Few) | wait(ticks: u8)
type Fate = in_air(age: Int) | in_beak(bird: Int) | landed

test "the counts match a list of each insect's fate" (events: List<Event>) {
  var ledger = Ledger(), fates = List<Fate>()
  for event in events {
    match event {
      :drop => {
        expect ledger.drop_insect() == fates.size
        fates.push(:in_air(0))
      }
      :snatch(insect, bird) => {
        is_in_air = fates.get(insect) is some(:in_air(_))
        expect ledger.snatch(insect, BirdNumber(bird)) == is_in_air
        if is_in_air { fates[insect] = :in_beak(bird) }
      }
      :wait(ticks) => {
        for _ in 0..ticks { ledger.tick() }
        fates = fates.map(fate => fate_after(fate, ticks))
      }
    }
  }

  expect ledger.on_ground == fates.count(fate => fate == :landed)
  for bird in 0..6 {
    expect ledger.snatched_by(BirdNumber(bird)) == fates.count(fate => fate == :in_beak(bird))
  }
}

fn fate_after(fate: Fate, ticks: Int) -> Fate {
  :in_air(age) = fate else return fate
  if age + ticks < 90 { :in_air(age + ticks) } else { :landed }
}
