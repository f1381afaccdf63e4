import shading { vec2 }
import ../driving { first_followed }
import ./body { Body }
import ./call { Motive }
import ./chronicle { Getaway }
import ./fate { Toll }
import ./ground { is_within }
import ./wood { Bush, Trunk }

fn run_for(edit forest: Forest, seconds: Int) {
  for _ in 0..seconds * 30 { forest.tick() }
}

test "there are thousands of birds, and few of them are sentinels" {
  birds = Forest(1).birds
  counts = Species.all.map(species => birds.count(bird => bird.species == species))
  expect counts == [42, 42, 168, 1260, 1288]
}

test "undisturbed birds keep up with their flock as it drifts, and find insects" {
  var forest = Forest(1, flock_count: 1)
  forest.heists.clear()
  start = forest.flocks[0].at
  run_for(edit forest, 120)
  expect not is_within(forest.flocks[0].at, start, 10)
  expect forest.birds.all(bird => is_within(bird.body.at, forest.flocks[0].at, 55))
  expect 20 < forest.birds.count(bird => bird.has_insect) < 70
}

test "birds hide in bushes from the eagle, and come out when it has gone" {
  var forest = Forest(1, flock_count: 1)
  forest.heists.clear()
  forest.eagle.steer(forest.flocks[0].at)
  run_for(edit forest, 8)
  hidden = forest.birds.filter(bird => bird.is_hidden())
  expect hidden.size > 150
  for bird in hidden {
    expect forest.wood.bushes.any(bush => is_within(bird.body.at, bush.at, bush.radius))
  }

  forest.eagle.leave()
  run_for(edit forest, 8)
  expect forest.birds.count(bird => bird.is_hidden()) == 0
}

test "real attacks build trust in every sentinel" {
  var forest = Forest(1, flock_count: 1)
  forest.eagle.steer(forest.flocks[0].at)
  run_for(edit forest, 12)
  expect forest.trust_in(each(Species.drongo, Species.shrike, Species.tit)) > 850
}

fn thefts_during(edit forest: Forest, seconds: Int) -> Int {
  earlier = forest.insects.ledger.in_beaks()
  run_for(edit forest, seconds)
  forest.insects.ledger.in_beaks() - earlier
}

test "left alone, the liars wear out their trust, and a real attack makes lying pay again" {
  var forest = Forest(each(1, 2, 3), flock_count: 1)
  expect thefts_during(edit forest, 90) > 20

  run_for(edit forest, 900)
  expect forest.trust_in(:drongo) < 30 and forest.trust_in(:shrike) < 130
  expect forest.trust_in(:tit) == 700 and forest.trust_in(:warbler) == 700
  expect thefts_during(edit forest, 90) == 0

  forest.eagle.steer(forest.flocks[0].at)
  run_for(edit forest, 10)
  forest.eagle.leave()
  expect thefts_during(edit forest, 90) > 20
}

test "only drongos and shrikes lie and steal, and only babblers repeat them" {
  var forest = Forest(1, flock_count: 2)
  run_for(edit forest, 210)
  for species in Species.all {
    conduct = forest.chronicle.conduct_of(species)
    kin = forest.birds.filter(bird => bird.species == species)
    expect conduct.thefts == kin.sum(bird => forest.insects.ledger.snatched_by(bird.number))
    expect (conduct.lies > 0) == (species is :drongo | :shrike)
    expect (conduct.thefts > 0) == (species is :drongo | :shrike)
    expect (conduct.hearsay > 0) == (species == :babbler)
    expect conduct.sightings == 0
  }
}

test "the first theft turns its victim against the thief, and nobody else" {
  var forest = Forest(1, flock_count: 1)
  while forest.insects.ledger.in_beaks() == 0 { forest.tick() }
  trusts = forest.birds.flat_map(bird => Species.all.map(species => bird.mind.trust_in(species)))
  expect trusts.filter(trust => trust != 700) == [466]
}

test "mimics spend the honest tits' good name, until they're stopped" {
  var forest = Forest(1, flock_count: 1)
  forest.let_drongos_mimic(true)
  run_for(edit forest, 700)
  expect forest.trust_in(:tit) < 500 and forest.chronicle.conduct_of(:tit).lies == 0

  forest.let_drongos_mimic(false)
  run_for(edit forest, 5)
  trust = forest.trust_in(:tit)
  run_for(edit forest, 200)
  expect forest.trust_in(:tit) == trust
}

test "a mimic's theft is blamed on the thief, and its false alarm on the voice" {
  var forest = Forest(1, flock_count: 1)
  forest.let_drongos_mimic(true)
  forest.heists.truncate(1)
  forest.heists[0].use_voice(:tit)
  while forest.insects.ledger.in_beaks() == 0 { forest.tick() }
  [victim] = forest.birds.filter(bird => bird.mind.trust_in(:drongo) != 700)
    else panic("one bird resents drongos")
  expect Species.all.map(voice => victim.mind.trust_in(voice)) == [466, 700, 700, 700, 700]
  expect Species.all.map(species => forest.chronicle.conduct_of(species).thefts) == [1, 0, 0, 0, 0]

  run_for(edit forest, 5)
  mind = forest.birds[victim.slot].mind
  expect (mind.trust_in(:drongo), mind.trust_in(:tit)) == (466, 600)
}

test "of two birds as near to the eagle, the one behind a trunk goes on feeding" {
  var forest = Forest(1, flock_count: 1)
  forest.eagle.steer(vec2(0, 400))
  while not forest.eagle.is_present() { forest.eagle.tick(forest.wood) }
  at = forest.eagle.at
  forest.wood.trunks = [Trunk { at: at + vec2(8, 0), radius: 2 }]
  forest.birds[100].body = Body(at + vec2(12, 0))
  forest.birds[101].body = Body(at - vec2(12, 0))
  forest.tick()
  expect forest.birds[100..102].map(bird => bird.activity) == [:foraging, :sheltering]
}

test "birds would do just the same if every call had been made for another reason" {
  var forest = Forest(2, flock_count: 1)
  var twin = copy forest
  motive = each(Motive.sighting, Motive.hearsay, Motive.lie)
  for tick in 0..450 {
    if tick == 240 {
      forest.raid(vec2(0, 400))
      twin.raid(vec2(0, 400))
    }

    for edit call in twin.calls { call.motive = motive }
    forest.tick()
    twin.tick()
    expect twin.birds == forest.birds
  }

  drongos = forest.chronicle.conduct_of(:drongo)
  expect drongos.lies > 0 and drongos.sightings > 0
  expect forest.chronicle.conduct_of(:babbler).hearsay > 0
}

test "a getaway is reported in the voice of its lie, even if mimicry has been stopped since" {
  var forest = Forest(1, flock_count: 1)
  forest.let_drongos_mimic(true)
  forest.heists.truncate(1)
  forest.heists[0].use_voice(:tit)
  while forest.calls.is_empty() { forest.tick() }
  lied_at = forest.now
  forest.let_drongos_mimic(false)
  run_for(edit forest, 5)
  loot = forest.insects.ledger.snatched_by(forest.birds[0].number)
  expect loot > 0
  expect forest.chronicle.last_getaway
    == Getaway { thief: :drongo, voice: :tit, loot, was_asked: false, tick: lied_at + 120 }
}

// One flock with no liars, in a wood whose only bush is far from it.
fn bare_forest() -> Forest {
  var forest = Forest(1, flock_count: 1)
  forest.heists.clear()
  forest.wood = Wood { trunks: [], bushes: [Bush { at: vec2(-300, 400), radius: 8 }] }
  forest
}

// Brings the eagle down far from the flock, and returns where its shadow will be in the next tick.
fn lower_eagle(edit forest: Forest) -> Vec2 {
  forest.eagle.steer(vec2(if forest.flocks[0].at.x > 0 { -150 } else { 150 }, 500))
  while not forest.eagle.is_present() { forest.eagle.tick(forest.wood) }
  var eagle = copy forest.eagle
  eagle.tick(forest.wood)
  eagle.at
}

// Puts a bird under the eagle for a tick.
fn offer(edit forest: Forest, slot: Slot) {
  forest.birds[slot].body = Body(lower_eagle(edit forest))
  forest.tick()
}

fn taken_in(forest: Forest) -> List<Slot> {
  forest.birds.filter(bird => not bird.is_alive()).map(bird => bird.slot)
}

test "the eagle takes the nearest bird in the open, and no other for half a second" {
  var forest = bare_forest()
  at = lower_eagle(edit forest)
  forest.wood.bushes.push(Bush { at: at - vec2(6, 0), radius: 6 })
  for (slot, x) in [(Slot(100), -1), (Slot(101), 3), (Slot(102), 2)] {
    forest.birds[slot].body = Body(at + vec2(F32(x), 0))
  }

  forest.tick()
  expect taken_in(forest) == [Slot(102)]

  // Letting go of the eagle and calling it back doesn't shorten the wait.
  forest.wood.bushes.truncate(1)
  for tick in 1..=14 {
    if tick == 7 { forest.eagle = Eagle() }
    offer(edit forest, Slot(101))
    expect taken_in(forest) == [Slot(102)]
  }

  offer(edit forest, Slot(101))
  expect taken_in(forest) == [Slot(101), Slot(102)]
}

test "it reaches four units, and no farther" {
  (distance, taken) = each((F32(3.99), 1), (4.01, 0), (4.5, 0))
  var forest = bare_forest()
  forest.birds[100].body = Body(lower_eagle(edit forest) + vec2(distance, 0))
  forest.tick()
  expect taken_in(forest).size == taken
}

test "it takes nothing while it's too high to be seen" {
  var forest = bare_forest()
  _ = lower_eagle(edit forest)
  forest.eagle.leave()
  var eagle = copy forest.eagle
  eagle.tick(forest.wood)
  forest.birds[100].body = Body(eagle.at)
  forest.tick()
  expect 0.3 < forest.eagle.nearness < 0.4 and taken_in(forest).is_empty()
}

test "a trunk shields a bird, and a tie goes to the lower number" {
  var forest = bare_forest()
  at = lower_eagle(edit forest)
  forest.eagle.tick(forest.wood)
  forest.wood.trunks = [Trunk { at: at + vec2(1, 0), radius: 0.5 }]
  forest.birds[100].body = Body(at + vec2(2, 0))
  for slot in [102, 101, 103] { forest.birds[slot].body = Body(at - vec2(3, 0)) }
  expect prey_of(forest.eagle, forest.birds, forest.wood) == Slot(101)
}

test "a taken bird drops its insect, and neither resents its theft nor counts in the mean" {
  var forest = bare_forest()
  run_for(edit forest, 3)
  slot = forest.birds.first_where(bird => bird.has_insect)?.slot else panic("one has an insect")
  offer(edit forest, slot)
  [insect] = copy forest.insects.in_sight else panic("just its insect is dropped")
  expect insect.owner == slot and not forest.birds[slot].has_insect

  forest.carry_out(:theft(insect), Slot(0))
  expect forest.birds[slot].mind.trust_in(:drongo) == 700
  expect forest.living() == 199 and forest.trust_in(:drongo) == 700
}

test "a taken thief's ring spreads on, its loot stays stolen, and the other insects land" {
  var forest = Forest(1, flock_count: 1)
  forest.heists.truncate(1)
  while forest.insects.ledger.in_beaks() < 2 { forest.tick() }
  lie = copy forest.calls[0]
  expect lie.motive == :lie and forest.birds[0].activity == :thieving
  expect forest.insects.ledger.falling.size > 5

  offer(edit forest, Slot(0))
  forest.eagle.leave()
  expect taken_in(forest) == [Slot(0)]
  for age in lie.age + 1..=36 {
    expect forest.calls.has(Call { ..lie, age })
    forest.tick()
  }

  run_for(edit forest, 50)
  ledger = forest.insects.ledger
  expect ledger.in_beaks() == 2 and ledger.falling.is_empty()
  expect ledger.dropped == 2 + ledger.on_ground
}

// The toll of one raid from each flock, each on a fresh copy of the forest.
fn toll_of_raids(start: Forest) -> Toll {
  var toll = Toll {}
  for flock in start.flocks {
    var forest = copy start
    forest.raid(flock.at)
    while not forest.eagle.is_idle() or forest.eagle.is_present() { forest.tick() }
    for fate in forest.birds.filter_map(bird => bird.fate) { toll.add(fate.reason) }
  }

  toll
}

test "the less the forest believes, the more are taken, and the more of them ignored an alarm" {
  set_time_limit(4m)
  fresh = Forest(1)
  var worn = copy fresh, mimicked = copy fresh
  mimicked.let_drongos_mimic(true)
  run_for(edit worn, 600)
  run_for(edit mimicked, 600)
  (first, second, third) = (toll_of_raids(fresh), toll_of_raids(worn), toll_of_raids(mimicked))
  expect 0 < first.total() < second.total() < third.total()
  expect first.ignored_alarm < second.ignored_alarm < third.ignored_alarm
}

test "a new tit joins the flock 1,800 ticks after one is taken, and knows nothing that it knew" {
  var forest = bare_forest()
  for _ in 0..7 {
    forest.birds[6].suffer_theft(:drongo, forest.birds[6].body.at, forest.wood)
  }

  offer(edit forest, Slot(6))
  forest.eagle = Eagle()
  taken = copy forest.birds[6]
  expect taken.species == :tit and taken.mind.trust_in(:drongo) < 50
  for _ in 0..1799 {
    forest.tick()
    expect forest.living() == 199 and forest.newcomers == 0
  }

  forest.tick()
  expect (forest.living(), forest.chronicle.toll.total(), forest.newcomers) == (200, 1, 1)
  expect forest.birds.count(bird => bird.is_alive() and bird.species == :tit) == 12
  newcomer = copy forest.birds[6]
  expect newcomer.number == 201 and newcomer.mind == Mind(newcomer.mind.doubt)
  expect newcomer.mind.trust_in(:drongo) == 700 and newcomer.body.at == vec2(-300, 400)
  expect forest.latest_of(taken) == taken

  run_for(edit forest, 30)
  expect forest.latest_of(newcomer) == forest.birds[6]
  expect is_within(forest.birds[6].body.at, forest.flocks[0].at, 45)
}

test "in a tie a newcomer is spared, since the page gives it the higher number" {
  var forest = bare_forest()
  offer(edit forest, Slot(100))
  forest.eagle = Eagle()
  run_for(edit forest, 60)
  forest.birds[100].body = Body(lower_eagle(edit forest))
  offer(edit forest, Slot(101))
  expect taken_in(forest) == [Slot(101)]
}

test "a new liar lies in its own voice, and steals for its own beak" {
  slot = Slot(each(0, 3))
  var forest = Forest(1, flock_count: 1)
  forest.let_drongos_mimic(true)
  forest.heists.retain(heist => heist.thief == slot)
  if slot == Slot(0) { forest.heists[0].use_voice(:tit) }
  while forest.insects.ledger.in_beaks() == 0 { forest.tick() }
  (taken, newcomer) = (forest.birds[slot].number, BirdNumber(201))
  offer(edit forest, slot)
  forest.eagle = Eagle()
  run_for(edit forest, 60)
  expect forest.newcomers == 1 and forest.insects.ledger.snatched_by(newcomer) == 0

  while forest.calls.is_empty() { forest.tick() }
  lie = copy forest.calls[0]
  expect (lie.caller, lie.motive, lie.voice) == (slot, :lie, forest.birds[slot].species)
  run_for(edit forest, 5)
  expect forest.insects.ledger.snatched_by(taken) == 1
  expect forest.insects.ledger.snatched_by(newcomer) > 0
}

// The page's forest, in which no bird lies unasked.
pub fn quiet_forest(drongos_voice: Species = :drongo) -> Forest {
  var forest = Forest(1)
  forest.let_drongos_mimic(drongos_voice != :drongo)
  for edit planned in forest.heists {
    heist.put_off(edit planned)
    if planned.voice == :drongo { planned.use_voice(drongos_voice) }
  }

  forest
}

// Cries eagle beside a bird, and returns the lies of the next tick.
fn ask_beside(edit forest: Forest, bird: Bird) -> List<Call> {
  forest.cry_eagle(bird)
  forest.tick()
  forest.calls.filter(call => call.age == 0 and call.motive == :lie)
}

fn callers_beside(edit forest: Forest, slot: Slot) -> List<Slot> {
  ask_beside(edit forest, copy forest.birds[slot]).map(call => call.caller)
}

// Stands a bird in the middle of its flock, and others at these distances from it.
fn arrange(edit forest: Forest, slot: Slot, others: [(Slot, Int)]) {
  middle = forest.flocks[forest.birds[slot].flock].at
  at = vec2(middle.x.round(), middle.y.round())
  forest.birds[slot].body = Body(at)
  for (other, x) in others { forest.birds[other].body = Body(at + vec2(F32(x), 0)) }
}

// This is long enough for a lie to be judged, and for a hiding bird to come out.
fn expect_same_future(take forest: Forest, take twin: Forest) {
  for _ in 0..300 {
    expect forest.birds == twin.birds and forest.calls == twin.calls
    forest.tick()
    twin.tick()
  }
}

test "a drongo that's asked lies from where it stands, steals for four seconds, and then waits" {
  var forest = quiet_forest()
  run_for(edit forest, 3)
  drongo = copy forest.birds[1]
  expect drongo.activity == :foraging and drongo.body.has_arrived()
  expect ask_beside(edit forest, drongo)
    == [Call { caller: drongo.slot, voice: :drongo, motive: :lie, from: drongo.body.at }]

  for _ in 0..120 {
    expect forest.birds[1].activity == :thieving and forest.chronicle.last_getaway is none
    forest.tick()
  }

  loot = forest.insects.ledger.snatched_by(drongo.number)
  expect loot > 0 and forest.birds[1].activity == :foraging
  expect forest.chronicle.last_getaway
    == Getaway { thief: :drongo, voice: :drongo, loot, was_asked: true, tick: forest.now }

  // A drongo leaves from 40 to 120 seconds between lies.
  got_away_at = forest.now
  while forest.birds[1].activity == :foraging { forest.tick() }
  expect forest.birds[1].activity == :lurking and 1200 <= forest.now - got_away_at < 3600
  expect forest.chronicle.conduct_of(:drongo).lies == 1
}

test "the viewer is answered in the tick of a request and as its lie ends, and in no other" {
  var forest = Forest(1), answered = List<Int>()
  while forest.now < 400 {
    if forest.now == 60 { forest.cry_eagle(copy forest.birds[first_followed]) }
    forest.tick()
    if forest.chronicle.answers_viewer(forest.now) { answered.push(forest.now) }
  }

  expect answered == [61, 181] and forest.chronicle.last_getaway?.was_asked == false
}

test "a shrike at 5 units calls before a drongo at 9, and loses a seventh of the warbler's trust" {
  var forest = quiet_forest()
  k = forest.birds.find_where(bird => bird.species == :warbler and bird.mind.doubt == 300)
    else panic("one has a doubt of 30%")
  (warbler, drongo, shrike) = (Slot(k), Slot(k / 200 * 200), Slot(k / 200 * 200 + 3))
  arrange(edit forest, warbler, [(shrike, 5), (drongo, -9)])
  expect callers_beside(edit forest, warbler) == [shrike]

  // The ring spreads by 1.53 units in a tick.
  for _ in 0..4 {
    expect forest.birds[warbler].activity == :foraging and not forest.birds[warbler].has_insect
    forest.tick()
  }

  expect forest.birds[warbler].activity == :sheltering
  run_for(edit forest, 3)
  mind = forest.birds[warbler].mind
  expect (mind.trust_in(:shrike), mind.trust_in(:drongo)) == (600, 700)
  expect forest.chronicle.conduct_of(:drongo).lies == 0
}

test "of two sentinels as near, the one with the lower number calls, and a newcomer's is higher" {
  (is_new, caller) = each((false, 1), (true, 3))
  var forest = quiet_forest()
  if is_new {
    forest.birds[1].fall_prey(0, edit forest.insects, edit forest.rng)
    forest.welcome(Slot(1))
  }

  arrange(edit forest, Slot(102), [(Slot(3), 5), (Slot(1), -5)])
  expect callers_beside(edit forest, Slot(102)) == [Slot(caller)]
  expect [1, 3].map(k => (forest.birds[k].body.at - forest.birds[102].body.at).length()) == [5, 5]
}

test "a tit is passed over, even if it's the bird itself, and so is a liar of another flock" {
  var forest = quiet_forest()
  arrange(edit forest, Slot(6), [(Slot(7), 1), (Slot(200), 2), (Slot(4), 12)])
  expect callers_beside(edit forest, Slot(6)) == [Slot(4)]
}

test "a second request passes over the thief, whose four seconds end when they would have" {
  var forest = quiet_forest()
  expect callers_beside(edit forest, Slot(1)) == [Slot(1)]
  for _ in 0..29 { forest.tick() }
  callers = callers_beside(edit forest, Slot(1))
  expect callers.size <= 1 and not callers.has(Slot(1))

  for _ in 0..90 {
    expect forest.birds[1].activity == :thieving
    forest.tick()
  }

  expect forest.birds[1].activity == :foraging and forest.chronicle.last_getaway is not none
}

test "each request in turn goes to the next nearest, until none is left" {
  var forest = quiet_forest()
  liars = [(4, 20), (2, -25), (0, 60), (5, -65), (1, 100), (3, -105)].map(((k, x)) => (Slot(k), x))
  arrange(edit forest, Slot(102), liars)
  for (caller, _) in liars { expect callers_beside(edit forest, Slot(102)) == [caller] }
  expect not forest.can_cry_eagle(forest.birds[102]) and forest.can_cry_eagle(forest.birds[302])
  expect callers_beside(edit forest, Slot(102)).is_empty()
}

test "a request lapses if the last that could lie dives in that tick, and leaves no trace" {
  var forest = quiet_forest()
  forest.heists.truncate(1)
  forest.birds[0].body = Body(lower_eagle(edit forest) + vec2(10, 0))
  var twin = copy forest
  expect forest.can_cry_eagle(forest.birds[102])
    and callers_beside(edit forest, Slot(102)).is_empty()
  twin.tick()
  expect forest.birds[0].activity == :sheltering
  (forest.eagle, twin.eagle) = (Eagle(), Eagle())
  expect_same_future(forest, twin)
}

test "a request that's made while none can lie isn't kept, even if one could in the next tick" {
  var forest = quiet_forest()
  forest.heists.truncate(1)
  forest.birds[0].body = Body(lower_eagle(edit forest) + vec2(10, 0))
  forest.tick()
  forest.eagle = Eagle()
  while not forest.can_cry_eagle(forest.birds[102]) {
    expect callers_beside(edit forest, Slot(102)).is_empty()
  }

  expect callers_beside(edit forest, Slot(102)) == [Slot(0)]
}

test "a taken liar is passed over, and a request goes by where it was taken, not by its newcomer" {
  var forest = quiet_forest()
  offer(edit forest, Slot(0))
  forest.eagle = Eagle()
  taken = copy forest.birds[0]
  run_for(edit forest, each(10, 65))
  forest.birds[4].body = Body(taken.body.at + vec2(3, 0))
  expect not taken.is_alive()
    and ask_beside(edit forest, taken).map(call => call.caller) == [Slot(4)]
}

test "one that's slipping in among the feeders tells its lie early, and only once" {
  var forest = Forest(1, flock_count: 1)
  forest.heists.truncate(1)
  forest.tick()
  expect forest.birds[0].activity == :lurking and callers_beside(edit forest, Slot(0)) == [Slot(0)]
  run_for(edit forest, 40)
  expect forest.chronicle.conduct_of(:drongo).lies == 1
}

test "asking for a lie that was coming in that tick anyway changes nothing at all" {
  var forest = Forest(1, flock_count: 1)
  var twin = copy forest
  while forest.calls.is_empty() {
    twin = forest
    forest.tick()
  }

  expect callers_beside(edit twin, Slot(0)) == [Slot(0)]
  expect_same_future(forest, twin)
}
