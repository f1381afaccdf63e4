// Follows every bird with a plain model of what it could hear and see, and of what README.md says
// that it makes of that. The model has its own numbers, and shares only `is_within` and
// `has_clear_view` with the code, which wood.tests checks against whole-number geometry.
import shading { Vec2, vec2 }
import ../page/report { Report }
import ../rules/bird_number { BirdNumber }
import ../rules/species { Species }
import ./bird { Bird }
import ./call { Call }
import ./fate { Fate, Reason }
import ./forest { Forest, Slot }
import ./ground { is_within }
import ./insects { Insect }

const long_ago = -1000

// `heard_at` is the tick of the voice's latest alarm, until that's judged.
data Score { trust: Int = 700, din: Int = 0, heard_at: Int? = none }

// `earlier_loot` is what its teller had stolen before it.
data Lie { voice: Species, is_mine: Bool, earlier_loot: Int }

// A lie that has ended, and what the news should say of it.
data Story { ended_at: Int, is_mine: Bool, words: Text }

// `dove_unseeing` and `ignored_until_it_saw` are about its latest dive from the open. `heaviest`
// has what each voice weighed when the calls were heaviest, for as long as one fright lasts.
data Witness {
  number: BirdNumber,
  scores: [Score; 5] = [Score {}; 5],
  saw_eagle_at: Int = long_ago,
  frightened_at: Int = long_ago,
  lied_at: Int = long_ago,
  lie: Lie? = none,
  dove_unseeing: Bool = false,
  ignored_until_it_saw: Bool = false,
  heaviest: List<Int> = [0, 0, 0, 0, 0],
  fate: Fate? = none,
}

// `has_passed` says, for each bird, whether the ring has already gone by it.
data Ring { call: Call, made_at: Int, has_passed: SideTable<Slot, Bool> }

// `request` is the bird that the viewer has just cried eagle beside. The last five count the rarer
// things that the audit has met.
data Audit {
  forest: Forest,
  witnesses: SideTable<Slot, Witness>,
  rings: List<Ring> = [],
  last_catch: Int = long_ago,
  reasons: List<Reason> = [],
  newcomers: Int = 0,
  eagle_seen_at: Int = long_ago,
  stories: List<Story> = [],
  request: Bird? = none,
  asked_lies: Int = 0,
  stories_held_back: Int = 0,
  mimicked_calls: Int = 0,
  ignored_calls: Int = 0,
  blocked_views: Int = 0,
}

fn Audit.new(take forest: Forest) -> Audit {
  var witnesses = SideTable<Slot, Witness>.filled(forest.birds, Witness { number: 0 })
  for k, bird in forest.birds { witnesses[bird.slot].number = BirdNumber(k + 1) }
  Audit { forest, witnesses }
}

fn Witness.is_afraid(self, now: Int) -> Bool { now - @frightened_at < 90 }

fn Witness.sight(self, species: Species, now: Int) -> F32 {
  if @is_afraid(now) { 115 } else if species is :babbler | :warbler { 15 } else { 60 }
}

fn Witness.has_unjudged_alarm(self) -> Bool { @scores.any(score => score.heard_at is not none) }

fn Witness.reason(self, is_out: Bool) -> Reason {
  if not is_out and @dove_unseeing { return :too_slow }
  has_ignored = if is_out { @has_unjudged_alarm() } else { @ignored_until_it_saw }
  if has_ignored { :ignored_alarm } else { :unwarned }
}

fn Score.judge(edit self, knows_of_eagle: Bool, now: Int) {
  @din = max(@din - 3, 0)
  heard_at = @heard_at else return
  if knows_of_eagle {
    (@trust, @heard_at) = (1000 - (1000 - @trust) * 3 / 4, none)
  } else if now - heard_at == 89 {
    (@trust, @heard_at) = (@trust * 6 / 7, none)
  }
}

fn Ring.radius(self, now: Int) -> F32 { F32(now - @made_at) * (46 * (F32(1) / 30)) }

fn Ring.range(self) -> F32 { F32([56, 56, 50, 48, 26][Int(@call.voice)]) }

fn Audit.run(edit self, ticks: Int) {
  for _ in 0..ticks { @tick() }
}

fn Audit.tick(edit self) {
  earlier = copy @forest
  @forest.tick()
  now = earlier.now + 1
  @rings.retain(ring => ring.radius(now) <= ring.range())

  var in_air = earlier.insects.in_sight
    .map(insect => Insect { ..insect, age: insect.age + 1 })
    .filter(insect => insect.age < 90)
  var dropped = earlier.insects.ledger.dropped
  var droppers = List<Bird>()
  if @prey_among(earlier.birds) is some(prey) {
    reason = @witnesses[prey.slot].reason(prey.activity != :sheltering)
    (@witnesses[prey.slot].fate, @last_catch) = (Fate { tick: now, reason }, now)
    @reasons.push(reason)
    if prey.has_insect { droppers.push(prey) }
  }

  for was in earlier.birds {
    if @witnesses[was.slot].fate is not none { continue }

    @sense(was)
    if was.has_insect and @witnesses[was.slot].is_afraid(now) { droppers.push(was) }
  }

  for was in droppers {
    in_air.push(Insect { number: dropped, owner: was.slot, from: was.body.at, to: was.body.at })
    dropped += 1
  }

  @follow_thefts(edit in_air, earlier)
  ledger = @forest.insects.ledger
  expect ledger.dropped == dropped
  expect ledger.falling.keys().sorted() == in_air.map(insect => insect.number)
  seen_in_air = @forest.insects.in_sight.filter(insect => insect.age < 90)
  expect seen_in_air.map(origin) == in_air.map(origin)

  @check_liars(earlier)
  @note_endings(earlier)
  for call in @forest.calls.filter(call => call.age == 0) {
    @check_call(call, earlier.birds[call.caller])
    has_passed = SideTable<Slot, Bool>.filled(earlier.birds, false)
    @rings.push(Ring { call, made_at: now, has_passed })
  }

  expect @forest.calls == @rings.map(ring => Call { ..ring.call, age: now - ring.made_at })
  for was in earlier.birds {
    if @witnesses[was.slot].fate?.tick == now - 1800 { @welcome(was) } else { @check_bird(was) }
  }

  expect @forest.newcomers == @newcomers
  expect @forest.living() == earlier.birds.size - @reasons.size + @newcomers
  for species in Species.all { @check_chronicle(species, earlier) }
  toll = @forest.chronicle.toll
  expect Reason.all.map(reason => @reasons.count(other => other == reason))
    == [toll.too_slow, toll.ignored_alarm, toll.unwarned]
  @check_news()
}

fn origin(insect: Insect) -> (Int, Slot, Vec2) { (insect.number, insect.owner, insect.from) }

fn Audit.prey_among(self, birds: [Bird]) -> Bird? {
  (eagle, wood) = (@forest.eagle, @forest.wood)
  if eagle.nearness < 0.4 or @forest.now - @last_catch <= 14 { return none }

  var nearest: Bird? = none, least: F32 = 1000
  for bird in birds {
    at = bird.body.at
    if @witnesses[bird.slot].fate is not none or not is_within(at, eagle.at, 4) { continue }
    if wood.bushes.any(bush => is_within(at, bush.at, bush.radius)) { continue }
    if not wood.has_clear_view(at, eagle.at) { continue }

    distance = (at - eagle.at).length_squared()
    if distance < least or (distance == least and bird.number < (nearest?.number else 0)) {
      (nearest, least) = (bird, distance)
    }
  }

  nearest
}

// Has the model listen, look and think, from where the bird was as the tick began.
fn Audit.sense(edit self, was: Bird) {
  (now, eye, eagle_at) = (@forest.now, was.body.at, @forest.eagle.at)
  edit witness = @witnesses[was.slot]
  had_unjudged_alarm = witness.has_unjudged_alarm()
  var has_heard = false
  for edit ring in @rings {
    if ring.has_passed[was.slot] or not is_within(eye, ring.call.from, ring.radius(now)) {
      continue
    }

    ring.has_passed[was.slot] = true
    if ring.call.caller == was.slot or was.activity == :thieving { continue }

    loudness =
      (100 * (1 - 0.6 * ring.radius(now) / ring.range())).to_int() else panic("it's finite")
    edit score = witness.scores[Int(ring.call.voice)]
    (score.din, score.heard_at, has_heard) = (min(score.din + loudness, 200), now, true)
  }

  sight = witness.sight(was.species, now - 1)
  if @forest.eagle.nearness >= 0.4 and is_within(eye, eagle_at, sight) {
    if @forest.wood.has_clear_view(eye, eagle_at) {
      witness.saw_eagle_at = now
    } else {
      @blocked_views += 1
    }
  }

  weight = witness.scores.sum(score => score.din * score.trust / 100)
  if not witness.is_afraid(now - 1) { witness.heaviest.fill(0) }
  if weight > witness.heaviest.sum() {
    witness.heaviest = witness.scores.map(score => score.din * score.trust / 100)
  }

  if witness.saw_eagle_at == now or weight > was.mind.doubt { witness.frightened_at = now }
  if witness.frightened_at == now and was.activity != :sheltering {
    witness.dove_unseeing = witness.saw_eagle_at != now
    witness.ignored_until_it_saw = witness.saw_eagle_at == now and had_unjudged_alarm
  }

  if has_heard and not witness.is_afraid(now) { @ignored_calls += 1 }

  knows_of_eagle = now - witness.saw_eagle_at < 90
  for edit score in witness.scores { score.judge(knows_of_eagle, now) }
}

// A bird that the ledger has given an insect must have had one at its beak.
fn Audit.follow_thefts(edit self, edit in_air: List<Insect>, earlier: Forest) {
  ledger = @forest.insects.ledger
  if ledger.snatched == earlier.insects.ledger.snatched { return }

  var thefts = 0
  for thief in @forest.birds {
    loot = ledger.snatched_by(thief.number) - earlier.insects.ledger.snatched_by(thief.number)
    if loot == 0 { continue }

    thefts += loot
    expect @witnesses[thief.slot].fate is none
    stolen = copy in_air.min_by(insect => (insect.at() - thief.body.at).length_squared())
      else panic("a thief was given an insect when none was in the air")
    expect loot == 1 and thief.activity == :thieving and is_within(thief.body.at, stolen.at(), 2)
    in_air.retain(insect => insect.number != stolen.number)

    victim = @forest.birds[stolen.owner]
    edit witness = @witnesses[stolen.owner]
    if witness.fate is not none { continue }

    is_near = is_within(victim.body.at, stolen.at(), witness.sight(victim.species, @forest.now))
    if is_near and @forest.wood.has_clear_view(victim.body.at, stolen.at()) {
      edit score = witness.scores[Int(thief.species)]
      score.trust = score.trust * 2 / 3
    }
  }

  expect ledger.in_beaks() - earlier.insects.ledger.in_beaks() == thefts
}

// The model forgets the bird that was taken. Its newcomer never hears a ring that has gone by.
fn Audit.welcome(edit self, was: Bird) {
  bird = copy @forest.birds[was.slot]
  @newcomers += 1
  @witnesses[was.slot] = Witness { number: BirdNumber(@forest.birds.size + @newcomers) }
  for edit ring in @rings {
    ring.has_passed[was.slot] = is_within(bird.body.at, ring.call.from, ring.radius(@forest.now))
  }

  flock_at = @forest.flocks[was.flock].at
  bush = @forest.wood.bushes.sorted_by(other => (other.at - flock_at).length_squared())[0]
  expect (bird.species, bird.flock, bird.body.at) == (was.species, was.flock, bush.at)
  expect @forest.insects.ledger.snatched_by(bird.number) == 0
  @check_bird(bird)
}

fn Audit.check_bird(self, was: Bird) {
  (bird, witness) = (@forest.birds[was.slot], @witnesses[was.slot])
  for k, score in witness.scores {
    opinion = bird.mind.opinion_of(Species.all[k])
    expect opinion.trust == score.trust
    expect opinion.din == score.din
  }

  expect bird.fate == witness.fate and bird.number == witness.number
  if witness.fate is not none {
    expect bird.body == was.body and bird.mind == was.mind and not bird.has_insect
    return
  }

  is_afraid = witness.is_afraid(@forest.now)
  expect bird.mind.is_afraid() == is_afraid and bird.mind.doubt == was.mind.doubt
  if is_afraid {
    expect bird.activity == :sheltering and not bird.has_insect
    expect bird.mind.heaviest == witness.heaviest
  }

  if bird.activity == :sheltering {
    expect @forest.wood.bushes.any(bush => is_within(bird.body.goal, bush.at, bush.radius))
    if was.activity != :sheltering { expect is_afraid and not was.mind.is_afraid() }
  }

  if is_afraid and not was.mind.is_afraid() {
    bush = @forest.wood.bushes.sorted_by(other => (other.at - was.body.at).length_squared())[0]
    expect is_within(bird.body.goal, bush.at, bush.radius)
    expect bird.body.gait == :darting or bird.body.at == bird.body.goal
  }

  // A thief is deaf to alarms, so it mustn't stay one for more than four seconds.
  if bird.activity == :thieving { expect @forest.now - witness.lied_at < 120 }
}

// `was` and `bird` are one bird, as a tick begins and as it ends.
fn Audit.can_lie(self, was: Bird, bird: Bird) -> Bool {
  (was.species is :drongo | :shrike)
    and @witnesses[was.slot].fate is none
    and was.activity != :thieving
    and bird.activity != :sheltering
}

fn Audit.cry_eagle(edit self, followed: Bird) {
  is_possible = @forest.birds.any(bird => bird.flock == followed.flock and @can_lie(bird, bird))
  expect @forest.can_cry_eagle(followed) == is_possible
  if is_possible { @request = followed }
  @forest.cry_eagle(followed)
}

// The birds that lie in a tick are those that have finished slipping in, and the one that's asked.
fn Audit.check_liars(edit self, earlier: Forest) {
  able = earlier.birds.filter(was => @can_lie(was, @forest.birds[was.slot]))
  var liars = able
    .filter(was => was.activity == :lurking and @forest.birds[was.slot].body.has_arrived())
    .map(was => was.slot)
  var asked: Slot? = none
  if @request.take() is some(followed) {
    place = if followed.is_alive() {
      @forest.birds[followed.slot].body.at
    } else {
      followed.body.at
    }

    in_turn = able
      .filter(was => was.flock == followed.flock)
      .sorted_by(was => was.number)
      .sorted_by(was => (@forest.birds[was.slot].body.at - place).length_squared())
    asked = in_turn.first()?.slot
    if asked is some(nearest) and not liars.has(nearest) {
      liars.push(nearest)
      @asked_lies += 1
    }
  }

  lies = @forest.calls.filter(call => call.age == 0 and call.motive == :lie)
  expect lies.map(call => call.caller) == liars.sorted()
  for call in lies {
    earlier_loot = @forest.insects.ledger.snatched_by(@forest.birds[call.caller].number)
    @witnesses[call.caller].lie = Lie {
      voice: call.voice,
      is_mine: asked == call.caller,
      earlier_loot,
    }
  }
}

// A lie ends when its teller stops thieving. One whose teller is taken has no ending.
fn Audit.note_endings(edit self, earlier: Forest) {
  for was in earlier.birds {
    if was.activity != :thieving or @witnesses[was.slot].fate is not none { continue }
    if @forest.birds[was.slot].activity == :thieving { continue }

    lie = @witnesses[was.slot].lie.take() else panic("a thief has lied")
    opening = if lie.is_mine { "At your word, a" } else { "A" }
    disguise = if lie.voice == was.species { "" } else { " in a {lie.voice.name}'s voice" }
    outcome = match @forest.insects.ledger.snatched_by(was.number) - lie.earlier_loot {
      0 => "got nothing for it"
      1 => "stole 1 insect"
      loot => "stole {loot} insects"
    }

    words = "{opening} {was.species.name} cried eagle{disguise}, and {outcome}."
    @stories.push(Story { ended_at: @forest.now, is_mine: lie.is_mine, words })
  }
}

// The eagle comes first, then a lie of mine for five seconds, and then the last lie of any.
fn Audit.check_news(edit self) {
  (now, news) = (@forest.now, Report.of(@forest, @forest.birds[0]).news)
  if @forest.eagle.nearness >= 0.4 { @eagle_seen_at = now }
  if now - @eagle_seen_at <= 300 {
    expect news.starts_with(if @eagle_seen_at == now { "This time" } else { "The eagle has gone" })
    return
  }

  mine = @stories.last_where(story => story.is_mine and now - story.ended_at < 150)
  if mine is not none and mine != @stories.last() { @stories_held_back += 1 }
  story = if mine is none { @stories.last() } else { mine }
  expect news == (story?.words else "The sky is empty. Any alarm that you see now is false.")
}

// The viewer is shown why each call was made, and that has to be the truth.
fn Audit.check_call(edit self, call: Call, was: Bird) {
  caller = @forest.birds[call.caller]
  sees_eagle = @witnesses[call.caller].saw_eagle_at == @forest.now
  has_dived = caller.mind.is_afraid() and not was.mind.is_afraid()
  expect call.from == if call.motive == :lie { caller.body.at } else { was.body.at }
  expect @witnesses[call.caller].fate is none
  expect sees_eagle == (call.motive == :sighting)
  if call.motive == :hearsay { expect caller.species == :babbler and has_dived }
  if call.motive == :lie {
    expect (caller.species is :drongo | :shrike) and not caller.mind.is_afraid()
    @witnesses[call.caller].lied_at = @forest.now
  }

  if call.voice != caller.species {
    expect @forest.drongos_mimic and caller.species == :drongo and call.motive == :lie
    @mimicked_calls += 1
  }
}

// The page's table counts each call against its caller, whatever voice it was in.
fn Audit.check_chronicle(self, species: Species, earlier: Forest) {
  calls =
    @forest.calls.filter(call => call.age == 0 and @forest.birds[call.caller].species == species)
  (was, conduct) = (earlier.chronicle.conduct_of(species), @forest.chronicle.conduct_of(species))
  expect conduct.sightings - was.sightings == calls.count(call => call.motive == :sighting)
  expect conduct.hearsay - was.hearsay == calls.count(call => call.motive == :hearsay)
  expect conduct.lies - was.lies == calls.count(call => call.motive == :lie)
}

test "through lies and an attack, every bird in the page's forest does as the model says" {
  set_time_limit(4m)
  var audit = Audit(Forest(1))
  audit.run(300)
  audit.forest.eagle.tour(audit.forest.flocks[..3].map(flock => flock.at))
  audit.run(450)

  // The audit would show little if nothing had happened.
  forest = audit.forest
  expect forest.insects.ledger.in_beaks() > 20 and forest.insects.ledger.on_ground > 200
  expect forest.birds.any(bird => bird.mind.trust_in(:drongo) > 700)
  expect forest.birds.any(bird => bird.mind.trust_in(:drongo) < 700)
  expect audit.ignored_calls > 100 and audit.blocked_views > 100
  expect forest.living() < 2800
}

test "every bird does as the model says while mimics wear out its trust, and an attack restores it" {
  set_time_limit(4m)
  var audit = Audit(Forest(each(2, 3, 4), flock_count: 1))
  audit.forest.let_drongos_mimic(true)
  audit.run(15000)  // A drongo only mimics once its own voice has stopped paying.
  worn_trust = audit.forest.trust_in(:drongo)
  audit.forest.raid(vec2(0, 400))
  audit.run(300)
  expect audit.mimicked_calls >= 3 and audit.forest.trust_in(:drongo) > worn_trust
}

test "every newcomer does as the model says, while the eagle keeps coming back" {
  set_time_limit(4m)
  var audit = Audit(Forest(each(5, 6), flock_count: 2))
  audit.forest.let_drongos_mimic(true)
  for raid in 0..30 {
    audit.forest.raid(audit.forest.flocks[raid % 2].at)
    audit.run(450)
  }

  expect audit.newcomers > 20 and audit.reasons.has(:too_slow) and audit.reasons.has(:unwarned)
  expect audit.forest.birds.any(bird => bird.number > 400 and bird.mind.trust_in(:tit) > 700)
}

test "every bird does as the model says while the viewer cries eagle, beside living and taken birds" {
  set_time_limit(4m)
  var audit = Audit(Forest(each(7, 8), flock_count: 2))
  audit.forest.let_drongos_mimic(true)
  var taken = List<Bird>()
  for press in 0..1000 {
    if press % 60 == 20 { audit.forest.raid(audit.forest.flocks[press / 60 % 2].at) }
    taken.append(audit.forest.birds.filter(bird => not bird.is_alive()))
    is_beside_taken = press % 3 == 0 and not taken.is_empty()
    audit.cry_eagle(
      copy if is_beside_taken {
        taken[press * 7 % taken.size]
      } else {
        audit.forest.birds[press * 37 % 400]
      }
    )
    audit.run(1 + press % 19)
  }

  expect 100 < audit.asked_lies < 900 and audit.mimicked_calls > 10 and audit.newcomers > 5
}

test "the news tells of each lie of mine in turn, among all the others of the page's forest" {
  set_time_limit(4m)
  var audit = Audit(Forest(1))
  for press, ticks in [170, 30, 1, 280, 149, 150, 151, 320] {
    audit.cry_eagle(copy audit.forest.birds[press * 1237 % 2800])
    audit.run(ticks)
  }

  expect audit.asked_lies >= 6 and audit.stories_held_back > 300
}

// What a viewer can do to the forest.
type Move =
  | hold_over(flock: u8)
  | drag_to(x: i8, y: i8)
  | let_go
  | raid
  | set_mimicry(Bool)
  | cry_eagle(bird: u16)

type Moves = List<(Move, u8)> where it.size <= 8

test "every bird does as the model says, in any wood and any play" (seed: u32, moves: Moves) {
  set_time_limit(4m)
  var audit = Audit(Forest(seed, flock_count: 2))
  for (move, ticks) in moves {
    edit forest = audit.forest
    match move {
      :hold_over(flock) => forest.eagle.steer(forest.flocks[flock % 2].at)
      :drag_to(x, y) => forest.eagle.steer(vec2(F32(x) * 2, 400 + F32(y) * 2))
      :let_go => forest.eagle.leave()
      :raid => forest.raid(vec2(0, 400))
      :set_mimicry(may_mimic) => forest.let_drongos_mimic(may_mimic)
      :cry_eagle(bird) => audit.cry_eagle(copy forest.birds[bird % 400])
    }

    audit.run(ticks)
  }

  // This is long enough for the last alarms to be judged.
  audit.run(150)
}
