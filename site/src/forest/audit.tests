// The proofs cover what a bird does with what it's told. This checks, from outside, that the forest
// tells each bird only what it was in a position to witness.
import shading { Vec2 }
import ../rules/species { Species }
import ./bird { Bird }
import ./forest { Forest }

const long_ago = -1000

// The last ticks at which a ring of each voice was at a bird, and at which the eagle was near it.
data Whereabouts { ring_at: [Int; 5] = [long_ago; 5], eagle_at: Int = long_ago }

fn distance(a: Vec2, b: Vec2) -> F32 { (a - b).length() }

fn is_eagle_near(forest: Forest, bird: Bird, range: F32) -> Bool {
  forest.eagle.nearness > 0 and distance(forest.eagle.at, bird.body.at) < range
}

fn note_surroundings(edit seen: Whereabouts, was: Bird, forest: Forest) {
  if is_eagle_near(forest, was, 116) { seen.eagle_at = forest.now }
  for call in forest.calls {
    if call.age == 0 or call.caller == was.number { continue }
    if (distance(call.from, was.body.at) - call.radius()).abs() < 3 {
      seen.ring_at[Int(call.voice)] = forest.now
    }

    // Nor may a ring pass a bird unheard.
    if call.reaches(was.body) and was.activity != :thieving {
      opinion = forest.birds[was.number].mind.opinion_of(call.voice)
      expect opinion.din > 0
    }
  }
}

fn audit_trust(seen: Whereabouts, was: Bird, earlier: Forest, forest: Forest) {
  for species in Species.all {
    change = forest.birds[was.number].mind.trust_in(species) - was.mind.trust_in(species)
    has_heard = forest.now - seen.ring_at[Int(species)] <= 90
    if change > 0 { expect has_heard and forest.now - seen.eagle_at <= 90 }
    if change < 0 { expect has_heard or was_robbed(was, earlier, forest) }
  }
}

fn was_robbed(bird: Bird, earlier: Forest, forest: Forest) -> Bool {
  had_insect =
    bird.has_insect or earlier.insects.in_sight.any(insect => insect.owner == bird.number)
  had_insect and forest.insects.ledger.in_beaks() > earlier.insects.ledger.in_beaks()
}

fn audit_tick(edit forest: Forest, edit whereabouts: List<Whereabouts>) {
  earlier = copy forest
  forest.tick()

  var drops = 0
  for number, was in earlier.birds {
    bird = forest.birds[number]
    edit seen = whereabouts[number]
    note_surroundings(edit seen, was, forest)
    audit_trust(seen, was, earlier, forest)
    if bird.mind.is_afraid() { expect bird.activity == :sheltering and not bird.has_insect }
    if bird.activity == :sheltering and was.activity != :sheltering {
      expect bird.mind.is_afraid() and not was.mind.is_afraid()
      sight: F32 = if bird.species.is_sentinel { 61 } else { 16 }
      expect is_eagle_near(forest, was, sight) or seen.ring_at.any(tick => forest.now - tick < 67)
      if was.has_insect { drops += 1 }
    }
  }

  ledger = forest.insects.ledger
  expect ledger.dropped == earlier.insects.ledger.dropped + drops
  expect ledger.falling.size == forest.insects.in_sight.count(insect => insect.age < 90)
}

test "through lies and an attack, every dive and change of trust has a cause near the bird" {
  set_time_limit(4m)
  var forest = Forest(1)
  var whereabouts = List.filled(forest.birds.size, Whereabouts {})
  for tick in 0..750 {
    if tick == 300 { forest.eagle.tour(forest.flocks[..3].map(flock => flock.at)) }
    audit_tick(edit forest, edit whereabouts)
  }

  // The audit would show little if nothing had happened.
  expect forest.insects.ledger.in_beaks() > 20 and forest.insects.ledger.on_ground > 200
  expect forest.birds.any(bird => bird.mind.trust_in(:drongo) > 700)
  expect forest.birds.any(bird => bird.mind.trust_in(:drongo) < 700)
}
