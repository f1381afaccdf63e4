// The figures and words that the page shows of the forest at one moment.
import fields
import ../forest/bird { Bird }
import ../forest/chronicle { Getaway }
import ../forest/fate { Toll }
import ../forest/forest { Forest }
import ../rules/opinion { full_trust }
import ../rules/species { Species }
import ../rules/ticks { ticks_per_second }

const empty_sky = "The sky is empty. Any alarm that you see now is false."

// A visit's toll stays in the news for this long after the eagle leaves.
const toll_ticks = 10 * ticks_per_second

// `trust` is a percentage. The rest count the species' alarms, by why they were raised.
pub data Standing { species: Species, trust: Int, sightings: Int, lies: Int, rumors: Int }
pub Standing is fields.Fields

pub data InsectCounts { dropped: Int, stolen: Int, on_ground: Int, falling: Int }

pub data BirdCounts { alive: Int, taken: Toll, newcomers: Int }

pub data Report {
  standings: List<Standing>,
  birds: BirdCounts,
  insects: InsectCounts,
  news: Text,
  followed: Bird,
  drongos_mimic: Bool,
}

pub fn Report.of(forest: Forest, followed: Bird) -> Report {
  ledger = forest.insects.ledger
  Report {
    standings: Species.all.map(species => standing_of(species, forest)),
    birds: BirdCounts {
      alive: forest.living(),
      taken: forest.chronicle.toll,
      newcomers: forest.newcomers,
    },
    insects: InsectCounts {
      dropped: ledger.dropped,
      stolen: ledger.in_beaks(),
      on_ground: ledger.on_ground,
      falling: ledger.falling.size,
    },
    news: news_of(forest),
    followed,
    drongos_mimic: forest.drongos_mimic,
  }
}

// Trust, doubt or alarm as a percentage of full trust, to the nearest whole number.
pub fn percent(amount: Int) -> Int { (amount * 100 + full_trust / 2) / full_trust }

fn standing_of(species: Species, forest: Forest) -> Standing {
  conduct = forest.chronicle.conduct_of(species)
  Standing {
    species,
    trust: percent(forest.trust_in(species)),
    sightings: conduct.sightings,
    lies: conduct.lies,
    rumors: conduct.hearsay,
  }
}

fn news_of(forest: Forest) -> Text {
  // The viewer is never told to disbelieve a bird that saw the eagle.
  claim if result == empty_sky {
    not forest.eagle.is_present() and every call in forest.calls { call.motive != :sighting }
  }

  toll = forest.chronicle.visit_toll
  if forest.eagle.is_present() {
    cover = "{in_cover(forest).with_commas()} of {forest.living().with_commas()}"
    return "This time it's real. In cover: {cover} birds. Taken so far: {toll.total().with_commas()}."
  }

  if forest.calls.any(call => call.motive == :sighting) {
    return "The eagle has gone, but true alarms are still spreading. {tell_of_toll(toll)}"
  }

  if forest.chronicle.last_visit is some(tick) and forest.now - tick <= toll_ticks {
    return "The eagle has gone. {tell_of_toll(toll)}"
  }

  getaway = forest.chronicle.lie_in_the_news(forest.now) else return empty_sky
  tell_of(getaway)
}

fn in_cover(forest: Forest) -> Int {
  forest.birds.count(
    bird => bird.is_alive()
      and bird.activity == :sheltering
      and forest.wood.is_under_bush(bird.body.at)
  )
}

fn tell_of_toll(toll: Toll) -> Text {
  match (toll.total(), toll.ignored_alarm) {
    (0, _) => "No bird was caught."
    (1, 0) => "It took 1 bird, which hadn't ignored an alarm."
    (1, _) => "It took 1 bird, which had ignored an alarm."
    (taken, 0) => "It took {taken.with_commas()} birds, and none had ignored an alarm."
    (taken, ignored) =>
      "It took {taken.with_commas()} birds, and {ignored.with_commas()} had ignored an alarm."
  }
}

fn tell_of(getaway: Getaway) -> Text {
  outcome = if getaway.loot == 0 {
    "got nothing for it"
  } else {
    "stole {getaway.loot.with_noun("insect", "insects")}"
  }

  disguise = if getaway.voice == getaway.thief { "" } else { " in a {getaway.voice.name}'s voice" }
  opening = if getaway.was_asked { "At your word, a" } else { "A" }
  "{opening} {getaway.thief.name} cried eagle{disguise}, and {outcome}."
}
