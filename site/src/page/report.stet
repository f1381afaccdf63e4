// The figures and words that the page shows of the forest at one moment.
import fields
import ../forest/bird { Bird }
import ../forest/chronicle { Getaway }
import ../forest/fate { Toll }
import ../forest/forest { Forest }
import ../rules/opinion { full_trust }
import ../rules/species { Species }

const empty_sky = "The sky is empty. Any alarm that you see now is false."

// `trust` is a percentage. The rest count the species' alarms, by why they were raised.
pub data Standing { species: Species, trust: Int, sightings: Int, lies: Int, rumors: Int }
pub Standing is fields.Fields

pub data InsectCounts { dropped: Int, stolen: Int, on_ground: Int, falling: Int }

pub data BirdCounts { alive: Int, taken: Toll, newcomers: Int }

pub data Report {
  standings: List<Standing>,
  birds: BirdCounts,
  insects: InsectCounts,
  news: Text,
  followed: Bird,
  drongos_mimic: Bool,
}

pub fn Report.of(forest: Forest, followed: Bird) -> Report {
  ledger = forest.insects.ledger
  Report {
    standings: Species.all.map(species => standing_of(species, forest)),
    birds: BirdCounts {
      alive: forest.living(),
      taken: forest.chronicle.toll,
      newcomers: forest.newcomers,
    },
    insects: InsectCounts {
      dropped: ledger.dropped,
      stolen: ledger.in_beaks(),
      on_ground: ledger.on_ground,
      falling: ledger.falling.size,
    },
    news: news_of(forest),
    followed,
    drongos_mimic: forest.drongos_mimic,
  }
}

// Trust, doubt or alarm as a percentage of full trust, to the nearest whole number.
pub fn percent(amount: Int) -> Int { (amount * 100 + full_trust / 2) / full_trust }

fn standing_of(species: Species, forest: Forest) -> Standing {
  conduct = forest.chronicle.conduct_of(species)
  Standing {
    species,
    trust: percent(forest.trust_in(species)),
    sightings: conduct.sightings,
    lies: conduct.lies,
    rumors: conduct.hearsay,
  }
}

fn news_of(forest: Forest) -> Text {
  // The viewer is never told to disbelieve a bird that saw the eagle.
  claim if result == empty_sky {
    not forest.eagle.is_present() and every call in forest.calls { call.motive != :sighting }
  }

  if forest.eagle.is_present() {
    hiding = forest.birds.count(bird => bird.activity == :sheltering)
    return "This time it's real. In cover: {hiding.with_commas()} of {forest.birds.size.with_commas()} birds."
  }

  if forest.calls.any(call => call.motive == :sighting) {
    return "The eagle has gone, but true alarms are still spreading."
  }

  getaway = forest.chronicle.last_getaway else return empty_sky
  tell_of(getaway)
}

fn tell_of(getaway: Getaway) -> Text {
  outcome = if getaway.loot == 0 {
    "got nothing for it"
  } else {
    "stole {getaway.loot.with_noun("insect", "insects")}"
  }

  disguise = if getaway.voice == getaway.thief { "" } else { " in a {getaway.voice.name}'s voice" }
  "A {getaway.thief.name} cried eagle{disguise}, and {outcome}."
}
