// The truth about every alarm and catch, which is kept for the viewer. No bird ever reads it.
import ../rules/species { Species, species_count }
import ./call { Motive }
import ./fate { Reason, Toll }

// What the birds of one species have done.
pub data Conduct { sightings: Int = 0, hearsay: Int = 0, lies: Int = 0, thefts: Int = 0 }

// How a lie turned out, and whether the viewer had asked for it.
pub data Getaway { thief: Species, voice: Species, loot: Int, was_asked: Bool }

// `last_asked` is the latest getaway that was the viewer's, and its tick. `last_visit` is the
// latest tick in which the eagle was low enough to be seen, and `visit_toll` is what it has taken
// since it came down for that visit.
pub type Chronicle {
  conduct: [Conduct; species_count] = [Conduct {}; species_count],
  pub readonly last_getaway: Getaway? = none,
  pub readonly last_asked: (Getaway, Int)? = none,
  pub readonly last_visit: Int? = none,
  pub readonly visit_toll: Toll = Toll {},
  pub readonly toll: Toll = Toll {},
}

pub fn Chronicle.new() -> Chronicle { Chronicle {} }

pub fn Chronicle.conduct_of(self, species: Species) -> Conduct { @conduct[Int(species)] }

pub fn Chronicle.note_call(edit self, caller: Species, motive: Motive) {
  edit conduct = @conduct[Int(caller)]
  match motive {
    :sighting => conduct.sightings += 1
    :hearsay => conduct.hearsay += 1
    :lie => conduct.lies += 1
  }
}

pub fn Chronicle.note_theft(edit self, thief: Species) { @conduct[Int(thief)].thefts += 1 }

pub fn Chronicle.note_getaway(edit self, getaway: Getaway, now: Int) {
  @last_getaway = getaway
  if getaway.was_asked { @last_asked = (getaway, now) }
}

pub fn Chronicle.note_eagle(edit self, now: Int) {
  if @last_visit != now - 1 { @visit_toll = Toll {} }
  @last_visit = now
}

pub fn Chronicle.note_catch(edit self, reason: Reason) {
  @toll.add(reason)
  @visit_toll.add(reason)
}
