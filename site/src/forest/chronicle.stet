// The truth about every alarm and catch, which is kept for the viewer. No bird ever reads it.
import ../rules/species { Species, species_count }
import ../rules/ticks { ticks_per_second }
import ./call { Motive }
import ./fate { Reason, Toll }

// No other bird's lie replaces the viewer's in the news for this long after it ends.
const asked_lie_ticks = 5 * ticks_per_second

// What the birds of one species have done.
pub data Conduct { sightings: Int = 0, hearsay: Int = 0, lies: Int = 0, thefts: Int = 0 }

// How a lie turned out, whether the viewer had asked for it, and the tick in which it ended.
pub data Getaway { thief: Species, voice: Species, loot: Int, was_asked: Bool, tick: Int }

// `last_request` is the latest tick that took up a request to cry eagle. `last_visit` is the latest
// in which the eagle was low enough to be seen, and `visit_toll` is what it has taken since it came
// down for that visit.
pub type Chronicle {
  conduct: [Conduct; species_count] = [Conduct {}; species_count],
  pub readonly last_getaway: Getaway? = none,
  last_asked_getaway: Getaway? = none,
  last_request: Int? = none,
  pub readonly last_visit: Int? = none,
  pub readonly visit_toll: Toll = Toll {},
  pub readonly toll: Toll = Toll {},
}

pub fn Chronicle.new() -> Chronicle { Chronicle {} }

pub fn Chronicle.conduct_of(self, species: Species) -> Conduct { @conduct[Int(species)] }

pub fn Chronicle.note_call(edit self, caller: Species, motive: Motive) {
  edit conduct = @conduct[Int(caller)]
  match motive {
    :sighting => conduct.sightings += 1
    :hearsay => conduct.hearsay += 1
    :lie => conduct.lies += 1
  }
}

pub fn Chronicle.note_theft(edit self, thief: Species) { @conduct[Int(thief)].thefts += 1 }

pub fn Chronicle.note_request(edit self, now: Int) { @last_request = now }

pub fn Chronicle.note_getaway(edit self, getaway: Getaway) {
  @last_getaway = getaway
  if getaway.was_asked { @last_asked_getaway = getaway }
}

// The lie that the news tells of, when it has nothing to say of the eagle. It's the viewer's latest
// for five seconds after that ends, and otherwise whichever ended last.
pub fn Chronicle.lie_in_the_news(self, now: Int) -> Getaway? {
  if @last_asked_getaway is some(asked) and now - asked.tick < asked_lie_ticks { return asked }
  @last_getaway
}

// Whether this tick took up the viewer's request, or ended the viewer's lie. The page shows either
// at once, where any other change waits for its next report.
pub fn Chronicle.answers_viewer(self, now: Int) -> Bool {
  @last_request == now or @last_asked_getaway?.tick == now
}

pub fn Chronicle.note_eagle(edit self, now: Int) {
  if @last_visit != now - 1 { @visit_toll = Toll {} }
  @last_visit = now
}

pub fn Chronicle.note_catch(edit self, reason: Reason) {
  @toll.add(reason)
  @visit_toll.add(reason)
}
