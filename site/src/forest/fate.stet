// Why birds are taken, and how many have been.
import ../rules/ticks { ticks_per_second }

// A newcomer joins the flock this long after a catch.
pub const vacant_ticks = 60 * ticks_per_second

pub type Reason = too_slow | ignored_alarm | unwarned

// When the eagle took a bird, and why it could.
pub data Fate { tick: Int, reason: Reason }

pub data Toll { too_slow: Int = 0, ignored_alarm: Int = 0, unwarned: Int = 0 }

pub fn Toll.total(self) -> Int { @too_slow + @ignored_alarm + @unwarned }

pub fn Toll.add(edit self, reason: Reason) {
  match reason {
    :too_slow => @too_slow += 1
    :ignored_alarm => @ignored_alarm += 1
    :unwarned => @unwarned += 1
  }
}
