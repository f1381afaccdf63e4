// The forest that the page shows, and the passing of its time.
import shading { Vec2, vec2 }
import ../forest/forest { Forest }
import ../rules/ticks { tick_seconds, ticks_per_second }
import ./history { History, Sample }
import ./report { Report }

// Figures that changed at every tick would be too quick to read.
const ticks_per_report = 6

pub table Pace | rate: F32 {
  paused | 0
  normal | 1
  hurried | 5
}

pub var pace = Pace.normal
pub var forest = Forest(1)
pub var report = Report.of(@forest)
pub var history = History(Sample.of(@forest))

// The time that has passed since the last tick, in seconds.
var unspent: F32 = 0

// How far it is to the next tick, from 0 to 1.
pub fn blend() -> F32 { @unspent / tick_seconds }

pub fn advance(seconds: F32) {
  @unspent += seconds * @pace.rate
  while @unspent >= tick_seconds {
    tick()
    @unspent -= tick_seconds
  }
}

fn tick() {
  @forest.tick()
  if @forest.now % ticks_per_report == 0 { @report = Report.of(@forest) }
  if @forest.now % ticks_per_second == 0 { @history.add(Sample.of(@forest)) }
}

pub fn steer_eagle(to: Vec2) { @forest.eagle.steer(to) }

pub fn release_eagle() { @forest.eagle.leave() }

pub fn send_eagle() { @forest.raid(vec2(0, 390)) }

// Choosing the present pace again goes back to the normal one.
pub fn toggle_pace(chosen: Pace) { @pace = if @pace == chosen { :normal } else { chosen } }
