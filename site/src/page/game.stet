// The forest that the page shows, and the passing of its time.
import shading { Vec2, vec2 }
import ../forest/bird { Bird }
import ../forest/forest { Forest, Slot }
import ../picture/birds { Figure }
import ../rules/ticks { tick_seconds, ticks_per_second }
import ./history { History, Sample }
import ./picking { Target }
import ./report { Report }
import ./sound

// The wood is always the same one, so the scenery lasts when the forest starts over.
const seed = 1

// Figures that changed at every tick would be too quick to read.
const ticks_per_report = 6

// On a slow machine, hurried time gives way before the frame rate does.
const most_ticks_per_frame: F32 = 4.5

const ticks_between_hunts = 50 * ticks_per_second

pub table Pace | rate: F32 {
  paused       | 0
  normal       | 1
  hurried      | 5
}

pub var pace = Pace.normal
pub var forest = Forest(seed)

// The bird whose mind is shown. It's a copy, since the forest forgets one that was taken.
pub var followed =
  @forest.birds[picking.nearest(picking.targets_in(@forest, 0, none), vec2(0, 140))]

pub live can_cry_eagle = @forest.can_cry_eagle(@followed)

pub var report = Report.of(@forest, @followed)
pub var history = History(Sample.of(@forest))

// The tick at which the eagle will next come unasked. It's none if it only comes when it's sent.
pub var next_hunt: Int? = none

// The time that has passed since the last tick, in seconds.
var unspent: F32 = 0

// While time stands still, the page's words and figures are of the moment that's in the picture.
tested claim if @pace == :paused { @report == Report.of(@forest, @followed) }

// How far it is to the next tick, from 0 to 1.
pub fn blend() -> F32 { @unspent / tick_seconds }

pub fn advance(seconds: F32) {
  @unspent = min(@unspent + seconds * @pace.rate, most_ticks_per_frame * tick_seconds)
  while @unspent >= tick_seconds {
    tick()
    @unspent -= tick_seconds
  }
}

fn tick() {
  if @next_hunt is some(due) and due <= @forest.now { hunt() }

  @forest.tick()
  @followed = @forest.latest_of(@followed)
  if @forest.calls.last() is some(call) and call.age == 0 { sound.play(call) }
  is_report_due = @forest.now % ticks_per_report == 0
  if is_report_due or @forest.chronicle.answers_viewer(@forest.now) { update_report() }
  if @forest.now % ticks_per_second == 0 { @history.add(Sample.of(@forest)) }
}

// It takes the flocks in turn, and leaves an eagle that the viewer is flying alone.
fn hunt() {
  @next_hunt = @forest.now + ticks_between_hunts
  prey = @forest.flocks[@forest.now / ticks_between_hunts % @forest.flocks.size]
  if @forest.eagle.is_idle() { @forest.raid(prey.at) }
}

fn update_report() { @report = Report.of(@forest, @followed) }

pub fn steer_eagle(to: Vec2) { @forest.eagle.steer(to) }

pub fn release_eagle() { @forest.eagle.leave() }

pub fn send_eagle() { @forest.raid(@followed.body.at) }

pub fn cry_eagle() { @forest.cry_eagle(@followed) }

// Choosing the present pace again goes back to the normal one.
pub fn toggle_pace(chosen: Pace) {
  @pace = if @pace == chosen { :normal } else { chosen }
  update_report()
}

pub fn let_eagle_hunt(may_hunt: Bool) {
  @next_hunt = if may_hunt { @forest.now } else { none }
}

pub fn start_over() {
  @forest = Forest(seed)
  @followed = @forest.birds[@followed.slot]
  @history = History(Sample.of(@forest))
  (@pace, @next_hunt) = (:normal, none)
  update_report()
}

pub fn let_drongos_mimic(may_mimic: Bool) {
  @forest.let_drongos_mimic(may_mimic)
  update_report()
}

// The followed bird, unless it has been taken.
pub fn marked() -> Slot? {
  if @followed.is_alive() { @followed.slot } else { none }
}

pub fn follow_bird_at(point: Vec2) { follow(picking.nearest(targets(), point)) }

pub fn follow_next_bird(way: Vec2) {
  start = Figure.of(@followed, blend(), none).middle()
  if picking.next_along(targets(), start, marked(), way) is some(slot) { follow(slot) }
}

fn targets() -> List<Target> { picking.targets_in(@forest, blend(), marked()) }

fn follow(slot: Slot) {
  @followed = @forest.birds[slot]
  update_report()
}
