// What the mouse and fingers do to the forest. Holding or dragging flies the eagle, a tap picks a
// bird, and the wheel or two fingers move the camera.
import shading { Vec2, vec2 }
import extra/gestures { Motion, Pointers }
import ../picture/stage { to_ground }
import ./game
import ./viewpoint

// A press that lasts longer than this isn't a tap.
const longest_tap = 200ms

var pointers = Pointers()
var is_steering = false

pub fn press(event: PointerEvent) {
  if event.button != 0 { return }

  @pointers.press(event)
  if @pointers.count() == 1 { steer_if_held(place_under(event)) } else { stop_steering() }
}

pub fn move(event: PointerEvent) {
  motion = @pointers.move(event) else return
  if motion.pointer_count > 1 {
    move_camera(motion, event)
  } else if @is_steering or steer_if_held.running {
    steer_if_held.stop()
    steer(place_under(event))
  }
}

pub fn lift(event: PointerEvent) {
  if @pointers.lift(event) and not @is_steering { game.follow_bird_at(point_under(event)) }
  stop_steering()
}

pub fn cancel(event: PointerEvent) {
  @pointers.cancel(event)
  stop_steering()
}

// Forgets every press, as if each had been canceled.
pub fn let_go() {
  @pointers = Pointers()
  stop_steering()
}

pub fn turn_wheel(event: PointerEvent) {
  move_camera(gestures.wheel(event, always_zooms: true), event)
}

action steer_if_held(to: Vec2) {
  restart if running

  await sleep(longest_tap)
  steer(to)
}

fn steer(to: Vec2) {
  @is_steering = true
  game.steer_eagle(to)
}

fn stop_steering() {
  steer_if_held.stop()
  if replace(edit @is_steering, false) { game.release_eagle() }
}

fn move_camera(motion: Motion, event: PointerEvent) {
  (at, moved) =
    (share_of_canvas(motion.x, motion.y, event), share_of_canvas(motion.dx, motion.dy, event))
  viewpoint.drag_and_zoom(at, moved, F32(motion.scale))
}

fn place_under(event: PointerEvent) -> Vec2 { to_ground(point_under(event)) }

fn point_under(event: PointerEvent) -> Vec2 {
  viewpoint.camera.point_at(share_of_canvas(event.x, event.y, event))
}

fn share_of_canvas(x: F64, y: F64, event: PointerEvent) -> Vec2 {
  vec2(F32(x / max(event.width, 1.0)), F32(y / max(event.height, 1.0)))
}
