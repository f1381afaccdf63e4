// What the keys do to the forest while it has the focus. The arrows pick a bird, or fly the eagle
// while the space bar holds it, and + and - zoom.
import shading { Vec2, vec2 }
import extra/gestures
import ../forest/ground
import ./game
import ./viewpoint

// How far one press of an arrow moves the place where the eagle is held.
const stride: F32 = 10

var held_at: Vec2? = none

// These are directions on the stage, where y runs down.
table way_of(key: Str) -> Vec2? {
  "ArrowLeft"  => vec2(-1, 0)
  "ArrowRight" => vec2(1, 0)
  "ArrowUp"    => vec2(0, -1)
  "ArrowDown"  => vec2(0, 1)
  else         => none
}

pub fn press(event: KeyEvent) {
  if event.ctrl or event.alt or event.meta { return }

  if way_of(event.key) is some(way) {
    go(way)
  } else if event.key == " " {
    hold_eagle(@held_at else game.followed.body.at)
  } else {
    motion = gestures.key(event, 1.0, 1.0) else return
    viewpoint.drag_and_zoom(vec2(0.5, 0.5), Vec2.zero(), F32(motion.scale))
  }

  event.prevent_default()
}

pub fn lift(event: KeyEvent) {
  if event.key == " " { let_go() }
}

pub fn let_go() {
  if @held_at.take() is not none { game.release_eagle() }
}

fn go(way: Vec2) {
  if @held_at is some(place) {
    hold_eagle(place + vec2(way.x, -way.y) * stride)
  } else {
    game.follow_next_bird(way)
  }
}

fn hold_eagle(at: Vec2) {
  @held_at = ground.keep_inside(at)
  game.steer_eagle(at)
}
