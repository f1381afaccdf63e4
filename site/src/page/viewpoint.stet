// Where the viewer is looking.
import shading { Vec2 }
import ../picture/camera { Camera }
import ../picture/stage { to_stage }
import ../rules/species { Species }
import ./game

const close_zoom: F32 = 3

// What the camera glides toward. It stays where it's put after the viewer has moved it by hand.
type Aim = opening_view | followed_bird | by_hand

var aim = Aim.opening_view
pub var camera = Camera()
pub live is_close = @aim == :followed_bird

// The species whose believers are picked out in the picture.
pub var dyed_for: Species? = none

pub fn toggle_dye(species: Species) {
  @dyed_for = if @dyed_for == species { none } else { species }
}

pub fn toggle_close_look() {
  @aim = if @is_close { :opening_view } else { :followed_bird }
}

pub fn drag_and_zoom(at: Vec2, moved: Vec2, scale: F32) {
  @aim = :by_hand
  @camera.drag_and_zoom(at, moved, scale)
}

pub fn resize(aspect: F32) { @camera.resize(aspect) }

pub fn advance(seconds: F32) {
  match @aim {
    :opening_view => @camera.glide_home(seconds)
    :followed_bird => @camera.glide(to_stage(game.followed.body.at), close_zoom, seconds)
    :by_hand => {}
  }
}
