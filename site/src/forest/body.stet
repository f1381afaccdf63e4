// Where a bird is, and how it gets to where it wants to be.
import shading { Vec2, mix }
import ../rules/ticks { tick_seconds }

pub table Gait | speed: F32 | height: F32 {
  standing     | 0          | 0
  hopping      | 8          | 0
  flying       | 24         | 3.5
  darting      | 38         | 3
}

// `was_at` is where it was a tick ago. `facing` is 1 to the right, and -1 to the left.
pub type Body {
  pub readonly at: Vec2,
  pub readonly was_at: Vec2,
  pub readonly goal: Vec2,
  pub readonly gait: Gait = :standing,
  pub readonly height: F32 = 0,
  pub readonly facing: F32 = 1,
}

pub fn Body.new(at: Vec2) -> Body { Body { at, was_at: at, goal: at } }

pub fn Body.has_arrived(self) -> Bool { @gait == :standing }

// A tick would change nothing, so it can be skipped.
pub fn Body.is_still(self) -> Bool { @has_arrived() and @was_at == @at }

pub fn Body.head_for(edit self, goal: Vec2, gait: Gait) {
  (@goal, @gait) = (goal, gait)
  @facing = if goal.x < @at.x { -1 } else { 1 }
}

pub fn Body.tick(edit self) {
  @was_at = @at
  if @has_arrived() { return }

  (distance, stride) = ((@goal - @at).length(), @gait.speed * tick_seconds)
  if distance <= stride {
    (@at, @gait, @height) = (@goal, :standing, 0)
  } else {
    @at = @at.mix(@goal, stride / distance)
    @height = mix(@height, min(@gait.height, distance * 0.4), 0.3)
  }
}
