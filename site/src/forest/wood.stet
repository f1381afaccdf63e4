// The trunks, which block a bird's view, and the bushes, which give it cover.
import random { Rng }
import shading { Vec2, saturate }
import ./ground { between, is_within }

const trunk_count = 15
const bush_count = 38

pub data Trunk { at: Vec2, radius: F32 }
pub data Bush { at: Vec2, radius: F32 }

pub data Wood { trunks: List<Trunk>, bushes: List<Bush> } where bushes.size > 0

pub fn Wood.new(edit rng: Rng) -> Wood {
  var places = List<Vec2>()
  for _ in 0..trunk_count + bush_count { places.push(ground.roomy_place(edit rng, places, 6)) }

  Wood {
    trunks: places[..trunk_count].map(at => Trunk { at, radius: between(edit rng, 1.3, 3.2) }),
    bushes: places[trunk_count..].map(at => Bush { at, radius: between(edit rng, 6, 10) }),
  }
}

pub fn Wood.nearest_bush(self, to: Vec2) -> Bush {
  @bushes.min_by(bush => (bush.at - to).length_squared()) else panic("a wood has bushes")
}

pub fn Wood.is_under_bush(self, at: Vec2) -> Bool {
  @bushes.any(bush => is_within(at, bush.at, bush.radius))
}

pub fn Wood.has_clear_view(self, from: Vec2, to: Vec2) -> Bool {
  line = to - from
  length_squared = max(line.length_squared(), 0.001)
  not @trunks.any(trunk => {
    closest = from + line * saturate((trunk.at - from).dot(line) / length_squared)
    is_within(closest, trunk.at, trunk.radius)
  })
}

// Moves a place straight out from any trunk that it's within `clearance` of.
pub fn Wood.clear_of_trunks(self, at: Vec2, clearance: F32) -> Vec2 {
  trunk =
    @trunks.first_where(trunk => is_within(at, trunk.at, trunk.radius + clearance)) else return at
  pushed_out(at, trunk.at, trunk.radius + clearance)
}

// Moves a place out from under any bush, and away from any trunk.
pub fn Wood.in_the_open(self, at: Vec2) -> Vec2 {
  bush = @nearest_bush(at)
  clearance = bush.radius + 2
  if is_within(at, bush.at, clearance) {
    pushed_out(at, bush.at, clearance)
  } else {
    @clear_of_trunks(at, 4)
  }
}

fn pushed_out(at: Vec2, center: Vec2, radius: F32) -> Vec2 {
  center + ((at - center).normalize() else Vec2 { x: 1, y: 0 }) * radius
}
