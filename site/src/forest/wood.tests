import shading { vec2 }

const small_wood = Wood {
  trunks: [Trunk { at: vec2(0, 400), radius: 2 }],
  bushes: [Bush { at: vec2(-30, 400), radius: 6 }, Bush { at: vec2(50, 400), radius: 6 }],
}

test "a trunk hides only what's behind it" {
  eye = vec2(-10, 400)
  expect not small_wood.has_clear_view(eye, vec2(10, 401))
  expect small_wood.has_clear_view(eye, vec2(10, 406))
  expect small_wood.has_clear_view(eye, vec2(-3, 400))
  expect small_wood.has_clear_view(eye, vec2(-20, 400))
  expect small_wood.has_clear_view(eye, eye)
}

expect small_wood.nearest_bush(vec2(9, 380)).at == vec2(-30, 400)
expect small_wood.nearest_bush(vec2(11, 380)).at == vec2(50, 400)

test "a place is moved out of a trunk, even from its very center" {
  expect small_wood.clear_of_trunks(vec2(0, 401), 3) == vec2(0, 405)
  expect small_wood.clear_of_trunks(vec2(0, 400), 3) == vec2(5, 400)
  expect small_wood.clear_of_trunks(vec2(0, 406), 3) == vec2(0, 406)
}

test "no bush grows in a trunk" (seed: u32) {
  var rng = random.new(seed)
  wood = Wood(edit rng)
  for trunk in wood.trunks {
    expect not wood.bushes.any(bush => is_within(bush.at, trunk.at, bush.radius + trunk.radius))
  }
}

type Coordinate = Int where -12 <= it <= 12
data Point { x: Coordinate, y: Coordinate }

fn Point.place(self) -> Vec2 { vec2(F32(@x), F32(400 + @y)) }

fn squared_distance(a: Point, b: Point) -> Int { Int(a.x - b.x).pow(2) + Int(a.y - b.y).pow(2) }

test "a place is within a distance just when Pythagoras says so" (a: Point, b: Point) {
  for distance in 0..35 {
    expect is_within(a.place(), b.place(), F32(distance))
      == (squared_distance(a, b) <= distance * distance)
  }
}

// This is below zero if the line of sight goes through the trunk, and zero if it just grazes it.
fn room_beside(eye: Point, target: Point, trunk: Point, radius: Int) -> Int {
  (length, near, far) =
    (squared_distance(eye, target), squared_distance(eye, trunk), squared_distance(target, trunk))
  is_past_an_end = near >= far + length or far >= near + length
  if is_past_an_end { return min(near, far) - radius * radius }

  area: Int = (target.x - eye.x) * (trunk.y - eye.y) - (target.y - eye.y) * (trunk.x - eye.x)
  area * area - radius * radius * length
}

test "a view is clear just when it misses every trunk" (
  eye: Point,
  target: Point,
  thin: Point,
  stout: Point,
) {
  trunks: List<Trunk> = [
    Trunk { at: thin.place(), radius: 1 },
    Trunk { at: stout.place(), radius: 3 },
  ]
  room = min(room_beside(eye, target, thin, 1), room_beside(eye, target, stout, 3))

  // Rounding decides a view that just grazes a trunk.
  if room != 0 {
    expect Wood { ..small_wood, trunks }.has_clear_view(eye.place(), target.place()) == (room > 0)
  }
}
