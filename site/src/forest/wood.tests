import shading { vec2 }

const small_wood = Wood {
  trunks: [Trunk { at: vec2(0, 400), radius: 2 }],
  bushes: [Bush { at: vec2(-30, 400), radius: 6 }, Bush { at: vec2(50, 400), radius: 6 }],
}

test "a trunk hides only what's behind it" {
  eye = vec2(-10, 400)
  expect not small_wood.has_clear_view(eye, vec2(10, 401))
  expect small_wood.has_clear_view(eye, vec2(10, 406))
  expect small_wood.has_clear_view(eye, vec2(-3, 400))
  expect small_wood.has_clear_view(eye, vec2(-20, 400))
  expect small_wood.has_clear_view(eye, eye)
}

expect small_wood.nearest_bush(vec2(9, 380)).at == vec2(-30, 400)
expect small_wood.nearest_bush(vec2(11, 380)).at == vec2(50, 400)

test "a place is moved out of a trunk, even from its very center" {
  expect small_wood.clear_of_trunks(vec2(0, 401), 3) == vec2(0, 405)
  expect small_wood.clear_of_trunks(vec2(0, 400), 3) == vec2(5, 400)
  expect small_wood.clear_of_trunks(vec2(0, 406), 3) == vec2(0, 406)
}

test "no bush grows in a trunk" (seed: u32) {
  var rng = random.new(seed)
  wood = Wood(edit rng)
  for trunk in wood.trunks {
    expect not wood.bushes.any(bush => is_within(bush.at, trunk.at, bush.radius + trunk.radius))
  }
}
