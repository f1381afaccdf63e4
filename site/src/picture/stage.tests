test "a point on the stage is where its place on the ground is drawn" (x: i8, y: u8) {
  point = vec2(F32(x), F32(y))
  expect (to_stage(to_ground(point)) - point).length() < 0.001
}

expect to_stage(vec2(20, 390)) == vec2(20, 105)
expect to_stage(vec2(20, 390), height: 5) == vec2(20, 100)
expect to_stage(vec2(20, 780)) == vec2(10, -2.5)
