test "zooming keeps the point under the pointer, and dragging carries it along" {
  var camera = Camera()
  point = camera.point_at(vec2(0.3, 0.6))
  camera.drag_and_zoom(vec2(0.3, 0.6), Vec2.zero(), 2)
  expect camera.shown().size.x.is_near(160, 0.01)
  camera.drag_and_zoom(vec2(0.4, 0.5), vec2(0.1, -0.1), 1)
  expect (camera.point_at(vec2(0.4, 0.5)) - point).length() < 0.01
}

test "the camera never shows what's off the stage" (width: u8, gestures: List<(i8, i8, u8)>) {
  var camera = Camera()
  camera.resize((F32(width) + 1) / 64)
  for (x, y, scale) in gestures {
    camera.drag_and_zoom(vec2(0.2, 0.9), vec2(F32(x), F32(y)) / 100, F32(scale) / 100)
  }

  (first, last) = (camera.point_at(vec2(0, 0)), camera.point_at(vec2(1, 1)))
  expect -160.01 < first.x < last.x < 160.01 and -0.01 < first.y < last.y < 220.01
}
