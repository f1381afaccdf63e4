test "zooming keeps the point under the pointer, and dragging carries it along" {
  var camera = Camera()
  point = camera.point_at(vec2(0.3, 0.6))
  camera.drag_and_zoom(vec2(0.3, 0.6), Vec2.zero(), 2)
  expect camera.shown().size.x.is_near(160, 0.01)
  camera.drag_and_zoom(vec2(0.4, 0.5), vec2(0.1, -0.1), 1)
  expect (camera.point_at(vec2(0.4, 0.5)) - point).length() < 0.01
}

test "a pointer never lands off the stage" (width: u8, gestures: List<(i8, i8, u8)>) {
  var camera = Camera()
  camera.resize((F32(width) + 1) / 64)
  for (x, y, scale) in gestures {
    camera.drag_and_zoom(vec2(0.2, 0.9), vec2(F32(x), F32(y)) / 100, F32(scale) / 100)
  }

  (first, last) = (camera.point_at(vec2(0, 0)), camera.point_at(vec2(1, 1)))
  expect -160.01 < first.x < last.x < 160.01 and -0.01 < first.y < last.y < 220.01
}

// What can happen to the camera. A canvas may be from 1/64 to 4 times as wide as it's high.
type Change = turn_to(width: u8) | pinch(x: i8, y: i8, scale: u8) | glide_for(tenths: u8)

fn camera_after(changes: [Change]) -> Camera {
  var camera = Camera()
  for change in changes {
    match change {
      :turn_to(width) => camera.resize((F32(width) + 1) / 64)
      :pinch(x, y, scale) =>
        camera.drag_and_zoom(vec2(0.2, 0.9), vec2(F32(x), F32(y)) / 100, F32(scale) / 100)
      :glide_for(tenths) => camera.glide(vec2(150, 10), 3, F32(tenths) / 10)
    }
  }

  camera
}

test "on any canvas, zooming out ends with the whole stage in the middle" (changes: List<Change>) {
  var camera = camera_after(changes)
  for _ in 0..12 { camera.drag_and_zoom(vec2(0.9, 0.1), Vec2.zero(), 0.5) }
  Camera2d { top_left, size } = camera.shown()
  expect size.x > 319.9 and size.y > 219.9 and (size.x < 320.1 or size.y < 220.1)
  expect (top_left + size / 2 - vec2(0, 110)).length() < 0.1
}

test "there are bands only where the picture has run out" (changes: List<Change>) {
  Camera2d { top_left, size } = camera_after(changes).shown()
  off_center = top_left + size / 2 - vec2(0, 110)
  expect off_center.x.abs() < max(320 - size.x, 0) / 2 + 0.1
  expect off_center.y.abs() < max(220 - size.y, 0) / 2 + 0.1
  expect size.x < 320.1 or size.y < 220.1
}

test "a pointer lands on what's shown under it, or the nearest edge" (
  changes: List<Change>,
  x: u8,
  y: u8,
) {
  (camera, uv) = (camera_after(changes), vec2(F32(x), F32(y)) / 255)
  under = camera.shown().top_left + uv * camera.shown().size
  expect (camera.point_at(uv) - vec2(clamp(under.x, -160, 160), clamp(under.y, 0, 220))).length()
    < 0.01
}
