import shading { vec2 }

test "a route goes on to the nearest flock that it hasn't been to" {
  flocks = [90, 10, -25, 30].map(x => Flock { at: vec2(F32(x), 400), heading: 0 })
  expect route(flocks, vec2(0, 400), 3).map(stop => stop.x) == [10, 30, -25]
  expect route(flocks, vec2(0, 400), 9).size == 4
}
