import shading { vec2 }
import test_tabs { BrowserTab, TestColor, css, wait }
import ../driving {
  canvas_size, followed_name, hold_pointer, name_of, open_page, pixel_of, run_twin, tap_at,
}
import ../forest/forest { Forest }
import ../looking { color_at, look }
import ../picture/stage { to_ground }

with test_tabs

type Zoomer = fingers | wheel | minus_key

// On a page that has just opened, this pauses the forest before its first tick.
fn pause_and_zoom_out(tab: BrowserTab, zoomer: Zoomer) {
  tab.press("p")
  wait(50ms)
  match zoomer {
    :fingers => {
      tab.finger_down(css("canvas"), 50.0, 150.0, finger: 1)
      tab.finger_down(css("canvas"), 350.0, 150.0, finger: 2)
      tab.finger_move(css("canvas"), 80.0, 150.0, finger: 2)
      for finger in [2, 1] { tab.finger_up(finger: finger) }
    }
    :wheel => for _ in 0..10 { tab.scroll_by(css("canvas"), 0.0, 120.0) }
    :minus_key => for _ in 0..10 { tab.press_in(css("canvas"), "-") }
  }
}

test "zooming out shows the whole forest between plain bands, and taps and holds still land" {
  set_time_limit(8m)
  (width, height, zoomer) =
    each((768, 1024, Zoomer.minus_key), (390, 780, :fingers), (1300, 400, :wheel))
  tab = open_page(width: width, height: height, has_touch: true, has_gpu: true)
  pause_and_zoom_out(tab, zoomer)
  look(tab)

  // The whole stage would be 960 by 660 in `pixel_of`'s pixels.
  size = canvas_size(tab)
  scale = min(size.x / 960, size.y / 660)
  corner = (size - vec2(960, 660) * scale) / 2
  across = if corner.x > corner.y { vec2(1, 0) } else { vec2(0, 1) }
  for side in [across, -across] {
    edge = size / 2 + side * vec2(480, 330) * scale
    for k in -3..=3 {
      along = across.perpendicular() * F32(k * 50)
      expect color_at(tab, edge + along + side * 2) == TestColor { r: 14, g: 23, b: 18, a: 255 }
      expect color_at(tab, edge + along - side * 2) != TestColor { r: 14, g: 23, b: 18, a: 255 }
    }
  }

  birds = Forest(1).birds
  pixels = birds.map(bird => corner + pixel_of(bird.body.at, 1.2) * scale)
  expect pixels.all(pixel => 0 < pixel.x < size.x and 0 < pixel.y < size.y)
  leftmost = birds.sorted_by(bird => pixels[Int(bird.slot)].x)[0]
  tap_at(tab, pixels[Int(leftmost.slot)])
  expect followed_name(tab) == name_of(leftmost)

  // A tenth of a unit changes the panic, so the twin's eagle is held at just the same whole pixel.
  // The picture has a whole number of those, and is stretched by the fraction that's left over.
  held = (corner + pixel_of(leftmost.body.at) * scale).map(part => part.round())
  from_middle = (held / size - 0.5) * size.map(part => part.round())
  var twin = Forest(1)
  twin.eagle.steer(to_ground(from_middle / (3 * scale) + vec2(0, 110)))
  run_twin(edit twin, 1s)
  expect twin.insects.ledger.dropped > 0

  tab.press("p")
  hold_pointer(tab, F64(held.x), F64(held.y))
  wait(1010ms)
  tab.press("p")
  expect tab.texts(css(".tally dd"))[0] == twin.insects.ledger.dropped.with_commas()
}

test "a tap in a band counts as at the picture's nearest edge" {
  set_time_limit(4m)
  tab = open_page(height: 400, has_touch: true, has_gpu: true)
  pause_and_zoom_out(tab, :minus_key)

  // The picture is 582 pixels wide, and its left edge is 189 from the canvas's.
  birds = Forest(1).birds
  for y in [F32(120), 240] {
    edge = vec2(0, y * 660 / 400)
    nearest = birds.sorted_by(bird => (pixel_of(bird.body.at, 1.2) - edge).length())[0]
    tap_at(tab, vec2(5, y))
    expect followed_name(tab) == name_of(nearest)
  }
}
