// Helpers for the tests that look at the picture, in a page that was opened with a GPU.
import shading { Vec2, direction, vec2 }
import test_tabs { BrowserTab, TestColor, css, wait }
import ./driving { pixel_of }
import ./forest/call { Call }
import ./rules/species { Species }

// Drawing is slow in a test, so it's only on while the test looks.
pub fn look(tab: BrowserTab) {
  tab.set_gpu_drawing(true)
  wait(34ms)
  tab.set_gpu_drawing(false)
}

pub fn color_at(tab: BrowserTab, pixel: Vec2) -> TestColor {
  tab.color_at(css("canvas"), F64(pixel.x), F64(pixel.y))
}

// The species that has this color, if any does. Nothing in the scenery is as bright.
pub fn species_colored(color: TestColor) -> Species? {
  TestColor { r, g, b, .. } = color
  if min(r, min(g, b)) > 160 and g >= r and g >= b { return :warbler }
  if b > 150 and b > r and r > g + 10 { return :drongo }
  if b > 150 and b >= g and g > r + 15 { return :tit }
  if r > 170 and r > g + 40 and g < b + 35 { return :shrike }
  if r > 180 and r > g and g > b + 35 { return :babbler }
  none
}

// The colors of the 25 pixels around a point.
pub fn colors_near(tab: BrowserTab, pixel: Vec2) -> List<TestColor> {
  List.filled_by(25, k => color_at(tab, pixel + vec2(F32(k % 5 - 2), F32(k / 5 - 2))))
}

pub fn shows_near(tab: BrowserTab, pixel: Vec2, species: Species) -> Bool {
  colors_near(tab, pixel).count(color => species_colored(color) == species) >= 3
}

// Whether most of a call's ring is found, in the color of its voice. Birds, bushes and trunks hide
// some of it, and the part that the eagle's shadow may dim isn't looked for.
pub fn shows_ring(tab: BrowserTab, call: Call, eagle_at: Vec2) -> Bool {
  directions = List
    .filled_by(16, k => direction(F32(k) * 0.393))
    .filter(outward => (call.from + outward * call.radius() - eagle_at).length() > 30)
  found = directions.count(outward => crosses_ring(tab, call, outward))
  found >= 4 and found * 8 >= directions.size * 5
}

// Whether the ring is found by going this way from the caller.
pub fn crosses_ring(tab: BrowserTab, call: Call, outward: Vec2) -> Bool {
  places = List.filled_by(11, k => call.from + outward * (call.radius() + F32(k) * 0.4 - 0.5))
  places.any(place => species_colored(color_at(tab, pixel_of(place))) == call.voice)
}

pub fn is_insect_green(color: TestColor) -> Bool {
  color.g > 225 and color.g > color.r + 10 and color.g > color.b + 50
}
