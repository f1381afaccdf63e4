// Helpers for the tests that open the page on a GPU and look at its picture.
import shading { Vec2, direction, vec2 }
import test_tabs { BrowserTab, TestColor, css, open_blank_tab, wait }
import ./forest/call { Call }
import ./forest/forest { Forest }
import ./rules/species { Species }

// The number of the bird that `follow_doomed_bird` follows.
pub const doomed = 2676

// The number of the bird that `follow_watchful_drongo` follows.
pub const watchful = 2601

// The canvas shows the whole stage, at three pixels to a unit. Drawing is slow in a test, so it's
// only on while the test looks.
pub fn open_forest() -> BrowserTab {
  tab = open_blank_tab()
  tab.add_gpu()
  tab.resize(1300, 660)
  tab.visit("/")
  tab.set_gpu_drawing(false)
  tab
}

pub fn look(tab: BrowserTab) {
  tab.set_gpu_drawing(true)
  wait(34ms)
  tab.set_gpu_drawing(false)
}

// The forest is paused until the press counts as a hold, so the eagle comes at the very next tick.
pub fn hold_pointer(tab: BrowserTab, x: F64, y: F64) {
  tab.press("p")
  tab.point_at(css("canvas"), x, y)
  tab.pointer_down()
  wait(250ms)
  tab.press("p")
}

pub fn tap_at(tab: BrowserTab, pixel: Vec2) {
  tab.point_at(css("canvas"), F64(pixel.x), F64(pixel.y))
  tab.pointer_down()
  tab.pointer_up()
}

// Follows the first bird that a raid on the nearest flock will take, and starts that raid. Returns
// a twin of the forest, in the same state.
pub fn follow_doomed_bird(tab: BrowserTab) -> Forest {
  var twin = Forest(1)
  start = twin.birds[doomed].body.at
  tab.press("p")
  tap_at(tab, pixel_of(start, 0.9))
  tab.press("e")
  tab.press("p")
  twin.raid(start)
  twin
}

// Pauses the forest before its first tick, and follows a drongo of the nearest flock.
pub fn follow_watchful_drongo(tab: BrowserTab) {
  tab.resize(1300, 660)
  tab.press("p")
  tap_at(tab, pixel_of(Forest(1).birds[watchful].body.at, 1.4))
  expect tab.texts(css(".doing")) == ["Drongo 2602 is keeping watch."]
}

// Where a place should be drawn. This is worked out by hand, and shares nothing with the page.
pub fn pixel_of(place: Vec2, height: F32 = 0) -> Vec2 {
  vec2(480 + 1170 * place.x / place.y, 1170 * (215 - height) / place.y - 330)
}

pub fn color_at(tab: BrowserTab, pixel: Vec2) -> TestColor {
  tab.color_at(css("canvas"), F64(pixel.x), F64(pixel.y))
}

// The species that has this color, if any does. Nothing in the scenery is as bright.
pub fn species_colored(color: TestColor) -> Species? {
  TestColor { r, g, b, .. } = color
  if min(r, min(g, b)) > 160 and g >= r and g >= b { return :warbler }
  if b > 150 and b > r and r > g + 10 { return :drongo }
  if b > 150 and b >= g and g > r + 15 { return :tit }
  if r > 170 and r > g + 40 and g < b + 35 { return :shrike }
  if r > 180 and r > g and g > b + 35 { return :babbler }
  none
}

// The colors of the 25 pixels around a point.
pub fn colors_near(tab: BrowserTab, pixel: Vec2) -> List<TestColor> {
  List.filled_by(25, k => color_at(tab, pixel + vec2(F32(k % 5 - 2), F32(k / 5 - 2))))
}

pub fn shows_near(tab: BrowserTab, pixel: Vec2, species: Species) -> Bool {
  colors_near(tab, pixel).count(color => species_colored(color) == species) >= 3
}

// The page's forest always starts from the same seed, so a test can run a twin of it to learn where
// things should be.
pub fn run_twin(edit twin: Forest, time: Duration) {
  for _ in 0..time.ms() * 30 / 1000 { twin.tick() }
}

// Whether most of a call's ring is found, in the color of its voice. Birds, bushes and trunks hide
// some of it, and the part that the eagle's shadow may dim isn't looked for.
pub fn shows_ring(tab: BrowserTab, call: Call, eagle_at: Vec2) -> Bool {
  directions = List
    .filled_by(16, k => direction(F32(k) * 0.393))
    .filter(outward => (call.from + outward * call.radius() - eagle_at).length() > 30)
  found = directions.count(outward => crosses_ring(tab, call, outward))
  found >= 4 and found * 8 >= directions.size * 5
}

// Whether the ring is found by going this way from the caller.
pub fn crosses_ring(tab: BrowserTab, call: Call, outward: Vec2) -> Bool {
  places = List.filled_by(11, k => call.from + outward * (call.radius() + F32(k) * 0.4 - 0.5))
  places.any(place => species_colored(color_at(tab, pixel_of(place))) == call.voice)
}

pub fn is_insect_green(color: TestColor) -> Bool {
  color.g > 225 and color.g > color.r + 10 and color.g > color.b + 50
}
