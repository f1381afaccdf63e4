// Helpers for the tests that open the page, work it and read its words.
import shading { Vec2, vec2 }
import test_tabs { BrowserTab, css, open_blank_tab, wait }
import ./forest/bird { Bird }
import ./forest/forest { Forest, Slot }

// A fresh page follows Babbler 2646.
pub const first_followed = Slot(2645)

// `follow_doomed_bird` follows Babbler 2677.
pub const doomed = Slot(2676)

// `follow_watchful_drongo` follows Drongo 2602.
pub const watchful = Slot(2601)

// At the usual size, the canvas shows the whole stage at three pixels to a unit, as `pixel_of`
// expects. A GPU draws nothing until the test calls `look`.
pub fn open_page(
  width: Int = 1300,
  height: Int = 660,
  has_touch: Bool = false,
  has_gpu: Bool = false,
) -> BrowserTab {
  tab = open_blank_tab()
  if has_gpu { tab.add_gpu() }
  if has_touch { tab.add_touch_screen() }
  tab.resize(width, height)
  tab.visit("/")
  if has_gpu { tab.set_gpu_drawing(false) }
  tab
}

// The page's forest always starts from the same seed, so a test can run a twin of it to learn where
// things should be.
pub fn run_twin(edit twin: Forest, time: Duration) {
  for _ in 0..time.ms() * 30 / 1000 { twin.tick() }
}

pub fn canvas_size(tab: BrowserTab) -> Vec2 {
  box = tab.bounding_box(css("canvas"))
  vec2(F32(box.width), F32(box.height))
}

// Where a place should be drawn. This is worked out by hand, and shares nothing with the page.
pub fn pixel_of(place: Vec2, height: F32 = 0) -> Vec2 {
  vec2(480 + 1170 * place.x / place.y, 1170 * (215 - height) / place.y - 330)
}

// The forest is paused until the press counts as a hold, so the eagle comes at the very next tick.
pub fn hold_pointer(tab: BrowserTab, x: F64, y: F64) {
  tab.press("p")
  tab.point_at(css("canvas"), x, y)
  tab.pointer_down()
  wait(250ms)
  tab.press("p")
}

pub fn tap_at(tab: BrowserTab, pixel: Vec2) {
  tab.point_at(css("canvas"), F64(pixel.x), F64(pixel.y))
  tab.pointer_down()
  tab.pointer_up()
}

// Follows the first bird that a raid on the nearest flock will take, and starts that raid. Returns
// a twin of the forest, in the same state.
pub fn follow_doomed_bird(tab: BrowserTab) -> Forest {
  var twin = Forest(1)
  start = twin.birds[doomed].body.at
  tab.press("p")
  tap_at(tab, pixel_of(start, 0.9))
  tab.press("e")
  tab.press("p")
  twin.raid(start)
  twin
}

// Pauses the forest before its first tick, and follows a drongo of the nearest flock.
pub fn follow_watchful_drongo(tab: BrowserTab) {
  tab.press("p")
  tap_at(tab, pixel_of(Forest(1).birds[watchful].body.at, 1.4))
  expect tab.texts(css(".doing")) == ["Drongo 2602 is keeping watch."]
}

pub fn has_eagle(tab: BrowserTab) -> Bool { tab.has_text(css(".news"), "This time it's real.") }

// What the page calls the bird that it follows.
pub fn followed_name(tab: BrowserTab) -> Text {
  [name] = tab.texts(css(".doing b")) else panic("the page names one bird")
  name
}

// What the page should call a bird.
pub fn name_of(bird: Bird) -> Text { "{bird.species.title} {bird.number}" }
