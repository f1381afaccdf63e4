import test_tabs { BrowserTab, css, open_tab, wait }
import ../forest/forest { Forest }
import ../looking { doomed, follow_doomed_bird, pixel_of, run_twin, tap_at }
import ../picture/stage { to_stage }
import ./picking

with test_tabs

fn followed_in(tab: BrowserTab) -> Int {
  name = tab.texts(css(".doing b"))[0]
  ((name.cut(' ').1 else "").to_int() else panic("a bird's name ends in its number")) - 1
}

test "an arrow key picks another bird" {
  tab = open_tab("/")
  first = followed_in(tab)
  tab.press_in(css("canvas"), "left")
  expect followed_in(tab) != first
}

test "the eagle is held by the space bar, until that's let go or the focus leaves" {
  set_time_limit(2m)
  tab = open_tab("/")
  tab.focus(css("canvas"))
  tab.key_down("space")
  wait(2s)
  expect tab.has_text(css(".news"), "This time it's real.")
  if each(true, false) { tab.key_up("space") } else { tab.focus("Pause") }
  wait(1s)
  expect not tab.has_text(css(".news"), "This time it's real.")
}

fn arrow_along(way: Vec2) -> Str {
  if way.x.abs() >= way.y.abs() {
    if way.x < 0 { "left" } else { "right" }
  } else {
    if way.y < 0 { "up" } else { "down" }
  }
}

test "the arrows lead to any bird that a tap could pick" {
  set_time_limit(4m)
  targets = picking.targets_in(Forest(1), 0, 0)
  goal = targets[each(0, 777, 1999)]
  tab = open_tab("/")
  tab.press("p")
  for _ in 0..150 {
    here = targets[followed_in(tab)]
    if here != goal {
      tab.press_in(css("canvas"), arrow_along(goal.point - here.point))
    }
  }

  expect followed_in(tab) == goal.number
}

test "the arrows take a held eagle wherever a drag could" {
  set_time_limit(2m)
  (arrow, offset) = each(
    ("left", vec2(-60, 0)),
    ("right", vec2(60, 0)),
    ("up", vec2(0, 60)),
    ("down", vec2(0, -60)),
  )
  tab = open_tab("/")
  tab.press("p")
  bird = followed_in(tab)
  tab.focus(css("canvas"))
  tab.key_down("space")
  tab.key_down(arrow)
  for _ in 0..5 { tab.key_repeat(arrow) }
  tab.key_up(arrow)
  tab.press("p")
  wait(1050ms)

  var twin = Forest(1)
  twin.eagle.steer(twin.birds[bird].body.at + offset)
  run_twin(edit twin, 1s)
  expect tab.texts(css(".tally dd"))[0] == twin.insects.ledger.dropped.with_commas()
  expect followed_in(tab) == bird
}

test "plus zooms in on the middle of the picture, and minus zooms out again" {
  set_time_limit(2m)
  tab = open_tab("/")
  tab.resize(1300, 660)
  tab.press("p")
  bird = Forest(1).birds.sorted_by(one => (pixel_of(one.body.at) - vec2(300, 500)).length())[0]
  pixel = pixel_of(bird.body.at, 1)
  for (key, picks_it) in [("+", false), ("-", true)] {
    tab.press_in(css("canvas"), key)
    tab.point_at(css("canvas"), F64(pixel.x), F64(pixel.y))
    tab.pointer_down()
    tab.pointer_up()
    expect (followed_in(tab) == bird.number) == picks_it
  }
}

test "the arrows and E work from where the followed bird was taken" {
  set_time_limit(2m)
  tab = open_tab("/")
  tab.resize(1300, 660)
  var twin = follow_doomed_bird(tab)
  wait(10010ms)
  run_twin(edit twin, 10s)
  place = twin.birds[doomed].body.at
  expect tab.has_text(css(".doing"), "was taken")

  tab.press("e")
  twin.raid(place)
  wait(2s)
  tab.press("p")
  run_twin(edit twin, 2s)
  expect tab.texts(css(".tally dd"))[0] == twin.insects.ledger.dropped.with_commas()

  tab.press_in(css("canvas"), "left")
  picked = twin.birds[followed_in(tab)]
  step = to_stage(picked.body.at) - to_stage(place)
  expect picked.is_alive() and step.x < 0 and step.length() < 30
}

test "a close camera stays where the followed bird was taken, even when its newcomer has come" {
  set_time_limit(4m)
  tab = open_tab("/")
  tab.resize(1300, 660)
  var twin = follow_doomed_bird(tab)
  tab.press("z")
  tab.press("f")
  wait(12070ms)
  tab.press("p")
  wait(2s)
  run_twin(edit twin, 1s)
  place = twin.birds[doomed].body.at
  run_twin(edit twin, 59350ms)
  expect twin.birds[doomed].serial == 2800 and (twin.birds[doomed].body.at - place).length() > 12

  expect tab.texts(css(".census dd"))[4] == "1"
  tap_at(tab, vec2(480, 330))
  expect (twin.birds[followed_in(tab)].body.at - place).length() < 6
}
