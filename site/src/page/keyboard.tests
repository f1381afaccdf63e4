import test_tabs { BrowserTab, css, open_tab, wait }
import ../driving {
  doomed, follow_doomed_bird, followed_name, has_eagle, name_of, open_page, pixel_of, run_twin,
  tap_at,
}
import ../forest/bird { Bird }
import ../forest/forest { Forest }
import ../picture/stage { to_stage }
import ./picking

with test_tabs

// The twin of the bird that the page follows.
fn followed_in(tab: BrowserTab, twin: Forest) -> Bird {
  name = followed_name(tab)
  twin.birds.first_where(bird => name_of(bird) == name) else panic("the twin has no {name}")
}

test "an arrow key picks another bird" {
  tab = open_tab("/")
  first = followed_name(tab)
  tab.press_in(css("canvas"), "left")
  expect followed_name(tab) != first
}

test "the eagle is held by the space bar, until that's let go or the focus leaves" {
  set_time_limit(2m)
  tab = open_tab("/")
  tab.focus(css("canvas"))
  tab.key_down("space")
  wait(2s)
  expect has_eagle(tab)
  if each(true, false) { tab.key_up("space") } else { tab.focus("Pause") }
  wait(1s)
  expect not has_eagle(tab)
}

test "letting go of the space bar calls off a raid that would have gone on" {
  set_time_limit(2m)
  is_held = each(true, false)
  tab = open_tab("/")
  tab.focus(css("canvas"))
  if is_held { tab.key_down("space") }
  wait(1s)
  tab.press("e")
  wait(1s)
  if is_held { tab.key_up("space") }
  wait(3s)
  if is_held {
    expect tab.texts(css(".news"))
      == ["The eagle has gone. It took 1 bird, which hadn't ignored an alarm."]
  } else {
    expect has_eagle(tab)
  }
}

fn arrow_along(way: Vec2) -> Str {
  if way.x.abs() >= way.y.abs() {
    if way.x < 0 { "left" } else { "right" }
  } else {
    if way.y < 0 { "up" } else { "down" }
  }
}

test "the arrows lead to any bird that a tap could pick" {
  set_time_limit(4m)
  twin = Forest(1)
  targets = picking.targets_in(twin, 0, none)
  goal = targets[each(0, 777, 1999)]
  tab = open_tab("/")
  tab.press("p")
  for _ in 0..150 {
    slot = followed_in(tab, twin).slot
    here = targets.first_where(target => target.slot == slot) else panic("it's drawn")
    if here != goal {
      tab.press_in(css("canvas"), arrow_along(goal.point - here.point))
    }
  }

  expect followed_name(tab) == name_of(twin.birds[goal.slot])
}

test "the arrows take a held eagle wherever a drag could" {
  set_time_limit(2m)
  (arrow, offset) = each(
    ("left", vec2(-60, 0)),
    ("right", vec2(60, 0)),
    ("up", vec2(0, 60)),
    ("down", vec2(0, -60)),
  )
  tab = open_tab("/")
  tab.press("p")
  var twin = Forest(1)
  bird = followed_in(tab, twin)
  tab.focus(css("canvas"))
  tab.key_down("space")
  tab.key_down(arrow)
  for _ in 0..5 { tab.key_repeat(arrow) }
  tab.key_up(arrow)
  tab.press("p")
  wait(1050ms)

  twin.eagle.steer(bird.body.at + offset)
  run_twin(edit twin, 1s)
  expect tab.texts(css(".tally dd"))[0] == twin.insects.ledger.dropped.with_commas()
  expect followed_name(tab) == name_of(bird)
}

test "plus zooms in on the middle of the picture, and minus zooms out again" {
  set_time_limit(2m)
  tab = open_page()
  tab.press("p")
  bird = Forest(1).birds.sorted_by(one => (pixel_of(one.body.at) - vec2(300, 500)).length())[0]
  pixel = pixel_of(bird.body.at, 1)
  for (key, picks_it) in [("+", false), ("-", true)] {
    tab.press_in(css("canvas"), key)
    tap_at(tab, pixel)
    expect (followed_name(tab) == name_of(bird)) == picks_it
  }
}

test "the arrows and E work from where the followed bird was taken" {
  set_time_limit(2m)
  tab = open_page()
  var twin = follow_doomed_bird(tab)
  wait(10010ms)
  run_twin(edit twin, 10s)
  place = twin.birds[doomed].body.at
  expect tab.has_text(css(".doing"), "was taken")

  tab.press("e")
  twin.raid(place)
  wait(2s)
  tab.press("p")
  run_twin(edit twin, 2s)
  expect tab.texts(css(".tally dd"))[0] == twin.insects.ledger.dropped.with_commas()

  tab.press_in(css("canvas"), "left")
  picked = followed_in(tab, twin)
  step = to_stage(picked.body.at) - to_stage(place)
  expect picked.is_alive() and step.x < 0 and step.length() < 30
}

test "a close camera stays where the followed bird was taken, even when its newcomer has come" {
  set_time_limit(4m)
  tab = open_page()
  var twin = follow_doomed_bird(tab)
  tab.press("z")
  tab.press("f")
  wait(12070ms)
  tab.press("p")
  wait(2s)
  run_twin(edit twin, 1s)
  place = twin.birds[doomed].body.at
  run_twin(edit twin, 59350ms)
  expect twin.birds[doomed].number == 2801 and (twin.birds[doomed].body.at - place).length() > 12

  expect tab.texts(css(".census dd"))[4] == "1"
  tap_at(tab, vec2(480, 330))
  expect (followed_in(tab, twin).body.at - place).length() < 6
}
