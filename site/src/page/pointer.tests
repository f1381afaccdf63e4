import shading { vec2 }
import test_tabs { BrowserTab, css, open_tab, wait }
import ../driving { followed_name, has_eagle, name_of, open_page, pixel_of }
import ../forest/forest { Forest }

with test_tabs

test "a finger flies the eagle, until its touch is interrupted" {
  set_time_limit(2m)
  tab = open_tab("/")
  tab.finger_down(css("canvas"), 300.0, 500.0)
  tab.finger_move(css("canvas"), 400.0, 500.0)
  wait(1s)
  expect has_eagle(tab)
  tab.cancel_touch()
  wait(1s)
  expect not has_eagle(tab)
}

// Flies the eagle for a third of a second, midway between two of the chart's samples.
fn swoop() -> BrowserTab {
  tab = open_page()
  wait(1850ms)
  tab.point_at(css("canvas"), 480.0, 500.0)
  tab.pointer_down()
  wait(500ms)
  tab.pointer_up()
  tab
}

test "the chart shades a visit that lasts less than a second" {
  set_time_limit(2m)
  tab = swoop()
  wait(2s)
  expect tab.texts(css(".standings td:nth-child(3)"))[2] != "0"
  expect tab.count(css(".chart rect")) == 1
}

test "the true alarms that a swoop leaves behind aren't called false" {
  set_time_limit(2m)
  tab = swoop()
  wait(650ms)
  expect tab.texts(css(".standings td:nth-child(3)"))[2] != "0"
  expect tab.texts(css(".news")) == [
    "The eagle has gone, but true alarms are still spreading. It took 1 bird, which hadn't ignored an alarm.",
  ]
}

test "two fingers zoom in, and don't bring the eagle" {
  set_time_limit(2m)
  tab = open_page()
  wait(17ms)
  tab.press("p")
  tab.finger_down(css("canvas"), 480.0, 450.0, finger: 1)
  tab.finger_down(css("canvas"), 580.0, 450.0, finger: 2)
  tab.finger_move(css("canvas"), 680.0, 450.0, finger: 2)
  wait(500ms)
  tab.finger_up(finger: 2)
  tab.finger_up(finger: 1)

  // Every bird is now twice as far from the finger that stayed still.
  bird = Forest(1).birds.sorted_by(one => (pixel_of(one.body.at) - vec2(300, 500)).length())[0]
  pixel = pixel_of(bird.body.at, 1) * 2 - vec2(480, 450)
  tab.finger_down(css("canvas"), F64(pixel.x), F64(pixel.y))
  tab.finger_up()
  expect followed_name(tab) == name_of(bird)

  tab.press("p")
  tab.finger_down(css("canvas"), 480.0, 450.0, finger: 1)
  tab.finger_down(css("canvas"), 580.0, 450.0, finger: 2)
  wait(1s)
  expect tab.has_text(css(".news"), "The sky is empty.")
}
