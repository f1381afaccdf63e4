// What style.css makes of the page on each kind of screen.
import shading { vec2 }
import test_tabs { BrowserTab, becomes_true, css, wait }
import ../driving { canvas_size, has_eagle, open_page }
import ../forest/forest { Forest }
import ../picture/camera { Camera }
import ../picture/stage { to_stage }

with test_tabs

test "at 1280 by 720, the switches and all the figures show without scrolling" {
  set_time_limit(2m)
  tab = open_page(width: 1280, height: 720)
  (key, time) = each(("e", 3s), ("c", 650ms))
  tab.press(key)
  wait(time)
  expect if key == "e" { has_eagle(tab) } else { tab.has_text(css("aside"), "heaviest") }

  // Each part begins below the one before, so the switches cover nothing.
  var bottom = 0.0
  for part in [".standings", ".chart", ".census", ".mind", ".tally", ".what-if"] {
    box = tab.bounding_box(css(part))
    expect box.y >= bottom and box.x + box.width <= 1280.0
    bottom = box.y + box.height
  }

  expect bottom <= 720.0
  for part in ["aside", ".standings"] { expect not tab.overflows_horizontally(css(part)) }
}

test "the page fits a phone" {
  set_time_limit(2m)
  tab = open_page(width: 360, height: 740)
  for part in ["html", "aside", "footer"] { expect not tab.overflows_horizontally(css(part)) }
}

test "an upright tablet opens with most of the birds in view" {
  set_time_limit(2m)
  (width, height) = each((768, 1024), (800, 1280), (1024, 1366))
  tab = open_page(width: width, height: height)
  size = canvas_size(tab)
  var opening = Camera()
  opening.resize(size.x / size.y)
  (first, last) = (opening.point_at(vec2(0, 0)), opening.point_at(vec2(1, 1)))
  points = Forest(1).birds.map(bird => to_stage(bird.body.at))
  expect points.count(point => first.x < point.x < last.x and first.y < point.y < last.y) > 1400

  // The whole notebook still shows, and no part of it covers another or the forest.
  boxes = tab.bounding_boxes(css("canvas, aside > *"))
  for k, box in boxes {
    expect box.x + box.width <= F64(width) and box.y + box.height <= F64(height)
    expect not boxes[..k].any(other => other.overlaps(box))
  }
}

// The news and the six buttons lie within this much of the window, and none covers another.
fn expect_footer_within(tab: BrowserTab, width: F64, height: F64) {
  boxes = tab.bounding_boxes(css(".news, .controls button"))
  expect boxes.size == 7 and not tab.overflows_horizontally(css("html"))
  for k, box in boxes {
    expect 0.0 <= box.x and box.x + box.width <= width
    expect 0.0 <= box.y and box.y + box.height <= height
    expect not boxes[..k].any(other => other.overlaps(box))
  }
}

test "all six buttons show without scrolling, and none covers another or the news" {
  set_time_limit(2m)
  (width, height, has_touch) =
    each((1280, 720, false), (390, 780, false), (390, 780, true), (780, 390, true))
  tab = open_page(width: width, height: height, has_touch: has_touch)

  // The news is at its longest during a raid.
  tab.press("e")
  wait(500ms)
  expect has_eagle(tab)

  // The forest cuts off whatever goes past its edge.
  forest = tab.bounding_box(css(".forest"))
  expect forest.x + forest.width <= F64(width) and forest.y + forest.height <= F64(height)
  expect_footer_within(tab, forest.width, forest.height)
}

// Pointing fails where a button is cut off or covered. It's slow, so it starts at `first_pointed`.
fn expect_buttons_in_reach(tab: BrowserTab, width: Int, height: Int, first_pointed: Int = 0) {
  expect_footer_within(tab, F64(width), F64(height))
  for k, box in tab.bounding_boxes(css(".controls button")) {
    expect box.width >= 44.0 and box.height >= 44.0
    if k < first_pointed { continue }
    tab.point_at(css(".controls button:nth-of-type({k + 1})"), box.width - 1.0, 22.0)
  }
}

test "a small phone shows all six buttons whole, before and after the news of my lie" {
  set_time_limit(4m)
  sizes = [(568, 320), (592, 336), (640, 360), (320, 568)]
  tab = open_page(width: 568, height: 320, has_touch: true)
  for (time, news) in [(2020ms, "The sky is empty."), (4400ms, "At your word, a shrike")] {
    wait(time)
    expect tab.has_text(css(".news"), news)
    for (width, height) in sizes {
      tab.resize(width, height)
      expect_buttons_in_reach(tab, width, height)
    }

    tab.press("c")
  }
}

test "every screen from 568 by 320, held either way, shows all six buttons with the longest news" {
  set_time_limit(8m)
  tab = open_page(width: 568, height: 320, has_touch: true)
  tab.focus(css("canvas"))
  tab.key_down("space")
  wait(600ms)
  tab.key_up("space")
  expect becomes_true(2s, () => tab.has_text(css(".news"), "true alarms are still spreading"))
  tab.press("p")

  // These are even steps, and both sides of each size at which style.css changes the layout.
  longer_sides = List.filled_by(16, k => 568 + k * 29) + [639, 640, 760, 761, 870, 871]
  for long in longer_sides {
    for short in [320, 500, 501, long - 1] {
      for (width, height) in [(long, short), (short, long)] {
        tab.resize(width, height)
        expect_buttons_in_reach(tab, width, height, first_pointed: 5)
      }
    }
  }
}
