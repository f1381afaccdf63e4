import test_tabs { BrowserTab, css, open_tab, wait }
import ../driving { followed_name, has_eagle }

with test_tabs

type Grip = mouse | finger | space_bar

fn take_hold(tab: BrowserTab, grip: Grip) {
  match grip {
    :mouse => {
      tab.point_at(css("canvas"), 480.0, 400.0)
      tab.pointer_down()
    }
    :finger => tab.finger_down(css("canvas"), 400.0, 300.0)
    :space_bar => {
      tab.focus(css("canvas"))
      tab.key_down("space")
    }
  }
}

// This uses a finger that no grip does, since the grips are never lifted.
fn expect_tap_to_pick_a_bird(tab: BrowserTab) {
  expect followed_name(tab) == "Babbler 2646"
  tab.finger_down(css("canvas"), 200.0, 300.0, finger: 2)
  tab.finger_up(finger: 2)
  expect followed_name(tab) != "Babbler 2646"
}

// test/back_and_forward.py does the same for leaving the page.
test "hiding the tab lets go of the eagle" {
  set_time_limit(4m)
  tab = open_tab("/")
  take_hold(tab, each(Grip.mouse, Grip.space_bar))
  wait(2s)
  expect has_eagle(tab)
  tab.hide()
  tab.show()
  wait(3s)
  expect tab.has_text(css(".news"), "The eagle has gone")
  expect_tap_to_pick_a_bird(tab)
}

test "a raid goes on when its hidden tab is shown again" {
  set_time_limit(2m)
  tab = open_tab("/")
  tab.press("e")
  wait(1s)
  tab.hide()
  wait(10s)
  tab.show()
  wait(3s)
  expect has_eagle(tab)
}

test "whatever was pressed, and for however long, a hidden tab comes back with nothing held" {
  set_time_limit(8m)
  grips = Grip.all.filter(_ => each(false, true))
  (has_raid, time) = (each(false, true), each(100ms, 300ms))
  tab = open_tab("/")
  tab.press("p")
  if has_raid { tab.press("e") }
  for grip in grips { take_hold(tab, grip) }
  wait(time)
  tab.hide()
  wait(1s)
  tab.show()
  tab.press("p")
  wait(500ms)

  // A brief press may yet be a tap, and two pointers are a pinch. Neither holds the eagle.
  was_held = grips.has(:space_bar) or (time > 200ms and grips.has(:mouse) != grips.has(:finger))
  expect has_eagle(tab) == (has_raid and not was_held)
  expect_tap_to_pick_a_bird(tab)
  tapped = followed_name(tab)
  tab.press_in(css("canvas"), "right")
  expect followed_name(tab) != tapped
}
