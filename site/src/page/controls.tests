import test_tabs { BrowserTab, css, open_tab, wait }
import ../driving { first_followed, follow_watchful_drongo, has_eagle, open_page, pixel_of, tap_at }
import ../forest/forest { Forest }

with test_tabs

fn seconds_charted(tab: BrowserTab) -> Int {
  (tab.attribute(css(".chart .of-tit"), "points") else "").split(' ').list().size - 1
}

fn is_pressed(tab: BrowserTab, label: Str) -> Bool {
  tab.attribute(label, "aria-pressed") == "true"
}

test "each button has its name, its tip and its key, and only the toggles can be pressed in" {
  tab = open_tab("/")
  expect tab.texts(css(".controls button")) == ["Send the eagle", "Cry eagle", "", "", "", ""]
  for k, (label, tip, key, pressed) in [
    ("Send the eagle", "A raid on five flocks", "E", "neither"),
    ("Cry eagle", "A false alarm beside your bird", "C", "neither"),
    ("Look closer", "Look closer", "Z", "false"),
    ("Hurry time", "Hurry time", "F", "false"),
    ("Pause", "Pause", "P", "false"),
    ("Hear the calls", "Hear the calls", "S", "false"),
  ] {
    button = css(".controls button:nth-of-type({k + 1})")
    expect tab.name_of(button) == label and tab.attribute(button, "data-tip") == tip
    expect tab.attribute(button, "data-tip-keys") == key
    expect (tab.attribute(button, "aria-pressed") else "neither") == pressed
  }
}

test "the eagle can be sent by its button or its key" {
  set_time_limit(2m)
  tab = open_tab("/")
  if each(true, false) { tab.click("Send the eagle") } else { tab.press("e") }
  wait(2s)
  expect has_eagle(tab)
  expect tab.texts(css(".standings td:nth-child(3)"))[2] != "0"
}

test "time can be hurried five times over, stopped, and started again" {
  set_time_limit(2m)
  tab = open_tab("/")
  tab.click("Hurry time")
  wait(1100ms)
  expect seconds_charted(tab) == 5
  tab.press("p")
  wait(2s)
  expect seconds_charted(tab) == 5
  tab.click("Pause")
  wait(1s)
  expect seconds_charted(tab) == 6
}

test "hurrying ends a pause, and hurrying again goes back to the normal pace" {
  set_time_limit(2m)
  tab = open_tab("/")
  tab.press("p")
  tab.press("f")
  expect is_pressed(tab, "Hurry time") and not is_pressed(tab, "Pause")
  wait(2050ms)
  expect seconds_charted(tab) == 10
  tab.press("f")
  wait(2s)
  expect seconds_charted(tab) == 12
}

test "Z presses and releases Look closer, and zooming by hand releases it too" {
  tab = open_tab("/")
  for (key, is_close) in [("z", true), ("-", false), ("z", true), ("z", false)] {
    tab.press_in(css("canvas"), key)
    expect is_pressed(tab, "Look closer") == is_close
  }
}

test "mimicry can be switched on" {
  tab = open_tab("/")
  expect not tab.is_checked("Ignored drongos mimic other voices")
  tab.click("Ignored drongos mimic other voices")
  wait(500ms)
  expect tab.is_checked("Ignored drongos mimic other voices")
}

test "the eagle hunts by itself when it's let, and starting over undoes everything" {
  set_time_limit(2m)
  tab = open_tab("/")
  tab.click("The eagle hunts by itself")
  wait(2s)
  expect has_eagle(tab)
  tab.click("Start over")
  wait(400ms)
  expect tab.has_text(css(".news"), "The sky is empty.") and seconds_charted(tab) == 0
  expect tab.texts(css(".standings .figure")) == List.filled(5, "70%")
  expect not tab.is_checked("The eagle hunts by itself")
}

test "the eagle hunts every fifty seconds, until that's switched off" {
  set_time_limit(8m)
  tab = open_tab("/")
  tab.click("The eagle hunts by itself")
  for (time, is_there) in [(2s, true), (38s, false), (12s, true)] {
    wait(time)
    expect has_eagle(tab) == is_there
  }

  wait(8s)
  tab.click("The eagle hunts by itself")
  wait(42s)
  expect not has_eagle(tab)
  wait(18s)
  expect tab.texts(css(".census dd")) == ["2,800", "2", "1", "3", "6"]
}

test "starting over ends mimicry and hurry, but keeps the close look and the picked voice" {
  set_time_limit(2m)
  tab = open_tab("/")
  tab.click("Ignored drongos mimic other voices")
  tab.click(css(".name.of-shrike"))
  tab.press("z")
  tab.press("f")
  wait(2s)
  tab.click("Start over")
  expect not tab.is_checked("Ignored drongos mimic other voices")
  expect is_pressed(tab, "Look closer") and not is_pressed(tab, "Hurry time")
  expect tab.texts(css(".hint")) == ["Bright birds still believe shrikes. Dark ones have stopped."]
}

test "the forest goes on through an uproar with the sound on" {
  set_time_limit(2m)
  tab = open_tab("/")
  tab.point_at(css("canvas"), 1.0, 1.0)  // This moves the test to Chromium, which has real audio.
  tab.click("Hear the calls")
  tab.press("e")
  wait(2100ms)
  expect is_pressed(tab, "Hear the calls") and seconds_charted(tab) == 2
}

test "holding P down pauses the forest" {
  tab = open_tab("/")
  tab.key_down("p")
  tab.key_repeat("p")
  tab.key_up("p")
  expect is_pressed(tab, "Pause")
}

test "a key that's held down does just what one press does" {
  set_time_limit(2m)
  key = Order.all[each(0..Order.all.size)].shortcut
  (pressed, held) = (open_tab("/"), open_tab("/"))
  pressed.press(key)
  held.key_down(key)
  for _ in 0..3 {
    wait(500ms)
    held.key_repeat(key)
    expect held.count(css("[aria-pressed=true]")) == pressed.count(css("[aria-pressed=true]"))
  }

  wait(500ms)
  expect held.screen() == pressed.screen()
}

// The drongos' and the shrikes'. In a fresh forest, none lies unasked in the first second.
fn lies_in(tab: BrowserTab) -> List<Text> { tab.texts(css(".standings td:nth-child(4)"))[..2] }

test "the followed drongo cries eagle in the next tick, by the button or its key" {
  set_time_limit(2m)
  tab = open_page()
  follow_watchful_drongo(tab)
  tab.press("p")
  if each(true, false) { tab.click("Cry eagle") } else { tab.press("c") }
  wait(60ms)
  expect lies_in(tab) == ["1", "0"]
  expect tab.texts(css(".doing")) == ["Drongo 2602 is after dropped insects."]

  // Another press doesn't put off the end of its four seconds.
  wait(1s)
  tab.press("c")
  wait(2950ms)
  expect tab.texts(css(".doing")) == ["Drongo 2602 is after dropped insects."]
  wait(250ms)
  expect tab.texts(css(".doing")) == ["Drongo 2602 is keeping watch."]
  expect tab.has_text(css(".news"), "At your word, a drongo cried eagle, and stole")
}

test "the page tells of my lie from the tick that it ends, for five seconds" {
  set_time_limit(2m)
  tab = open_tab("/")
  wait(2020ms)
  tab.press("c")

  // It ends in tick 181, at 6.03 seconds.
  wait(4040ms)
  for _ in 0..50 {
    expect tab.texts(css(".news")) == ["At your word, a shrike cried eagle, and stole 18 insects."]
    wait(100ms)
  }

  wait(540ms)
  expect tab.texts(css(".news")) == ["A drongo cried eagle, and stole 19 insects."]
}

test "a pause holds up the five seconds of my lie's news" {
  set_time_limit(2m)
  tab = open_tab("/")
  wait(2020ms)
  tab.press("c")
  wait(4480ms)
  tab.press("p")
  mine = "At your word, a shrike cried eagle, and stole 18 insects."
  wait(20s)
  expect tab.texts(css(".news")) == [mine]
  tab.press("p")
  wait(4300ms)
  expect tab.texts(css(".news")) == [mine]
  wait(800ms)
  expect tab.texts(css(".news")) == ["A drongo cried eagle, and stole 19 insects."]
}

test "the panel stays with a bird that a shrike cries eagle beside" {
  set_time_limit(2m)
  tab = open_tab("/")
  tab.click("Cry eagle")
  wait(650ms)
  expect lies_in(tab) == ["0", "1"]
  expect tab.texts(css(".doing")) == ["Babbler 2646 is hiding, on the word of others."]
  wait(3s)
  expect tab.texts(css(".mind .figure"))[..2] == ["70%", "60%"]
}

test "presses wait for the end of a pause, count as one, and stay with the bird they were for" {
  set_time_limit(2m)
  tab = open_page()
  follow_watchful_drongo(tab)
  paused = tab.texts(css("aside, .news"))
  for _ in 0..3 {
    tab.press("c")
    wait(200ms)
  }

  expect tab.texts(css("aside, .news")) == paused

  // The nearest liar to this one is a shrike.
  if each(false, true) {
    tap_at(tab, pixel_of(Forest(1).birds[first_followed].body.at, 0.9))
  }

  tab.press("p")
  for time in [60ms, 800ms] {
    wait(time)
    expect lies_in(tab) == ["1", "0"]
  }
}

test "starting over forgets a request" {
  set_time_limit(2m)
  (asked, unasked) = (open_tab("/"), open_tab("/"))
  for tab in [asked, unasked] { tab.press("p") }
  for _ in 0..3 { asked.press("c") }
  for tab in [asked, unasked] { tab.click("Start over") }
  wait(5s)
  expect asked.screen() == unasked.screen() and seconds_charted(asked) >= 4
}

test "holding C, or Enter on the button, raises one lie" {
  set_time_limit(2m)
  key = each("c", "enter")
  tab = open_tab("/")
  tab.focus("Cry eagle")
  tab.key_down(key)
  for _ in 0..5 {
    wait(50ms)
    expect tab.is_enabled("Cry eagle")
    tab.key_repeat(key)
  }

  wait(400ms)
  expect lies_in(tab) == ["0", "1"]
}

test "while none can lie, the button is dimmed and C does nothing, and the other keys still work" {
  set_time_limit(2m)
  tab = open_tab("/")
  tab.point_at(css("canvas"), 1.0, 1.0)  // This moves the test to Chromium, which has a real focus.
  for _ in 0..6 {
    tab.click("Cry eagle")
    wait(34ms)
  }

  expect tab.is_disabled("Cry eagle") and lies_in(tab) == ["3", "3"]
  tab.press("c")
  wait(400ms)
  expect lies_in(tab) == ["3", "3"]

  // The button still had the focus when it was dimmed.
  tab.press("p")
  expect is_pressed(tab, "Pause")
  expect tab.is_disabled("Cry eagle")

  // It comes back with a bird of another flock, a new forest, or the end of a thief's four seconds.
  match each(0..3) {
    0 => for _ in 0..60 { tab.press_in(css("canvas"), "up") }
    1 => tab.click("Start over")
    else => {
      tab.press("p")
      wait(3500ms)
    }
  }

  expect tab.is_enabled("Cry eagle")
}
