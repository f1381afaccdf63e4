import test_tabs { BrowserTab, css, open_tab, wait }

with test_tabs

fn seconds_charted(tab: BrowserTab) -> Int {
  (tab.attribute(css(".chart .of-tit"), "points") else "").split(' ').list().size - 1
}

test "the eagle can be sent by its button or its key" {
  set_time_limit(2m)
  tab = open_tab("/")
  if each(true, false) { tab.click("Send the eagle") } else { tab.press("e") }
  wait(2s)
  expect tab.has_text(css(".news"), "This time it's real.")
  expect tab.texts(css(".standings td:nth-child(3)"))[2] != "0"
}

test "time can be hurried five times over, stopped, and started again" {
  set_time_limit(2m)
  tab = open_tab("/")
  tab.click("Hurry time")
  wait(1100ms)
  expect seconds_charted(tab) == 5
  tab.press("p")
  wait(2s)
  expect seconds_charted(tab) == 5
  tab.click("Pause")
  wait(1s)
  expect seconds_charted(tab) == 6
}

test "mimicry can be switched on" {
  tab = open_tab("/")
  expect not tab.is_checked("Ignored drongos mimic other voices")
  tab.click("Ignored drongos mimic other voices")
  wait(500ms)
  expect tab.is_checked("Ignored drongos mimic other voices")
}

test "the eagle hunts by itself when it's let, and starting over undoes everything" {
  set_time_limit(2m)
  tab = open_tab("/")
  tab.click("The eagle hunts by itself")
  wait(2s)
  expect tab.has_text(css(".news"), "This time it's real.")
  tab.click("Start over")
  wait(400ms)
  expect tab.has_text(css(".news"), "The sky is empty.") and seconds_charted(tab) == 0
  expect tab.texts(css(".standings .figure")) == List.filled(5, "70%")
  expect not tab.is_checked("The eagle hunts by itself")
}

test "the forest goes on through an uproar with the sound on" {
  set_time_limit(2m)
  tab = open_tab("/")
  tab.point_at(css("canvas"), 1.0, 1.0)  // This moves the test to Chromium, which has real audio.
  tab.click("Hear the calls")
  tab.press("e")
  wait(2100ms)
  expect tab.attribute("Hear the calls", "aria-pressed") == "true" and seconds_charted(tab) == 2
}

test "holding P down pauses the forest" {
  tab = open_tab("/")
  tab.key_down("p")
  tab.key_repeat("p")
  tab.key_up("p")
  expect tab.attribute("Pause", "aria-pressed") == "true"
}

test "a key that's held down does just what one press does" {
  set_time_limit(2m)
  key = commands[each(0..commands.size)].keys
  (pressed, held) = (open_tab("/"), open_tab("/"))
  pressed.press(key)
  held.key_down(key)
  for _ in 0..3 {
    wait(500ms)
    held.key_repeat(key)
    expect held.count(css("[aria-pressed=true]")) == pressed.count(css("[aria-pressed=true]"))
  }

  wait(500ms)
  expect held.screen() == pressed.screen()
}

test "at 1280 by 720, the switches and all the figures show without scrolling" {
  set_time_limit(2m)
  tab = open_tab("/")
  tab.resize(1280, 720)
  tab.press("e")
  wait(3s)

  // Each part begins below the one before, so the switches cover nothing.
  var bottom = 0.0
  for part in [".standings", ".chart", ".census", ".mind", ".tally", ".what-if"] {
    box = tab.bounding_box(css(part))
    expect box.y >= bottom and box.x + box.width <= 1280.0
    bottom = box.y + box.height
  }

  expect bottom <= 720.0
  for part in ["aside", ".standings"] { expect not tab.overflows_horizontally(css(part)) }
}
