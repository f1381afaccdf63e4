import test_tabs { BrowserTab, css, open_tab, wait }

with test_tabs

fn followed_in(tab: BrowserTab) -> Int {
  name = tab.texts(css(".doing b"))[0]
  ((name.cut(' ').1 else "").to_int() else panic("a bird's name ends in its number")) - 1
}

test "an arrow key picks another bird" {
  tab = open_tab("/")
  first = followed_in(tab)
  tab.press_in(css("canvas"), "left")
  expect followed_in(tab) != first
}

test "the eagle is held by the space bar, until that's let go or the focus leaves" {
  set_time_limit(2m)
  tab = open_tab("/")
  tab.focus(css("canvas"))
  tab.key_down("space")
  wait(2s)
  expect tab.has_text(css(".news"), "This time it's real.")
  if each(true, false) { tab.key_up("space") } else { tab.focus("Pause") }
  wait(1s)
  expect not tab.has_text(css(".news"), "This time it's real.")
}
