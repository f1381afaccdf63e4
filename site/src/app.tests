import test_tabs { BrowserTab, css, open_blank_tab, open_tab, wait }

with test_tabs

fn open_forest() -> BrowserTab {
  tab = open_blank_tab()
  tab.add_gpu()
  tab.resize(640, 440)
  tab.visit("/")
  wait(50ms)
  tab
}

test "a browser with no GPU is told so" {
  tab = open_tab("/")
  expect tab.is_visible("This page needs a browser that has WebGPU.")
}

test "the floor is dark, and fades into bright mist in the distance" {
  set_time_limit(2m)
  tab = open_forest()
  (near, far) =
    (tab.color_at(css("canvas"), 320.0, 420.0), tab.color_at(css("canvas"), 190.0, 48.0))
  expect 30 < near.g < 150 and near.b < near.g
  expect far.r > 150 and far.g > 150
}
