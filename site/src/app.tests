import test_tabs { BrowserTab, TestColor, css, open_blank_tab, open_tab, wait }

with test_tabs

// The software GPU is slow, so the window is small.
fn open_table() -> BrowserTab {
  tab = open_blank_tab()
  tab.add_gpu()
  tab.resize(800, 504)
  tab.visit("/")
  wait(50ms)
  tab
}

test "the table is wooden, and has dark hollows" {
  set_time_limit(2m)
  tab = open_table()
  (top, pocket) =
    (tab.color_at(css("canvas"), 400.0, 252.0), tab.color_at(css("canvas"), 360.0, 183.0))
  expect top.r > 90 and top.r > top.g > top.b
  expect pocket.r < 60
}

test "a browser with no GPU is told why there's no table" {
  tab = open_tab("/")
  wait(1s)
  expect tab.is_visible("This page needs WebGPU.")
}
