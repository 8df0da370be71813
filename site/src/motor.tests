import test_tabs { BrowserTab, css, open_tab, wait }
import ./app { hold_key, open_table }
import ./autosave { make_mill, shows_mill, stored }
import ./drawer { downloaded }
import ./saved { Pair, SavedTable }

with test_tabs

fn beat(tab: BrowserTab) -> Text { tab.texts(css(".motor .beat")).join("") }

fn click_times(tab: BrowserTab, label: Str, times: Int) {
  for _ in 0..times { tab.click(label) }
}

// The seats of the first three marbles, and then the ghost's.
fn seats(tab: BrowserTab) -> List<Pair> {
  written = SavedTable.read(downloaded(tab))
  written.marbles[..3].filter_map(marble => marble.seat) + [written.ghost].filter_map(seat => seat)
}

test "the mill is stepped through its first beats" {
  set_time_limit(5m)
  tab = open_table()
  make_mill(tab)
  expect beat(tab) == "Beat 0 of 72"
  tab.click("Step")
  expect beat(tab) == "Beat 1 of 72" and seats(tab) == [(12, 2), (14, 0), (12, 0), (12, 2)]
  click_times(tab, "Step", 3)
  expect beat(tab) == "Beat 4 of 72" and seats(tab) == [(13, 4), (16, 1), (12, 4), (13, 4)]
  expect tab.is_visible("Play") and shows_mill(tab)
}

test "Step pauses the motor, repeats while its key is held, and isn't a step to undo" {
  set_time_limit(2m)
  tab = open_tab("/")
  hold_key(tab, ".", 6)
  expect beat(tab) == "Beat 7 of 72" and tab.is_visible("Play") and tab.is_disabled("Undo")
}

test "stepped beats come back after a reload, and typing a name steps nothing" {
  set_time_limit(2m)
  tab = open_tab("/")
  for label in ["Pause", "Wheels"] { tab.click(label) }
  for _ in 0..5 { tab.press(".") }
  tab.reload()
  expect tab.browser_messages().is_empty() and tab.is_visible("Play")
  expect beat(tab) == "Beat 5 of 72"

  tab.click("Shelf")
  tab.type("Name", "Mill, no. 2")
  expect tab.value("Name") == "Mill, no. 2"
  tab.click("Close")
  expect beat(tab) == "Beat 5 of 72"
}

test "stepping doesn't make a tab's table the one that the page reopens with" {
  set_time_limit(2m)
  (first, second) = (open_tab("/"), open_tab("/"))
  first.click("Streets")
  second.click("Wheels")
  wheels = stored(second)
  for key in [".", "."] { first.press(key) }
  first.close()
  expect stored(second) == wheels
}
