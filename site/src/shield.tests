import test_tabs { BrowserTab, css, role, wait }
import ./helpers/mills { mill_tally, tab_with_handmade_mill }
import ./helpers/readings { downloaded_grooves, is_pressed, stored, tally }
import ./helpers/tabs { click_all, desk, keep_as, open_kept, open_on, phone, show_shelf }

with test_tabs

// A point in the window.
type Spot = (F64, F64)

fn middle_of(tab: BrowserTab, target: Str) -> Spot {
  box = tab.bounding_box(target)
  (box.x + box.width / 2.0, box.y + box.height / 2.0)
}

// It goes to whatever is there.
fn click_at(tab: BrowserTab, spot: Spot, is_touch: Bool = false) {
  top = css(if tab.count(css(".drawer")) > 0 { ".drawer" } else { "main" })
  box = tab.bounding_box(top)
  (x, y) = (spot.0 - box.x, spot.1 - box.y)
  if is_touch {
    tab.finger_down(top, x, y)
    tab.finger_up()
  } else {
    tab.point_at(top, x, y)
    tab.pointer_down()
    tab.pointer_up()
  }
}

test "a double click on a kept table opens it and carves nothing, but a later click does" {
  set_time_limit(10m)
  tab = tab_with_handmade_mill()
  keep_as(tab, "Mill")
  tab.click("Wheels")
  tab.resize(1280, 720)
  tab.reload()
  wait(250ms)
  show_shelf(tab)
  wait(500ms)
  spot = middle_of(tab, "Open Mill")
  click_at(tab, spot)
  wait(each(80ms, 300ms))
  click_at(tab, spot)
  expect tally(tab) == mill_tally and downloaded_grooves(tab).size == 4
  tab.click("Undo")
  expect is_pressed(tab, "Wheels")

  open_kept(tab, "Mill")
  wait(1s)
  click_at(tab, spot)
  expect downloaded_grooves(tab).size == 7
}

test "a double click on Close leaves a blank table with no grooves" {
  set_time_limit(5m)
  tab = open_on(desk)
  tab.resize(1280, 720)
  click_all(tab, ["Blank", "Shelf"])
  wait(500ms)
  spot = middle_of(tab, "Close")
  for _ in 0..2 { click_at(tab, spot) }
  expect downloaded_grooves(tab).size == 0
}

// All that a click on the page could change. A tooltip only shows where the mouse is resting.
fn everything(tab: BrowserTab) -> (Text, Text?) {
  tips = tab.texts(role(:tooltip))
  (tab.screen().lines().filter(line => not tips.has(line)).join("\n"), stored(tab))
}

// A finger never lands in quite the same place twice.
fn expect_idle_second_click(tab: BrowserTab, spot: Spot, is_touch: Bool) {
  click_at(tab, spot, is_touch)
  wait(400ms)
  expect tab.count(css(".drawer, .toast")) == 0
  before = everything(tab)
  slip = if is_touch { 12.0 } else { 2.0 }
  click_at(tab, (spot.0 - slip, spot.1 + slip), is_touch)
  wait(1s)
  expect everything(tab) == before
}

test "whatever a double click or tap takes away, its second half does nothing to what was behind" {
  set_time_limit(10m)
  is_touch = each(false, true)
  tab = open_on(if is_touch { phone } else { desk })
  click_all(tab, ["Pause", "Blank"])
  keep_as(tab, "Bare")
  wait(1s)
  expect_idle_second_click(tab, middle_of(tab, "Dismiss"), is_touch)
  for target in ["Open Bare", "Close"] {
    show_shelf(tab)
    wait(500ms)
    expect_idle_second_click(tab, middle_of(tab, target), is_touch)
  }

  // A click outside the dialog closes it too.
  above = (middle_of(tab, css("canvas")).0, 100.0)
  for spot in [above, middle_of(tab, "Reverse"), middle_of(tab, css(".dial"))] {
    show_shelf(tab)
    wait(500ms)
    expect_idle_second_click(tab, spot, is_touch)
  }
}
