import shading { vec2 }
import test_tabs { BrowserTab, css, open_blank_tab, open_tab, wait }
import ./saved { Pair, SavedMarble, SavedTable }
import ./helpers/boxes { expect_apart, tab_with_widest_words }
import ./helpers/mills { open_mill_file, shows_mill, tab_with_handmade_mill }
import ./helpers/pixels { color_near, look }
import ./helpers/readings { beat, bob, downloaded, is_pressed, stored }
import ./helpers/tabs { click_all, click_times, desk, hold_key, open_file, open_on, phone }
import ./helpers/toys { edited_mill }

with test_tabs

const all_in_pocket: List<Pair> = List.filled(4, (12, 0))

// The seats of the first three marbles, and then the ghost's.
fn downloaded_seats(tab: BrowserTab) -> List<Pair> {
  written = downloaded(tab)
  written.marbles[..3].filter_map(marble => marble.seat) + [written.ghost].filter_map(seat => seat)
}

test "the mill is stepped through its first beats, and back" {
  set_time_limit(5m)
  tab = tab_with_handmade_mill()
  expect beat(tab) == "Beat 0 of 72" and tab.is_disabled("Back")
  first_bob = bob(tab)
  tab.click("Step")
  expect beat(tab) == "Beat 1 of 72"
    and downloaded_seats(tab) == [(12, 2), (14, 0), (12, 0), (12, 2)]
  expect shows_mill(tab) and bob(tab) != first_bob
  click_times(tab, "Step", 3)
  expect beat(tab) == "Beat 4 of 72"
    and downloaded_seats(tab) == [(13, 4), (16, 1), (12, 4), (13, 4)]
  expect tab.is_visible("Play") and shows_mill(tab)

  click_times(tab, "Back", 2)
  expect beat(tab) == "Beat 2 of 72"
    and downloaded_seats(tab) == [(12, 3), (15, 0), (12, 2), (12, 3)]
  expect shows_mill(tab)
  click_times(tab, "Back", 2)
  expect beat(tab) == "Beat 0 of 72" and downloaded_seats(tab) == all_in_pocket
  expect shows_mill(tab) and bob(tab) == first_bob and tab.is_disabled("Back")

  // The keys still work once the button that had the focus is disabled.
  tab.press(".")
  expect beat(tab) == "Beat 1 of 72"
}

test "Back goes past the start of a lap, and remembers 72 beats" {
  set_time_limit(5m)
  tab = open_tab("/")
  open_mill_file(tab)
  hold_key(tab, ".", 72)
  expect beat(tab) == "Beat 1 of 72"
  for said in ["Beat 0 of 72", "Beat 71 of 72"] {
    tab.click("Back")
    expect beat(tab) == said and downloaded_seats(tab) == all_in_pocket
  }

  hold_key(tab, ",", 69)
  expect beat(tab) == "Beat 1 of 72"
    and downloaded_seats(tab) == [(12, 2), (14, 0), (12, 0), (12, 2)]
  expect tab.is_disabled("Back")
}

// At the usual speed, this looks twice in each beat.
fn play_until(tab: BrowserTab, said: Str) {
  while beat(tab) != said { wait(30ms) }
}

test "a lap that the motor played is taken back without pausing first, and stepped through again" {
  set_time_limit(10m)
  tab = open_on(desk)
  wait(6s)
  play_until(tab, "Beat 28 of 72")
  tab.click("Pause")
  first = downloaded(tab).marbles
  tab.click("Play")
  wait(4500ms)
  play_until(tab, "Beat 28 of 72")
  tab.click("Pause")
  second = downloaded(tab).marbles
  expect second != first

  tab.click("Play")
  hold_key(tab, ",", 71)
  wait(200ms)
  expect tab.is_visible("Play")
    and beat(tab) == "Beat 28 of 72"
    and downloaded(tab).marbles == first
  expect tab.is_disabled("Back") and tab.is_disabled("Undo")
  hold_key(tab, ".", 71)
  expect downloaded(tab).marbles == second and tab.is_disabled("Undo")
}

test "Back has nothing to take on a table that's just been set out or opened" {
  set_time_limit(2m)
  tab = open_tab("/")
  tab.click("Step")
  expect tab.is_enabled("Back")
  tab.click("Play")
  if each(false, true) { tab.click("Wheels") } else { open_mill_file(tab) }

  tab.press(",")
  expect tab.is_disabled("Back") and tab.is_visible("Pause") and beat(tab) == "Beat 0 of 72"
}

// The table is drawn in a slight perspective, which is less than a pixel here.
fn has_jade_at(tab: BrowserTab, x: F32) -> Bool {
  look(tab)
  color = color_near(tab, vec2(x, 0))
  color.g > 110 and color.g > color.r + 30
}

test "after Step or Back, a bead is drawn in its seat, and not on its way there" {
  set_time_limit(5m)
  tab = open_on(desk)
  click_all(tab, ["Pause", "Beads"])
  open_file(tab, "mill.json", edited_mill(it => it.ghost = none))
  wait(300ms)
  click_times(tab, "Step", 2)
  expect has_jade_at(tab, 15) and not has_jade_at(tab, 16)
  tab.click("Back")
  expect has_jade_at(tab, 14) and not has_jade_at(tab, 15)
}

test "on a phone, Step, Back and the beat are all in view below the table" {
  set_time_limit(5m)
  tab = open_on(phone)
  for label in ["Pause", "Wheels", "Step", "Step", "Back"] { tab.tap(label) }
  expect beat(tab) == "Beat 1 of 72"
  table_bottom = tab.bounding_box(css("canvas")).height
  for target in ["Step", "Back", css(".beat")] {
    box = tab.bounding_box(target)
    expect box.x >= 0.0 and box.x + box.width <= 390.0
    expect box.y >= table_bottom and box.y + box.height <= 800.0
  }

  expect [css("html"), css("main"), css(".motor")].all(it => not tab.overflows_horizontally(it))
}

test "on a desk, they take no more room than the panel had" {
  set_time_limit(2m)
  tab = open_tab("/")
  panel = tab.bounding_box(css(".motor"))
  expect panel.width < 218.0 and panel.height < 281.0
  expect not tab.overflows_horizontally(css(".motor header"))
}

test "Step pauses the motor, repeats while its key is held, and isn't a step to undo" {
  set_time_limit(2m)
  tab = open_tab("/")
  hold_key(tab, ".", 6)
  expect beat(tab) == "Beat 7 of 72" and tab.is_visible("Play") and tab.is_disabled("Undo")
}

test "stepped beats come back after a reload, and typing a name steps nothing" {
  set_time_limit(2m)
  tab = open_tab("/")
  click_all(tab, ["Pause", "Wheels"])
  expect tab.is_disabled("Back")
  for _ in 0..5 { tab.press(".") }
  tab.reload()
  expect tab.browser_messages().is_empty() and tab.is_visible("Play")
  expect beat(tab) == "Beat 5 of 72" and tab.is_disabled("Back")

  tab.click("Shelf")
  tab.type("Name", "Mill, no. 2")
  expect tab.value("Name") == "Mill, no. 2" and beat(tab) == "Beat 5 of 72"
}

test "neither Step nor Back makes a tab's table the one that the page reopens with" {
  set_time_limit(2m)
  (first, second) = (open_tab("/"), open_tab("/"))
  first.click("Streets")
  second.click("Wheels")
  wheels = stored(second)
  for key in [".", ".", ","] { first.press(key) }
  first.close()
  expect stored(second) == wheels
}

test "on a tablet, the heading, the beat and the buttons lie apart, and each takes its own tap" {
  set_time_limit(5m)
  (width, height) = each((1180, 820), (1024, 768), (962, 601))
  tab = tab_with_widest_words(width, height, is_touch: true)
  expect beat(tab) == "Beat 71 of 72"
  expect_apart(tab, ".motor header :is(h2, p, button)")
  tab.tap("Pause")
  expect tab.is_visible("Play")
  for (label, said) in [
    ("Step", "Beat 0 of 72"), ("Back", "Beat 71 of 72"), ("Reverse", "Beat 0 of 72"),
  ] {
    tab.tap(label)
    expect beat(tab) == said
  }

  expect not is_pressed(tab, "Eight")
}

test "in a short window, the mill's forecast covers no button" {
  set_time_limit(5m)
  tab = tab_with_handmade_mill()
  expect shows_mill(tab)
  click_all(tab, ["Zoom in", "Zoom out", "Zoom in", "Show all"])
  expect_apart(tab, "main > section, .zoom button")
}
