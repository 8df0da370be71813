import shading { vec2 }
import test_tabs { BrowserTab, open_tab, wait }
import ./saved { Pair }
import ./helpers/mills { open_mill_file, shows_mill, tab_with_handmade_mill }
import ./helpers/pixels { color_near, look }
import ./helpers/readings { beat, bob, downloaded }
import ./helpers/tabs { click_all, click_times, desk, hold_key, open_file, open_on }
import ./helpers/toys { edited_mill }

with test_tabs

test "the bob goes round at the chosen speed, and stops while it's paused" {
  set_time_limit(5m)
  tab = open_on(desk)
  tab.type("Speed", "36")
  tab.click("Orbit")
  wait(1s)
  tab.click("Pause")
  across = bob(tab).0
  expect across < -83.0
  wait(500ms)
  expect bob(tab).0 == across
  tab.click("Play")
  wait(100ms)
  expect bob(tab).0 != across
}

// ## Step and Back

const all_in_pocket: List<Pair> = List.filled(4, (12, 0))

// The seats of the first three marbles, and then the ghost's.
fn downloaded_seats(tab: BrowserTab) -> List<Pair> {
  written = downloaded(tab)
  written.marbles[..3].filter_map(marble => marble.seat) + [written.ghost].filter_map(seat => seat)
}

test "the mill is stepped through its first beats, and back" {
  set_time_limit(5m)
  tab = tab_with_handmade_mill()
  expect beat(tab) == "Beat 0 of 72" and tab.is_disabled("Back")
  first_bob = bob(tab)
  tab.click("Step")
  expect beat(tab) == "Beat 1 of 72"
    and downloaded_seats(tab) == [(12, 2), (14, 0), (12, 0), (12, 2)]
  expect shows_mill(tab) and bob(tab) != first_bob
  click_times(tab, "Step", 3)
  expect beat(tab) == "Beat 4 of 72"
    and downloaded_seats(tab) == [(13, 4), (16, 1), (12, 4), (13, 4)]
  expect tab.is_visible("Play") and shows_mill(tab)

  click_times(tab, "Back", 2)
  expect beat(tab) == "Beat 2 of 72"
    and downloaded_seats(tab) == [(12, 3), (15, 0), (12, 2), (12, 3)]
  expect shows_mill(tab)
  click_times(tab, "Back", 2)
  expect beat(tab) == "Beat 0 of 72" and downloaded_seats(tab) == all_in_pocket
  expect shows_mill(tab) and bob(tab) == first_bob and tab.is_disabled("Back")

  // The keys still work once the button that had the focus is disabled.
  tab.press(".")
  expect beat(tab) == "Beat 1 of 72"
}

test "Back goes past the start of a lap, and remembers 72 beats" {
  set_time_limit(5m)
  tab = open_tab("/")
  open_mill_file(tab)
  hold_key(tab, ".", 72)
  expect beat(tab) == "Beat 1 of 72"
  for said in ["Beat 0 of 72", "Beat 71 of 72"] {
    tab.click("Back")
    expect beat(tab) == said and downloaded_seats(tab) == all_in_pocket
  }

  hold_key(tab, ",", 69)
  expect beat(tab) == "Beat 1 of 72"
    and downloaded_seats(tab) == [(12, 2), (14, 0), (12, 0), (12, 2)]
  expect tab.is_disabled("Back")
}

// At the usual speed, this looks twice in each beat.
fn play_until(tab: BrowserTab, said: Str) {
  while beat(tab) != said { wait(30ms) }
}

test "a lap that the motor played is taken back without pausing first, and stepped through again" {
  set_time_limit(10m)
  tab = open_on(desk)
  wait(6s)
  play_until(tab, "Beat 28 of 72")
  tab.click("Pause")
  first = downloaded(tab).marbles
  tab.click("Play")
  wait(4500ms)
  play_until(tab, "Beat 28 of 72")
  tab.click("Pause")
  second = downloaded(tab).marbles
  expect second != first

  tab.click("Play")
  hold_key(tab, ",", 71)
  wait(200ms)
  expect tab.is_visible("Play")
    and beat(tab) == "Beat 28 of 72"
    and downloaded(tab).marbles == first
  expect tab.is_disabled("Back") and tab.is_disabled("Undo")
  hold_key(tab, ".", 71)
  expect downloaded(tab).marbles == second and tab.is_disabled("Undo")
}

test "Back has nothing to take on a table that's just been set out or opened" {
  set_time_limit(2m)
  tab = open_tab("/")
  tab.click("Step")
  expect tab.is_enabled("Back")
  tab.click("Play")
  if each(false, true) { tab.click("Wheels") } else { open_mill_file(tab) }

  tab.press(",")
  expect tab.is_disabled("Back") and tab.is_visible("Pause") and beat(tab) == "Beat 0 of 72"
}

// The table is drawn in a slight perspective, which is less than a pixel here.
fn has_jade_at(tab: BrowserTab, x: F32) -> Bool {
  look(tab)
  color = color_near(tab, vec2(x, 0))
  color.g > 110 and color.g > color.r + 30
}

test "after Step or Back, a bead is drawn in its seat, and not on its way there" {
  set_time_limit(5m)
  tab = open_on(desk)
  click_all(tab, ["Pause", "Beads"])
  open_file(tab, "mill.json", edited_mill(it => it.ghost = none))
  wait(300ms)
  click_times(tab, "Step", 2)
  expect has_jade_at(tab, 15) and not has_jade_at(tab, 16)
  tab.click("Back")
  expect has_jade_at(tab, 14) and not has_jade_at(tab, 15)
}

test "Step pauses the motor, repeats while its key is held, and isn't a step to undo" {
  set_time_limit(2m)
  tab = open_tab("/")
  hold_key(tab, ".", 6)
  expect beat(tab) == "Beat 7 of 72" and tab.is_visible("Play") and tab.is_disabled("Undo")
}

test "stepped beats come back after a reload, and typing a name steps nothing" {
  set_time_limit(2m)
  tab = open_tab("/")
  click_all(tab, ["Pause", "Wheels"])
  expect tab.is_disabled("Back")
  for _ in 0..5 { tab.press(".") }
  tab.reload()
  expect tab.browser_messages().is_empty() and tab.is_visible("Play")
  expect beat(tab) == "Beat 5 of 72" and tab.is_disabled("Back")

  tab.click("Shelf")
  tab.type("Name", "Mill, no. 2")
  expect tab.value("Name") == "Mill, no. 2" and beat(tab) == "Beat 5 of 72"
}
