import test_tabs { open_tab }
import ./helpers/readings { empty_tally, is_pressed, tally }
import ./helpers/tabs { click_all, hold_key }

with test_tabs

test "the keys choose tools, pause, change the overlay, undo and redo" {
  tab = open_tab("/")
  tab.click("Blank")
  for key in ["4", "p", "o", "r"] { tab.press(key) }
  expect is_pressed(tab, "Pour") and tab.is_visible("Play")
  expect is_pressed(tab, "Overlay")
  expect not is_pressed(tab, "Clover")

  for _ in 0..2 { tab.press("ctrl+z") }
  expect is_pressed(tab, "Pumps")
  tab.press("ctrl+shift+z")
  expect tally(tab) == empty_tally
}

test "O goes from Both to Overlay, Beads and Both again" {
  tab = open_tab("/")
  for label in ["Overlay", "Beads", "Both"] {
    tab.press("o")
    expect is_pressed(tab, label)
  }
}

test "holding R for a second doesn't push an earlier table out of Undo's reach" {
  set_time_limit(2m)
  tab = open_tab("/")
  tab.click("Blank")
  hold_key(tab, "r", 25)
  for _ in 0..26 { tab.press("ctrl+z") }
  expect is_pressed(tab, "Pumps")
}

test "holding any plain key does just what pressing it once does" {
  set_time_limit(2m)
  (held, pressed) = (open_tab("/"), open_tab("/"))
  for key in "abcdefghijklmnopqrstuvwxyz0123456789".chars {
    hold_key(held, "{key}", 1)
    pressed.press("{key}")
    expect held.screen() == pressed.screen()
  }
}

test "holding Ctrl+Z goes on undoing" {
  set_time_limit(2m)
  tab = open_tab("/")
  click_all(tab, ["Blank", "Orbit", "Eight"])
  tab.key_down("ctrl")
  hold_key(tab, "z", 2)
  expect tab.is_disabled("Undo")
}
