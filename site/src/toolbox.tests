import shading { Vec2, vec2 }
import test_tabs { BrowserTab, TestColor, wait }
import ./carving { Dot, Groove }
import ./helpers/mills { shows_mill, tab_with_handmade_mill }
import ./helpers/pixels { color_near, is_hollow, look }
import ./helpers/readings {
  downloaded, downloaded_grooves, empty_tally, is_pressed, pumps_tally, tally,
}
import ./helpers/tabs {
  click_all, click_times, desk, open_on, point_to, set_pocket_size, start_blank, stroke,
  stroke_along,
}

with test_tabs

test "grooves and pockets appear where they're carved, and can be filled in or undone" {
  set_time_limit(5m)
  tab = open_on(desk)
  click_all(tab, ["Blank", "Beads"])
  (groove, its_copy, pocket) = (vec2(10, 0), vec2(-5, 8.66), vec2(4, -1.1))
  expect not is_hollow(tab, groove)
  stroke(tab, [vec2(4, 0), vec2(16, 0)])
  expect is_hollow(tab, groove) and is_hollow(tab, its_copy) and not is_hollow(tab, pocket)

  tab.click("Pocket")
  stroke(tab, [vec2(4, 0)])
  expect is_hollow(tab, pocket)

  tab.click("Fill")
  stroke(tab, [vec2(10, 0.5)])
  point_to(tab, vec2(0, 20))
  expect not is_hollow(tab, groove)
  tab.click("Undo")
  expect is_hollow(tab, groove)
}

fn around(tab: BrowserTab, middle: Vec2, radius: F32) -> List<TestColor> {
  List.filled_by(6, k => color_near(tab, middle + shading.direction(F32(k)) * radius))
}

test "poured marbles have the chosen color, and are counted out of the cup and back" {
  set_time_limit(5m)
  tab = open_on(desk)
  expect tally(tab) == pumps_tally
  click_all(tab, ["Blank", "Beads", "×1", "Pocket"])
  set_pocket_size(tab, 3)
  stroke(tab, [vec2(0, 0)])
  click_all(tab, ["Pour", "jade"])
  for _ in 0..5 { stroke(tab, [vec2(0, 0)]) }
  wait(300ms)
  look(tab)
  expect tally(tab) == "3 on the table, 2,397 in the cup"
  expect around(tab, vec2(0, 0), 0.6).any(color => color.g > 150 and color.g > color.r + 50)

  tab.click("Scoop")
  stroke(tab, [vec2(2, 0)])
  wait(300ms)
  look(tab)
  expect tally(tab) == empty_tally
  expect around(tab, vec2(0, 0), 0.6).all(color => color.g < 110)
}

test "a smaller pocket tips the mill's last marble into the cup, and one Undo brings it back" {
  set_time_limit(5m)
  tab = tab_with_handmade_mill()
  set_pocket_size(tab, 2)
  stroke(tab, [vec2(12, 0)])
  expect tally(tab) == "2 on the table, 2,398 in the cup"
  expect downloaded(tab).marbles[..3].map(marble => marble.seat) == [(12, 0), (12, 0), none]
  tab.click("Undo")
  expect shows_mill(tab) and downloaded(tab).pockets.map(pocket => pocket.holds) == [5]
}

// ## Undo and Redo

test "Undo takes back 20 of 21 strokes, and Redo makes them all again" {
  set_time_limit(10m)
  tab = open_on(desk)
  start_blank(tab)
  row = List.filled_by(21, k => Groove(Dot { q: k - 10, r: 0 }, :east))
  for groove in row { stroke_along(tab, groove.from, [:east]) }
  click_times(tab, "Undo", 20)
  expect tab.is_disabled("Undo") and downloaded_grooves(tab) == Set.of(row[..1])
  click_times(tab, "Redo", 20)
  expect tab.is_disabled("Redo") and downloaded_grooves(tab) == Set.of(row)
}

test "reversing in the middle of a pour is undone in the order that it all happened" {
  set_time_limit(5m)
  tab = open_on(desk)
  tab.click("Pour")
  point_to(tab, vec2(0, -18))
  tab.pointer_down()
  wait(100ms)
  tab.press("r")
  halfway = tally(tab)
  wait(100ms)
  tab.pointer_up()
  expect tally(tab) != halfway

  for is_clover in [false, true] {
    tab.press("ctrl+z")
    expect tally(tab) == halfway
    expect is_pressed(tab, "Clover") == is_clover
  }

  tab.press("ctrl+z")
  expect tally(tab) == pumps_tally
  expect tab.is_disabled("Undo")
}
