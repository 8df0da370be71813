import shading { Vec2, vec2 }
import test_tabs { BrowserTab, TestColor, css, open_blank_tab, open_tab, wait }
import ./carving { Junction }
import ./plane
import ./tools { Tool }
import ./helpers/boxes { expect_apart, tab_with_widest_words }
import ./helpers/carvings { triangle_and_diamond }
import ./helpers/pixels { color_near, is_hollow, look }
import ./helpers/readings { bob, empty_tally, forecast, is_pressed, not_saved, pumps_tally, tally }
import ./helpers/tabs {
  carve_ring, click_all, click_times, desk, draw_loop, hold_key, open_on, phone, point_to,
  set_pocket_size, stroke,
}

with test_tabs

test "the table is wooden, with a dark groove that's full of colored beads" {
  set_time_limit(5m)
  tab = open_on(desk)
  look(tab)
  top = color_near(tab, vec2(0, 0))
  expect top.r > 60 and top.r > top.g > top.b

  // This is the straight side of the pink ring, at the top.
  groove = List.filled_by(32, k => color_near(tab, vec2(F32(k) / 2 - 8, -20.78)))
  expect groove.any(color => color.r < 45) and groove.any(color => color.r > 180 and color.g < 130)
}

test "a browser with no GPU is told why there's no table" {
  tab = open_tab("/")
  wait(1s)
  expect tab.is_visible("This page needs WebGPU.")
}

test "a drag where no table has been drawn carves nothing, and doesn't freeze the page" {
  set_time_limit(1m)
  tab = open_tab("/")
  wait(1s)
  tab.point_at(css("canvas"), 640.0, 200.0)
  tab.pointer_down()
  for (x, y) in [(2.0, 767.0), (600.0, 200.0)] { tab.point_at(css("canvas"), x, y) }
  tab.pointer_up()
  expect tab.is_disabled("Undo")
}

test "the overlay paints a circuit green and a trap red, and can be turned off" {
  set_time_limit(5m)
  tab = open_on(desk)
  (circuit, trap) = (vec2(-10, -17.32), vec2(0, -20.78))
  tab.click("Overlay")
  look(tab)
  expect color_near(tab, circuit).g > color_near(tab, circuit).r + 30
  expect color_near(tab, trap).r > color_near(tab, trap).g + 50

  tab.click("Beads")
  look(tab)
  expect color_near(tab, circuit).g < color_near(tab, circuit).r + 30
}

test "zooming in enlarges the table until it fills the canvas" {
  set_time_limit(5m)
  tab = open_on(desk)
  look(tab)
  expect color_near(tab, vec2(-92, -53)).r < 40
  tab.click("Zoom in")
  look(tab)
  expect color_near(tab, vec2(-92, -53)).r > 50
}

fn around(tab: BrowserTab, middle: Vec2, radius: F32) -> List<TestColor> {
  List.filled_by(6, k => color_near(tab, middle + shading.direction(F32(k)) * radius))
}

test "grooves and pockets appear where they're carved, and can be filled in or undone" {
  set_time_limit(5m)
  tab = open_on(desk)
  click_all(tab, ["Blank", "Beads"])
  (groove, its_copy, pocket) = (vec2(10, 0), vec2(-5, 8.66), vec2(4, -1.1))
  expect not is_hollow(tab, groove)
  stroke(tab, [vec2(4, 0), vec2(16, 0)])
  expect is_hollow(tab, groove) and is_hollow(tab, its_copy) and not is_hollow(tab, pocket)

  tab.click("Pocket")
  stroke(tab, [vec2(4, 0)])
  expect is_hollow(tab, pocket)

  tab.click("Fill")
  stroke(tab, [vec2(10, 0.5)])
  point_to(tab, vec2(0, 20))
  expect not is_hollow(tab, groove)
  tab.click("Undo")
  expect is_hollow(tab, groove)
}

test "poured marbles have the chosen color, and are counted out of the cup and back" {
  set_time_limit(5m)
  tab = open_on(desk)
  expect tally(tab) == pumps_tally
  click_all(tab, ["Blank", "Beads", "×1", "Pocket"])
  set_pocket_size(tab, 3)
  stroke(tab, [vec2(0, 0)])
  click_all(tab, ["Pour", "jade"])
  for _ in 0..5 { stroke(tab, [vec2(0, 0)]) }
  wait(300ms)
  look(tab)
  expect tally(tab) == "3 on the table, 2,397 in the cup"
  expect around(tab, vec2(0, 0), 0.6).any(color => color.g > 150 and color.g > color.r + 50)

  tab.click("Scoop")
  stroke(tab, [vec2(2, 0)])
  wait(300ms)
  look(tab)
  expect tally(tab) == empty_tally
  expect around(tab, vec2(0, 0), 0.6).all(color => color.g < 110)
}

fn ring_color(tab: BrowserTab) -> TestColor {
  look(tab)
  color_near(tab, vec2(0, -6.93))
}

test "the overlay follows the loop of tilts, whether it's chosen, reversed or drawn" {
  set_time_limit(5m)
  tab = open_on(desk)
  carve_ring(tab)
  click_all(tab, ["Overlay", "Orbit"])
  clockwise = ring_color(tab)
  expect clockwise.g > clockwise.r + 30 and clockwise.g > clockwise.b

  tab.click("Reverse")
  counterclockwise = ring_color(tab)
  expect counterclockwise.b > counterclockwise.g + 30

  // A loop that only ever leans north leaves a marble at the top.
  draw_loop(tab, [vec2(-0.3, -0.8), vec2(0.3, -0.8), vec2(0, -0.5)])
  stuck = ring_color(tab)
  expect stuck.r > stuck.g + 50
  expect not is_pressed(tab, "Orbit")
  expect (bob(tab).0 + 30.0).abs() < 4.0 and (bob(tab).1 + 80.0).abs() < 4.0
}

test "the bob goes round at the chosen speed, and stops while it's paused" {
  set_time_limit(5m)
  tab = open_on(desk)
  tab.type("Speed", "36")
  tab.click("Orbit")
  wait(1s)
  tab.click("Pause")
  across = bob(tab).0
  expect across < -83.0
  wait(500ms)
  expect bob(tab).0 == across
  tab.click("Play")
  wait(100ms)
  expect bob(tab).0 != across
}

test "a lone marble goes round the ring that the page says it will" {
  set_time_limit(5m)
  tab = open_on(desk)
  carve_ring(tab)
  click_all(tab, ["Beads", "Orbit", "Trace"])
  stroke(tab, [vec2(8, 0)])
  expect forecast(tab)
    == "Your lone marble will circulate clockwise, on a route that takes 1 lap of the dial."

  // It reaches the west corner on beat 38, and waits there until beat 42.
  wait(2650ms)
  look(tab)
  expect color_near(tab, vec2(-8, 0)).b > 150 and color_near(tab, vec2(4, -6.93)).b < 50

  // It has a halo around it, and has left a trail along the bottom of the ring.
  expect color_near(tab, vec2(-9.1, 0)).b > 150 and color_near(tab, vec2(0, 6.93)).b > 120

  draw_loop(tab, [vec2(0, 1)])
  expect forecast(tab) == "Your lone marble will stick."
}

test "Trace makes no forecast while the table is held, since the motor's loop isn't what rolls it" {
  set_time_limit(5m)
  tab = open_on(desk)
  carve_ring(tab)
  click_all(tab, ["Orbit", "Trace"])
  stroke(tab, [vec2(8, 0)])
  tab.point_at(css(".dial"), 0.0, 100.0)
  tab.pointer_down()
  wait(1s)
  expect forecast(tab) == ""
  tab.pointer_up()
  expect forecast(tab) == "Your lone marble will stick."
}

test "a diamond that's off the middle is violet under the eight, and Trace agrees" {
  set_time_limit(5m)
  tab = open_on(desk)
  click_all(tab, ["Blank", "×1", "Overlay", "Eight"])
  stroke(tab, [vec2(12, 0), vec2(16, 0), vec2(18, 3.46), vec2(14, 3.46), vec2(12, 0)])
  point_to(tab, vec2(0, 20))
  look(tab)

  // These points take in both the floor and a chevron.
  top_side = List.filled_by(8, k => color_near(tab, vec2(13 + F32(k) / 4, 0)))
  expect top_side.all(color => color.b > color.g + 20) and top_side.any(color => color.b > 150)

  tab.click("Trace")
  stroke(tab, [vec2(12, 0)])
  expect forecast(tab)
    == "Your lone marble will circulate counterclockwise, on a route that takes 1 lap of the dial."
}

test "the keys choose tools, pause, change the overlay, undo and redo" {
  tab = open_tab("/")
  tab.click("Blank")
  for key in ["4", "p", "o", "r"] { tab.press(key) }
  expect is_pressed(tab, "Pour") and tab.is_visible("Play")
  expect is_pressed(tab, "Overlay")
  expect not is_pressed(tab, "Clover")

  for _ in 0..2 { tab.press("ctrl+z") }
  expect is_pressed(tab, "Pumps")
  tab.press("ctrl+shift+z")
  expect tally(tab) == empty_tally
}

test "holding R for a second doesn't push an earlier table out of Undo's reach" {
  set_time_limit(2m)
  tab = open_tab("/")
  tab.click("Blank")
  hold_key(tab, "r", 25)
  for _ in 0..26 { tab.press("ctrl+z") }
  expect is_pressed(tab, "Pumps")
}

test "holding any plain key does just what pressing it once does" {
  set_time_limit(2m)
  (held, pressed) = (open_tab("/"), open_tab("/"))
  for key in "abcdefghijklmnopqrstuvwxyz0123456789".chars {
    hold_key(held, "{key}", 1)
    pressed.press("{key}")
    expect held.screen() == pressed.screen()
  }
}

test "holding Ctrl+Z goes on undoing" {
  set_time_limit(2m)
  tab = open_tab("/")
  click_all(tab, ["Blank", "Orbit", "Eight"])
  tab.key_down("ctrl")
  hold_key(tab, "z", 2)
  expect tab.is_disabled("Undo")
}

test "reversing in the middle of a pour is undone in the order that it all happened" {
  set_time_limit(5m)
  tab = open_on(desk)
  tab.click("Pour")
  point_to(tab, vec2(0, -18))
  tab.pointer_down()
  wait(100ms)
  tab.press("r")
  halfway = tally(tab)
  wait(100ms)
  tab.pointer_up()
  expect tally(tab) != halfway

  for is_clover in [false, true] {
    tab.press("ctrl+z")
    expect tally(tab) == halfway
    expect is_pressed(tab, "Clover") == is_clover
  }

  tab.press("ctrl+z")
  expect tally(tab) == pumps_tally
  expect tab.is_disabled("Undo")
}

// As with a real hand, one finger lands a moment before the other, and slips a little.
fn pinch(tab: BrowserTab) {
  tab.finger_down(css("canvas"), 195.0, 125.0)
  tab.finger_move(css("canvas"), 180.0, 125.0)
  wait(50ms)
  tab.finger_down(css("canvas"), 225.0, 125.0, finger: 2)
  tab.finger_move(css("canvas"), 290.0, 125.0, finger: 2)
  tab.finger_up(finger: 2)
  tab.finger_up()
}

test "zooming with two fingers doesn't scoop up the marbles under the first" {
  set_time_limit(5m)
  tab = open_on(phone)
  tab.click("Scoop")
  pinch(tab)
  expect tally(tab) == pumps_tally
}

test "a pinch only zooms, whichever tool is chosen" {
  set_time_limit(5m)
  tab = open_on(phone)
  said = (tally(tab), forecast(tab))
  for tool in Tool.all.reversed() {
    tab.click(tool.label)
    pinch(tab)
    expect (tally(tab), forecast(tab)) == said and tab.is_disabled("Undo")
    tab.click("Show all")
  }
}

test "on a phone, the table stays in view and two fingers zoom it without carving" {
  set_time_limit(5m)
  tab = open_on(phone)
  expect tab.bounding_box(css("canvas")).width == 390.0
    and not tab.overflows_horizontally(css("main"))
  expect tab.bounding_box(css(".gallery")).y >= tab.bounding_box(css("canvas")).height

  tab.finger_down(css("canvas"), 180.0, 170.0)
  tab.finger_down(css("canvas"), 210.0, 170.0, finger: 2)
  tab.finger_move(css("canvas"), 280.0, 170.0, finger: 2)
  tab.finger_up(finger: 2)
  tab.finger_up()
  expect not tab.is_disabled("Zoom out") and tab.is_disabled("Undo")
}

fn loop_shown(tab: BrowserTab) -> Text? { tab.attribute(css("polygon.loop"), "points") }

// Draws three sides of a square on the dial with one finger, and calls `between` after each.
fn draw_square(tab: BrowserTab, between: fn(Int)) {
  tab.finger_down(css(".dial"), -50.0, -50.0)
  for side, (x, y) in [(50.0, -50.0), (50.0, 50.0), (-50.0, 50.0)] {
    tab.finger_move(css(".dial"), x, y)
    between(side)
  }

  tab.finger_up()
}

test "a second finger that brushes the dial doesn't cut short the loop that's being drawn" {
  set_time_limit(2m)
  tab = open_tab("/")
  draw_square(tab, _ => {})
  square = loop_shown(tab)
  tab.click("Orbit")
  draw_square(tab, side => if side == 0 {
    tab.finger_down(css(".dial"), 0.0, 0.0, finger: 2)
    tab.finger_up(finger: 2)
  })

  expect loop_shown(tab) == square
}

test "the loop is the first finger's alone, whenever a second lands, moves and lifts" {
  set_time_limit(2m)
  tab = open_tab("/")
  draw_square(tab, _ => {})
  square = loop_shown(tab)
  for lands in 0..3 {
    for lifts in lands..4 {
      tab.click("Orbit")
      draw_square(tab, side => {
        if side == lands { tab.finger_down(css(".dial"), 0.0, 0.0, finger: 2) }
        if lands <= side <= lifts {
          tab.finger_move(css(".dial"), F64(side) * 9.0, 20.0, finger: 2)
        }

        if side == lifts { tab.finger_up(finger: 2) }
      })

      if lifts == 3 { tab.finger_up(finger: 2) }
      expect loop_shown(tab) == square
    }
  }
}

// At this zoom, the table's middle is still the canvas's, and a bead is 32 pixels wide.
fn color_close_up(tab: BrowserTab, point: Vec2) -> TestColor { color_near(tab, point * 8) }

fn is_bright(tab: BrowserTab, point: Vec2) -> Bool { color_close_up(tab, point).g > 120 }

test "close up, there are dimples, a pocket's pins, a circuit's chevrons and the tool's outline" {
  set_time_limit(5m)
  tab = open_on(desk)
  carve_ring(tab)
  click_all(tab, ["Orbit", "Pause", "Pocket"])
  set_pocket_size(tab, 4)
  stroke(tab, [vec2(0, 0)])
  click_times(tab, "Zoom in", 3)
  point_to(tab, vec2(4, 0) * 8)
  look(tab)
  expect color_close_up(tab, vec2(-4, 0)).r < color_close_up(tab, vec2(-3.6, 0)).r - 20

  // The pocket's radius is 1.32, and it has a pin on each axis, about halfway out.
  expect color_close_up(tab, vec2(0, 0.69)).r > 130 and color_close_up(tab, vec2(0.49, 0.49)).r < 90
  expect color_close_up(tab, vec2(5.32, 0)).b > 180 and color_close_up(tab, vec2(4.7, 0)).b < 80

  // Along the top of the ring, a chevron's tip is east of its wings.
  tips = List.filled_by(20, k => vec2(F32(k) * 0.1 - 1, -6.93)).filter(at => is_bright(tab, at))
  expect 0 < tips.size < 8
  expect tips.any(
    tip => is_bright(tab, tip + vec2(-0.25, 0.25)) and not is_bright(tab, tip + vec2(0.25, 0.25))
  )
}

test "green and violet chevrons take turns along a groove that two opposite circuits share" {
  set_time_limit(5m)
  tab = open_on(desk)
  click_all(tab, ["Blank", "×1", "Overlay", "Eight", "Pause"])
  var dots: List<Junction> = [Junction { q: -1, r: 3 }]
  for k, direction in triangle_and_diamond { dots.push(dots[k].moved(direction)) }
  stroke(tab, dots.map(plane.middle_of))
  click_times(tab, "Zoom in", 3)
  look(tab)
  shared = List.filled_by(20, k => color_close_up(tab, vec2(F32(k) * 0.1 + 1, 0)))
  expect shared.any(color => color.g > 190 and color.g > color.b)
  expect shared.any(color => color.b > 230 and color.g < 170)
}

// Digs pockets at the middle and at the next dot east, pours five jade marbles into the western
// one, leans the table east and looks close up.
fn lean_on_pocket(tab: BrowserTab, west: Int, east: Int) {
  click_all(tab, ["Blank", "×1", "Beads", "Pocket"])
  for (capacity, x) in [(west, F32(0)), (east, F32(4))] {
    set_pocket_size(tab, capacity)
    stroke(tab, [vec2(x, 0)])
  }

  click_all(tab, ["Pour", "jade"])
  for _ in 0..5 { stroke(tab, [vec2(0, 0)]) }
  draw_loop(tab, [vec2(1, 0)])
  click_times(tab, "Zoom in", 3)
  wait(1s)
  look(tab)
}

// The colors down a line that crosses a pocket, some way east of the middle.
fn colors_down(tab: BrowserTab, x: F32) -> List<TestColor> {
  List.filled_by(7, k => color_close_up(tab, vec2(x, F32(k - 3) * 0.3)))
}

fn is_wood(color: TestColor) -> Bool { color.r > 55 and color.r > color.g }

fn is_jade(color: TestColor) -> Bool { color.g > 120 and color.g > color.r + 40 }

test "there's a wall between large pockets that no groove joins, and the beads stay behind it" {
  set_time_limit(5m)
  (west, east) = each((12, 12), (11, 11), (12, 10))
  tab = open_on(desk)
  lean_on_pocket(tab, west, east)
  expect tally(tab) == "5 on the table, 2,395 in the cup"
  expect colors_down(tab, 2).all(is_wood)
  expect colors_down(tab, 1.2).any(is_jade) and not colors_down(tab, 1.85).any(is_jade)

  // The overlay draws a red line along each side of it.
  tab.click("Both")
  look(tab)
  expect colors_down(tab, 2).all(is_wood)
  expect (colors_down(tab, 1.85) + colors_down(tab, 2.15)).all(color => color.r > 120)
}

test "a groove opens the wall between two large pockets, and the marbles roll through" {
  set_time_limit(5m)
  tab = open_on(desk)
  lean_on_pocket(tab, 12, 12)
  expect is_wood(color_close_up(tab, vec2(2, 0)))
  tab.click("Carve")
  stroke(tab, [vec2(0, 0), vec2(4, 0) * 8])
  wait(1s)
  look(tab)

  // The opening's south side catches the lamp, so this looks at the rest.
  expect [F32(-0.4), -0.2, 0].all(y => color_close_up(tab, vec2(2, y)).r < 45)
  expect colors_down(tab, 5.3).any(is_jade)
  expect [F32(-1), 0, 1].all(x => not colors_down(tab, x).any(is_jade))
}

test "each side of a wall is painted for its own pocket, even if the other is larger" {
  set_time_limit(5m)
  tab = open_on(desk)
  click_all(tab, ["Blank", "×1", "Overlay", "Orbit"])
  stroke(tab, [vec2(4, 0), vec2(8, 0), vec2(10, 3.46), vec2(6, 3.46), vec2(4, 0)])
  for (capacity, x) in [(12, F32(0)), (8, F32(4))] {
    set_pocket_size(tab, capacity)
    stroke(tab, [vec2(x, 0)])
  }

  click_times(tab, "Zoom in", 3)
  look(tab)
  (trap, circuit) = (color_close_up(tab, vec2(1.85, 0)), color_close_up(tab, vec2(2.15, 0)))
  expect trap.r > trap.g + 50 and circuit.g > circuit.r + 50
}

test "the table is seen to lean the way that it's held, and the overlay steps aside" {
  set_time_limit(5m)
  tab = open_on(desk)
  carve_ring(tab)
  click_all(tab, ["Overlay", "Orbit"])
  expect ring_color(tab).g > 70
  tab.point_at(css(".dial"), 0.0, 100.0)
  tab.pointer_down()
  look(tab)

  // The low side is farther away, so its rim is nearer to the middle, and it glows.
  (low_rim, high_rim) = (color_near(tab, vec2(0, 58.1)), color_near(tab, vec2(0, -60.5)))
  expect low_rim.r > high_rim.r + 40 and high_rim.r > 100 and color_near(tab, vec2(0, 60.5)).r < 60
  expect color_near(tab, vec2(0, -6.93)).g < 40
}

test "the table comes back as it was after the GPU is lost" {
  set_time_limit(5m)
  tab = open_on(desk)
  carve_ring(tab)
  tab.lose_gpu(missing_for: 1s)
  wait(3s)
  expect is_hollow(tab, vec2(0, -6.93)) and not is_hollow(tab, vec2(2, -2))
}

test "a reload keeps a carving, and doesn't ask" {
  set_time_limit(5m)
  tab = open_on(desk)
  carve_ring(tab)
  tab.reload()
  wait(250ms)
  expect tab.browser_messages().is_empty() and is_hollow(tab, vec2(0, -6.93))
}

test "with no room to save, the page asks exactly if the person has made something of their own" {
  set_time_limit(5m)
  tab = open_on(desk)
  tab.set_storage_full(true)
  click_all(tab, ["Wheels", "Eight", "Reverse", "Trace"])
  stroke(tab, [vec2(4, 0)])
  tab.reload()
  expect tab.browser_messages().is_empty()

  draw_loop(tab, [vec2(0, 1)])
  tab.reload()
  expect tab.browser_messages().size == 1

  // Choosing another table only puts their work behind Undo.
  for done, tool in Tool.all.filter(tool => tool != :trace) {
    wait(100ms)
    tab.click(tool.label)
    stroke(tab, [vec2(0, -20.78), vec2(0, -10)])
    tab.click("Blank")
    tab.reload()
    expect tab.browser_messages().size == done + 2
  }
}

test "someone who wants less motion finds the table paused" {
  tab = open_blank_tab()
  tab.set_reduced_motion(true)
  tab.visit("/")
  expect tab.is_visible("Play")
}

test "the paint changes with the beat, and is faint where a marble would only be passing" {
  set_time_limit(5m)
  tab = open_on(desk)
  carve_ring(tab)
  tab.click("×1")
  stroke(tab, [vec2(-8, 0), vec2(-60, 0)])
  click_all(tab, ["Overlay", "Orbit"])

  // On beat 18 the table begins to lean west, which takes a marble too far to get back to the ring.
  wait(1200ms)
  look(tab)
  tail = vec2(-28, 0)
  expect color_near(tab, tail).r > color_near(tab, tail).g + 20

  // On beat 54 it begins to lean east, and a marble would roll into the ring.
  wait(2400ms)
  look(tab)
  passing = color_near(tab, tail)
  expect passing.g > passing.r + 10

  // One of these two points is clear of the chevrons.
  expect [vec2(0, -6.93), vec2(1, -6.93)].all(at => color_near(tab, at).g > passing.g + 20)
}

test "a bead glides on between one beat and the next" {
  set_time_limit(5m)
  tab = open_on(desk)
  click_all(tab, ["Blank", "Beads", "×1"])
  stroke(tab, [vec2(0, 0), vec2(8, 0)])
  draw_loop(tab, [vec2(1, 0)])
  tab.type("Speed", "2")
  click_all(tab, ["Pour", "jade"])
  stroke(tab, [vec2(0, 0)])
  click_times(tab, "Zoom in", 3)
  wait(500ms)

  var fronts = List<Int>()
  for _ in 0..4 {
    wait(130ms)
    look(tab)
    lit = List.filled_by(20, k => is_bright(tab, vec2(F32(k) * 0.15 + 0.2, 0)))
    fronts.push(lit.find_last_where(is_on => is_on) else -1)
  }

  expect 0 <= fronts[0] < fronts[1] < fronts[2] < fronts[3]
}

test "the tool is under the pointer, even at the edge of a leaning table" {
  set_time_limit(5m)
  tab = open_on(desk)
  click_all(tab, ["Blank", "Fill"])
  point_to(tab, vec2(58, 0))
  look(tab)
  expect [vec2(57.1, 0), vec2(58.8, 0)].all(at => color_near(tab, at).b > 130)
  expect color_near(tab, vec2(58, 0)).b < 80
}

test "no words or buttons overlap in any window, by mouse or by touch, with all that a panel can say" {
  set_time_limit(10m)
  tab = tab_with_widest_words(1280, 800, is_touch: each(false, true))
  tab.set_storage_full(true)
  click_all(tab, ["Pumps", "Undo", "Trace"])
  expect tab.is_visible(not_saved)
    and tab.has_text(css(".legend"), "Your lone marble will circulate")

  // These take in both sides of each size at which the layout changes.
  for width in [280, 390, 568, 760, 761, 962, 1180, 1920] {
    for height in [320, 480, 481, 504, 560, 561, 601, 820, 1200] {
      tab.resize(width, height)
      expect_apart(tab, "main > section, .zoom button")
      expect_apart(tab, "main > section :is(h1, h2, p, li, button, input, .dial)")
    }
  }
}
