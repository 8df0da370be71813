// What's drawn, as read from the canvas's pixels.
import shading { Vec2, vec2 }
import test_tabs { BrowserTab, TestColor, css, wait }
import ./carving { Dot }
import ./helpers/carvings { triangle_and_diamond }
import ./helpers/pixels { color_near, look }
import ./helpers/readings { bob, is_pressed, tally }
import ./helpers/tabs {
  carve_ring, click_all, click_times, desk, draw_loop, open_on, point_to, set_pocket_size, stroke,
  stroke_along,
}

with test_tabs

test "the overlay paints a circuit green and a trap red, and can be turned off" {
  set_time_limit(5m)
  tab = open_on(desk)
  (circuit, trap) = (vec2(-10, -17.32), vec2(0, -20.78))
  tab.click("Overlay")
  look(tab)
  expect color_near(tab, circuit).g > color_near(tab, circuit).r + 30
  expect color_near(tab, trap).r > color_near(tab, trap).g + 50

  tab.click("Beads")
  look(tab)
  expect color_near(tab, circuit).g < color_near(tab, circuit).r + 30
}

fn ring_color(tab: BrowserTab) -> TestColor {
  look(tab)
  color_near(tab, vec2(0, -6.93))
}

test "the overlay follows the loop of tilts, whether it's chosen, reversed or drawn" {
  set_time_limit(5m)
  tab = open_on(desk)
  carve_ring(tab)
  click_all(tab, ["Overlay", "Orbit"])
  clockwise = ring_color(tab)
  expect clockwise.g > clockwise.r + 30 and clockwise.g > clockwise.b

  tab.click("Reverse")
  counterclockwise = ring_color(tab)
  expect counterclockwise.b > counterclockwise.g + 30

  // A loop that only ever leans north leaves a marble at the top.
  draw_loop(tab, [vec2(-0.3, -0.8), vec2(0.3, -0.8), vec2(0, -0.5)])
  stuck = ring_color(tab)
  expect stuck.r > stuck.g + 50
  expect not is_pressed(tab, "Orbit")
  expect (bob(tab).0 + 30.0).abs() < 4.0 and (bob(tab).1 + 80.0).abs() < 4.0
}

test "the paint changes with the beat, and is faint where a marble would only be passing" {
  set_time_limit(5m)
  tab = open_on(desk)
  carve_ring(tab)
  tab.click("×1")
  stroke(tab, [vec2(-8, 0), vec2(-60, 0)])
  click_all(tab, ["Overlay", "Orbit"])

  // On beat 18 the table begins to lean west, which takes a marble too far to get back to the ring.
  wait(1200ms)
  look(tab)
  tail = vec2(-28, 0)
  expect color_near(tab, tail).r > color_near(tab, tail).g + 20

  // On beat 54 it begins to lean east, and a marble would roll into the ring.
  wait(2400ms)
  look(tab)
  passing = color_near(tab, tail)
  expect passing.g > passing.r + 10

  // One of these two points is clear of the chevrons.
  expect [vec2(0, -6.93), vec2(1, -6.93)].all(at => color_near(tab, at).g > passing.g + 20)
}

test "the table is seen to lean the way that it's held, and the overlay steps aside" {
  set_time_limit(5m)
  tab = open_on(desk)
  carve_ring(tab)
  click_all(tab, ["Overlay", "Orbit"])
  expect ring_color(tab).g > 70
  tab.point_at(css(".dial"), 0.0, 100.0)
  tab.pointer_down()
  look(tab)

  // The low side is farther away, so its rim is nearer to the middle, and it glows.
  (low_rim, high_rim) = (color_near(tab, vec2(0, 58.1)), color_near(tab, vec2(0, -60.5)))
  expect low_rim.r > high_rim.r + 40 and high_rim.r > 100 and color_near(tab, vec2(0, 60.5)).r < 60
  expect color_near(tab, vec2(0, -6.93)).g < 40
}

// ## Close up

// After three presses of Zoom in, the table's middle is still the canvas's, and a bead is 32 pixels
// wide.
fn color_close_up(tab: BrowserTab, point: Vec2) -> TestColor { color_near(tab, point * 8) }

fn is_bright(tab: BrowserTab, point: Vec2) -> Bool { color_close_up(tab, point).g > 120 }

test "close up, there are dimples, a pocket's pins, a circuit's chevrons and the tool's outline" {
  set_time_limit(5m)
  tab = open_on(desk)
  carve_ring(tab)
  click_all(tab, ["Orbit", "Pause", "Pocket"])
  set_pocket_size(tab, 4)
  stroke(tab, [vec2(0, 0)])
  click_times(tab, "Zoom in", 3)
  point_to(tab, vec2(4, 0) * 8)
  look(tab)
  expect color_close_up(tab, vec2(-4, 0)).r < color_close_up(tab, vec2(-3.6, 0)).r - 20

  // The pocket's radius is 1.32, and it has a pin on each axis, about halfway out.
  expect color_close_up(tab, vec2(0, 0.69)).r > 130 and color_close_up(tab, vec2(0.49, 0.49)).r < 90
  expect color_close_up(tab, vec2(5.32, 0)).b > 180 and color_close_up(tab, vec2(4.7, 0)).b < 80

  // Along the top of the ring, a chevron's tip is east of its wings.
  tips = List.filled_by(20, k => vec2(F32(k) * 0.1 - 1, -6.93)).filter(at => is_bright(tab, at))
  expect 0 < tips.size < 8
  expect tips.any(
    tip => is_bright(tab, tip + vec2(-0.25, 0.25)) and not is_bright(tab, tip + vec2(0.25, 0.25))
  )
}

test "green and violet chevrons take turns along a groove that two opposite circuits share" {
  set_time_limit(5m)
  tab = open_on(desk)
  click_all(tab, ["Blank", "×1", "Overlay", "Eight", "Pause"])
  stroke_along(tab, Dot { q: -1, r: 3 }, triangle_and_diamond)
  click_times(tab, "Zoom in", 3)
  look(tab)
  shared = List.filled_by(20, k => color_close_up(tab, vec2(F32(k) * 0.1 + 1, 0)))
  expect shared.any(color => color.g > 190 and color.g > color.b)
  expect shared.any(color => color.b > 230 and color.g < 170)
}

test "a bead glides on between one beat and the next" {
  set_time_limit(5m)
  tab = open_on(desk)
  click_all(tab, ["Blank", "Beads", "×1"])
  stroke(tab, [vec2(0, 0), vec2(8, 0)])
  draw_loop(tab, [vec2(1, 0)])
  tab.type("Speed", "2")
  click_all(tab, ["Pour", "jade"])
  stroke(tab, [vec2(0, 0)])
  click_times(tab, "Zoom in", 3)
  wait(500ms)

  var fronts = List<Int>()
  for _ in 0..4 {
    wait(130ms)
    look(tab)
    lit = List.filled_by(20, k => is_bright(tab, vec2(F32(k) * 0.15 + 0.2, 0)))
    fronts.push(lit.find_last_where(is_on => is_on) else -1)
  }

  expect 0 <= fronts[0] < fronts[1] < fronts[2] < fronts[3]
}

// ## Walls between pockets

// Digs pockets at the middle and at the next dot east, pours five jade marbles into the western
// one, leans the table east and looks close up.
fn lean_on_pocket(tab: BrowserTab, west: Int, east: Int) {
  click_all(tab, ["Blank", "×1", "Beads", "Pocket"])
  for (capacity, x) in [(west, F32(0)), (east, F32(4))] {
    set_pocket_size(tab, capacity)
    stroke(tab, [vec2(x, 0)])
  }

  click_all(tab, ["Pour", "jade"])
  for _ in 0..5 { stroke(tab, [vec2(0, 0)]) }
  draw_loop(tab, [vec2(1, 0)])
  click_times(tab, "Zoom in", 3)
  wait(1s)
  look(tab)
}

// The colors down a line that crosses a pocket, some way east of the middle.
fn colors_down(tab: BrowserTab, x: F32) -> List<TestColor> {
  List.filled_by(7, k => color_close_up(tab, vec2(x, F32(k - 3) * 0.3)))
}

fn is_wood(color: TestColor) -> Bool { color.r > 55 and color.r > color.g }

fn is_jade(color: TestColor) -> Bool { color.g > 120 and color.g > color.r + 40 }

test "there's a wall between large pockets that no groove joins, and the beads stay behind it" {
  set_time_limit(5m)
  (west, east) = each((12, 12), (11, 11), (12, 10))
  tab = open_on(desk)
  lean_on_pocket(tab, west, east)
  expect tally(tab) == "5 on the table, 2,395 in the cup"
  expect colors_down(tab, 2).all(is_wood)
  expect colors_down(tab, 1.2).any(is_jade) and not colors_down(tab, 1.85).any(is_jade)

  // The overlay draws a red line along each side of it.
  tab.click("Both")
  look(tab)
  expect colors_down(tab, 2).all(is_wood)
  expect (colors_down(tab, 1.85) + colors_down(tab, 2.15)).all(color => color.r > 120)
}

test "a groove opens the wall between two large pockets, and the marbles roll through" {
  set_time_limit(5m)
  tab = open_on(desk)
  lean_on_pocket(tab, 12, 12)
  expect is_wood(color_close_up(tab, vec2(2, 0)))
  tab.click("Carve")
  stroke(tab, [vec2(0, 0), vec2(4, 0) * 8])
  wait(1s)
  look(tab)

  // The opening's south side catches the lamp, so this looks at the rest.
  expect [F32(-0.4), -0.2, 0].all(y => color_close_up(tab, vec2(2, y)).r < 45)
  expect colors_down(tab, 5.3).any(is_jade)
  expect [F32(-1), 0, 1].all(x => not colors_down(tab, x).any(is_jade))
}

test "each side of a wall is painted for its own pocket, even if the other is larger" {
  set_time_limit(5m)
  tab = open_on(desk)
  click_all(tab, ["Blank", "×1", "Overlay", "Orbit"])
  stroke(tab, [vec2(4, 0), vec2(8, 0), vec2(10, 3.46), vec2(6, 3.46), vec2(4, 0)])
  for (capacity, x) in [(12, F32(0)), (8, F32(4))] {
    set_pocket_size(tab, capacity)
    stroke(tab, [vec2(x, 0)])
  }

  click_times(tab, "Zoom in", 3)
  look(tab)
  (trap, circuit) = (color_close_up(tab, vec2(1.85, 0)), color_close_up(tab, vec2(2.15, 0)))
  expect trap.r > trap.g + 50 and circuit.g > circuit.r + 50
}
