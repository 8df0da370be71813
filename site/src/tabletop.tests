import random
import shading { Vec2, direction, vec2 }
import test_tabs { BrowserTab, css, open_tab, wait }
import ./carving { Groove, middle, spacing }
import ./lattice { Direction }
import ./plane
import ./stage { table_size }
import ./tools { Tool }
import ./helpers/pixels { color_near, is_hollow, look }
import ./helpers/readings { downloaded_grooves, forecast, is_pressed, pumps_tally, tally }
import ./helpers/tabs {
  Device, carve_ring, click_all, click_times, desk, open_on, phone, point_to, start_blank,
}

with test_tabs

test "a drag where no table has been drawn carves nothing, and doesn't freeze the page" {
  set_time_limit(1m)
  tab = open_tab("/")
  wait(1s)
  tab.point_at(css("canvas"), 640.0, 200.0)
  tab.pointer_down()
  for (x, y) in [(2.0, 767.0), (600.0, 200.0)] { tab.point_at(css("canvas"), x, y) }
  tab.pointer_up()
  expect tab.is_disabled("Undo")
}

test "the table comes back as it was after the GPU is lost" {
  set_time_limit(5m)
  tab = open_on(desk)
  carve_ring(tab)
  tab.lose_gpu(missing_for: 1s)
  wait(3s)
  expect is_hollow(tab, vec2(0, -6.93)) and not is_hollow(tab, vec2(2, -2))
}

test "the tool is under the pointer, even at the edge of a leaning table" {
  set_time_limit(5m)
  tab = open_on(desk)
  click_all(tab, ["Blank", "Fill"])
  point_to(tab, vec2(58, 0))
  look(tab)
  expect [vec2(57.1, 0), vec2(58.8, 0)].all(at => color_near(tab, at).b > 130)
  expect color_near(tab, vec2(58, 0)).b < 80
}

// ## Zooming

test "zooming in enlarges the table until it fills the canvas" {
  set_time_limit(5m)
  tab = open_on(desk)
  look(tab)
  expect color_near(tab, vec2(-92, -53)).r < 40
  tab.click("Zoom in")
  look(tab)
  expect color_near(tab, vec2(-92, -53)).r > 50
}

test "the wheel zooms in and out, and isn't a step to undo" {
  set_time_limit(5m)
  tab = open_on(desk)
  expect tab.is_disabled("Zoom out")
  tab.scroll_by(css("canvas"), 0.0, -300.0)
  expect tab.is_enabled("Zoom out") and tab.is_disabled("Undo")
  tab.scroll_by(css("canvas"), 0.0, 3000.0)
  expect tab.is_disabled("Zoom out")
}

// As with a real hand, one finger lands a moment before the other, and slips a little.
fn pinch(tab: BrowserTab) {
  tab.finger_down(css("canvas"), 195.0, 125.0)
  tab.finger_move(css("canvas"), 180.0, 125.0)
  wait(50ms)
  tab.finger_down(css("canvas"), 225.0, 125.0, finger: 2)
  tab.finger_move(css("canvas"), 290.0, 125.0, finger: 2)
  tab.finger_up(finger: 2)
  tab.finger_up()
}

test "zooming with two fingers doesn't scoop up the marbles under the first" {
  set_time_limit(5m)
  tab = open_on(phone)
  tab.click("Scoop")
  pinch(tab)
  expect tally(tab) == pumps_tally
}

test "a pinch only zooms, whichever tool is chosen" {
  set_time_limit(5m)
  tab = open_on(phone)
  said = (tally(tab), forecast(tab))
  for tool in Tool.all.reversed() {
    tab.click(tool.label)
    pinch(tab)
    expect (tally(tab), forecast(tab)) == said and tab.is_disabled("Undo")
    tab.click("Show all")
  }
}

test "on a phone, the table stays in view and two fingers zoom it without carving" {
  set_time_limit(5m)
  tab = open_on(phone)
  expect tab.bounding_box(css("canvas")).width == 390.0
    and not tab.overflows_horizontally(css("main"))
  expect tab.bounding_box(css(".gallery")).y >= tab.bounding_box(css("canvas")).height

  tab.finger_down(css("canvas"), 180.0, 170.0)
  tab.finger_down(css("canvas"), 210.0, 170.0, finger: 2)
  tab.finger_move(css("canvas"), 280.0, 170.0, finger: 2)
  tab.finger_up(finger: 2)
  tab.finger_up()
  expect not tab.is_disabled("Zoom out") and tab.is_disabled("Undo")
}

// ## Taps and short drags

// How many pixels a bead is across, when the panels are beside or below the whole table.
fn bead_width(tab: BrowserTab) -> F32 {
  box = tab.bounding_box(css("canvas"))
  min(F32(box.width) / table_size.x, F32(box.height) / table_size.y)
}

// These are in pixels from the middle of the canvas.
fn drag(tab: BrowserTab, from: Vec2, to: Vec2, is_touch: Bool = true) {
  canvas = css("canvas")
  box = tab.bounding_box(canvas)
  center = vec2(F32(box.width), F32(box.height)) / 2
  (start, end) = (center + from, center + to)
  if is_touch {
    tab.finger_down(canvas, F64(start.x), F64(start.y))
    tab.finger_move(canvas, F64(end.x), F64(end.y))
    tab.finger_up()
  } else {
    tab.point_at(canvas, F64(start.x), F64(start.y))
    tab.pointer_down()
    tab.point_at(canvas, F64(end.x), F64(end.y))
    tab.pointer_up()
  }
}

test "on a phone, a short drag east cuts that groove, and so does a tap on it that slips" {
  set_time_limit(5m)
  tab = open_on(Device { ..phone, height: 844 })
  start_blank(tab)
  (from, to) =
    each((vec2(0, 1), vec2(9, 1)), (vec2(5.5, 0), vec2(6.5, 0)), (vec2(5, 0), vec2(6, 0)))
  drag(tab, from, to)
  expect downloaded_grooves(tab) == Set.of([Groove(middle, :east)])
}

test "on the smallest phone, a drag from the middle to each neighbor cuts just that groove" {
  set_time_limit(5m)
  tab = open_on(Device { ..phone, width: 320, height: 568 })
  start_blank(tab)
  for way in Direction.all {
    drag(tab, Vec2.zero(), plane.middle_of(middle.moved(way)) * bead_width(tab))
    expect downloaded_grooves(tab) == Set.of([Groove(middle, way)])
    tab.press("ctrl+z")
  }
}

test "at any size or zoom, a drag between two dots or a tap between them cuts their groove alone" {
  set_time_limit(10m)
  (width, height, zooms) =
    each((160, 300, 0), (320, 568, 0), (568, 320, 0), (390, 844, 0), (390, 844, 2))
  tab = open_on(Device { ..phone, width, height })
  start_blank(tab)
  click_times(tab, "Zoom in", zooms)
  bead = bead_width(tab) * F32(1 << zooms)
  var rng = random.new(width + zooms), expected = Set<Groove>()
  for k, dot in carving.dots.filter(it => it.ring() <= 2) {
    way = Direction.all[rng.below(6)]
    (from, to) = (plane.middle_of(dot) * bead, plane.middle_of(dot.moved(way)) * bead)
    (one_way, another) = (direction(F32(rng.below(360))), direction(F32(rng.below(360))))
    miss = bead * spacing / 5

    // These are the shortest drag, a tap that slips by two pixels, and a drag that misses any way.
    (start, end) = match k % 4 {
      0 => (from.mix(to, 0.2), from.mix(to, 0.8))
      1 => (from.mix(to, 0.5), from.mix(to, 0.5) + one_way * 2)
      else => (from + one_way * miss, to + another * miss)
    }

    drag(tab, start, end, is_touch: k % 3 > 0)
    expected.add(Groove(dot, way))
  }

  expect downloaded_grooves(tab) == expected
}

// ## Interruptions

// A finger goes some pixels east from the middle, and after a while a call comes.
fn interrupt_drag(tab: BrowserTab, pixels: F64, delay: Duration) {
  box = tab.bounding_box(css("canvas"))
  (x, y) = (box.width / 2.0, box.height / 2.0)
  tab.finger_down(css("canvas"), x, y)
  tab.finger_move(css("canvas"), x + pixels, y)
  wait(delay)
  tab.cancel_touch()
}

test "a touch that's interrupted keeps its grooves as one step, unless it had only just begun" {
  set_time_limit(5m)
  tab = open_on(Device { ..phone, height: 844 })
  start_blank(tab)
  eastward = Set.of(List.filled_by(3, k => Groove(middle.moved(:east, k), :east)))
  interrupt_drag(tab, 33.0, 500ms)
  expect downloaded_grooves(tab) == eastward
  wait(1s)
  interrupt_drag(tab, -33.0, 100ms)
  expect downloaded_grooves(tab) == eastward
  tab.click("Undo")
  expect is_pressed(tab, "Blank") and downloaded_grooves(tab).is_empty()
}
