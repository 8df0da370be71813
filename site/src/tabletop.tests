import random
import shading { Vec2, direction, vec2 }
import test_tabs { BrowserTab, css }
import ./carving { Groove, Junction, middle, spacing }
import ./lattice { Direction }
import ./plane
import ./stage { table_size }
import ./helpers/readings { downloaded_grooves }
import ./helpers/tabs { Device, click_times, open_on, phone, start_blank }

with test_tabs

// How many pixels a bead is across, when the panels are beside or below the whole table.
fn bead_width(tab: BrowserTab) -> F32 {
  box = tab.bounding_box(css("canvas"))
  min(F32(box.width) / table_size.x, F32(box.height) / table_size.y)
}

// These are in pixels from the middle of the canvas.
fn drag(tab: BrowserTab, from: Vec2, to: Vec2, is_touch: Bool = true) {
  canvas = css("canvas")
  box = tab.bounding_box(canvas)
  center = vec2(F32(box.width), F32(box.height)) / 2
  (start, end) = (center + from, center + to)
  if is_touch {
    tab.finger_down(canvas, F64(start.x), F64(start.y))
    tab.finger_move(canvas, F64(end.x), F64(end.y))
    tab.finger_up()
  } else {
    tab.point_at(canvas, F64(start.x), F64(start.y))
    tab.pointer_down()
    tab.point_at(canvas, F64(end.x), F64(end.y))
    tab.pointer_up()
  }
}

test "on a phone, a short drag east cuts that groove, and so does a tap on it that slips" {
  set_time_limit(5m)
  tab = open_on(Device { ..phone, height: 844 })
  start_blank(tab)
  (from, to) =
    each((vec2(0, 1), vec2(9, 1)), (vec2(5.5, 0), vec2(6.5, 0)), (vec2(5, 0), vec2(6, 0)))
  drag(tab, from, to)
  expect downloaded_grooves(tab) == Set.of([Groove(middle, :east)])
}

test "on the smallest phone, a drag from the middle to each neighbor cuts just that groove" {
  set_time_limit(5m)
  tab = open_on(Device { ..phone, width: 320, height: 568 })
  start_blank(tab)
  for way in Direction.all {
    drag(tab, Vec2.zero(), plane.middle_of(middle.moved(way)) * bead_width(tab))
    expect downloaded_grooves(tab) == Set.of([Groove(middle, way)])
    tab.press("ctrl+z")
  }
}

test "at any size or zoom, a drag between two dots or a tap between them cuts their groove alone" {
  set_time_limit(10m)
  (width, height, zooms) =
    each((160, 300, 0), (320, 568, 0), (568, 320, 0), (390, 844, 0), (390, 844, 2))
  tab = open_on(Device { ..phone, width, height })
  start_blank(tab)
  click_times(tab, "Zoom in", zooms)
  bead = bead_width(tab) * F32(1 << zooms)
  var rng = random.new(width + zooms), expected = Set<Groove>()
  for k, dot in carving.junctions.filter(it => it.ring() <= 2) {
    way = Direction.all[rng.below(6)]
    (from, to) = (plane.middle_of(dot) * bead, plane.middle_of(dot.moved(way)) * bead)
    (one_way, another) = (direction(F32(rng.below(360))), direction(F32(rng.below(360))))
    miss = bead * spacing / 5

    // These are the shortest drag, a tap that slips by two pixels, and a drag that misses any way.
    (start, end) = match k % 4 {
      0 => (from.mix(to, 0.2), from.mix(to, 0.8))
      1 => (from.mix(to, 0.5), from.mix(to, 0.5) + one_way * 2)
      else => (from + one_way * miss, to + another * miss)
    }

    drag(tab, start, end, is_touch: k % 3 > 0)
    expected.add(Groove(dot, way))
  }

  expect downloaded_grooves(tab) == expected
}
