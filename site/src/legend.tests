import shading { vec2 }
import test_tabs { css, wait }
import ./helpers/pixels { color_near, look }
import ./helpers/readings { forecast }
import ./helpers/tabs { carve_ring, click_all, desk, draw_loop, open_on, point_to, stroke }

with test_tabs

test "a lone marble goes round the ring that the page says it will" {
  set_time_limit(5m)
  tab = open_on(desk)
  carve_ring(tab)
  click_all(tab, ["Beads", "Orbit", "Trace"])
  stroke(tab, [vec2(8, 0)])
  expect forecast(tab)
    == "Your lone marble will circulate clockwise, on a route that takes 1 lap of the dial."

  // It reaches the west corner on beat 38, and waits there until beat 42.
  wait(2650ms)
  look(tab)
  expect color_near(tab, vec2(-8, 0)).b > 150 and color_near(tab, vec2(4, -6.93)).b < 50

  // It has a halo around it, and has left a trail along the bottom of the ring.
  expect color_near(tab, vec2(-9.1, 0)).b > 150 and color_near(tab, vec2(0, 6.93)).b > 120

  draw_loop(tab, [vec2(0, 1)])
  expect forecast(tab) == "Your lone marble will stick."
}

test "Trace makes no forecast while the table is held, since the motor's loop isn't what rolls it" {
  set_time_limit(5m)
  tab = open_on(desk)
  carve_ring(tab)
  click_all(tab, ["Orbit", "Trace"])
  stroke(tab, [vec2(8, 0)])
  tab.point_at(css(".dial"), 0.0, 100.0)
  tab.pointer_down()
  wait(1s)
  expect forecast(tab) == ""
  tab.pointer_up()
  expect forecast(tab) == "Your lone marble will stick."
}

test "a diamond that's off the middle is violet under the eight, and Trace agrees" {
  set_time_limit(5m)
  tab = open_on(desk)
  click_all(tab, ["Blank", "×1", "Overlay", "Eight"])
  stroke(tab, [vec2(12, 0), vec2(16, 0), vec2(18, 3.46), vec2(14, 3.46), vec2(12, 0)])
  point_to(tab, vec2(0, 20))
  look(tab)

  // These points take in both the floor and a chevron.
  top_side = List.filled_by(8, k => color_near(tab, vec2(13 + F32(k) / 4, 0)))
  expect top_side.all(color => color.b > color.g + 20) and top_side.any(color => color.b > 150)

  tab.click("Trace")
  stroke(tab, [vec2(12, 0)])
  expect forecast(tab)
    == "Your lone marble will circulate counterclockwise, on a route that takes 1 lap of the dial."
}
