// What a newcomer meets. The rest of the page is tested beside the module that it belongs to.
import shading { vec2 }
import test_tabs { open_tab, wait }
import ./carving { middle }
import ./plane
import ./helpers/pixels { color_near, look }
import ./helpers/readings { downloaded, downloaded_grooves, forecast, tally }
import ./helpers/tabs { desk, open_on, start_blank, stroke, stroke_along }

with test_tabs

test "the table is wooden, with a dark groove that's full of colored beads" {
  set_time_limit(5m)
  tab = open_on(desk)
  look(tab)
  top = color_near(tab, vec2(0, 0))
  expect top.r > 60 and top.r > top.g > top.b

  // This is the straight side of the pink ring, at the top.
  groove = List.filled_by(32, k => color_near(tab, vec2(F32(k) / 2 - 8, -20.78)))
  expect groove.any(color => color.r < 45) and groove.any(color => color.r > 180 and color.g < 130)
}

test "a browser with no GPU is told why there's no table" {
  tab = open_tab("/")
  wait(1s)
  expect tab.is_visible("This page needs WebGPU.")
}

// This is the example in README.md.
test "a first circuit goes clockwise, or counterclockwise once the loop is reversed" {
  set_time_limit(5m)
  tab = open_on(desk)
  start_blank(tab)
  start = each(middle, middle.moved(:northwest))
  stroke_along(tab, start, [:southeast, :northeast, :southeast, :northeast, :west, :west])
  expect downloaded_grooves(tab).size == 6
  wait(1s)
  tab.click("Trace")
  stroke(tab, [plane.middle_of(start)])
  expect forecast(tab)
    == "Your lone marble will circulate clockwise, on a route that takes 1 lap of the dial."
  tab.click("Reverse")
  expect forecast(tab)
    == "Your lone marble will circulate counterclockwise, on a route that takes 1 lap of the dial."
  stroke(tab, [vec2(-20, 0)])
  expect forecast(tab) == ""

  tab.click("Pour")
  stroke(tab, [plane.middle_of(start)])
  expect tally(tab) == "1 on the table, 2,399 in the cup"
  tab.click("Play")
  wait(1s)
  expect downloaded(tab).marbles[0].seat is some(seat) and seat != (start.q * 4, start.r * 4)
}
