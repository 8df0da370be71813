// The mill, on the page. `mill` in toys.tests says what it is.
import shading { vec2 }
import test_tabs { BrowserTab }
import ./readings { forecast, is_pressed, tally }
import ./tabs { click_all, desk, open_file, open_on, set_pocket_size, start_blank, stroke }
import ./toys { edited_mill }

pub const mill_tally = "3 on the table, 2,397 in the cup"

const mill_forecast =
  "Your lone marble will circulate counterclockwise, on a route that takes 1 lap of the dial."

// It's made with the tools, so it's unkept work, and the motor is paused.
pub fn tab_with_handmade_mill() -> BrowserTab {
  tab = open_on(desk)
  start_blank(tab)
  tab.click("Eight")
  stroke(tab, [vec2(12, 0), vec2(16, 0), vec2(18, 3.46), vec2(14, 3.46), vec2(12, 0)])
  set_pocket_size(tab, 5)
  stroke(tab, [vec2(12, 0)])
  click_all(tab, ["Pour", "jade"])
  for _ in 0..3 { stroke(tab, [vec2(12, 0)]) }
  tab.click("Trace")
  stroke(tab, [vec2(12, 0)])
  tab
}

pub fn carve_fifth_groove(tab: BrowserTab) {
  tab.click("Carve")
  stroke(tab, [vec2(0, 0), vec2(4, 0)])
}

// This takes no GPU, and isn't work.
pub fn open_mill_file(tab: BrowserTab) {
  open_file(tab, "mill.json", edited_mill(_ => {}))
}

pub fn shows_mill(tab: BrowserTab) -> Bool {
  tally(tab) == mill_tally and is_pressed(tab, "Eight") and forecast(tab) == mill_forecast
}
