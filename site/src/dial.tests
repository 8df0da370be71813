import test_tabs { BrowserTab, css, open_tab }

with test_tabs

fn loop_shown(tab: BrowserTab) -> Text? { tab.attribute(css("polygon.loop"), "points") }

// Draws three sides of a square on the dial with one finger, and calls `between` after each.
fn draw_square(tab: BrowserTab, between: fn(Int)) {
  tab.finger_down(css(".dial"), -50.0, -50.0)
  for side, (x, y) in [(50.0, -50.0), (50.0, 50.0), (-50.0, 50.0)] {
    tab.finger_move(css(".dial"), x, y)
    between(side)
  }

  tab.finger_up()
}

test "a second finger that brushes the dial doesn't cut short the loop that's being drawn" {
  set_time_limit(2m)
  tab = open_tab("/")
  draw_square(tab, _ => {})
  square = loop_shown(tab)
  tab.click("Orbit")
  draw_square(tab, side => if side == 0 {
    tab.finger_down(css(".dial"), 0.0, 0.0, finger: 2)
    tab.finger_up(finger: 2)
  })

  expect loop_shown(tab) == square
}

test "the loop is the first finger's alone, whenever a second lands, moves and lifts" {
  set_time_limit(2m)
  tab = open_tab("/")
  draw_square(tab, _ => {})
  square = loop_shown(tab)
  for lands in 0..3 {
    for lifts in lands..4 {
      tab.click("Orbit")
      draw_square(tab, side => {
        if side == lands { tab.finger_down(css(".dial"), 0.0, 0.0, finger: 2) }
        if lands <= side <= lifts {
          tab.finger_move(css(".dial"), F64(side) * 9.0, 20.0, finger: 2)
        }

        if side == lifts { tab.finger_up(finger: 2) }
      })

      if lifts == 3 { tab.finger_up(finger: 2) }
      expect loop_shown(tab) == square
    }
  }
}
