// Reading the picture of a table that's on `desk`.
import shading { Vec2 }
import test_tabs { BrowserTab, TestColor, css, wait }

// Draws a frame.
pub fn look(tab: BrowserTab) {
  tab.set_gpu_drawing(true)
  wait(34ms)
  tab.set_gpu_drawing(false)
}

// The color at a point of the table. This ignores the perspective, so keep near the middle.
pub fn color_near(tab: BrowserTab, point: Vec2) -> TestColor {
  tab.color_at(css("canvas"), 400.0 + F64(point.x) * 4.0, 252.0 + F64(point.y) * 4.0)
}

pub fn is_hollow(tab: BrowserTab, point: Vec2) -> Bool {
  look(tab)
  color_near(tab, point).r < 45
}
