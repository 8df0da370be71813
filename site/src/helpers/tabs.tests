// Opening the page, and what a person does there.
import shading { Vec2, vec2 }
import test_tabs { BrowserTab, css, open_blank_tab, wait }
import ../carving { Dot }
import ../lattice { Direction }
import ../plane

// With no GPU, there's no table to point at, and the motor stands still.
pub data Device { width: Int, height: Int, is_touch: Bool = false, has_gpu: Bool = true }

// The software GPU is slow, so this window is small. A bead is 4 pixels wide in it.
pub const desk = Device { width: 800, height: 504 }

pub const phone = Device { width: 390, height: 800, is_touch: true }

// The GPU only draws when a test looks. A test that needs none is quicker with a plain `open_tab`.
pub fn open_on(device: Device, browser: Str = "tab") -> BrowserTab {
  tab = open_blank_tab(browser: browser)
  if device.has_gpu { tab.add_gpu() }
  if device.is_touch { tab.add_touch_screen() }
  tab.resize(device.width, device.height)
  if device.has_gpu { tab.set_gpu_drawing(false) }
  tab.visit("/")
  wait(250ms)
  tab
}

// ## Buttons and keys

pub fn click_all(tab: BrowserTab, labels: [Str]) {
  for label in labels { tab.click(label) }
}

pub fn click_times(tab: BrowserTab, label: Str, times: Int) {
  for _ in 0..times { tab.click(label) }
}

pub fn hold_key(tab: BrowserTab, key: Str, repeats: Int) {
  tab.key_down(key)
  for _ in 0..repeats { tab.key_repeat(key) }
  tab.key_up(key)
}

// This chooses Pocket too.
pub fn set_pocket_size(tab: BrowserTab, capacity: Int) {
  tab.type(css("input[max='12']"), "{capacity}")
}

// ## The table and the dial

// Leaves a blank table that's paused, and tools that work at just one point.
pub fn start_blank(tab: BrowserTab) { click_all(tab, ["Blank", "×1", "Pause"]) }

// The point is in beads from the middle of a table that's on `desk`.
pub fn point_to(tab: BrowserTab, point: Vec2) {
  tab.point_at(css("canvas"), 400.0 + F64(point.x) * 4.0, 252.0 + F64(point.y) * 4.0)
}

// Presses at the first of the points, and lets go at the last.
pub fn stroke(tab: BrowserTab, points: [Vec2]) {
  point_to(tab, points[0])
  tab.pointer_down()
  for point in points[1..] { point_to(tab, point) }
  tab.pointer_up()
}

// Drags from a dot to the next in each of these directions in turn.
pub fn stroke_along(tab: BrowserTab, from: Dot, ways: [Direction]) {
  var dots: List<Dot> = [from]
  for k, way in ways { dots.push(dots[k].moved(way)) }
  stroke(tab, dots.map(plane.middle_of))
}

// Leaves a blank table with one small ring on it, whose top side passes through (0, -6.93).
pub fn carve_ring(tab: BrowserTab) {
  click_all(tab, ["Blank", "×6"])
  stroke(tab, [vec2(-4, -6.93), vec2(4, -6.93)])
  point_to(tab, vec2(0, 0))
}

// Drags through these leans on the dial, which is pointed at in its drawing's units.
pub fn draw_loop(tab: BrowserTab, leans: [Vec2]) {
  for k, lean in leans {
    tab.point_at(css(".dial"), F64(lean.x) * 100.0, F64(lean.y) * 100.0)
    if k == 0 { tab.pointer_down() }
  }

  tab.pointer_up()
}

// ## The shelf

pub fn show_shelf(tab: BrowserTab) {
  if tab.count(css(".drawer")) == 0 { tab.click("Shelf") }
}

pub fn open_file(tab: BrowserTab, name: Str, contents: [u8]) {
  show_shelf(tab)
  tab.add_file(name, "application/json", contents)
  tab.type(css("input[type=file]"), name)
}

pub fn begin_keeping(tab: BrowserTab, name: Str) {
  show_shelf(tab)
  tab.type("Name", name)
  tab.click("Keep")
}

pub fn keep_as(tab: BrowserTab, name: Str) {
  begin_keeping(tab, name)
  tab.click("Close")
}

pub fn open_kept(tab: BrowserTab, name: Str) {
  show_shelf(tab)
  tab.click("Open {name}")
}
