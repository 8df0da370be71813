// Which part of the table the canvas shows.
import shading { Camera2d, Vec2, vec2 }
import extra/gestures { Motion }
import extra/zoomable/zoom { Extent, Zoom }
import ./stage { Stage, table_size }

pub const most_zoom = 8.0

// A canvas that has panels in its corners leaves this many beads of room at the sides.
const panel_room = 56.0

// Its sizes and positions are in CSS pixels.
pub data Viewport {
  width: F64 = 1.0,
  height: F64 = 1.0,
  has_panels: Bool = false,
  zoom: Zoom = Zoom.new(),
}

fn Viewport.extents(self) -> (Extent, Extent) {
  (across, down) = (F64(table_size.x), F64(table_size.y))
  room = if @has_panels { panel_room } else { 0.0 }
  bead = min(@width / (across + room), @height / down)
  (Extent.new(@width, across * bead), Extent.new(@height, down * bead))
}

pub fn Viewport.follow(edit self, motion: Motion) {
  (across, down) = @extents()
  @zoom.follow(motion, across, down, most_zoom)
}

// A position on the canvas, in the camera's units.
fn Viewport.seen_at(self, x: F64, y: F64) -> Vec2 {
  (across, down) = @extents()
  share = vec2(
    F32(zoom.point_at(x, @zoom.x, @zoom.scale, across)),
    F32(zoom.point_at(y, @zoom.y, @zoom.scale, down)),
  )

  (share - 0.5) * table_size
}

// `columns` is how many pixels the picture really has across.
pub fn Viewport.stage(self, lean: Vec2, columns: Int) -> Stage {
  top_left = @seen_at(0.0, 0.0)
  size = @seen_at(@width, @height) - top_left
  Stage { camera: Camera2d { top_left, size }, pixel: size.x / F32(columns), lean }
}

// The point of the table that's under a position on the canvas.
pub fn Viewport.point_at(self, x: F64, y: F64, lean: Vec2) -> Vec2 {
  @stage(lean, 1).unproject(@seen_at(x, y))
}

test "the table fits the canvas, and zooming keeps the point under the pointer still" {
  var viewport = Viewport { width: 800.0, height: 504.0 }
  expect (viewport.point_at(440.0, 0.0, Vec2.zero()) - vec2(10, -63)).length() < 0.01
  before = viewport.point_at(440.0, 200.0, vec2(1, 0))
  viewport.follow(Motion { x: 440.0, y: 200.0, scale: 4.0 })
  expect (viewport.point_at(440.0, 200.0, vec2(1, 0)) - before).length() < 0.01
  expect (viewport.stage(Vec2.zero(), 800).pixel - 0.0625).abs() < 0.0001
}
