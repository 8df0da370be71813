// How the table top appears in the picture at one moment. Shaders work in the table's own points,
// and the stage adds the slight perspective that shows it rocking.
import graphics { Fragment }
import shading { Camera2d, Quad, Vec2, Vec3, smoothstep, vec2, vec3 }

// The table and its shadow fit in a box of this size, in beads.
pub const table_size = vec2(142, 126)

// At full lean, each bead of the way downhill makes things look smaller by this share.
const perspective: F32 = 0.00034

// `pixel` is the width of one of the picture's pixels, in beads.
pub data Stage { camera: Camera2d, pixel: F32, lean: Vec2 }

// Where a point of the table is, in the camera's units.
pub fn Stage.project(self, point: Vec2) -> Vec2 { point / (1 + @lean.dot(point) * perspective) }

pub fn Stage.unproject(self, seen: Vec2) -> Vec2 { seen / (1 - @lean.dot(seen) * perspective) }

pub fn Stage.point_under(self, pixel: Fragment) -> Vec2 { @unproject(pixel.position_2d()) }

// A quad that covers all that's within `radius` of a line, with some to spare for the perspective.
pub fn Stage.quad_around(self, from: Vec2, to: Vec2, radius: F32) -> Quad {
  Quad.stroke(@project(from), @project(to), radius * 1.06 + @pixel)
}

// How much of a pixel a shape covers, given how far the pixel is outside it.
pub fn Stage.coverage(self, outside: F32) -> F32 {
  smoothstep(@pixel * 0.7, @pixel * -0.7, outside)
}

// The direction of the lamp, as the table sees it. It hangs above and to the left.
pub fn Stage.light(self) -> Vec3 {
  Vec3.of(vec2(-0.42, -0.58) - @lean * 0.22, 0.75).normalize_or_zero()
}

// The lamp's mirror image shows on a surface that faces this way.
pub fn Stage.shine(self) -> Vec3 { (@light() + vec3(0, 0, 1)).normalize_or_zero() }

pub fn distance_to_line(point: Vec2, from: Vec2, to: Vec2) -> F32 {
  along = (point - from).dot(to - from) / max((to - from).length_squared(), 0.0001)
  (point - from.mix(to, shading.saturate(along))).length()
}

test "the low side of the table looks smaller, and unprojecting undoes that" {
  camera = Camera2d { top_left: Vec2.zero(), size: table_size }
  stage = Stage { camera, pixel: 0.1, lean: vec2(1, 0) }
  seen = stage.project(vec2(60, 20))
  expect seen.x < 59 and (stage.unproject(seen) - vec2(60, 20)).length() < 0.001
}
