// The shape of the carving, which is drawn to a texture for the wood's shader to light.
import gpu
import graphics { RenderPass }
import shading { Vec2, rgba, sqrt }
import ./carving { Carving }
import ./plane
import ./stage { Stage, distance_to_line }
import ./track { Capacity }

// The texture has how far each pixel is inside a hollow, plus this, so that it also says how near
// the wood is to one.
pub const margin: F32 = 0.6

// All that's within `radius` of a line is cut away. A pocket's line has no length.
pub data Hollow { from: Vec2, to: Vec2, radius: F32 }

// A hollow is just large enough for its beads to jostle in.
pub fn radius_for(capacity: Capacity) -> F32 {
  if capacity == 1 { 0.6 } else { 0.2 + 0.56 * sqrt(max(F32(capacity), 2.6)) }
}

pub fn of(carving: Carving) -> List<Hollow> {
  var hollows = List<Hollow>()
  for groove in carving.grooves {
    (from, to) = (plane.point_of(groove.from.place()), plane.point_of(groove.to().place()))
    hollows.push(Hollow { from, to, radius: radius_for(1) })
  }

  for junction, capacity in carving.pockets {
    middle = plane.point_of(junction.place())
    hollows.push(Hollow { from: middle, to: middle, radius: radius_for(capacity) })
  }

  hollows
}

pub fn draw(edit pass: RenderPass, stage: Stage, hollows: [Hollow]) {
  pass.camera = stage.camera
  pass.draw_quads(
    gpu.Buffer.of(hollows),
    :max,
    hollow => stage.quad_around(hollow.from, hollow.to, hollow.radius + margin),
    (pixel, hollow) => {
      inside = hollow.radius - distance_to_line(stage.point_under(pixel), hollow.from, hollow.to)
      rgba(inside + margin, 0, 0, 0)
    },
  )
}
