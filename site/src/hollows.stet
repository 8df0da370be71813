// The shape of the carving, which is drawn to a texture for the wood's shader to light.
import gpu
import graphics { RenderPass }
import math { tau }
import shading { Vec2, direction, rgb, rgba, round, sqrt }
import ./carving { Carving }
import ./plane
import ./stage { Stage, distance_to_line }
import ./track { Capacity }

// The texture has how far each pixel is inside a hollow, plus this, so that it also says how near
// the wood is to one.
pub const margin: F32 = 0.6

// All that's within `radius` of a line is cut away. A pocket's line has no length.
pub data Hollow { from: Vec2, to: Vec2, radius: F32, capacity: Capacity = 1 }

// How far a point is inside this hollow. It's negative on the wood.
pub fn Hollow.inside(self, point: Vec2) -> F32 { @radius - distance_to_line(point, @from, @to) }

// A hollow is just large enough for its beads to jostle in.
pub fn radius_for(capacity: Capacity) -> F32 {
  if capacity == 1 { 0.6 } else { 0.2 + 0.56 * sqrt(max(F32(capacity), 2.6)) }
}

pub fn of(carving: Carving) -> List<Hollow> {
  var hollows = List<Hollow>()
  for groove in carving.grooves {
    (from, to) = (plane.middle_of(groove.from), plane.middle_of(groove.to()))
    hollows.push(Hollow { from, to, radius: radius_for(1) })
  }

  for junction, capacity in carving.pockets {
    middle = plane.middle_of(junction)
    hollows.push(Hollow { from: middle, to: middle, radius: radius_for(capacity), capacity })
  }

  hollows
}

pub fn draw(edit pass: RenderPass, stage: Stage, hollows: [Hollow]) {
  pass.camera = stage.camera
  pass.draw_quads(
    gpu.Buffer.of(hollows),
    :max,
    hollow => stage.quad_around(hollow.from, hollow.to, hollow.radius + margin),
    (pixel, hollow) => rgba(hollow.inside(stage.point_under(pixel)) + margin, 0, 0, 0),
  )
}

// A ring of brass pins in a pocket's floor shows how many marbles it holds.
pub fn draw_pins(edit pass: RenderPass, stage: Stage, hollows: [Hollow]) {
  pass.draw_quads(
    gpu.Buffer.of(hollows.filter(hollow => hollow.capacity > 1)),
    :alpha,
    pocket => stage.quad_around(pocket.from, pocket.from, pocket.radius),
    (pixel, pocket) => {
      offset = stage.point_under(pixel) - pocket.from
      between = tau / F32(pocket.capacity)
      angle = round(offset.y.atan2(offset.x + 0.0001) / between) * between
      outside = (offset - direction(angle) * (pocket.radius * 0.52)).length() - 0.085
      rgb(0.42, 0.26, 0.08).with_alpha(stage.coverage(outside) * 0.8)
    },
  )
}
