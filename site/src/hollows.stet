// The shape of the carving, which is drawn to a texture for the wood's shader to light.
import gpu
import graphics { RenderPass }
import math { tau }
import shading { Vec2, direction, rgb, rgba, round, sqrt }
import ./carving { Carving, Dot, spacing }
import ./lattice { Direction }
import ./plane
import ./stage { Stage, distance_to_line }
import ./track { Capacity, Walls }

// The texture has how far each pixel is inside a hollow, plus this, so that it also says how near
// the wood is to one.
pub const margin: F32 = 0.6

// Large pockets would run into each other, so each stops flat at a wall that's halfway to the next
// dot.
const wall_thickness: F32 = 0.5
const to_wall: F32 = (spacing - wall_thickness) / 2

// All that's within `radius` of a line is cut away, as far as its walls. A pocket's line has no
// length.
pub data Hollow {
  from: Vec2,
  to: Vec2,
  radius: F32,
  capacity: Capacity = 1,
  walls: Walls = Walls(),
}

// How far a point is inside this hollow. It's negative on the wood.
pub fn Hollow.inside(self, point: Vec2) -> F32 {
  min(@radius - distance_to_line(point, @from, @to), inside_walls(point - @from, @walls))
}

// How far an offset from a pocket's middle is from the nearest of its walls. It's negative past
// one.
pub fn inside_walls(offset: Vec2, walls: Walls) -> F32 {
  var nearest: F32 = spacing
  if walls.is_empty() { return nearest }
  for side in Direction.all {
    if walls.has(side) {
      nearest = min(nearest, to_wall - offset.dot(plane.step_toward(side)))
    }
  }

  nearest
}

// Pushes an offset from a pocket's middle straight back from each wall that it's within `gap` of.
pub fn off_walls(offset: Vec2, walls: Walls, gap: F32) -> Vec2 {
  // This runs for every bead several times a beat, and most are nowhere near a wall.
  if walls.is_empty() or offset.length() + gap <= to_wall { return offset }
  var pushed = offset
  for side in Direction.all {
    if not walls.has(side) { continue }
    outward = plane.step_toward(side)
    pushed -= outward * max(pushed.dot(outward) + gap - to_wall, 0)
  }

  pushed
}

// A hollow is just large enough for its beads to jostle in.
pub fn radius_for(capacity: Capacity) -> F32 {
  if capacity == 1 { 0.6 } else { 0.2 + 0.56 * sqrt(max(F32(capacity), 2.6)) }
}

spec fn Hollow.runs_between(self, from: Dot, to: Dot, capacity: Capacity) -> Bool {
  identical((@from, @to), (plane.middle_of(from), plane.middle_of(to)))
    and @capacity == capacity
    and identical(@radius, radius_for(capacity))
}

pub fn of(carving: Carving) -> List<Hollow> {
  // There's one for each groove, one for each pocket with its capacity and walls, and no other.
  claim result.size == carving.grooves.size + carving.pockets.size
  claim every groove in carving.grooves {
    any hollow in result {
      hollow.runs_between(groove.from, groove.to(), 1) and hollow.walls.is_empty()
    }
  }

  claim every dot, capacity in carving.pockets {
    any hollow in result {
      hollow.runs_between(dot, dot, capacity) and hollow.walls == carving.walls(dot)
    }
  }

  var hollows = List<Hollow>()
  for groove in carving.grooves {
    (from, to) = (plane.middle_of(groove.from), plane.middle_of(groove.to()))
    hollows.push(Hollow { from, to, radius: radius_for(1) })
  }

  for dot, capacity in carving.pockets {
    middle = plane.middle_of(dot)
    hollows.push(Hollow {
      from: middle,
      to: middle,
      radius: radius_for(capacity),
      capacity,
      walls: carving.walls(dot),
    })
  }

  hollows
}

pub fn draw(edit pass: RenderPass, stage: Stage, hollows: [Hollow]) {
  pass.camera = stage.camera
  pass.draw_quads(
    gpu.Buffer.of(hollows),
    :max,
    hollow => stage.quad_around(hollow.from, hollow.to, hollow.radius + margin),
    (pixel, hollow) => rgba(hollow.inside(stage.point_under(pixel)) + margin, 0, 0, 0),
  )
}

// A ring of brass pins in a pocket's floor shows how many marbles it holds.
pub fn draw_pins(edit pass: RenderPass, stage: Stage, hollows: [Hollow]) {
  pass.draw_quads(
    gpu.Buffer.of(hollows.filter(hollow => hollow.capacity > 1)),
    :alpha,
    pocket => stage.quad_around(pocket.from, pocket.from, pocket.radius),
    (pixel, pocket) => {
      offset = stage.point_under(pixel) - pocket.from
      between = tau / F32(pocket.capacity)
      angle = round(offset.y.atan2(offset.x + 0.0001) / between) * between
      outside = (offset - direction(angle) * (pocket.radius * 0.52)).length() - 0.085
      rgb(0.42, 0.26, 0.08).with_alpha(stage.coverage(outside) * 0.8)
    },
  )
}
