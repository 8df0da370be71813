// Where the lattice lies on the table top. A point is in beads from the middle, with y running
// down.
import shading { Vec2, vec2 }
import ./carving { Dot, Groove, spacing }
import ./lattice { Direction, Place, Tilt }
import ./track { SeatId, Track }

const row_height: F32 = 0.8660254
const east = vec2(1, 0)
const southeast = vec2(0.5, row_height)

pub fn point_of(place: Place) -> Vec2 { east * F32(place.q) + southeast * F32(place.r) }

pub fn step_toward(direction: Direction) -> Vec2 {
  east * F32(direction.q) + southeast * F32(direction.r)
}

// This works off the table too, where a dot has no Place.
pub fn middle_of(dot: Dot) -> Vec2 { (east * F32(dot.q) + southeast * F32(dot.r)) * spacing }

// It's one of the corners of the rhombus that the point is in.
pub fn nearest_dot(point: Vec2) -> Dot {
  rows = point.y / row_height / spacing
  columns = point.x / spacing - rows / 2
  corner = Dot {
    q: columns.floor().to_int_clamped(-999, 999),
    r: rows.floor().to_int_clamped(-999, 999),
  }

  corners = [
    corner,
    corner.moved(:east),
    corner.moved(:southeast),
    corner.moved(:east).moved(:southeast),
  ]
  corners.min_by(dot => (middle_of(dot) - point).length()) else corner
}

// The direction from a dot that heads most nearly toward a point.
pub fn direction_toward(point: Vec2, from: Dot) -> Direction {
  Direction.all.min_by(direction => (middle_of(from.moved(direction)) - point).length()) else :east
}

pub fn nearest_groove(point: Vec2) -> Groove {
  dot = nearest_dot(point)
  Groove(dot, direction_toward(point, dot))
}

// The seats that are within reach of a point, with the nearest first.
pub fn seats_near(point: Vec2, reach: F32, track: Track) -> List<SeatId> {
  var found = List<(F32, SeatId)>()
  for id, seat in track.seats {
    distance = (point_of(seat.place) - point).length()
    if distance <= reach { found.push((distance, id)) }
  }

  found.sort_with((a, b) => a.0 < b.0)
  found.map(((_, id)) => id)
}

// A lean points downhill, and its length runs from 0 when the table is level to 1.
pub fn tilt_of(lean: Vec2) -> Tilt {
  Tilt { east: slope_along(lean, east), southeast: slope_along(lean, southeast) }
}

fn slope_along(lean: Vec2, step: Vec2) -> lattice.Slope {
  (lean.dot(step) * lattice.full_slope).round()
    .to_int_clamped(-lattice.full_slope, lattice.full_slope)
}

pub fn lean_of(tilt: Tilt) -> Vec2 {
  claim result.x.abs() <= 2 and result.y.abs() <= 2

  vec2(F32(tilt.east), (F32(tilt.southeast) - F32(tilt.east) / 2) / row_height) / lattice.full_slope
}

expect tilt_of(vec2(1, 0)) == Tilt { east: 1000, southeast: 500 }
expect tilt_of(vec2(0, -1)) == Tilt { east: 0, southeast: -866 }

test "a tilt's depths are those of the lean that's shown for it" (tilt: Tilt, place: Place) {
  shown = lean_of(tilt).dot(point_of(place))
  expect (shown - F32(tilt.depth(place)) / lattice.full_slope).abs() < 0.001
}

test "no dot is nearer to a point than the nearest" (x: i8, y: i8) {
  point = vec2(F32(x), F32(y)) * 0.37
  distance = (middle_of(nearest_dot(point)) - point).length()
  expect carving.dots.all(other => (middle_of(other) - point).length() > distance - 0.001)
}
