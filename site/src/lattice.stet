// The table's geometry, in whole numbers. Places lie on a lattice of triangles, one bead apart, so
// a groove can run in six directions and every step is the same length.

pub type Coordinate = Int where -200 <= it <= 200

// A place is `q` steps east of the table's middle, and then `r` steps southeast.
pub data Place { q: Coordinate, r: Coordinate }

// These go clockwise. `q` and `r` are one step in that direction.
pub table Direction | q: Int | r: Int {
  east              | 1      | 0
  southeast         | 0      | 1
  southwest         | -1     | 1
  west              | -1     | 0
  northwest         | 0      | -1
  northeast         | 1      | -1
}

// The direction that's some sixths of a turn clockwise from this one.
pub fn Direction.turned(self, sixths: Int) -> Direction {
  Direction.all[(Int(self) + sixths).floor_mod(6)]
}

pub fn Place.moved(self, direction: Direction, steps: Int) -> Place {
  Place { q: @q + direction.q * steps, r: @r + direction.r * steps }
}

// Whether going straight on from here in this direction leads to `other`.
pub fn Place.faces(self, direction: Direction, other: Place) -> Bool {
  (q, r) = (other.q - @q, other.r - @r)
  match direction {
    :east => q > 0 and r == 0
    :southeast => q == 0 and r > 0
    :southwest => q == -r and r > 0
    :west => q < 0 and r == 0
    :northwest => q == 0 and r < 0
    :northeast => q == -r and r < 0
  }
}

pub const full_slope = 1000
pub type Slope = Int where -full_slope <= it <= full_slope

// How far the table drops with one step east, and with one step southeast. It's flat, so those two
// settle every other slope.
pub data Tilt { east: Slope, southeast: Slope }

// How far a place is below the table's middle.
pub fn Tilt.depth(self, place: Place) -> Int { @east * place.q + @southeast * place.r }

// How far the table drops with one step in this direction. It's negative uphill.
pub fn Tilt.slope(self, direction: Direction) -> Int {
  claim result == @east * direction.q + @southeast * direction.r

  match direction {
    :east => @east
    :southeast => @southeast
    :southwest => @southeast - @east
    :west => -@east
    :northwest => -@southeast
    :northeast => @east - @southeast
  }
}

// Whatever lies down a slope really is lower.
pub proof fn downhill_is_deeper(tilt: Tilt, from: Place, direction: Direction, to: Place) {
  require from.faces(direction, to) and tilt.slope(direction) > 0
  claim tilt.depth(to) > tilt.depth(from)
}

expect Direction.northeast.turned(1) == :east and Direction.east.turned(-2) == :northwest

test "a place faces whatever it reaches in a straight line, in that direction only" (
  taken: Direction,
  asked: Direction,
) {
  start = Place { q: 3, r: -7 }
  expect start.faces(asked, start.moved(taken, each(1, 2, 50))) == (asked == taken)
}
