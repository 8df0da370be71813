// What's been carved in the table: grooves between neighboring junctions, and pockets at junctions.
import ./lattice { Direction, Place }
import ./track { Capacity, SeatId, Track, Walls }

// The table is a hexagon, with this many rings of junctions around the middle one.
pub const rings = 16

// Neighboring junctions are this many beads apart.
pub const spacing = 4

// Its coordinates are like a Place's, but count junctions.
pub data Junction { q: Int, r: Int }

pub const junctions: List<Junction> = all_junctions()

fn all_junctions() -> List<Junction> {
  var found = List<Junction>()
  for r in -rings..=rings {
    for q in -rings..=rings { found.push(Junction { q, r }) }
  }

  found.filter(junction => junction.is_on_table())
}

// How many grooves it takes to get here from the middle.
pub fn Junction.ring(self) -> Int { max(max(@q.abs(), @r.abs()), (@q + @r).abs()) }

pub fn Junction.is_on_table(self) -> Bool { @ring() <= rings }

pub fn Junction.place(self) -> Place { Place { q: @q * spacing, r: @r * spacing } }

pub fn Junction.moved(self, direction: Direction, steps: Int = 1) -> Junction {
  Junction { q: @q + direction.q * steps, r: @r + direction.r * steps }
}

// Where this junction goes if the table is turned clockwise by some sixths of a turn.
pub fn Junction.turned(self, sixths: Int) -> Junction {
  Junction { q: 0, r: 0 }
    .moved(Direction.east.turned(sixths), @q)
    .moved(Direction.southeast.turned(sixths), @r)
}

// A groove is the same from either end, so it's always kept from the end that makes it run east or
// down the table.
pub type Groove { pub readonly from: Junction, pub readonly direction: Direction }

pub fn Groove.new(from: Junction, direction: Direction) -> Groove {
  if direction is :east | :southeast | :southwest { return Groove { from, direction } }
  Groove { from: from.moved(direction), direction: direction.turned(3) }
}

pub fn Groove.to(self) -> Junction { @from.moved(@direction) }

pub fn Groove.turned(self, sixths: Int) -> Groove {
  Groove(@from.turned(sixths), @direction.turned(sixths))
}

pub type Carving {
  pub readonly grooves: Set<Groove> = Set(),
  pub readonly pockets: Map<Junction, Capacity> = Map(),
}

pub fn Carving.new() -> Carving { Carving {} }

// A groove that would run off the table isn't cut.
pub fn Carving.cut(edit self, groove: Groove) {
  if groove.from.is_on_table() and groove.to().is_on_table() { @grooves.add(groove) }
}

pub fn Carving.fill(edit self, groove: Groove) { _ = @grooves.swap_remove(groove) }

// A capacity of 1 leaves a plain junction.
pub fn Carving.dig(edit self, junction: Junction, capacity: Capacity) {
  if capacity == 1 {
    _ = @pockets.swap_remove(junction)
  } else if junction.is_on_table() {
    @pockets[junction] = capacity
  }
}

// Carves all of another carving too, turned clockwise by some sixths of a turn.
pub fn Carving.add(edit self, other: Carving, sixths: Int = 0) {
  for groove in other.grooves { @cut(groove.turned(sixths)) }
  for junction, capacity in other.pockets { @dig(junction.turned(sixths), capacity) }
}

// How many copies of something are spaced evenly around the table's middle.
pub type Copies = Int where it is 1 | 2 | 3 | 6

pub fn Carving.repeated(self, copies: Copies) -> Carving {
  var whole = Carving()
  for k in 0..copies { whole.add(self, k * 6 / copies) }
  whole
}

// The directions in which grooves leave a junction.
pub fn Carving.ways_out(self, junction: Junction) -> List<Direction> {
  Direction.all.filter(direction => @grooves.has(Groove(junction, direction)))
}

pub fn Carving.capacity(self, junction: Junction) -> Capacity { @pockets.get(junction) else 1 }

pub fn Carving.walls(self, junction: Junction) -> Walls {
  var walls = Walls()
  if not @pockets.has(junction) { return walls }
  for side in Direction.all {
    if @pockets.has(junction.moved(side)) and not @grooves.has(Groove(junction, side)) {
      walls.add(side)
    }
  }

  walls
}

// The seats are always laid out in the same order, so ties don't depend on what was carved first.
pub fn Carving.track(self) -> Track {
  var track = Track(), seats = Map<Junction, SeatId>()
  for junction in junctions {
    if @pockets.has(junction) or not @ways_out(junction).is_empty() {
      seats[junction] =
        track.add_seat(junction.place(), @capacity(junction), walls: @walls(junction))
    }
  }

  for junction, start in seats {
    for direction in [Direction.east, :southeast, :southwest] {
      if not @grooves.has(Groove(junction, direction)) { continue }
      end = seats.get(junction.moved(direction)) else panic("a groove's ends are carved")
      lay_groove(edit track, start, direction, end)
    }
  }

  track
}

// Joins two junctions by a single file of seats, leaving out those that a pocket covers.
fn lay_groove(edit track: Track, start: SeatId, direction: Direction, end: SeatId) {
  origin = track.seats[start].place
  first = steps_to_clear(track.seats[start].capacity)
  last = spacing - steps_to_clear(track.seats[end].capacity)
  var behind = start
  for steps in first..=last {
    seat = track.add_seat(origin.moved(direction, steps), 1)
    track.join(behind, seat)
    behind = seat
  }

  track.join(behind, end)
}

// How far from a pocket's middle the first seat outside it is.
table steps_to_clear(capacity: Capacity) -> Int {
  1     => 1
  2..=7 => 2
  else  => 3
}
