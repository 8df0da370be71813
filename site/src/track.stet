// The seats that marbles can rest in and the grooves between them, and the way down from a seat.
import ./lattice { Direction, Place, Tilt }

pub const largest_pocket = 12

// A seat in a groove holds one marble, and a pocket holds more.
pub type Capacity = Int where 1 <= it <= largest_pocket

// A position in a Track's list of seats.
pub type SeatId = Int where 0 <= it < 65_536

// A groove that leaves a seat, and the next seat along it.
pub data Exit { direction: Direction, to: SeatId }

// The sides of a pocket where the next dot has one too, and no groove joins them. They only shape
// how it's shown. Each direction is a bit, so that a shader can read them.
pub type Walls { bits: u32 = 0 }

pub fn Walls.new() -> Walls { Walls {} }

pub fn Walls.add(edit self, side: Direction) {
  claim every other: Direction { @has(other) == (other == side or old @has(other)) }

  @bits |= 1 << Int(side)
}

pub fn Walls.is_empty(self) -> Bool { @bits == 0 }

pub fn Walls.has(self, side: Direction) -> Bool { (@bits & (1 << Int(side))) != 0 }

pub data Seat { place: Place, capacity: Capacity, walls: Walls, exits: List<Exit> = [] }

// Each exit leads to a seat that really lies in its direction.
pub type Track { pub readonly seats: List<Seat> }
  claim @seats.size <= 65_536
  claim every seat in @seats {
    every exit in seat.exits {
      exit.to < @seats.size and seat.place.faces(exit.direction, @seats[exit.to].place)
    }
  }

pub fn Track.new() -> Track { Track { seats: [] } }

pub fn Track.add_seat(
  edit self,
  place: Place,
  capacity: Capacity,
  walls: Walls = Walls(),
) -> SeatId {
  claim @seats == old @seats + [Seat { place, capacity, walls }] and result == old @seats.size

  id = SeatId.of(@seats.size) else panic("the track has too many seats")
  @seats.push(Seat { place, capacity, walls })
  id
}

// Cuts a groove between two seats, which have to be in line.
pub fn Track.join(edit self, first: SeatId, second: SeatId) {
  require first < @seats.size and second < @seats.size
  proved require any way: Direction { @seats[first].place.faces(way, @seats[second].place) }
  claim never panics
  claim @seats.size == old @seats.size
  claim every id, seat in old @seats {
    now = @seats[id]
    now.place == seat.place
      and now.capacity == seat.capacity
      and now.walls == seat.walls
      and (id == first or id == second or now.exits == seat.exits)
  }

  claim every way: Direction {
    if @seats[first].place.faces(way, @seats[second].place) {
      @seats[first].exits == (old @seats)[first].exits + [Exit { direction: way, to: second }]
        and @seats[second].exits
          == (old @seats)[second].exits + [Exit { direction: way.turned(3), to: first }]
    }
  }

  @add_exit(first, second)
  @add_exit(second, first)
}

fn Track.add_exit(edit self, from: SeatId, to: SeatId) {
  (start, end) = (@seats[from].place, @seats[to].place)
  direction = Direction.all.first_where(direction => start.faces(direction, end))
    else panic("the seats aren't in line")
  @seats[from].exits.push(Exit { direction, to })
}

pub fn Track.seats_by_place(self) -> Map<Place, SeatId> {
  claim every place, seat in result { seat < @seats.size and @seats[seat].place == place }
  claim every seat in @seats { result.has(seat.place) }

  var seats = Map<Place, SeatId>()
  for id, seat in @seats { seats[seat.place] = id }
  seats
}

// How far a seat is below the table's middle. A marble with no seat counts as level with that.
pub fn Track.depth(self, spot: SeatId?, tilt: Tilt) -> Int {
  if spot is some(seat) { tilt.depth(@seats[seat].place) } else { 0 }
}

// The steepest exit that runs downhill to an open seat. Of two that are equally steep, it's the one
// that comes first in `exits`, which a carving always lays in the order of `seating.precedence`.
pub fn Seat.way_down(self, tilt: Tilt, is_open: pure fn(SeatId) -> Bool) -> Exit? {
  spec steepest = if result is some(taken) { tilt.slope(taken.direction) } else { 0 }
  claim if result is some(taken) { @exits.has(taken) and is_open(taken.to) and steepest > 0 }
  claim every exit in @exits {
    tilt.slope(exit.direction) <= steepest or not is_open(exit.to)
  }

  claim result is none
    or result
      == @exits.first_where(exit => is_open(exit.to) and tilt.slope(exit.direction) == steepest)

  var best: Exit? = none, best_slope = 0
  for at, exit in @exits {
    invariant best_slope == if best is some(taken) { tilt.slope(taken.direction) } else { 0 }
    invariant best is none
      or best == @exits[..at].first_where(
        seen => is_open(seen.to) and tilt.slope(seen.direction) == best_slope
      )
    invariant every seen in @exits[..at] {
      tilt.slope(seen.direction) <= best_slope or not is_open(seen.to)
    }

    slope = tilt.slope(exit.direction)
    if slope > best_slope and is_open(exit.to) { (best, best_slope) = (exit, slope) }
  }

  best
}

// Where a marble is one beat later, if it has the table to itself.
pub fn Track.lone_step(self, from: SeatId, tilt: Tilt) -> SeatId {
  require from < @seats.size
  claim result < @seats.size

  @seats[from].way_down(tilt, _ => true)?.to else from
}
