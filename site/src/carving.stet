// What's been carved in the table: grooves between neighboring dots, and pockets at dots.
import ./lattice { Direction, Place }
import ./laying
import ./seating
import ./track { Capacity, Exit, Seat, SeatId, Track, Walls }

// The table is a hexagon, with this many rings of dots around the middle one.
pub const rings = 16

// Neighboring dots are this many beads apart.
pub const spacing = 4

// A point where grooves can meet and a pocket can be dug. Its coordinates are like a Place's, but
// count dots.
pub data Dot { q: Int, r: Int }

pub const middle = Dot { q: 0, r: 0 }

pub const dots: List<Dot> = all_dots()

fn all_dots() -> List<Dot> {
  var found = List<Dot>()
  for r in -rings..=rings {
    for q in -rings..=rings { found.push(Dot { q, r }) }
  }

  found.filter(dot => dot.is_on_table())
}

// How many grooves it takes to get here from the middle.
pub fn Dot.ring(self) -> Int { max(max(@q.abs(), @r.abs()), (@q + @r).abs()) }

pub fn Dot.is_on_table(self) -> Bool { @ring() <= rings }

pub fn Dot.place(self) -> Place { Place { q: @q * spacing, r: @r * spacing } }

pub fn Dot.moved(self, direction: Direction, steps: Int = 1) -> Dot {
  Dot { q: @q + direction.q * steps, r: @r + direction.r * steps }
}

// Where this dot goes if the table is turned clockwise by some sixths of a turn.
pub fn Dot.turned(self, sixths: Int) -> Dot {
  middle.moved(Direction.east.turned(sixths), @q).moved(Direction.southeast.turned(sixths), @r)
}

// A groove is the same from either end, so it's always kept from the end that makes it run east or
// down the table.
pub type Groove { pub readonly from: Dot, pub readonly direction: Direction }
  claim @direction is :east | :southeast | :southwest

pub fn Groove.new(from: Dot, direction: Direction) -> Groove {
  claim if from.moved(direction) returns to {
    (result.from, result.to()) == (from, to) or (result.from, result.to()) == (to, from)
  }

  if direction is :east | :southeast | :southwest { return Groove { from, direction } }
  Groove { from: from.moved(direction), direction: direction.turned(3) }
}

pub fn Groove.to(self) -> Dot { @from.moved(@direction) }

// Grooves are laid in reading order, so ties don't depend on what was carved first.
pub fn Groove.turn(self) -> Int { (@from.r * (2 * rings + 1) + @from.q) * 3 + Int(@direction) }

pub fn Groove.turned(self, sixths: Int) -> Groove {
  Groove(@from.turned(sixths), @direction.turned(sixths))
}

pub type Carving {
  pub readonly grooves: Set<Groove> = Set(),
  pub readonly pockets: Map<Dot, Capacity> = Map(),
}
  claim every groove in @grooves { groove.from.is_on_table() and groove.to().is_on_table() }
  claim every dot, capacity in @pockets { dot.is_on_table() and capacity > 1 }

pub fn Carving.new() -> Carving { Carving {} }

// A groove that would run off the table isn't cut.
pub fn Carving.cut(edit self, groove: Groove) {
  if groove.from.is_on_table() and groove.to().is_on_table() { @grooves.add(groove) }
}

pub fn Carving.fill(edit self, groove: Groove) { _ = @grooves.swap_remove(groove) }

// A capacity of 1 leaves a plain dot.
pub fn Carving.dig(edit self, dot: Dot, capacity: Capacity) {
  if capacity == 1 {
    _ = @pockets.swap_remove(dot)
  } else if dot.is_on_table() {
    @pockets[dot] = capacity
  }
}

// Carves all of another carving too, turned clockwise by some sixths of a turn.
pub fn Carving.add(edit self, other: Carving, sixths: Int = 0) {
  for groove in other.grooves { @cut(groove.turned(sixths)) }
  for dot, capacity in other.pockets { @dig(dot.turned(sixths), capacity) }
}

// How many copies of something are spaced evenly around the table's middle.
pub type Copies = Int where it is 1 | 2 | 3 | 6

pub fn Carving.repeated(self, copies: Copies) -> Carving {
  var whole = Carving()
  for k in 0..copies { whole.add(self, k * 6 / copies) }
  whole
}

// The directions in which grooves leave a dot.
pub fn Carving.ways_out(self, dot: Dot) -> List<Direction> {
  Direction.all.filter(direction => @grooves.has(Groove(dot, direction)))
}

pub fn Carving.capacity(self, dot: Dot) -> Capacity { @pockets.get(dot) else 1 }

pub fn Carving.walls(self, dot: Dot) -> Walls {
  // There's a wall between two pockets exactly if no groove joins them.
  claim every side: Direction {
    result.has(side)
      == (@pockets.has(dot)
        and @pockets.has(dot.moved(side))
        and not @grooves.has(Groove(dot, side)))
  }

  var walls = Walls()
  if not @pockets.has(dot) { return walls }
  for done, side in Direction.all {
    invariant every seen: Direction {
      walls.has(seen)
        == (Int(seen) < done
          and @pockets.has(dot.moved(seen))
          and not @grooves.has(Groove(dot, seen)))
    }

    if @pockets.has(dot.moved(side)) and not @grooves.has(Groove(dot, side)) { walls.add(side) }
  }

  walls
}

// The dots' seats come first, and then the grooves'. Both are in reading order.
pub fn Carving.track(self) -> Track {
  claim seating.is_track_of(result, self)
  claim terminates
  claim never panics

  var (track, seats) = @seat_dots()
  grooves = @grooves_in_turn()
  for done, groove in grooves {
    invariant seating.is_laid_up_to(track, self, turn_of(grooves, done))
    invariant track.seats.size <= 2000 + done * (spacing - 1)
    invariant laying.is_index_of(seats, track, self)

    (some(start), some(end)) =
      (seats.get(groove.from), seats.get(groove.to())) else panic("a groove's ends are carved")
    spec before = track
    lay_groove(edit track, start, groove.direction, end)
    proof laying.groove_is_laid(laying.Laying {
      before,
      after: track,
      carving: self,
      groove,
      start,
      end,
      next_turn: turn_of(grooves, done + 1),
    })
  }

  track
}

spec fn turn_of(grooves: [Groove], at: Int) -> Int {
  grooves.get(at)?.turn() else seating.last_turn
}

// The sizes that are claimed here and below only serve to show that every seat can have an id.
fn Carving.grooves_in_turn(self) -> List<Groove> {
  claim result.size <= 4000 and every groove in result { @grooves.has(groove) }
  claim every groove in @grooves { result.has(groove) }
  claim every later in 0..result.size {
    every earlier in 0..later { result[earlier].turn() < result[later].turn() }
  }

  sorted = @grooves.map(groove => groove).sorted_by(groove => groove.turn())
  proof pigeonhole_in_range(
    sorted,
    groove => (groove.from.r * (2 * rings + 1) + groove.from.q) * 3 + Int(groove.direction),
    -2000,
    2000,
  )
  sorted
}

// The dots that have a pocket or a groove, in reading order.
fn Carving.carved_dots(self) -> List<Dot> {
  claim every dot: Dot { result.has(dot) == seating.is_carved(dot, self) }
  claim result.size <= 2000 and result.all_distinct(dot => dot)

  var carved = Set.of(@pockets.keys())
  for groove in @grooves {
    invariant every dot in carved { seating.is_carved(dot, self) }
    invariant every dot, _ in @pockets { carved.has(dot) }
    invariant every seen in @grooves {
      _rest.has(seen) or (carved.has(seen.from) and carved.has(seen.to()))
    }

    carved.add(groove.from)
    carved.add(groove.to())
  }

  sorted = carved.map(dot => dot).sorted_by(dot => (dot.r, dot.q))
  proof pigeonhole_in_range(sorted, dot => dot.r * (2 * rings + 1) + dot.q, -1000, 1000)
  sorted
}

// A track with a seat at each of those, and no grooves yet.
fn Carving.seat_dots(self) -> (Track, Map<Dot, SeatId>) {
  claim result.0.seats.size <= 2000 and seating.has_one_seat_per_place(result.0)
  claim every seat in result.0.seats {
    seat.exits.is_empty()
      and seating.dot_at(seat.place) is not none
      and seating.is_called_for(seat, self, 0)
  }

  claim laying.is_index_of(result.1, result.0, self)

  var track = Track(), seats = Map<Dot, SeatId>()
  carved = @carved_dots()
  for done, dot in carved {
    invariant track.seats.size == done
    invariant every id, seat in track.seats {
      seat == Seat {
        place: carved[id].place(),
        capacity: @capacity(carved[id]),
        walls: @walls(carved[id]),
      } and seats.get(carved[id]) == id
    }

    seats[dot] = track.add_seat(dot.place(), @capacity(dot), walls: @walls(dot))
  }

  (track, seats)
}

// Joins two dots by a single file of seats, leaving out those that a pocket covers.
fn lay_groove(edit track: Track, start: SeatId, direction: Direction, end: SeatId) {
  proved require start < track.seats.size and end < track.seats.size
  proved require laying.is_beyond(
    track.seats[end].place,
    track.seats[start].place,
    direction,
    spacing,
  )
  claim laying.is_cut(old track, track, start, direction, end)

  origin = track.seats[start].place
  first = steps_to_clear(track.seats[start].capacity)
  last = spacing - steps_to_clear(track.seats[end].capacity)
  var behind = start
  for steps in first..last + 1 {
    invariant track.seats.size == old track.seats.size + steps - first
    invariant behind == if steps == first { start } else { track.seats.size - 1 }
    invariant every id, seat in old track.seats {
      laying.is_extended(
        seat,
        track.seats[id],
        if id == start and steps > first {
          [Exit { direction, to: SeatId(old track.seats.size) }]
        } else {
          []
        },
      )
    }

    invariant every id in old track.seats.size..track.seats.size {
      seat = track.seats[id]
      back = Exit {
        direction: direction.turned(3),
        to: if id == old track.seats.size { start } else { SeatId(id - 1) },
      }

      laying.is_beyond(seat.place, origin, direction, first + id - old track.seats.size)
        and seat.capacity == 1
        and seat.walls.is_empty()
        and seat.exits
          == if id == behind { [back] } else { [back, Exit { direction, to: SeatId(id + 1) }] }
    }

    seat = track.add_seat(origin.moved(direction, steps), 1)
    prove track.seats[behind].place.faces(direction, track.seats[seat].place)
    track.join(behind, seat)
    behind = seat
  }

  prove track.seats[behind].place.faces(direction, track.seats[end].place)
  track.join(behind, end)
}

// How far from a pocket's middle the first seat outside it is.
table steps_to_clear(capacity: Capacity) -> Int {
  1     => 1
  2..=7 => 2
  else  => 3
}
