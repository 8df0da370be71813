// The proof that laying a carving's grooves in turn gives the track that seating.stet describes.
// None of this runs.
import ./carving { Carving, Dot, Groove, spacing }
import ./lattice { Direction, Place }
import ./seating {
  covered, has_one_seat_per_place, has_true_exits, is_along, is_called_for, is_carved, is_clear,
  is_laid, is_laid_up_to, dot_at, dot_behind, next_stop, precedence, steps_past,
}
import ./track { Exit, Seat, SeatId, Track }

pub spec fn is_index_of(seats: Map<Dot, SeatId>, track: Track, carving: Carving) -> Bool {
  every dot: Dot {
    if is_carved(dot, carving) {
      seats.get(dot) is some(id) and id < track.seats.size and dot_at(track.seats[id].place) == dot
    }
  }
}

pub spec fn is_beyond(place: Place, origin: Place, way: Direction, steps: Int) -> Bool {
  place.q == origin.q + way.q * steps and place.r == origin.r + way.r * steps
}

pub spec fn is_extended(before: Seat, after: Seat, more: [Exit]) -> Bool {
  after.place == before.place
    and after.capacity == before.capacity
    and after.walls == before.walls
    and after.exits == before.exits + more
}

spec fn reach(capacity: Int) -> Int {
  if capacity == 1 { 0 } else if capacity <= 7 { 1 } else { 2 }
}

// Whether a file of seats has been added from one seat to another, and nothing else has changed.
pub spec fn is_cut(
  before: Track,
  after: Track,
  start: SeatId,
  way: Direction,
  end: SeatId,
) -> Bool {
  require start < before.seats.size and end < before.seats.size

  (oldest, size) = (before.seats.size, after.seats.size)
  first = reach(before.seats[start].capacity) + 1
  size == oldest + max(spacing - first - reach(before.seats[end].capacity), 0)
    and (every id, seat in before.seats {
      is_extended(
        seat,
        after.seats[id],
        if id == start {
          [Exit { direction: way, to: if size == oldest { end } else { SeatId(oldest) } }]
        } else if id == end {
          [
            Exit {
              direction: way.turned(3),
              to: if size == oldest { start } else { SeatId(size - 1) },
            },
          ]
        } else {
          []
        },
      )
    })
    and every id in oldest..size {
      seat = after.seats[id]
      is_beyond(seat.place, before.seats[start].place, way, first + id - oldest)
        and seat.capacity == 1
        and seat.walls.is_empty()
        and seat.exits == [
          Exit { direction: way.turned(3), to: if id == oldest { start } else { SeatId(id - 1) } },
          Exit { direction: way, to: if id == size - 1 { end } else { SeatId(id + 1) } },
        ]
    }
}

// The laying of one groove, from the seat `start` to the seat `end`.
pub spec data Laying {
  before: Track,
  after: Track,
  carving: Carving,
  groove: Groove,
  start: SeatId,
  end: SeatId,
  next_turn: Int,
}

spec fn Laying.is_in_turn(self) -> Bool {
  @carving.grooves.has(@groove)
    and @groove.turn() < @next_turn
    and (every other in @carving.grooves {
      other == @groove or other.turn() < @groove.turn() or other.turn() >= @next_turn
    })
    and @start < @before.seats.size
    and dot_at(@before.seats[@start].place) == @groove.from
    and @end < @before.seats.size
    and dot_at(@before.seats[@end].place) == @groove.to()
    and is_laid_up_to(@before, @carving, @groove.turn())
    and is_cut(@before, @after, @start, @groove.direction, @end)
}

pub proof fn groove_is_laid(laying: Laying) {
  spec (after, carving, turn) = (laying.after, laying.carving, laying.next_turn)

  require laying.is_in_turn()

  claim is_laid_up_to(after, carving, turn)

  prove has_one_seat_per_place(after) by { cases laying.groove.direction }
  prove every id, seat in after.seats {
    is_called_for(seat, carving, turn) and has_true_exits(seat, after, carving, turn)
  } by {
    if id >= laying.before.seats.size {
      new_seat_is_true(laying, id)
    } else if id == laying.start or id == laying.end {
      end_is_true(laying, id)
    } else {
      other_seat_is_true(laying, id)
    }
  }
}

proof fn new_seat_is_true(laying: Laying, id: Int) {
  spec (after, carving, turn) = (laying.after, laying.carving, laying.next_turn)

  require laying.is_in_turn() and laying.before.seats.size <= id < after.seats.size

  claim is_called_for(after.seats[id], carving, turn)
  claim has_true_exits(after.seats[id], after, carving, turn)

  spec (place, groove) = (after.seats[id].place, laying.groove)
  spec (way, back) = (groove.direction, groove.direction.turned(3))
  spec steps = covered(groove.from, carving) + 1 + id - laying.before.seats.size
  prove reach(laying.before.seats[laying.start].capacity) == covered(groove.from, carving)
  prove reach(laying.before.seats[laying.end].capacity) == covered(groove.to(), carving)
  prove is_along(place, groove.from, way, steps) and is_clear(groove.from, way, steps, carving)
  is_inside(place, groove, steps)
  prove is_laid(groove.from, way, carving, turn) and is_laid(groove.to(), back, carving, turn)
  prove is_along(
    after.seats[after.seats[id].exits[1].to].place,
    groove.from,
    way,
    next_stop(groove.from, way, steps, carving),
  ) by {
    cases way
  }

  prove is_along(
    after.seats[after.seats[id].exits[0].to].place,
    groove.to(),
    back,
    next_stop(groove.to(), back, spacing - steps, carving),
  ) by {
    cases way
  }
}

// A place that's partway along a groove is on no other.
proof fn is_inside(place: Place, groove: Groove, steps: Int) {
  spec (way, back) = (groove.direction, groove.direction.turned(3))

  require groove.from.is_on_table()
    and is_along(place, groove.from, way, steps)
    and 0 < steps < spacing

  claim dot_at(place) is none
  claim dot_behind(place, way) == groove.from and steps_past(place, way) == steps
  claim dot_behind(place, back) == groove.to() and steps_past(place, back) == spacing - steps
  claim every other: Direction {
    other == way or other == back or dot_behind(place, other) is none
  }
}

proof fn end_is_true(laying: Laying, id: Int) {
  spec (after, carving, turn) = (laying.after, laying.carving, laying.next_turn)

  require laying.is_in_turn() and (id == laying.start or id == laying.end)

  claim is_called_for(after.seats[id], carving, turn)
  claim has_true_exits(after.seats[id], after, carving, turn)

  spec (seat, groove) = (laying.before.seats[id], laying.groove)
  spec dot = if id == laying.start { groove.from } else { groove.to() }
  spec way = if id == laying.start { groove.direction } else { groove.direction.turned(3) }
  prove reach(laying.before.seats[laying.start].capacity) == covered(groove.from, carving)
  prove reach(laying.before.seats[laying.end].capacity) == covered(groove.to(), carving)
  prove every other: Direction {
    dot_behind(seat.place, other) == dot and steps_past(seat.place, other) == 0
  }

  prove Groove(dot, way) == groove
  prove every other: Direction {
    if Groove(dot, other).turn() < groove.turn() { precedence(other) < precedence(way) }
  }

  prove every other: Direction {
    is_laid(dot, other, carving, turn)
      == (other == way or is_laid(dot, other, carving, groove.turn()))
  }

  spec added = after.seats[id].exits[seat.exits.size]
  prove added.direction == way and after.seats[id].exits == seat.exits + [added]
  prove is_along(after.seats[added.to].place, dot, way, next_stop(dot, way, 0, carving)) by {
    cases way
  }
}

proof fn other_seat_is_true(laying: Laying, id: Int) {
  spec (after, carving, turn) = (laying.after, laying.carving, laying.next_turn)

  require laying.is_in_turn()
    and 0 <= id < laying.before.seats.size
    and id != laying.start
    and id != laying.end

  claim is_called_for(after.seats[id], carving, turn)
  claim has_true_exits(after.seats[id], after, carving, turn)

  spec (seat, groove) = (laying.before.seats[id], laying.groove)
  prove after.seats[id] == seat
  prove dot_at(seat.place) != groove.from and dot_at(seat.place) != groove.to()
  prove every way: Direction {
    if dot_behind(seat.place, way) is some(dot) {
      is_laid(dot, way, carving, turn) == is_laid(dot, way, carving, groove.turn())
    }
  } by {
    is_off_groove(seat, way, groove, carving)
  }
}

// Until a groove is laid, the only seats on it are at its ends.
proof fn is_off_groove(seat: Seat, way: Direction, groove: Groove, carving: Carving) {
  require groove.from.is_on_table() and is_called_for(seat, carving, groove.turn())
  require dot_at(seat.place) != groove.from and dot_at(seat.place) != groove.to()
  claim if dot_behind(seat.place, way) is some(dot) { Groove(dot, way) != groove }

  if dot_behind(seat.place, way) is some(dot) and Groove(dot, way) == groove {
    spec steps = if way == groove.direction {
      steps_past(seat.place, way)
    } else {
      spacing - steps_past(seat.place, way)
    }

    is_inside(seat.place, groove, steps)
  }
}
