// Where a carving's seats are and how they're joined, as it's stated in claims. None of this runs.
import ./carving { Carving, Groove, Junction, spacing }
import ./lattice { Direction, Place }
import ./track { Seat, Track }

// Whether a track has the seats that a carving calls for, and no others, joined as its grooves are.
pub spec fn is_track_of(track: Track, carving: Carving) -> Bool {
  is_laid_up_to(track, carving, last_turn)
    and (every groove in carving.grooves { groove.turn() < last_turn })
    and every junction: Junction {
      if is_carved(junction, carving) {
        any seat in track.seats { junction_at(seat.place) == junction }
      }
    }
}

// Grooves are laid in reading order, and each has a turn that's less than this.
pub const last_turn = 10_000

// The same, while only the grooves whose turns come before this one have been laid.
pub spec fn is_laid_up_to(track: Track, carving: Carving, turn: Int) -> Bool {
  has_one_seat_per_place(track) and every seat in track.seats {
    is_called_for(seat, carving, turn) and has_true_exits(seat, track, carving, turn)
  }
}

pub spec fn has_one_seat_per_place(track: Track) -> Bool {
  every later, seat in track.seats {
    every earlier in 0..later { track.seats[earlier].place != seat.place }
  }
}

pub spec fn is_carved(junction: Junction, carving: Carving) -> Bool {
  carving.pockets.has(junction)
    or any groove in carving.grooves { groove.from == junction or groove.to() == junction }
}

// A seat is at a junction that's been carved, or else it's a plain one in a groove, clear of the
// pockets.
pub spec fn is_called_for(seat: Seat, carving: Carving, turn: Int) -> Bool {
  if junction_at(seat.place) is some(junction) {
    return is_carved(junction, carving)
      and seat.capacity == (carving.pockets.get(junction) else 1)
      and seat.walls == carving.walls(junction)
  }

  seat.capacity == 1 and seat.walls.is_empty() and any way: Direction {
    steps = steps_past(seat.place, way)
    junction_behind(seat.place, way) is some(junction)
      and is_laid(junction, way, carving, turn)
      and is_clear(junction, way, steps, carving)
  }
}

// A seat has an exit wherever a groove leaves it, which leads to the very next seat along that
// groove.
pub spec fn has_true_exits(seat: Seat, track: Track, carving: Carving, turn: Int) -> Bool {
  (every way: Direction {
    if junction_behind(seat.place, way) is some(junction)
        and is_laid(junction, way, carving, turn) {
      any exit in seat.exits { exit.direction == way }
    }
  })
    and (every exit in seat.exits {
      way = exit.direction
      exit.to < track.seats.size
        and junction_behind(seat.place, way) is some(junction)
        and is_laid(junction, way, carving, turn)
        and is_along(
          track.seats[exit.to].place,
          junction,
          way,
          next_stop(junction, way, steps_past(seat.place, way), carving),
        )
    })
    and every later, exit in seat.exits {
      every earlier in 0..later {
        precedence(seat.exits[earlier].direction) < precedence(exit.direction)
      }
    }
}

// Of two branches that are equally steep, a marble takes the one that comes first here.
pub spec fn precedence(way: Direction) -> Int {
  match way {
    :northwest => 0
    :northeast => 1
    :west => 2
    :east => 3
    :southeast => 4
    :southwest => 5
  }
}

pub spec fn is_laid(junction: Junction, way: Direction, carving: Carving, turn: Int) -> Bool {
  junction.is_on_table()
    and carving.grooves.has(Groove(junction, way))
    and Groove(junction, way).turn() < turn
}

// ## Places along a groove

pub spec fn junction_at(place: Place) -> Junction? {
  if place.q % spacing != 0 or place.r % spacing != 0 { return none }
  Junction { q: place.q / spacing, r: place.r / spacing }
}

pub spec fn is_along(place: Place, junction: Junction, way: Direction, steps: Int) -> Bool {
  place.q == junction.q * spacing + way.q * steps
    and place.r == junction.r * spacing + way.r * steps
}

// How far a marble that's going this way is past its latest junction.
pub spec fn steps_past(place: Place, way: Direction) -> Int {
  claim 0 <= result < spacing

  (if way.q != 0 { place.q * way.q } else { place.r * way.r }).floor_mod(spacing)
}

// It's none if no groove could run this way through this place.
pub spec fn junction_behind(place: Place, way: Direction) -> Junction? {
  steps = steps_past(place, way)
  (q, r) = (place.q - way.q * steps, place.r - way.r * steps)
  if q % spacing != 0 or r % spacing != 0 { return none }
  Junction { q: q / spacing, r: r / spacing }
}

// How many places of each of its grooves a junction's pocket covers.
pub spec fn covered(junction: Junction, carving: Carving) -> Int {
  capacity = carving.pockets.get(junction) else return 0
  if capacity <= 7 { 1 } else { 2 }
}

pub spec fn is_clear(junction: Junction, way: Direction, steps: Int, carving: Carving) -> Bool {
  require junction.is_on_table()

  covered(junction, carving) < steps < spacing - covered(junction.moved(way), carving)
}

// How far along a groove the next seat is. If the rest is covered, that's the junction at its end.
pub spec fn next_stop(junction: Junction, way: Direction, steps: Int, carving: Carving) -> Int {
  require junction.is_on_table()

  next = max(steps, covered(junction, carving)) + 1
  if is_clear(junction, way, next, carving) { next } else { spacing }
}
