// Where a carving's seats are and how they're joined, as it's stated in claims. None of this runs.
import ./carving { Carving, Dot, Groove, spacing }
import ./lattice { Direction, Place }
import ./track { Seat, Track }

// Whether a track has the seats that a carving calls for, and no others, joined as its grooves are.
pub spec fn is_track_of(track: Track, carving: Carving) -> Bool {
  is_laid_up_to(track, carving, last_turn)
    and (every groove in carving.grooves { groove.turn() < last_turn })
    and every dot: Dot {
      if is_carved(dot, carving) {
        any seat in track.seats { dot_at(seat.place) == dot }
      }
    }
}

// Grooves are laid in reading order, and each has a turn that's less than this.
pub const last_turn = 10_000

// The same, while only the grooves whose turns come before this one have been laid.
pub spec fn is_laid_up_to(track: Track, carving: Carving, turn: Int) -> Bool {
  has_one_seat_per_place(track) and every seat in track.seats {
    is_called_for(seat, carving, turn) and has_true_exits(seat, track, carving, turn)
  }
}

pub spec fn has_one_seat_per_place(track: Track) -> Bool {
  every later, seat in track.seats {
    every earlier in 0..later { track.seats[earlier].place != seat.place }
  }
}

pub spec fn is_carved(dot: Dot, carving: Carving) -> Bool {
  carving.pockets.has(dot)
    or any groove in carving.grooves { groove.from == dot or groove.to() == dot }
}

// A seat is at a dot that's been carved, or else it's a plain one in a groove, clear of the
// pockets.
pub spec fn is_called_for(seat: Seat, carving: Carving, turn: Int) -> Bool {
  if dot_at(seat.place) is some(dot) {
    return is_carved(dot, carving)
      and seat.capacity == (carving.pockets.get(dot) else 1)
      and seat.walls == carving.walls(dot)
  }

  seat.capacity == 1 and seat.walls.is_empty() and any way: Direction {
    steps = steps_past(seat.place, way)
    dot_behind(seat.place, way) is some(dot)
      and is_laid(dot, way, carving, turn)
      and is_clear(dot, way, steps, carving)
  }
}

// A seat has an exit wherever a groove leaves it, which leads to the very next seat along that
// groove.
pub spec fn has_true_exits(seat: Seat, track: Track, carving: Carving, turn: Int) -> Bool {
  (every way: Direction {
    if dot_behind(seat.place, way) is some(dot) and is_laid(dot, way, carving, turn) {
      any exit in seat.exits { exit.direction == way }
    }
  })
    and (every exit in seat.exits {
      way = exit.direction
      exit.to < track.seats.size
        and dot_behind(seat.place, way) is some(dot)
        and is_laid(dot, way, carving, turn)
        and is_along(
          track.seats[exit.to].place,
          dot,
          way,
          next_stop(dot, way, steps_past(seat.place, way), carving),
        )
    })
    and every later, exit in seat.exits {
      every earlier in 0..later {
        precedence(seat.exits[earlier].direction) < precedence(exit.direction)
      }
    }
}

// Of two branches that are equally steep, a marble takes the one that comes first here.
pub spec fn precedence(way: Direction) -> Int {
  match way {
    :northwest => 0
    :northeast => 1
    :west => 2
    :east => 3
    :southeast => 4
    :southwest => 5
  }
}

pub spec fn is_laid(dot: Dot, way: Direction, carving: Carving, turn: Int) -> Bool {
  dot.is_on_table() and carving.grooves.has(Groove(dot, way)) and Groove(dot, way).turn() < turn
}

// ## Places along a groove

pub spec fn dot_at(place: Place) -> Dot? {
  if place.q % spacing != 0 or place.r % spacing != 0 { return none }
  Dot { q: place.q / spacing, r: place.r / spacing }
}

pub spec fn is_along(place: Place, dot: Dot, way: Direction, steps: Int) -> Bool {
  place.q == dot.q * spacing + way.q * steps and place.r == dot.r * spacing + way.r * steps
}

// How far a marble that's going this way is past its latest dot.
pub spec fn steps_past(place: Place, way: Direction) -> Int {
  claim 0 <= result < spacing

  (if way.q != 0 { place.q * way.q } else { place.r * way.r }).floor_mod(spacing)
}

// It's none if no groove could run this way through this place.
pub spec fn dot_behind(place: Place, way: Direction) -> Dot? {
  steps = steps_past(place, way)
  (q, r) = (place.q - way.q * steps, place.r - way.r * steps)
  if q % spacing != 0 or r % spacing != 0 { return none }
  Dot { q: q / spacing, r: r / spacing }
}

// How many places of each of its grooves a dot's pocket covers.
pub spec fn covered(dot: Dot, carving: Carving) -> Int {
  capacity = carving.pockets.get(dot) else return 0
  if capacity <= 7 { 1 } else { 2 }
}

pub spec fn is_clear(dot: Dot, way: Direction, steps: Int, carving: Carving) -> Bool {
  require dot.is_on_table()

  covered(dot, carving) < steps < spacing - covered(dot.moved(way), carving)
}

// How far along a groove the next seat is. If the rest is covered, that's the dot at its end.
pub spec fn next_stop(dot: Dot, way: Direction, steps: Int, carving: Carving) -> Int {
  require dot.is_on_table()

  next = max(steps, covered(dot, carving)) + 1
  if is_clear(dot, way, next, carving) { next } else { spacing }
}
