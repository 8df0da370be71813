// The rule that a rolling marble keeps, as it's stated in claims. None of this runs.
import ./lattice { Tilt }
import ./track { SeatId, Track }

// The table after a beat, with how many marbles are in each seat.
pub spec data Outcome { track: Track, tilt: Tilt, counts: [Size] }

// Whether a marble that went from `before` to `after` took the steepest downhill branch with room,
// or stayed because there was none. Any branch that it passed over has to be full still.
pub spec fn Outcome.allows(self, before: SeatId?, after: SeatId?) -> Bool {
  from = before else return after is none
  (after == from and @is_full_if_steeper(from, 0)) or any taken in @track.seats[from].exits {
    slope = @tilt.slope(taken.direction)
    after == taken.to and slope > 0 and @is_full_if_steeper(from, slope)
  }
}

spec fn Outcome.is_full_if_steeper(self, from: SeatId, slope: Int) -> Bool {
  every exit in @track.seats[from].exits {
    @tilt.slope(exit.direction) <= slope or @counts[exit.to] >= @track.seats[exit.to].capacity
  }
}

// Whether a marble that went from `before` to `after` would rather have had this seat. It prefers a
// steeper branch, then one that's earlier among its seat's exits, and any that's downhill to
// staying.
pub spec fn Outcome.is_passed_over(self, seat: SeatId, before: SeatId?, after: SeatId?) -> Bool {
  from = before else return false
  exits = @track.seats[from].exits
  any rank, wanted in exits {
    slope = @tilt.slope(wanted.direction)
    wanted.to == seat and slope > 0 and every later, taken in exits {
      after != taken.to
        or slope > @tilt.slope(taken.direction)
        or (slope == @tilt.slope(taken.direction) and rank < later)
    }
  }
}

// Whether each seat that a marble would rather have had is full.
pub spec fn Outcome.is_first_choice(self, before: SeatId?, after: SeatId?) -> Bool {
  every seat, count in @counts {
    if @is_passed_over(seat, before, after) { count >= @track.seats[seat].capacity }
  }
}

// A seat that's passed over is lower than the one that the marble began in.
pub proof fn passed_is_lower(outcome: Outcome, seat: SeatId, before: SeatId?, after: SeatId?) {
  spec (track, tilt) = (outcome.track, outcome.tilt)

  require seat < track.seats.size and if before is some(from) { from < track.seats.size }

  claim if outcome.is_passed_over(seat, before, after) {
    track.depth(seat, tilt) > track.depth(before, tilt)
  }
}

// A move is still allowed after another marble has left a seat, if that seat is no lower than the
// one that this began in. The branches that it passed over are all lower, so they're still full.
pub proof fn stays_allowed(
  earlier: Outcome,
  later: Outcome,
  before: SeatId?,
  after: SeatId?,
  left: SeatId?,
) {
  spec (track, tilt) = (earlier.track, earlier.tilt)

  require later.track == track and later.tilt == tilt
  require later.counts.size == track.seats.size and earlier.counts.size == track.seats.size
  require if before is some(seat) { seat < track.seats.size }
  require if left is some(seat) { seat < track.seats.size }
  require every seat, count in later.counts { left == seat or count >= earlier.counts[seat] }
  require track.depth(before, tilt) >= track.depth(left, tilt)
  require earlier.allows(before, after) and earlier.is_first_choice(before, after)

  claim later.allows(before, after) and later.is_first_choice(before, after)

  if before is some(from) {
    start = track.seats[from]
    prove every exit in start.exits {
      if tilt.slope(exit.direction) > 0 { left != exit.to }
    } by {
      lattice.downhill_is_deeper(tilt, start.place, exit.direction, track.seats[exit.to].place)
    }
  }
}
