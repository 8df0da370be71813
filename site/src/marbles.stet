// Every marble on the table, and how they roll. Other modules can only change them through these
// methods, so the rules here hold whatever the page does.
import ./lattice { Place, Tilt }
import ./rule { Outcome }
import ./track { SeatId, Track }

// A position in the list of marbles. A marble keeps it for good.
pub type MarbleId = Int where 0 <= it < 65_536
pub type MarbleCount = Int where 0 <= it <= 65_536

// `spots` has each marble's seat, or none while it's in the cup beside the table. `counts` has how
// many are in each seat.
pub type Marbles {
  pub readonly track: Track,
  pub readonly spots: List<SeatId?>,
  pub readonly counts: List<Size>,
  pub readonly in_cup: Size,
}
  claim @spots.size <= 65_536 and @counts.size == @track.seats.size
  claim every spot in @spots {
    if spot is some(seat) { seat < @counts.size }
  }
  claim every seat in 0..@counts.size { @counts[seat] == @spots.count(spot => spot == seat) }
  claim @in_cup == @spots.count(spot => spot is none)
  // No pocket or groove ever holds more than its capacity.
  claim every seat in 0..@counts.size { @counts[seat] <= @track.seats[seat].capacity }
  // No marble is ever made or lost.
  claim @counts.sum() + @in_cup == @spots.size
  claim every method { @spots.size == old @spots.size }

// They all begin in the cup.
pub fn Marbles.new(take track: Track, count: MarbleCount) -> Marbles {
  claim result.spots.size == count and result.in_cup == count and result.track == track

  counts = List.filled(track.seats.size, Size(0))
  Marbles { track, spots: List<SeatId?>.filled(count, none), counts, in_cup: count }
}

// It's none while the marble is in the cup.
pub fn Marbles.place_of(self, marble: MarbleId) -> Place? { @track.seats[try @spots[marble]].place }

pub fn Marbles.has_room(self, seat: SeatId) -> Bool { @counts[seat] < @track.seats[seat].capacity }

// Sets a marble down in a seat, wherever it was before. Returns false if the seat is full.
pub fn Marbles.put(edit self, marble: MarbleId, seat: SeatId) -> Bool {
  require marble < @spots.size and seat < @counts.size
  claim result == old @has_room(seat)
  claim @spots == if result { (old @spots).with_item_at(marble, seat) } else { old @spots }
  claim @track == old @track

  if not @has_room(seat) { return false }
  if @spots[marble] is some(left) { @counts[left] -= 1 } else { @in_cup -= 1 }
  @counts[seat] += 1
  @spots[marble] = seat
  true
}

pub fn Marbles.put_in_cup(edit self, marble: MarbleId) {
  require marble < @spots.size
  claim @spots == (old @spots).with_item_at(marble, none) and @track == old @track

  left = @spots[marble] else return
  @counts[left] -= 1
  @in_cup += 1
  @spots[marble] = none
}

// Whether this track has a seat for each of these marbles, all at once.
pub spec fn Marbles.can_seat(self, spots: [SeatId?]) -> Bool {
  spots.size == @spots.size
    and (every spot in spots {
      if spot is some(seat) { seat < @track.seats.size }
    })
    and every seat in 0..@track.seats.size {
      spots.count(spot => spot == seat) <= @track.seats[seat].capacity
    }
}

// Puts them all back where they once were.
pub fn Marbles.put_back(edit self, earlier: [SeatId?]) {
  proved require @can_seat(earlier)
  claim @spots == earlier and @track == old @track

  for marble in 0..earlier.size { @put_in_cup(marble) }
  for marble, spot in earlier {
    if spot is some(seat) { _ = @put(marble, seat) }
  }
}

// Changes the track under the marbles. Those that no longer have a seat, or don't fit in it, go to
// the cup.
pub fn Marbles.recarve(edit self, take track: Track) {
  claim @track == track
  claim every marble, spot in @spots {
    spot is none or @place_of(marble) == (old self).place_of(marble)
  }

  claim @have_kept_what_fits(old self)

  seats = track.seats_by_place()
  var moved = Marbles(track, @spots.size)
  for marble in 0..@spots.size {
    invariant every later in marble..@spots.size { moved.spots[later] is none }
    invariant every earlier in 0..marble {
      if moved.spots[earlier] is none
          and @place_of(earlier) is some(left)
          and seats.get(left) is some(seat) {
        not moved.has_room(seat)
      }
    }

    place = @place_of(marble) else continue
    if seats.get(place) is some(seat) { _ = moved.put(marble, seat) }
  }

  self = moved
}

// Whether a marble has only been tipped out if there's no longer room for it where it was.
pub spec fn Marbles.have_kept_what_fits(self, earlier: Marbles) -> Bool {
  @spots.size == earlier.spots.size and every marble, spot in @spots {
    if spot is none and earlier.place_of(marble) is some(place) { @has_no_room_at(place) }
  }
}

spec fn Marbles.has_no_room_at(self, place: Place) -> Bool {
  (every seat in @track.seats { seat.place != place })
    or any id, seat in @track.seats { seat.place == place and not @has_room(id) }
}

// ## Rolling

// Plays one beat, in which each marble may roll on by one seat.
pub fn Marbles.roll(edit self, tilt: Tilt) {
  claim @track == old @track

  // Each marble takes the steepest downhill branch that has room, and only stays if there's none.
  claim every marble, before in old @spots { @outcome(tilt).allows(before, @spots[marble]) }

  // Of two branches that are equally steep, it takes the earlier if that has room.
  claim every marble, before in old @spots {
    @outcome(tilt).is_first_choice(before, @spots[marble])
  }

  // A marble only ever loses a seat to those that go before it.
  claim every marble, before in old @spots {
    every rival, spot in @spots {
      if spot is some(seat) and @outcome(tilt).is_passed_over(seat, before, @spots[marble]) {
        (old self).goes_before(rival, marble, tilt)
      }
    }
  }

  // No marble ends up higher than it was, and none leaves the table or joins it.
  claim every marble, before in old @spots {
    (before is none) == (@spots[marble] is none)
      and @track.depth(@spots[marble], tilt) >= @track.depth(before, tilt)
  }

  // A marble that has the table to itself does just what the overlay takes it to.
  claim every marble, before in old @spots { @agrees_if_alone(before, @spots[marble], tilt) }

  spec start = old @spots
  order = @deepest_first(tilt)
  for turn, marble in order {
    invariant @track == old @track and @in_cup == old @in_cup and @spots.size == order.size
    invariant every k in turn..order.size { @spots[order[k]] == start[order[k]] }
    invariant every k in 0..turn { @outcome(tilt).allows(start[order[k]], @spots[order[k]]) }
    invariant every k in 0..turn {
      @outcome(tilt).is_first_choice(start[order[k]], @spots[order[k]])
    }

    invariant every k in 0..turn {
      every later in k..order.size {
        if @spots[order[later]] is some(seat) {
          not @outcome(tilt).is_passed_over(seat, start[order[k]], @spots[order[k]])
        }
      }
    }

    invariant every k in 0..turn {
      @track.depth(@spots[order[k]], tilt) >= @track.depth(start[order[k]], tilt)
    }

    invariant every k in 0..turn { @agrees_if_alone(start[order[k]], @spots[order[k]], tilt) }

    spec earlier = @outcome(tilt)
    @roll_one(marble, tilt)
    prove every k in 0..turn {
      @outcome(tilt).allows(start[order[k]], @spots[order[k]])
        and @outcome(tilt).is_first_choice(start[order[k]], @spots[order[k]])
    } by {
      rule.stays_allowed(earlier, @outcome(tilt), start[order[k]], @spots[order[k]], start[marble])
    }

    // What has been passed over is full, so this marble hasn't rolled into it.
    prove every k in 0..=turn {
      if @spots[marble] is some(seat) {
        not @outcome(tilt).is_passed_over(seat, start[order[k]], @spots[order[k]])
      }
    } by {
      cases k == turn
    }

    // What this one has passed over is lower than the marbles that are still to go.
    prove every later in turn + 1..order.size {
      if start[order[later]] is some(seat) {
        not @outcome(tilt).is_passed_over(seat, start[marble], @spots[marble])
      }
    } by {
      if start[order[later]] is some(seat) {
        rule.passed_is_lower(@outcome(tilt), seat, start[marble], @spots[marble])
      }
    }
  }
}

// Whether each marble is where one beat of this tilt lets it be, given where it was.
pub spec fn Marbles.have_rolled_from(self, earlier: Marbles, tilt: Tilt) -> Bool {
  @track == earlier.track
    and @spots.size == earlier.spots.size
    and every marble, before in earlier.spots {
      @outcome(tilt).allows(before, @spots[marble])
        and @outcome(tilt).is_first_choice(before, @spots[marble])
    }
}

// Whether each marble that was on the table and still is lies in the same place.
pub spec fn Marbles.have_stayed_since(self, earlier: Marbles) -> Bool {
  @spots.size == earlier.spots.size and every marble, spot in @spots {
    spot is none or earlier.spots[marble] is none or @place_of(marble) == earlier.place_of(marble)
  }
}

spec fn Marbles.outcome(self, tilt: Tilt) -> Outcome {
  Outcome { track: @track, tilt, counts: @counts }
}

// The lower marble goes first, and of two that are equally low, the one with the smaller number.
spec fn Marbles.goes_before(self, first: Int, second: Int, tilt: Tilt) -> Bool {
  lead = @track.depth(@spots[first], tilt) - @track.depth(@spots[second], tilt)
  lead > 0 or (lead == 0 and first < second)
}

spec fn Marbles.agrees_if_alone(self, before: SeatId?, after: SeatId?, tilt: Tilt) -> Bool {
  if @in_cup == @spots.size - 1 and before is some(seat) { after == @track.lone_step(seat, tilt) }
}

fn Marbles.roll_one(edit self, marble: MarbleId, tilt: Tilt) {
  require marble < @spots.size
  spec before = (old @spots)[marble]
  claim @track == old @track
  claim every other in 0..@spots.size { other == marble or @spots[other] == (old @spots)[other] }
  claim every seat in 0..@counts.size { before == seat or @counts[seat] >= (old @counts)[seat] }
  claim @outcome(tilt).allows(before, @spots[marble])
  claim @outcome(tilt).is_first_choice(before, @spots[marble])
  claim if @spots[marble] is some(seat) { before == seat or old @has_room(seat) }
  claim @track.depth(@spots[marble], tilt) >= @track.depth(before, tilt)
  claim @in_cup == old @in_cup
  claim @agrees_if_alone(before, @spots[marble], tilt)

  from = @spots[marble] else return

  // A lone marble finds every seat around it empty.
  prove if @in_cup == @spots.size - 1 {
    every exit in @track.seats[from].exits { @counts[exit.to] == 0 }
  } by {
    prove @counts[from] >= 1
    prove every exit in @track.seats[from].exits { exit.to != from }
    prove every exit in @track.seats[from].exits {
      @counts[exit.to] + @counts[from] <= @counts.sum()
    }
  }

  exit = @track.seats[from].way_down(tilt, seat => @has_room(seat)) else return
  _ = @put(marble, exit.to)
}

// The lowest marbles roll first, which makes room for those behind, so a row of them moves as one.
fn Marbles.deepest_first(self, tilt: Tilt) -> List<MarbleId> {
  claim result.size == @spots.size and every marble in result { marble < @spots.size }
  claim every marble in 0..@spots.size {
    any turn in 0..result.size { result[turn] == marble }
  }

  claim every later in 0..result.size {
    every earlier in 0..later { @goes_before(result[earlier], result[later], tilt) }
  }

  depths = @spots.map(spot => @track.depth(spot, tilt))
  List.filled_by(@spots.size, marble => MarbleId(marble)).sorted_by(marble => -depths[marble])
}
