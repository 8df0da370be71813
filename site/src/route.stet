// The path that a lone marble ends up repeating for good.
import ./laps { after_laps, comes_back, lap_end, settling_laps }
import ./lattice { Place }
import ./rocking { Beat, Rocking, beats_per_lap }
import ./track { SeatId, Track }

// A marble sticks if it only ever retraces its steps, as it does rattling in a dead end. Otherwise
// it circulates, one way or the other.
pub type Fate = sticks | clockwise | counterclockwise

// A move from one seat to the next.
pub data Hop { from: SeatId, to: SeatId }

pub fn Hop.reversed(self) -> Hop { Hop { from: @to, to: @from } }

// `hops` has one for each beat, even if the marble stays. `one_way` has those that it makes more
// often than their reverses.
pub data Route { hops: List<Hop>, one_way: List<Hop>, fate: Fate }

// No two of a survey's routes begin in the same seat, so that serves as a name.
pub fn Route.start(self) -> SeatId { @hops[0].from }

// Whether all that this says of a lone marble's route is so.
pub spec fn Route.is_true(self, track: Track, rocking: Rocking) -> Bool {
  @is_repeated(track, rocking)
    and @goes_round_once()
    and @one_way == @hops.filter(hop => is_one_way(@hops, hop))
    and @has_true_fate()
    and @has_true_sense(track)
}

// Whether a lone marble that's in this seat before this beat ends up on this route.
pub spec fn Route.is_reached_from(
  self,
  seat: SeatId,
  beat: Beat,
  track: Track,
  rocking: Rocking,
) -> Bool {
  require seat < track.seats.size

  settled = after_laps(track, rocking, lap_end(track, rocking, seat, beat), settling_laps)
  @is_true(track, rocking)
    and any k, hop in @hops { k % beats_per_lap == 0 and hop.from == settled }
}

pub spec fn Route.passes(self, seat: SeatId) -> Bool {
  any hop in @hops { hop.from == seat }
}

// Whether a lone marble really makes these hops, from the start of a lap, and is then back where it
// began at the start of another.
spec fn Route.is_repeated(self, track: Track, rocking: Rocking) -> Bool {
  @hops.size > 0
    and @hops.size % beats_per_lap == 0
    and @hops[@hops.size - 1].to == @hops[0].from
    and are_made_in_turn(@hops, track, rocking)
}

spec fn are_made_in_turn(hops: [Hop], track: Track, rocking: Rocking) -> Bool {
  every k, hop in hops {
    hop.from < track.seats.size
      and hop.to == track.lone_step(hop.from, rocking.tilts[k % beats_per_lap])
      and (k == 0 or hop.from == hops[k - 1].to)
  }
}

// Whether it ends as soon as it can, so that its number of laps is the true one.
spec fn Route.goes_round_once(self) -> Bool {
  every k in 1..@hops.size { k % beats_per_lap != 0 or @hops[k].from != @hops[0].from }
}

// Whether it's said to stick exactly if it goes back along each groove as often as it goes forward.
spec fn Route.has_true_fate(self) -> Bool {
  (@fate == :sticks) == every hop in @hops { not is_one_way(@hops, hop) }
}

spec fn is_one_way(hops: [Hop], hop: Hop) -> Bool {
  back = Hop { from: hop.to, to: hop.from }
  hops.count(other => other == hop) > hops.count(other => other == back)
}

// Whether a circuit is named for the way that it goes round, as that's seen from anywhere at all.
// If it goes both ways, the one with more area wins, and a tie is clockwise.
spec fn Route.has_true_sense(self, track: Track) -> Bool {
  @fate == :sticks or every hub: Place {
    (@fate == :clockwise) == (swept_area(@hops, track, hub) >= 0)
  }
}

// The area that a line from the hub to the marble sweeps clockwise, less what it sweeps the other
// way. It's counted in the lattice's triangles.
spec fn swept_area(hops: [Hop], track: Track, hub: Place) -> Int {
  hops.sum(hop => {
    (from, to) = (track.seats[hop.from].place, track.seats[hop.to].place)
    (from.q - hub.q) * (to.r - hub.r) - (from.r - hub.r) * (to.q - hub.q)
  })
}

// Follows a lone marble until it's back at `start`, which has to be a seat that it does come back
// to.
pub fn Route.through(start: SeatId, track: Track, rocking: Rocking) -> Route {
  require start < track.seats.size
  proved require comes_back(track, rocking, start)
  claim terminates
  claim result.is_true(track, rocking) and result.hops[0].from == start

  var hops = List<Hop>(), seat = start
  while hops.is_empty() or hops.size % beats_per_lap != 0 or seat != start {
    decreases settling_laps * beats_per_lap - hops.size
    invariant hops.size <= settling_laps * beats_per_lap
    invariant lap_end(track, rocking, seat, hops.size % beats_per_lap)
      == after_laps(track, rocking, start, hops.size / beats_per_lap + 1)
    invariant if hops.size % beats_per_lap == 0 {
      seat == after_laps(track, rocking, start, hops.size / beats_per_lap)
    }

    invariant every laps in 1..=settling_laps {
      if laps * beats_per_lap < hops.size { after_laps(track, rocking, start, laps) != start }
    }

    invariant every k in 1..hops.size { k % beats_per_lap != 0 or hops[k].from != start }
    invariant seat < track.seats.size and are_made_in_turn(hops, track, rocking)
    invariant if hops.is_empty() {
      seat == start
    } else {
      hops[0].from == start and hops[hops.size - 1].to == seat
    }

    to = track.lone_step(seat, rocking.tilts[hops.size % beats_per_lap])
    hops.push(Hop { from: seat, to })
    seat = to
  }

  prove every hub: Place {
    swept_area(hops, track, hub) == swept_area(hops, track, Place { q: 0, r: 0 })
  } by {
    moving_the_hub(hops, track, hub)
  }

  one_way = one_way_hops(hops)
  fate: Fate = if one_way.is_empty() { :sticks } else { sense(hops, track) }
  Route { hops, one_way, fate }
}

fn one_way_hops(hops: [Hop]) -> List<Hop> {
  claim result == hops.filter(hop => is_one_way(hops, hop))

  var times = Map<Hop, Size>()
  for at, hop in hops {
    invariant every other: Hop {
      (times.get(other) else 0) == hops[..at].count(it => it == other)
    }

    times.get_or_insert(hop, 0) += 1
  }

  hops.filter(hop => (times.get(hop) else 0) > (times.get(hop.reversed()) else 0))
}

// The shoelace formula gives the area that's enclosed, which is positive if it's gone round
// clockwise. It needs the whole route, since a line with gaps gets an area that depends on where it
// lies.
fn sense(hops: [Hop], track: Track) -> Fate {
  claim result != :sticks
  claim (result == :clockwise) == (swept_area(hops, track, Place { q: 0, r: 0 }) >= 0)

  area = hops.sum(hop => {
    (from, to) = (track.seats[hop.from].place, track.seats[hop.to].place)
    from.q * to.r - from.r * to.q
  })

  if area >= 0 { :clockwise } else { :counterclockwise }
}

// Moving the hub changes the area only by the gap between the two ends, so a closed route's area is
// the same from anywhere.
proof fn moving_the_hub(hops: [Hop], track: Track, hub: Place) {
  require hops.size > 0
  require every k, hop in hops {
    hop.from < track.seats.size
      and hop.to < track.seats.size
      and (k == 0 or hop.from == hops[k - 1].to)
  }

  decreases hops.size

  spec first = track.seats[hops[0].from].place
  spec last = track.seats[hops[hops.size - 1].to].place
  claim swept_area(hops, track, hub)
    == swept_area(hops, track, Place { q: 0, r: 0 })
      + hub.r * (last.q - first.q)
      - hub.q * (last.r - first.r)

  if hops.size > 1 { moving_the_hub(hops[..hops.size - 1], track, hub) }
}
