// What would become of a lone marble, for each seat that it might start in and each beat that it
// might start on. The overlay shows this.
import ./laps { after_laps, comes_back, lap_end, settling_laps }
import ./rocking { Beat, Rocking, beats_per_lap }
import ./route { Route }
import ./track { SeatId, Track }

// Doubling one lap this many times gives `settling_laps`.
const doublings = 16

// A point on one of a survey's routes, where a lap begins.
data Stop { route: Size, hop: Size }

spec fn Stop.is_at(self, routes: [Route], seat: SeatId) -> Bool {
  @route < routes.size
    and @hop < routes[@route].hops.size
    and @hop % beats_per_lap == 0
    and routes[@route].hops[@hop].from == seat
}

// `lap_ends` has a row for each beat, with an item for each seat. `stops` says where a marble that
// begins a lap in each seat is once it has settled.
pub type Survey {
  pub readonly track: Track,
  pub readonly rocking: Rocking,
  pub readonly routes: List<Route>,
  lap_ends: List<List<SeatId>>,
  stops: List<Stop>,
}
  claim every route in @routes { route.is_true(@track, @rocking) }
  claim have_own_starts(@routes)
  claim are_lap_ends(@lap_ends, @track, @rocking)
  claim @stops.size == @track.seats.size
  claim every seat, stop in @stops {
    stop.is_at(@routes, after_laps(@track, @rocking, seat, settling_laps))
  }

pub fn Survey.new(take track: Track, take rocking: Rocking) -> Survey {
  claim result.track == track and result.rocking == rocking
  claim terminates
  claim never panics

  lap_ends = find_lap_ends(track, rocking)
  (routes, stops) = find_routes(track, rocking, settle(track, rocking, lap_ends[0]))
  Survey { track, rocking, routes, lap_ends, stops }
}

// The route that a lone marble would end up repeating, if it were in this seat before this beat.
pub fn Survey.route_from(self, seat: SeatId, beat: Beat) -> read Route {
  require seat < @track.seats.size
  claim result.is_reached_from(seat, beat, @track, @rocking) and @routes.has(result)

  stop = @stops[@lap_ends[beat][seat]]
  @routes[stop.route]
}

spec fn have_own_starts(routes: [Route]) -> Bool {
  every later in 0..routes.size {
    every earlier in 0..later { routes[earlier].start() != routes[later].start() }
  }
}

spec fn are_lap_ends(rows: [List<SeatId>], track: Track, rocking: Rocking) -> Bool {
  rows.size == beats_per_lap and every beat, row in rows { is_row(row, track, rocking, beat) }
}

spec fn is_row(row: [SeatId], track: Track, rocking: Rocking, beat: Int) -> Bool {
  row.size == track.seats.size
    and 0 <= beat <= beats_per_lap
    and every seat, end in row { end == lap_end(track, rocking, seat, beat) }
}

// Working back from the end of the lap, each row takes just one step from the row after it.
fn find_lap_ends(track: Track, rocking: Rocking) -> List<List<SeatId>> {
  claim are_lap_ends(result, track, rocking)

  var rows = List.filled(beats_per_lap, List<SeatId>())
  var ends = List.filled_by(track.seats.size, seat => SeatId(seat))
  for beat in reverse 0..beats_per_lap {
    invariant rows.size == beats_per_lap and is_row(ends, track, rocking, beat)

    ends = List.filled_by(ends.size, seat => ends[track.lone_step(seat, rocking.tilts[beat])])
    rows[beat] = ends
  }

  rows
}

// Looking up a seat twice in a list of where some laps lead gives where twice as many lead.
fn settle(track: Track, rocking: Rocking, one_lap: [SeatId]) -> List<SeatId> {
  proved require is_row(one_lap, track, rocking, 0)
  claim result.size == track.seats.size
  claim every seat, end in result { end == after_laps(track, rocking, seat, settling_laps) }
  claim every end in result { comes_back(track, rocking, end) }

  var ends: List<SeatId> = one_lap
  for round in 0..doublings {
    invariant ends.size == track.seats.size
    invariant every seat, end in ends { end == after_laps(track, rocking, seat, 1 << round) }

    prove every seat, end in ends { ends[end] == after_laps(track, rocking, seat, 2 << round) } by {
      laps.laps_add_up(track, rocking, seat, 1 << round, 1 << round)
    }

    ends = ends.map(end => ends[end])
  }

  prove every seat, end in ends { comes_back(track, rocking, end) } by {
    laps.every_marble_settles(track, rocking, seat)
  }

  ends
}

// Traces the route through each of the settled seats, unless one that's been traced passes it.
fn find_routes(track: Track, rocking: Rocking, settled: [SeatId]) -> (List<Route>, List<Stop>) {
  proved require every seat in settled { comes_back(track, rocking, seat) }
  claim every route in result.0 { route.is_true(track, rocking) }
  claim have_own_starts(result.0)
  claim result.1.size == settled.size
  claim every seat, stop in result.1 { stop.is_at(result.0, settled[seat]) }

  var routes = List<Route>(), known = Map<SeatId, Stop>()
  for done, start in settled {
    invariant every seat in settled[..done] { known.has(seat) }
    invariant have_own_starts(routes) and every route in routes { known.has(route.start()) }
    invariant every seat, stop in known { stop.is_at(routes, seat) }

    if known.has(start) { continue }
    routes.push(Route.through(start, track, rocking))
    newest = routes.size - 1
    for lap in 0..routes[newest].hops.size / beats_per_lap {
      invariant every seat in settled[..done] { known.has(seat) }
      invariant every route in routes[..newest] { known.has(route.start()) }
      invariant lap == 0 or known.has(start)

      hop = lap * beats_per_lap
      known[routes[newest].hops[hop].from] = Stop { route: newest, hop }
    }
  }

  stops = settled.map(seat => known.get(seat) else panic("its route was traced"))
  (routes, stops)
}
