// What a lone marble does, lap after lap, as it's stated in claims. None of this runs.
import ./rocking { Rocking, beats_per_lap }
import ./track { SeatId, Track }

// No track has more seats than this, so by then a marble has begun two laps in the same seat.
pub const settling_laps = 65_536

// Where it is at the end of this lap.
pub spec fn lap_end(track: Track, rocking: Rocking, seat: SeatId, beat: Int) -> SeatId {
  require seat < track.seats.size and 0 <= beat <= beats_per_lap
  decreases beats_per_lap - beat
  claim result < track.seats.size

  if beat == beats_per_lap { return seat }
  lap_end(track, rocking, track.lone_step(seat, rocking.tilts[beat]), beat + 1)
}

// Where it is after some whole laps.
pub spec fn after_laps(track: Track, rocking: Rocking, seat: SeatId, laps: Int) -> SeatId {
  require seat < track.seats.size and laps >= 0
  decreases laps
  claim result < track.seats.size

  if laps == 0 { return seat }
  lap_end(track, rocking, after_laps(track, rocking, seat, laps - 1), 0)
}

// Whether a marble that begins a lap in this seat begins another there.
pub spec fn comes_back(track: Track, rocking: Rocking, seat: SeatId) -> Bool {
  seat < track.seats.size
    and any laps in 1..=settling_laps { after_laps(track, rocking, seat, laps) == seat }
}

pub proof fn laps_add_up(track: Track, rocking: Rocking, seat: SeatId, first: Int, more: Int) {
  require seat < track.seats.size and first >= 0 and more >= 0
  decreases more
  claim after_laps(track, rocking, after_laps(track, rocking, seat, first), more)
    == after_laps(track, rocking, seat, first + more)

  if more > 0 { laps_add_up(track, rocking, seat, first, more - 1) }
}

// Wherever a marble starts, it ends up on a route that it repeats.
pub proof fn every_marble_settles(track: Track, rocking: Rocking, seat: SeatId) {
  require seat < track.seats.size
  claim comes_back(track, rocking, after_laps(track, rocking, seat, settling_laps))

  spec starts =
    range_list(0, settling_laps + 1).map(laps => after_laps(track, rocking, seat, max(laps, 0)))
  if starts.all_distinct(start => Int(start)) {
    pigeonhole_in_range(starts, start => Int(start), 0, settling_laps)
  }

  prove every later in 0..=settling_laps {
    every earlier in 0..later {
      if after_laps(track, rocking, seat, earlier) == after_laps(track, rocking, seat, later) {
        comes_back(track, rocking, after_laps(track, rocking, seat, settling_laps))
      }
    }
  } by {
    goes_on_repeating(track, rocking, seat, earlier, later)
  }
}

proof fn goes_on_repeating(track: Track, rocking: Rocking, seat: SeatId, earlier: Int, later: Int) {
  require seat < track.seats.size and 0 <= earlier < later <= settling_laps
  require after_laps(track, rocking, seat, earlier) == after_laps(track, rocking, seat, later)

  spec settled = after_laps(track, rocking, seat, settling_laps)
  claim comes_back(track, rocking, settled)

  laps_add_up(track, rocking, seat, earlier, settling_laps - earlier)
  laps_add_up(track, rocking, seat, later, settling_laps - earlier)
  laps_add_up(track, rocking, seat, settling_laps, later - earlier)
}
