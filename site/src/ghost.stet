// Trace's ghost, which shows what a lone marble would do. It passes through the other marbles, and
// rolls by the same code that they do.
import shading { Vec2, rgb }
import ./beads { Bead }
import ./lattice { Tilt }
import ./marbles { Marbles }
import ./marks { Mark }
import ./plane
import ./track { SeatId, Track }

const trail_beats = 108
const steel = rgb(1, 1, 1)

// `trail` has where it was on its latest beats, with the oldest first.
pub type Ghost { pub readonly marbles: Marbles, pub readonly bead: Bead, trail: List<Vec2> = [] }
  claim @marbles.spots.size == 1
  // It rests at the very middle of its seat, even in a pocket, so it never has to climb out of one.
  claim if @marbles.place_of(0) is some(place) { identical(@bead.to, plane.point_of(place)) }

pub fn Ghost.new(track: Track, seat: SeatId) -> Ghost {
  claim result.marbles.track == track and result.seat() == seat

  var marbles = Marbles(track, 1)
  _ = marbles.put(0, seat)
  point = plane.point_of(track.seats[seat].place)
  Ghost { marbles, bead: Bead { from: point, to: point, color: steel, size: 1, seed: 0.5 } }
}

// It's none once its seat has been filled in.
pub fn Ghost.seat(self) -> SeatId? { @marbles.spots[0] }

pub fn Ghost.recarve(edit self, track: Track) {
  claim @marbles.track == track
  claim @seat() is none or @marbles.place_of(0) == (old @marbles).place_of(0)

  @marbles.recarve(track)

  // The groove that it came by may have gone.
  @bead.from = @bead.to
}

pub fn Ghost.roll(edit self, tilt: Tilt) {
  claim @marbles.track == old @marbles.track
  claim @seat() == (old @seat()).map(seat => @marbles.track.lone_step(seat, tilt))

  @marbles.roll(tilt)
  @bead.from = @bead.to
  if @marbles.place_of(0) is some(place) { @bead.to = plane.point_of(place) }
  @trail.push(@bead.from)
  if @trail.size > trail_beats { _ = @trail.remove(0) }
}

// All that rolling changes.
pub type Whereabouts { pub readonly seat: SeatId, trail: List<Vec2> }

pub fn Ghost.whereabouts(self) -> Whereabouts? { Whereabouts { seat: try @seat(), trail: @trail } }

pub fn Ghost.put_back(edit self, earlier: Whereabouts) {
  require earlier.seat < @marbles.track.seats.size
  claim @marbles.track == old @marbles.track and @seat() == earlier.seat and @bead.is_at_rest()

  @marbles.put_back([earlier.seat])
  @bead.to = plane.point_of(@marbles.track.seats[earlier.seat].place)
  @bead.finish_glide()
  @trail = earlier.trail
}

pub fn Ghost.stop_climbing(edit self, share: F32, lean: Vec2) { @bead.stop_climbing(share, lean) }

pub fn Ghost.finish_glide(edit self) { @bead.finish_glide() }

// A halo around it, and a fading trail behind it.
pub fn Ghost.marks(self, share: F32) -> List<Mark> {
  here = @bead.point(share)
  points = @trail + [here]
  trail = List.filled_by(@trail.size, k => {
    freshness = 1 - F32(@trail.size - k - 1) / trail_beats
    Mark { from: points[k], to: points[k + 1], color: steel * (freshness * freshness) }
  })

  trail + [Mark.ring(here, 1.1, steel), Mark.ring(here, 1.7, steel * 0.3)]
}
