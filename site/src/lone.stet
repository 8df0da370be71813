// A marble that rolls as if it had the table to itself, to try the overlay against. It's a ghost
// that passes through the others, and rolls by the same code that they do.
import shading { Vec2, rgb }
import ./beads { Beads }
import ./lattice { Tilt }
import ./marbles { Marbles }
import ./marks { Mark }
import ./plane
import ./track { SeatId, Track }

const trail_beats = 108
const steel = rgb(1, 1, 1)

// `trail` has where it was on its latest beats, with the oldest first.
pub type Lone { pub readonly marbles: Marbles, pub readonly beads: Beads, trail: List<Vec2> = [] }
  claim @marbles.spots.size == 1

pub fn Lone.new(track: Track, seat: SeatId) -> Lone {
  claim result.marbles.track == track and result.seat() == seat

  var marbles = Marbles(track, 1), beads = Beads(1)
  _ = marbles.put(0, seat)
  beads.set_down(0, track.seats[seat], steel)
  beads.fade(marbles, 1)
  Lone { marbles, beads }
}

// It's none once its seat has been filled in.
pub fn Lone.seat(self) -> SeatId? { @marbles.spots[0] }

pub fn Lone.recarve(edit self, track: Track) {
  claim @marbles.track == track
  claim @seat() is none or @marbles.place_of(0) == (old @marbles).place_of(0)

  @marbles.recarve(track)
  @beads.refit(@marbles)
}

pub fn Lone.roll(edit self, tilt: Tilt) {
  claim @marbles.track == old @marbles.track
  claim @seat() == (old @seat()).map(seat => @marbles.track.lone_step(seat, tilt))

  before = copy @marbles.spots
  @marbles.roll(tilt)
  @beads.follow(before, @marbles, plane.lean_of(tilt))
  @trail.push(@beads.all[0].from)
  if @trail.size > trail_beats { _ = @trail.remove(0) }
}

// A halo around it, and a fading trail behind it.
pub fn Lone.marks(self, share: F32) -> List<Mark> {
  here = @beads.all[0].point(share)
  points = @trail + [here]
  trail = List.filled_by(@trail.size, k => {
    freshness = 1 - F32(@trail.size - k - 1) / trail_beats
    Mark { from: points[k], to: points[k + 1], color: steel * (freshness * freshness) }
  })

  trail + [Mark.ring(here, 1.1, steel), Mark.ring(here, 1.7, steel * 0.3)]
}
