import shading { vec2 }
import ./marbles { seated }
import ./track { Capacity, fork, toward_east }

test "a bead glides from its old seat to its new one" {
  var marbles = seated(fork(), [3]), beads = Beads(1)
  beads.follow(marbles, vec2(1, 0))
  marbles.roll(toward_east)
  beads.follow(marbles, vec2(1, 0))
  expect beads.all[0].point(0.25) == vec2(-0.75, 0)
}

test "the beads in a full pocket settle inside it, and hardly overlap" (capacity: Capacity) {
  marbles = seated(fork(junction_capacity: capacity), List.filled(capacity, SeatId(0)))
  var beads = Beads(capacity)
  for _ in 0..20 { beads.follow(marbles, vec2(0, 1)) }
  for k, bead in beads.all {
    expect bead.to.length() + radius <= hollows.radius_for(capacity)
    expect beads.all[..k].all(other => (other.to - bead.to).length() > 0.85)
  }
}

test "a bead in a roomy pocket lies against its low side" {
  var beads = Beads(1)
  for _ in 0..9 {
    beads.follow(seated(fork(junction_capacity: 12), [0]), vec2(0, -1))
  }

  expect beads.all[0].to.y < -1.4
}
