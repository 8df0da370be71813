import shading { vec2 }
import ./carving { Carving, Groove, middle }
import ./hollows { Cut, Step, Steps, cluster }
import ./marbles { seated }
import ./toy { Toy }
import ./track { Capacity, fork, toward_east }

test "a bead glides from its old seat to its new one" {
  var marbles = seated(fork(), [3]), beads = Beads(1)
  beads.follow(marbles, vec2(1, 0))
  marbles.roll(toward_east)
  beads.follow(marbles, vec2(1, 0))
  expect beads.all[0].point(0.25) == vec2(-0.75, 0)
}

test "the beads in a full pocket settle inside it, and hardly overlap" (capacity: Capacity) {
  marbles = seated(fork(junction_capacity: capacity), List.filled(capacity, SeatId(0)))
  var beads = Beads(capacity)
  for _ in 0..20 { beads.follow(marbles, vec2(0, 1)) }
  for k, bead in beads.all {
    expect bead.to.length() + radius <= hollows.radius_for(capacity)
    expect beads.all[..k].all(other => (other.to - bead.to).length() > 0.85)
  }
}

test "a bead in a roomy pocket lies against its low side" {
  var beads = Beads(1)
  for _ in 0..9 {
    beads.follow(seated(fork(junction_capacity: 12), [0]), vec2(0, -1))
  }

  expect beads.all[0].to.y < -1.4
}

fn is_at(point: Vec2, other: Vec2) -> Bool { (point - other).length() < 0.001 }

// Whether a marble's bead is on the floor of its seat. In a groove, that's the seat's very middle.
fn is_in_its_seat(toy: Toy, marble: Int) -> Bool {
  seat = toy.marbles.track.seats[toy.marbles.spots[marble] else return true]
  (point, hub) = (toy.beads.all[marble].to, plane.point_of(seat.place))
  if seat.capacity == 1 { return is_at(point, hub) }
  (point - hub).length() + radius <= hollows.radius_for(seat.capacity)
}

test "a bead whose pocket is filled in or made smaller isn't left lying on the wood" {
  var toy = Toy(:blank), carved = Carving()
  carved.cut(Groove(middle, :east))
  carved.dig(middle, 12)
  toy.recarve(carved)
  toy.pour(Vec2.zero(), 1, white)
  toy.hold_at(vec2(-0.1, 1))
  toy.advance(1, 9)
  carved.dig(middle, each(1, 2, 7))
  toy.recarve(carved)
  expect toy.marbles.spots[0] is not none and is_in_its_seat(toy, 0)
}

test "each bead lies in its marble's seat, while they're poured, rocked and carved around" (
  cuts: List<Cut>,
  steps: Steps,
) {
  var toy = Toy(:blank)
  toy.recarve(cluster(cuts))
  for step in [Step.pour(0)] + steps {
    step.apply(edit toy)
    expect every marble in 0..toy.marbles.spots.size { is_in_its_seat(toy, marble) }
  }
}
