import ./lattice { Direction }
import ./rocking { Motion }
import ./helpers/carvings { path, triangle_and_diamond }
import ./helpers/tracks { Loop, watch_alone }

// A ring of 24 seats, with a tail that's long enough to trap a marble that's far down it.
fn ring_with_tail() -> Overlay {
  track = path(Direction.all + List.filled(14, Direction.west)).track()
  Overlay(Survey(track, Motion.orbit.rocking()))
}

test "each seat is painted for what a real marble does from there, on that very beat" {
  painted = ring_with_tail()
  (track, tilts) = (painted.survey.track, painted.survey.rocking)
  beat = each(0, 20, 45, 71)
  for seat, spot in painted.spots_before(beat) {
    visited = Set.of(watch_alone(track, tilts, seat, beat))
    goes_round = every id, other in track.seats { other.place.r == 0 or visited.has(id) }
    expect spot.channel == channel_of(if goes_round { :clockwise } else { :sticks })
    expect spot.is_on_route == visited.has(seat)
  }
}

test "a seat's paint can depend on the beat" {
  painted = ring_with_tail()
  expect painted.spots_before(0) != painted.spots_before(45)
}

test "arrows go clockwise round the ring, and there are none in the tail" {
  arrows = ring_with_tail().arrows
  hub = shading.vec2(2, 3.46)
  expect arrows.size == 24 and arrows.all(arrow => (arrow.from - hub).cross(arrow.forward) > 0)
}

test "only the seats that a marble keeps coming back to are bright" {
  zigzag = path(List.filled_by(24, k => if k % 2 == 0 { Direction.southeast } else { :northeast }))
  spots = Overlay(Survey(zigzag.track(), Motion.clover.rocking())).spots_before(0)
  expect spots.any(spot => spot.is_on_route)
  expect spots.all(spot => spot.point.x > 36 or not spot.is_on_route)
}

test "a groove that two opposite circuits share has the arrows of both" {
  arrows = Overlay(Survey(path(triangle_and_diamond).track(), Motion.eight.rocking())).arrows
  shared = arrows.filter(arrow => arrow.forward.x < -0.9 and arrow.from.y < -10)
  expect shared.count(arrow => arrow.color == counterclockwise_color) == 4
  expect shared.count(arrow => arrow.color == clockwise_color) == 4
}

test "there's an arrow in a circuit's color wherever its marble gains ground, and no other" (
  turns: List<Direction>,
  tilts: Loop,
) {
  (track, rocking) = (path(triangle_and_diamond + turns).track(), tilts.rocking())
  painted = Overlay(Survey(track, rocking))
  var expected = List<Arrow>()
  for route in painted.survey.routes {
    seats = watch_alone(track, rocking, route.start(), 0).filter_map(seat => seat)
    hops = List.filled_by(seats.size, k => Hop { from: seats[k], to: seats[(k + 1) % seats.size] })
    for hop in hops {
      if hops.count(other => other == hop) > hops.count(other => other == hop.reversed()) {
        expected.push(arrow_along(hop, track, route.fate))
      }
    }
  }

  expect expected.all(arrow => painted.arrows.has(arrow))
  expect painted.arrows.all(arrow => expected.has(arrow))
}
