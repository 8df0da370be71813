import shading { Vec2 }
import ./carving { middle }
import ./lattice { Direction }
import ./plane
import ./rocking { Motion }
import ./route { Fate }
import ./helpers/carvings { path }
import ./helpers/tracks { Loop, watch_alone }

fn fates(survey: Survey) -> List<Fate> { survey.routes.map(route => route.fate) }

test "a marble goes round a ring the way that the tilt does" {
  (ring, orbit) = (path(Direction.all).track(), Motion.orbit.rocking())
  expect fates(Survey(ring, orbit)) == [:clockwise]
  expect fates(Survey(ring, orbit.reversed())) == [:counterclockwise]
}

// From the east corner the upper side is the steeper way down, and from the west corner the lower.
test "a seesaw that's a little askew drives a marble round a ring" {
  expect fates(Survey(path(Direction.all).track(), Motion.seesaw.rocking())) == [:counterclockwise]
}

const diamond: List<Direction> = [:east, :southeast, :west, :northwest]

// The fate and the number of laps of each route, for a path that begins some dots east of the
// middle.
fn circuits(directions: [Direction], dots_east: Int, rocking: Rocking) -> List<(Fate, Int)> {
  survey = Survey(path(directions, from: middle.moved(:east, dots_east)).track(), rocking)
  survey.routes.map(route => (route.fate, route.hops.size / beats_per_lap))
}

test "the eight drives a marble counterclockwise round a diamond, wherever that is" {
  expect circuits(diamond, each(0, 3, 12), Motion.eight.rocking()) == [(:counterclockwise, 1)]
}

test "the eight in reverse drives a marble counterclockwise round a diamond too" {
  expect circuits(diamond, -4, Motion.eight.rocking().reversed()) == [(:counterclockwise, 1)]
}

test "the eight drives a marble clockwise round a diamond that slants the other way" {
  expect circuits([:east, :southwest, :west, :northeast], -4, Motion.eight.rocking())
    == [(:clockwise, 1)]
}

test "the orbit drives a marble clockwise round a diamond" {
  expect circuits(diamond, 3, Motion.orbit.rocking()) == [(:clockwise, 1)]
}

test "a route that encloses as much in each direction is called clockwise" {
  two_diamonds: List<Direction> = [
    :southeast, :northeast, :southeast, :northeast, :northwest, :southwest, :northwest, :southwest,
  ]
  expect circuits(two_diamonds, each(0, 6, -6), Motion.eight.rocking()) == [(:clockwise, 1)]
}

test "a marble that only slides to and fro sticks" {
  expect fates(Survey(path([:east, :east, :east]).track(), Motion.orbit.rocking())) == [:sticks]
}

test "the clover pumps a marble east along a zigzag, until it sticks at the end" {
  zigzag = path(List.filled_by(24, k => if k % 2 == 0 { Direction.southeast } else { :northeast }))
  survey = Survey(zigzag.track(), Motion.clover.rocking())
  route = survey.route_from(0, 0)
  expect route.fate == :sticks and route.hops.all(hop => survey.track.seats[hop.from].place.q > 36)
}

test "an empty table has no routes" {
  expect Survey(Track(), Motion.orbit.rocking()).routes.is_empty()
}

test "a real marble ends up on the route that the survey gives" (
  turns: List<Direction>,
  motion: Motion,
  choice: u16,
  beat: Beat,
) {
  (track, rocking) = (path([Direction.east] + turns).track(), motion.rocking())
  seat = SeatId(choice % track.seats.size)
  watched = watch_alone(track, rocking, seat, beat)
  surveyed = Survey(track, rocking).route_from(seat, beat).hops.map(hop => some(hop.from))
  expect watched.size == surveyed.size
  expect any lap in 0..watched.size / beats_per_lap {
    watched[lap * beats_per_lap..] + watched[..lap * beats_per_lap] == surveyed
  }
}

// The area inside a closed line as it's seen on the screen, where y runs down, so that going east
// along the top and west along the bottom is clockwise, and positive.
fn area_inside(points: [Vec2]) -> F64 {
  var area = 0.0
  for k, from in points {
    to = points[(k + 1) % points.size]
    area -= F64(to.x - from.x) * F64(from.y + to.y) / 2.0
  }

  area
}

test "each circuit is named for the way that a real marble goes round it" (
  turns: List<Direction>,
  tilts: Loop,
) {
  start = middle.moved(each(Direction.all), 7)
  (track, rocking) = (path(diamond + turns, from: start).track(), tilts.rocking())
  for route in Survey(track, rocking).routes {
    if route.fate == :sticks { continue }
    watched = watch_alone(track, rocking, route.hops[0].from, 0).filter_map(seat => seat)
    area = area_inside(watched.map(seat => plane.point_of(track.seats[seat].place)))

    // This only allows for rounding, since the lattice's smallest triangle has an area of 0.43.
    expect route.fate == if area > -0.2 { :clockwise } else { :counterclockwise }
  }
}
