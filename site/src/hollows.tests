import shading { vec2, white }
import ./beads
import ./carving { Dot, Groove, middle }
import ./lattice { Direction }
import ./toy { Toy }
import ./helpers/carvings { Cut, cluster, inside_any }
import ./helpers/toys { Deed, Deeds }

fn line(from: Vec2, to: Vec2) -> List<Vec2> { List.filled_by(17, k => from.mix(to, F32(k) / 16)) }

// If a groove joins two dots, there's room for a bead all the way between them. If not, there's
// wood that's thick enough to see, all along their border or close to it.
fn looks_as_it_is(carved: Carving, dot: Dot, direction: Direction) -> Bool {
  hollows = of(carved)
  (here, there) = (plane.middle_of(dot), plane.middle_of(dot.moved(direction)))
  if carved.grooves.has(Groove(dot, direction)) {
    return line(here, there).all(point => inside_any(hollows, point) > beads.radius)
  }

  // The border ends at the two points that are just as near to a third dot.
  ends =
    [-1, 1].map(sixths => (here + there + plane.middle_of(dot.moved(direction.turned(sixths)))) / 3)
  across = (there - here) / 8
  halfway = here.mix(there, 0.5)
  line(halfway - across, halfway + across).any(point => inside_any(hollows, point) < -0.24)
    and line(ends[0], ends[1])
      .all(at => line(at - across, at + across).any(point => inside_any(hollows, point) < -0.15))
}

test "pockets of any two sizes look open to each other exactly when a groove joins them" {
  (dot, direction) = (Dot { q: 5, r: -9 }, each(Direction.all))
  var carved = Carving()
  carved.dig(dot, each(2..13))
  carved.dig(dot.moved(direction), each(2..13))
  expect looks_as_it_is(carved, dot, direction)
  carved.cut(Groove(dot, direction))
  expect looks_as_it_is(carved, dot, direction)
}

test "neighboring pockets look as they are, whatever is carved around them" (cuts: List<Cut>) {
  carved = cluster(cuts)
  for dot, _ in carved.pockets {
    for direction in Direction.all {
      if carved.pockets.has(dot.moved(direction)) { expect looks_as_it_is(carved, dot, direction) }
    }
  }
}

test "a marble only rolls where there's a hollow, and each pocket is drawn where its seat is" (
  cuts: List<Cut>,
) {
  carved = cluster(cuts)
  (track, hollows) = (carved.track(), of(carved))
  for seat in track.seats {
    here = plane.point_of(seat.place)
    expect seat.capacity == 1
      or hollows.any(
        hollow => hollow.capacity == seat.capacity and (hollow.from - here).length() < 0.001
      )
    for exit in seat.exits {
      there = plane.point_of(track.seats[exit.to].place)
      expect line(here, there).all(point => inside_any(hollows, point) > beads.radius)
    }
  }
}

// Whether a bead that's at this point is clear of all the pockets but its own and those that a
// groove joins to it.
fn is_on_own_side(toy: Toy, point: Vec2) -> Bool {
  home = plane.nearest_dot(point)
  if not toy.carving.pockets.has(home) { return true }
  joined = toy.carving.ways_out(home).map(direction => home.moved(direction)) + [home]
  toy.chart.hollows.all(hollow => {
    hollow.capacity == 1
      or joined.has(plane.nearest_dot(hollow.from))
      or hollow.inside(point) < -beads.radius
  })
}

// Whether a bead only gets from one pocket to another where a groove joins them.
fn crosses_no_wall(toy: Toy, points: [Vec2]) -> Bool {
  passed = points.map(plane.nearest_dot)
  every k in 1..passed.size {
    passed[k] == passed[k - 1]
      or not passed[k - 1..k + 1].all(dot => toy.carving.pockets.has(dot))
      or toy.carving.ways_out(passed[k]).any(way => passed[k].moved(way) == passed[k - 1])
  }
}

test "beads that roll straight into the next pocket pass through the groove" {
  var toy = Toy(:blank)
  toy.recarve(cluster([:groove(0, :southwest)]))
  for _ in 0..8 { toy.pour(Vec2.zero(), 1, white) }
  toy.hold_at(vec2(0, 1))
  toy.advance(1, 1)
  groove_end = plane.middle_of(middle.moved(:southwest))
  for bead in toy.beads.all[..8] {
    expect plane.nearest_dot(bead.to) == middle.moved(:southwest)
    expect distance_to_line(bead.point(0.5), Vec2.zero(), groove_end) < 0.01
  }
}

test "beads keep to their own side of a wall, while they're poured, rocked and carved around" (
  cuts: List<Cut>,
  deeds: Deeds,
) {
  var toy = Toy(:blank)
  toy.recarve(cluster(cuts))
  for deed in [Deed.pour(0)] + deeds {
    deed.apply(edit toy)
    for marble, spot in toy.marbles.spots {
      if spot is none { continue }
      glide = List.filled_by(9, k => toy.beads.all[marble].point(F32(k) / 8))
      expect glide.all(point => is_on_own_side(toy, point)) and crosses_no_wall(toy, glide)
    }
  }
}

type PocketSize = Capacity where it > 1

test "a full pocket shows all its beads, whichever sides it has neighbors on" (
  sides: List<Direction>,
  capacity: PocketSize,
  leans: List<(i8, i8)>,
) {
  var carved = Carving(), toy = Toy(:blank)
  for side in sides { carved.dig(middle.moved(side), 12) }
  carved.dig(middle, capacity)
  toy.recarve(carved)
  for _ in 0..capacity { toy.pour(Vec2.zero(), 1, white) }
  toy.advance(1, 8)
  for (x, y) in leans {
    toy.hold_at(vec2(F32(x), F32(y)).normalize_or_zero())
    toy.advance(1, 1)
    points = toy.beads.all[..capacity].map(bead => bead.to)
    for k, point in points {
      expect inside_any(toy.chart.hollows, point) >= beads.radius

      // Walls on every side squeeze them, but none may come near to covering another's middle.
      expect points[..k].all(other => (other - point).length() > beads.radius + 0.1)
    }
  }
}
