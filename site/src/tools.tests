import shading { vec2 }
import ./carving { middle }
import ./lattice { Direction }
import ./helpers/carvings { Cut, cluster }

// With just one point, it's a tap.
fn drag(edit toy: Toy, brush: Brush, points: [Vec2]) {
  var stroke = Stroke(brush, points[0])
  for point in points[1..] { stroke.move_to(point, edit toy) }
  stroke.lift(points[points.size - 1], has_moved: points.size > 1, edit toy)
}

fn single(tool: Tool) -> Brush { Brush { tool, copies: 1 } }

test "a shaky drag cuts a straight groove, as far as the dot that's nearest its end" {
  var toy = Toy(:blank)
  drag(edit toy, single(:carve), [
    vec2(0.5, 0.5), vec2(3, -1), vec2(6, 1.2), vec2(9, -1), vec2(10.5, 0),
  ])
  expect toy.carving.grooves == Set.of(List.filled_by(3, q => Groove(Dot { q, r: 0 }, :east)))
}

test "a tap cuts the nearest groove, once in each third of the table" {
  var toy = Toy(:blank)
  drag(edit toy, Brush {}, [vec2(4.9, 1.5)])
  groove = Groove(middle.moved(:east), :southeast)
  expect toy.carving.grooves == Set.of([groove, groove.turned(2), groove.turned(4)])
}

test "a tap fills a pocket and leaves its groove, and a quick rub fills all that it passes" {
  var toy = Toy(:blank)
  drag(edit toy, single(:carve), [vec2(0, 0), vec2(20, 0)])
  drag(edit toy, Brush { ..single(:pocket), capacity: 5 }, [vec2(7, 1)])
  expect toy.carving.capacity(middle.moved(:east, 2)) == 5

  drag(edit toy, single(:fill), [vec2(8.5, 0)])
  expect toy.carving.pockets.is_empty() and toy.carving.grooves.size == 5
  drag(edit toy, single(:fill), [vec2(1, 0.2), vec2(15, 0.2)])
  expect toy.carving.grooves == Set.of([Groove(middle.moved(:east, 4), :east)])
}

test "a tap fills the middle pocket and leaves its grooves, with any symmetry" (copies: Copies) {
  var toy = Toy(:blank), carved = Carving()
  carved.dig(middle, 7)
  for way in Direction.all { carved.cut(Groove(middle, way)) }
  toy.recarve(carved)
  drag(edit toy, Brush { tool: :fill, copies }, [vec2(0.5, 0.1)])
  expect toy.carving.pockets.is_empty() and toy.carving.grooves == carved.grooves
}

test "a tap between two joined pockets of 12 fills their groove, and leaves them both" {
  var toy = Toy(:blank)
  toy.recarve(cluster([:groove(0, :east)]))
  drag(edit toy, single(:fill), [vec2(2.1, 0.1)])
  expect toy.carving == cluster([])
}

test "any one groove or pocket can be filled by a tap near its middle, which fills nothing else" (
  cuts: List<Cut>,
) {
  carved = cluster([Cut.groove(0, :east)] + cuts)
  slip = shading.direction(F32(each(0..3)) * 2) * 0.45
  for groove in carved.grooves {
    var expected = copy carved
    expected.fill(groove)
    halfway = plane.middle_of(groove.from).mix(plane.middle_of(groove.to()), 0.5)
    expect after_filling(carved, halfway + slip) == expected
  }

  for dot, _ in carved.pockets {
    var expected = copy carved
    expected.dig(dot, 1)
    expect after_filling(carved, plane.middle_of(dot) + slip) == expected
  }
}

fn after_filling(take carved: Carving, point: Vec2) -> Carving {
  Stroke(single(:fill), point).touch(edit carved, point)
  carved
}

// These points are a quarter of a bead apart, so many are just as near to two dots or two grooves.
type Near = Int where -24 <= it <= 24

test "a stroke with symmetry does the same all round the table" (
  cuts: List<Cut>,
  around: Capacity,
  brush: Brush,
  start: (Near, Near),
  ends: List<(Near, Near)>,
) {
  var toy = Toy(:blank), carved = cluster([Cut.groove(0, :east)] + cuts).repeated(6)
  for way in Direction.all { carved.dig(middle.moved(way), around) }
  expect carved == carved.repeated(6)
  toy.recarve(carved)
  points = ([start] + ends[..min(ends.size, 2)]).map(((x, y)) => vec2(F32(x), F32(y)) / 4)
  drag(edit toy, Brush { ..brush, tool: each(Tool.carve, :pocket, :fill) }, points)
  expect toy.carving == toy.carving.repeated(brush.copies)
}

test "no stroke loses a marble, wherever it goes" (brush: Brush, start: (i8, i8), end: (i8, i8)) {
  var toy = Toy(:blank)
  drag(edit toy, brush, [start, end].map(((x, y)) => vec2(F32(x), F32(y)) * 3))
  expect toy.marbles.counts.sum() + toy.marbles.in_cup == 2400
}

test "pouring fills the seats in reach and no more, and scooping empties them" {
  var toy = Toy(:blank)
  drag(edit toy, single(:carve), [vec2(0, 0), vec2(20, 0)])
  drag(edit toy, single(:pocket), [vec2(0, 0)])
  var pouring = Stroke(single(:pour), vec2(0.5, 0))
  pouring.hold(edit toy, 0.11)
  expect toy.marbles.counts.sum() == 4

  // The pocket holds 7, and the seats 2, 3 and 4 beads east of it are in reach.
  pouring.hold(edit toy, 9)
  expect toy.marbles.counts.sum() == 10
  drag(edit toy, single(:scoop), [vec2(6.5, 0)])
  expect toy.marbles.counts.sum() == 8 and toy.marbles.in_cup == 2392
}

test "an empty cup pours nothing" {
  var toy = Toy(:pumps)
  for x in 0..15 {
    var pouring = Stroke(Brush { tool: :pour, copies: 6 }, vec2(F32(x * 4), 0))
    pouring.hold(edit toy, 2)
  }

  expect toy.marbles.in_cup == 0 and toy.marbles.counts.sum() == 2400
}
