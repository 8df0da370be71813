import shading { vec2 }
import ./carving { Carving, Groove, middle }
import ./hollows
import ./patterns { Pattern }
import ./rocking
import ./toy { Toy }
import ./track { Capacity }
import ./helpers/carvings { Cut, cluster, inside_any }
import ./helpers/toys { Deed, Deeds, largest }
import ./helpers/tracks { Loop, fork, seated, toward_east }

test "a bead glides from its old seat to its new one" {
  var marbles = seated(fork(), [3]), beads = Beads(1)
  beads.follow([3], marbles, vec2(1, 0))
  marbles.roll(toward_east)
  beads.follow([3], marbles, vec2(1, 0))
  expect beads.all[0].point(0.25) == vec2(-0.75, 0)
}

test "the beads in a full pocket settle inside it, and hardly overlap" (capacity: Capacity) {
  marbles = seated(fork(hub_capacity: capacity), List.filled(capacity, SeatId(0)))
  var beads = Beads(capacity)
  for _ in 0..20 { beads.follow(marbles.spots, marbles, vec2(0, 1)) }
  for k, bead in beads.all {
    expect bead.to.length() + radius <= hollows.radius_for(capacity)
    expect beads.all[..k].all(other => (other.to - bead.to).length() > 0.85)
  }
}

test "a bead in a roomy pocket lies against its low side" {
  var beads = Beads(1)
  for _ in 0..9 {
    beads.follow([0], seated(fork(hub_capacity: 12), [0]), vec2(0, -1))
  }

  expect beads.all[0].to.y < -1.4
}

fn is_at(point: Vec2, other: Vec2) -> Bool { (point - other).length() < 0.001 }

// Whether a marble's bead is on the floor of its seat. In a groove, that's the seat's very middle.
fn is_in_its_seat(toy: Toy, marble: Int) -> Bool {
  seat = toy.marbles.track.seats[toy.marbles.spots[marble] else return true]
  (point, hub) = (toy.beads.all[marble].to, plane.point_of(seat.place))
  if seat.capacity == 1 { return is_at(point, hub) }
  (point - hub).length() + radius <= hollows.radius_for(seat.capacity)
}

test "a bead whose pocket is filled in or made smaller isn't left lying on the wood" {
  var toy = Toy(:blank), carved = Carving()
  carved.cut(Groove(middle, :east))
  carved.dig(middle, 12)
  toy.recarve(carved)
  toy.pour(Vec2.zero(), 1, white)
  toy.hold_at(vec2(-0.1, 1))
  toy.advance(1, 9)
  carved.dig(middle, each(1, 2, 7))
  toy.recarve(carved)
  expect toy.marbles.spots[0] is not none and is_in_its_seat(toy, 0)
}

test "a bead that's paused on its way along a groove isn't left on the wood when that's filled in" {
  var toy = Toy(:blank), carved = Carving()
  carved.cut(Groove(middle, :east))
  carved.dig(middle.moved(:east), 12)
  toy.recarve(carved)
  toy.pour(vec2(1, 0), 0.5, white)
  toy.hold_at(vec2(1, 0))
  toy.advance(1, 1.05)
  carved.fill(Groove(middle, :east))
  toy.recarve(carved)
  expect toy.marbles.spots[0] is not none
  expect toy.chart.hollows[0].inside(toy.beads.all[0].point(toy.share)) >= radius
}

test "each bead lies in its marble's seat, while they're poured, rocked and carved around" (
  cuts: List<Cut>,
  deeds: Deeds,
) {
  var toy = Toy(:blank)
  toy.recarve(cluster(cuts))
  for deed in [Deed.pour(0)] + deeds {
    deed.apply(edit toy)
    expect every marble in 0..toy.marbles.spots.size { is_in_its_seat(toy, marble) }
  }
}

// A table can be paused at any moment of a beat.
test "each bead is over a hollow all along its glide, whatever is carved under it" (
  cuts: List<Cut>,
  deeds: Deeds,
  last: Cut,
) {
  var toy = Toy(:blank)
  toy.recarve(cluster(open_hub + cuts))
  for deed in [Deed.pour(0)] + deeds + [Deed.cut(last)] {
    deed.apply(edit toy)
    for marble, spot in toy.marbles.spots {
      if spot is none { continue }
      glide = List.filled_by(9, k => toy.beads.all[marble].point(F32(k) / 8))
      expect glide.all(point => inside_any(toy.chart.hollows, point) > 0)
    }
  }
}

// How many beads lie in a pocket with their middles under an earlier one.
fn covered_beads(toy: Toy) -> Int {
  var seen = Map<SeatId, List<Vec2>>(), covered = 0
  for marble, spot in toy.marbles.spots {
    edit others = seen.get_or_insert(spot else continue, [])
    point = toy.beads.all[marble].point(1)
    if others.any(other => (other - point).length() <= radius) { covered += 1 }
    others.push(point)
  }

  covered
}

test "a table that starts out paused shows all its beads" {
  expect covered_beads(Toy(each(Pattern.all))) == 0
}

test "the last bead that's poured into a jammed, walled pocket still finds room" {
  var toy = Toy(:blank)
  toy.recarve(cluster([:dig(3, 3)]))
  deeds: List<Deed> = [
    :pour(0), :lean(4, 1), :pour(3), :lean(-6, -5), :lean(-5, 1), :lean(-10, 1), :lean(1, 3),
    :lean(-11, 9), :pour(2), :pour(1), :cut(:dig(1, 3)), :pour(2), :pour(0),
  ]
  for deed in deeds { deed.apply(edit toy) }
  expect covered_beads(toy) == 0
}

test "pouring and carving never hide one bead under another, even with no beat between" (
  cuts: List<Cut>,
  deeds: Deeds,
) {
  var toy = Toy(:blank)
  toy.recarve(cluster(cuts))
  for deed in [Deed.pour(0)] + deeds {
    before = covered_beads(toy)
    deed.apply(edit toy)
    expect deed is :lean(_, _) or covered_beads(toy) <= before
  }
}

test "after Step or Back no bead is under another, even where a crowd has just changed pockets" {
  set_time_limit(2m)
  var toy = largest(), played = largest(), covered_in_play = 0
  for _ in 0..24 {
    toy.step()
    played.advance(1, 1)
    covered_in_play += covered_beads(played)
    expect covered_beads(toy) == 0
  }

  expect covered_in_play > 0
  for _ in 0..24 {
    toy.back()
    expect covered_beads(toy) == 0
  }
}

test "stepped beads are drawn apart on their own seat's floor, even once it's been carved" (
  cuts: List<Cut>,
  deeds: Deeds,
  last: Cut,
) {
  var toy = Toy(:blank)
  toy.recarve(cluster(open_hub + cuts))
  for deed in [Deed.pour(0), :pour(0)] + deeds { deed.apply(edit toy) }
  toy.step()
  expect covered_beads(toy) == 0
  Deed.cut(last).apply(edit toy)
  for marble, spot in toy.marbles.spots {
    seat = toy.marbles.track.seats[spot else continue]
    expect is_on_floor(toy.beads.all[marble].point(toy.share), seat)
  }
}

// Looks at the beads in the beat that took the toy from `before` to `after`, under the lean that's
// shown halfway through it. Returns how far each one that changed seats rose, which is negative if
// it fell.
fn rises(before: Toy, after: Toy) -> List<F32> {
  up = -after.lean().normalize_or_zero()
  (spots, seats) = (after.marbles.spots, after.marbles.track.seats)
  var found = List<F32>()
  for marble, left in before.marbles.spots {
    (some(from), some(to)) = (left, spots[marble]) else continue
    if from == to { continue }
    (start, end) = (after.beads.all[marble].point(0), after.beads.all[marble].point(1))
    rise = (end - start).dot(up)
    found.push(rise)

    // It goes in a straight line, unless it has to swerve from one pocket into the next.
    expect is_at(after.beads.all[marble].point(0.5), start.mix(end, 0.5))
      or min(seats[from].capacity, seats[to].capacity) > 1

    // This allows for a lean being rounded to a tilt.
    if rise < 0.01 { continue }

    // It may only climb out of a pocket's low side, to the level of its new seat, and only if
    // there's no higher bead to go in its place.
    expect seats[from].capacity > 1 and rise < 1.6
    expect (end - plane.point_of(seats[to].place)).dot(up) < 0.01
    expect every other, spot in before.marbles.spots {
      spot != from
        or spots[other] != from
        or (after.beads.all[other].point(0) - start).dot(up) < 0.01
    }
  }

  found
}

test "on the ready-made tables, a bead hardly ever climbs, and only when it must" {
  set_time_limit(2m)
  (pattern, moves_per_climb) = each(
    (Pattern.pumps, 1000),
    (:dividers, 1000),
    (:streets, 600),
    (:wheels, 600),
    (:surprise, 300),
  )
  var toy = Toy(pattern), all = List<F32>()
  toy.advance(1, 0.5)
  for _ in 0..2 * rocking.beats_per_lap {
    before = copy toy
    toy.advance(1, 1)
    all.append(rises(before, toy))
  }

  expect all.count(rise => rise > 0.25) * moves_per_climb < all.size
}

test "a designed table has more climbs under another table's loop, but still few" {
  set_time_limit(2m)
  var toy = Toy(each(Pattern.pumps, :dividers, :streets, :wheels)), all = List<F32>()
  toy.rock(each(rocking.Motion.all).rocking())
  toy.advance(1, rocking.beats_per_lap + 0.5)
  for _ in 0..rocking.beats_per_lap {
    before = copy toy
    toy.advance(1, 1)
    all.append(rises(before, toy))
  }

  expect all.count(rise => rise > 0.25) * 150 < all.size
}

test "a bead only climbs when it must, while they're poured, rocked and carved around" (
  cuts: List<Cut>,
  deeds: Deeds,
) {
  var toy = Toy(:blank)
  toy.recarve(cluster(open_hub + cuts))
  for deed in [Deed.pour(0)] + deeds {
    before = copy toy
    deed.apply(edit toy)
    if deed is :lean(_, _) { _ = rises(before, toy) }
  }
}

// Grooves from the middle pocket to a large one, a small one and a plain dot.
const open_hub: List<Cut> = [
  :groove(0, :east), :groove(0, :southwest), :groove(0, :northwest), :dig(3, 5), :dig(5, 1),
]

// Piles beads on the south side of the middle pocket, and then leans the table a little east too.
// Returns the toy before and after that beat.
fn tip_east(cuts: [Cut], count: Int, east: F32) -> (Toy, Toy) {
  var toy = Toy(:blank)
  toy.recarve(cluster([Cut.groove(0, :east)] + cuts))
  for _ in 0..count { toy.pour(Vec2.zero(), 1, white) }
  toy.hold_at(vec2(-0.1, 0.9))
  toy.advance(1, 20)
  before = copy toy
  toy.hold_at(vec2(east, 0.9).normalize_or_zero())
  toy.advance(1, 1)
  (before, toy)
}

test "when a nearly level groove opens, the top bead of the pile leaves and the rest lie still" {
  count = each(3, 4, 5)
  (before, after) = tip_east([:dig(1, 1)], count, 0.02)
  expect rises(before, after).size == 1
  for bead in after.beads.all[..count] {
    expect is_at(bead.to, vec2(3, 0)) or (bead.to - bead.from).length() < 0.6
  }
}

test "beads that crowd into a walled pocket from the next one climb no more than they must" {
  count = each(4..13)
  (before, after) = tip_east([], count, F32(each(1..30)) / 50)
  expect rises(before, after).size == count
}

test "no bead jumps, changes color or goes missing from one beat to the next" {
  var toy = Toy(:dividers)
  for _ in 0..rocking.beats_per_lap {
    ends = Map.of(toy.beads.all, bead => (bead.seed.bits(), (bead.point(1), bead.color)))
    toy.advance(1, 1)
    starts = Map.of(toy.beads.all, bead => (bead.seed.bits(), (bead.point(0), bead.color)))
    expect starts.size == toy.beads.all.size
    expect starts.all((seed, start) => is_at(start.0, ends[seed].0) and start.1 == ends[seed].1)
  }
}

// How many beads, with the ghost, have yet to go uphill in this beat, under the lean that's shown.
fn climbers(toy: Toy) -> Int {
  down = toy.lean().normalize_or_zero()
  ghosts: List<Bead> = if toy.ghost is some(ghost) { [ghost.bead] } else { [] }
  (toy.beads.all + ghosts).count(bead => (bead.to - bead.point(toy.share)).dot(down) < -0.01)
}

test "reversing the loop in the middle of a beat doesn't leave the crowd rolling uphill" {
  var toy = Toy(:wheels)
  toy.advance(1, 36.1)
  toy.rock(toy.rocking.reversed())
  expect climbers(toy) == 0
}

type Jolt = hold(i8, i8) | rock(Loop) | let_go

test "nothing goes on rolling uphill when the tilt is changed under it, in any way" (
  cuts: List<Cut>,
  first: (i8, i8),
  jolt: Jolt,
) {
  var toy = Toy(:blank)
  toy.recarve(cluster(open_hub + cuts))
  toy.drop_ghost(Vec2.zero(), 9)
  Deed.pour(0).apply(edit toy)
  Deed.lean(first.0, first.1).apply(edit toy)
  toy.advance(1, each(0.1, 0.7))
  match jolt {
    :hold(x, y) => toy.hold_at(vec2(F32(x), F32(y)).normalize_or_zero())
    :rock(tilts) => toy.rock(tilts.rocking())
    :let_go => toy.let_go()
  }

  expect climbers(toy) == 0
}
