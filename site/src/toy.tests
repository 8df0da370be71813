import shading { vec2, white }
import ./carving { Groove, middle }
import ./lattice
import ./rocking { Motion }
import ./helpers/carvings { Cut, cluster }
import ./helpers/toys { Deeds, Seen, is_at_rest, largest, mill, seen }

fn mean_column(toy: Toy) -> F32 {
  shown = toy.beads.all.filter(bead => bead.size > 0)
  shown.sum(bead => bead.to.x) / F32(shown.size)
}

test "the motor plays its tilts in turn, however time is divided into frames" {
  var toy = Toy(:pumps), expected = Toy(:pumps).marbles
  for _ in 0..40 { toy.advance(0.1, 0.25) }
  toy.advance(0.1, 70.5)
  for beat in 0..80 { expected.roll(Motion.clover.rocking().tilts[beat % 72]) }
  expect toy.marbles.spots == expected.spots and toy.beat == 8 and toy.share == 0.5
}

test "halfway through a roll, the table is seen at the tilt that caused it" {
  var toy = Toy(:blank)
  toy.advance(1, 10.5)
  expect toy.lean() == toy.rocking.lean(9)
  toy.advance(1, 0.75)
  expect toy.lean() == toy.rocking.lean(9, 0.75)
}

test "a table that's held by hand sends its marbles that way, until the motor takes over" {
  var toy = Toy(:wheels)
  toy.hold_at(vec2(-0.8, 0.1))
  toy.advance(1, 72)
  expect toy.lean() == vec2(-0.8, 0.1) and mean_column(toy) < -4

  toy.rock(Motion.orbit.rocking())
  toy.advance(1, 1)
  expect toy.lean().x > 0.8
}

test "wherever and whenever the ghost is dropped, it does as the overlay said" {
  var toy = Toy(each(Pattern.pumps, :streets))
  toy.advance(1, each(0.0, 31.0))
  toy.drop_ghost(vec2(each(5.0, 21.0, 44.0), 0), 9)
  said = copy toy.ghost_route() else panic("there's a seat near")
  var ghost = toy.ghost else panic("it was dropped")
  for tilt in toy.rocking.tilts[toy.beat..] { ghost.roll(tilt) }
  for _ in 0..40 {
    for tilt in toy.rocking.tilts { ghost.roll(tilt) }
  }

  var visited = Set<SeatId?>()
  for beat in 0..said.hops.size {
    visited.add(ghost.seat())
    ghost.roll(toy.rocking.tilts[beat % beats_per_lap])
  }

  expect visited == Set.of(said.hops.map(hop => some(hop.from)))
}

test "the ghost leaves the crowd alone, and goes when its seat does" {
  var toy = Toy(:wheels), without = Toy(:wheels)
  toy.drop_ghost(vec2(4, 0), 1)
  toy.advance(1, 30)
  without.advance(1, 30)
  expect toy.ghost is not none and toy.marbles.spots == without.marbles.spots
  toy.recarve(Carving())
  expect toy.ghost is none and toy.marbles.in_cup == marble_count
}

test "the ghost stays where it is while the seats are numbered afresh around it" {
  var toy = Toy(:blank), carved = Carving()
  carved.cut(Groove(middle, :east))
  toy.recarve(carved)
  toy.drop_ghost(vec2(2, 0), 1)
  carved.cut(Groove(middle, :northwest))
  toy.recarve(carved)
  expect toy.ghost?.marbles.place_of(0) == lattice.Place { q: 2, r: 0 }
}

test "five beads stay wholly west of the border between two large pockets, until a groove is cut" {
  var toy = Toy(:blank), carved = Carving()
  for dot in [middle, middle.moved(:east)] { carved.dig(dot, 12) }
  toy.recarve(carved)
  for _ in 0..5 { toy.pour(vec2(0, 0), 1, shading.white) }
  toy.hold_at(vec2(1, 0))
  toy.advance(1, 20)
  expect toy.marbles.counts == [5, 0]
  expect toy.beads.all[..5].all(bead => bead.to.x + beads.radius < 1.8)

  carved.cut(Groove(middle, :east))
  toy.recarve(carved)
  toy.advance(1, 20)
  expect toy.marbles.counts == [0, 5] and toy.beads.all[..5].all(bead => bead.to.x > 4)
}

// How far the ghost's halo rises from the start of the latest beat to its end.
fn ghost_rise(toy: Toy) -> F32 {
  ghost = toy.ghost else return 0
  halos = [F32(0), 1].map(share => ghost.marks(share).last()?.from else panic("it has a halo"))
  (halos[0] - halos[1]).dot(toy.lean().normalize_or_zero())
}

test "the ghost doesn't climb out of the pockets of a wheel" {
  var toy = Toy(:wheels)
  toy.drop_ghost(vec2(20, 0), 9)
  toy.advance(1, 0.5)
  for _ in 0..2 * beats_per_lap {
    toy.advance(1, 1)
    expect ghost_rise(toy) < 0.01
  }
}

test "the ghost never rolls uphill, however the table is carved and rocked" (
  cuts: List<Cut>,
  deeds: Deeds,
) {
  var toy = Toy(:blank)
  toy.recarve(cluster([Cut.groove(0, :east), :groove(0, :southwest), :dig(1, 1)] + cuts))
  toy.drop_ghost(Vec2.zero(), 9)
  for deed in deeds {
    deed.apply(edit toy)

    // This allows for a lean being rounded to a tilt.
    if deed is :lean(_, _) { expect ghost_rise(toy) < 0.01 }
  }
}

// ## Stepping

test "stepping gives just what playing would have, with every bead at rest" {
  set_time_limit(2m)
  var stepped = Toy(each(Pattern.pumps, :dividers, :surprise))
  stepped.drop_ghost(vec2(20, 0), 9)
  stepped.advance(1, 3.25)
  var played = copy stepped
  for _ in 0..80 {
    stepped.step()
    for _ in 0..4 { played.advance(0.1, 0.25) }
    expect seen(stepped) == seen(played) and stepped.lean() == played.lean()
    expect is_at_rest(stepped) and not is_at_rest(played)
  }
}

test "a lap of Pumps is taken back in every seat and color, and stepped through again" {
  set_time_limit(2m)
  var toy = Toy(:pumps), noted = List<(Seen, Vec2)>()
  toy.drop_ghost(vec2(20, 0), 9)
  toy.advance(1, 100.25)
  for _ in 0..72 {
    noted.push((seen(toy), toy.lean()))
    toy.advance(1, 1)
  }

  var unstepped = copy toy
  for before in reverse noted {
    expect toy.can_go_back()
    toy.back()
    expect (seen(toy), toy.lean()) == before and is_at_rest(toy) and toy.marbles.in_cup == 316
  }

  expect not toy.can_go_back() and toy.beat == 28
  toy.back()
  expect seen(toy) == noted[0].0
  for _ in 0..72 { toy.step() }
  for _ in 0..100 {
    expect seen(toy) == seen(unstepped)
    toy.advance(1, 1)
    unstepped.advance(1, 1)
  }
}

test "the largest table goes back a lap, with every pocket as it was" {
  set_time_limit(2m)
  var toy = largest()
  first = seen(toy)
  toy.advance(1, 72)
  for _ in 0..72 { toy.back() }
  expect seen(toy) == first
}

test "a bead that has faded in stays in view when its beat is taken back" {
  var toy = mill()
  toy.step()
  toy.advance(1, 0)
  toy.back()
  expect toy.beads.all[..3].all(bead => bead.size == 1)
}

// Each of these makes Back forget its beats.
type Upset = carve | pour | scoop | move_ghost | lift_ghost | rock | hold

fn Upset.apply(self, edit toy: Toy, at: Vec2) {
  match self {
    :carve => toy.recarve(cluster([]))
    :pour => toy.pour(at, 4, white)
    :scoop => toy.scoop(at, 4)
    :move_ghost => toy.drop_ghost(at, 3)
    :lift_ghost => toy.drop_ghost(vec2(-40, 0), 3)
    :rock => toy.rock(toy.rocking.reversed())
    :hold => toy.hold_at(vec2(1, 0))
  }
}

test "no beat from before a change can be taken back, but those after it can" {
  var toy = mill()
  toy.advance(1, 2)
  each(Upset.all).apply(edit toy, vec2(12, 0))
  expect not toy.can_go_back()
  changed = seen(toy)
  toy.advance(1, 1)
  toy.back()
  expect seen(toy) == changed and not toy.can_go_back()
}

test "a tool that finds nothing to do, or a new name, costs Back no beats" {
  var toy = mill()
  toy.advance(1, 2)
  for upset in [Upset.pour, :scoop] { upset.apply(edit toy, vec2(-40, 0)) }
  toy.recarve(copy toy.carving)
  toy.let_go()
  toy.rename(Name("Mill"))
  for _ in 0..2 { toy.back() }
  expect seen(toy) == seen(mill())
}
