import math
import shading { Vec2, white }
import ./chisel { Chisel }
import ./glass { Glass }
import ./hollows { Cut, Step, Steps, cluster }
import ./patterns { Pattern }
import ./plane
import ./rocking { Motion }

// The ticket's mill: a diamond with a pocket of 5, which holds three marbles and the ghost.
pub fn mill() -> Toy {
  var toy = Toy(:blank), chisel = Chisel(3, 0)
  for way in [Direction.east, :southeast, :west, :northwest] { chisel.go(way) }
  chisel.pocket(5)
  toy.rock(Motion.eight.rocking())
  toy.recarve(chisel.carving)
  for _ in 0..3 { toy.pour(vec2(12, 0), 1, Glass.jade.color()) }
  toy.drop_lone(vec2(12, 0), 1)
  toy
}

// Every groove, the largest pocket at every dot, and every marble out of the cup.
pub fn largest() -> Toy {
  var carved = Carving(), toy = Toy(:blank)
  for dot in carving.junctions {
    carved.dig(dot, 12)
    for way in Direction.all { carved.cut(Groove(dot, way)) }
  }

  toy.recarve(carved)
  for k in 0..marble_count {
    toy.pour(plane.middle_of(carving.junctions[k / 3]), 1, Glass.ruby.shifted(k).color())
  }

  toy
}

fn open(text: Str) -> Toy { Toy.opened(SavedTable.read(text)) }

fn reopened(toy: Toy) -> Toy { open(SavedTable.of(toy).text()) }

// This looks at the toys themselves, and not at what's written of them.
fn expect_alike(toy: Toy, other: Toy) {
  expect toy.carving == other.carving and toy.rocking == other.rocking and toy.name == other.name
  expect toy.beat == other.beat and toy.lean() == other.lean()
  expect toy.marbles.track == other.marbles.track and toy.marbles.spots == other.marbles.spots
  expect toy.lone?.seat() == other.lone?.seat() and toy.forecast() == other.forecast()
  expect toy.beads.all.map(bead => (bead.color, bead.seed))
    == other.beads.all.map(bead => (bead.color, bead.seed))
}

fn expect_same_future(take toy: Toy, beats: Int) {
  var twin = reopened(toy)
  expect_alike(toy, twin)
  for _ in 0..beats {
    toy.advance(1, 1)
    twin.advance(1, 1)
    expect_alike(toy, twin)
  }
}

test "Pumps at 100 goes on as the original does, in every seat and color, for 500 beats" {
  set_time_limit(2m)
  var toy = Toy(:pumps)
  toy.advance(1, 100)
  toy.rename(Name("Pumps at 100"))
  expect reopened(toy).marbles.in_cup == 316 and reopened(toy).caption() == "Pumps at 100"
  expect_same_future(toy, 500)
}

test "so does a Surprise under a drawn loop, saved in the middle of a beat" {
  set_time_limit(2m)
  var toy = Toy(:surprise, 7)
  toy.rock(Rocking.drawn([vec2(0.9, 0.1), vec2(-3, 3), vec2(-0.2, -0.7)]) else panic("it's drawn"))
  toy.drop_lone(vec2(20, 0), 9)
  toy.advance(1, 100.3)
  expect_same_future(toy, 500)
}

test "so do the other ready-made tables, the mill and the largest table" {
  set_time_limit(2m)
  for pattern in Pattern.all { expect_same_future(Toy(pattern), 20) }
  expect_same_future(mill(), 72)
  toy = largest()
  expect toy.carving.grooves.size == 2352 and toy.carving.pockets.size == 817
  expect toy.marbles.in_cup == 0
  expect_same_future(toy, 20)
}

test "any table opens with its beads just where they lay, however it was carved and rocked" (
  cuts: List<Cut>,
  steps: Steps,
  last: Cut,
) {
  set_time_limit(2m)
  var toy = Toy(:blank)
  toy.recarve(cluster([Cut.groove(0, :east), :groove(0, :southwest)] + cuts))
  toy.drop_lone(Vec2.zero(), 9)
  for step in [Step.pour(0)] + steps + [Step.cut(last)] { step.apply(edit toy) }
  toy.let_go()
  twin = Toy.opened(SavedTable.of(toy))
  expect_alike(toy, twin)
  expect every marble, spot in toy.marbles.spots {
    spot is none or toy.beads.all[marble].to == twin.beads.all[marble].to
  }
}

test "a table that's held by hand is saved with the motor's loop" {
  var toy = mill()
  toy.hold_at(vec2(1, 0))
  expect reopened(toy).hand is none and reopened(toy).rocking == Motion.eight.rocking()
}

test "every tilt on the dial's rim is within reach" {
  for k in 0..100_000 {
    tilt = plane.tilt_of(shading.direction(F32(k) * math.tau / 100_000))
    expect tilt_within_reach((tilt.east, tilt.southeast)) == tilt
  }
}

test "every color that a bead can have opens" {
  var written = SavedTable.of(Toy(:blank))
  for k, edit marble in written.marbles {
    (glass, band) = (Glass.ruby.shifted(k), F32(k / 9 % 200) / 199)
    color = if k == 0 { white } else { glass.color().mix(glass.shifted(1).color(), band) }
    marble.color = (color.r, color.g, color.b)
  }

  expect written.resting().size == marble_count
}
