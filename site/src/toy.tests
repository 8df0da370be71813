import shading { vec2 }
import ./rocking { Motion }

fn mean_column(toy: Toy) -> F32 {
  shown = toy.beads.all.filter(bead => bead.size > 0)
  shown.sum(bead => bead.to.x) / F32(shown.size)
}

test "the motor plays its tilts in turn, however time is divided into frames" {
  var toy = Toy(:pumps), expected = Toy(:pumps).marbles
  for _ in 0..40 { toy.advance(0.1, 0.25) }
  toy.advance(0.1, 70.5)
  for beat in 0..80 { expected.roll(Motion.clover.rocking().tilts[beat % 72]) }
  expect toy.marbles.spots == expected.spots and toy.beat == 8 and toy.share == 0.5
}

test "a table that's held by hand sends its marbles that way, until the motor takes over" {
  var toy = Toy(:wheels)
  toy.hold_at(vec2(-0.8, 0.1))
  toy.advance(1, 72)
  expect toy.lean() == vec2(-0.8, 0.1) and mean_column(toy) < -4

  toy.rock(Motion.orbit.rocking())
  toy.advance(1, 1)
  expect toy.lean().x > 0.8
}
