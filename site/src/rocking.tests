import ./lattice { Direction }

fn is_near(a: Vec2, b: Vec2) -> Bool { (a - b).length() < 0.01 }

test "a drawn square is followed at an even pace, in the order that it was drawn" {
  stroke = [vec2(-0.5, -0.5), vec2(-0.4, -0.5), vec2(0.5, -0.5), vec2(0.5, 0.5), vec2(-0.5, 0.5)]
  square = Rocking.drawn(stroke) else panic("it isn't empty")
  expect is_near(square.lean(9), vec2(0, -0.5)) and is_near(square.lean(36), vec2(0.5, 0.5))

  // This is on the side that closes the loop.
  expect is_near(square.lean(63), vec2(-0.5, 0))
}

test "a tap holds one tilt, which is no steeper than the motor can go" {
  held = Rocking.drawn([vec2(0, 3)]) else panic("it isn't empty")
  expect held.tilts.all(tilt => tilt == Tilt { east: 0, southeast: 866 })
  expect Rocking.drawn([]) is none
}

test "any stroke makes a loop" (first: (i8, i8), rest: List<(i8, i8)>) {
  stroke = ([first] + rest).map(((x, y)) => vec2(F32(x), F32(y)) / 100)
  expect Rocking.drawn(stroke) is not none
}

test "the orbit goes clockwise, and reversing it goes the other way" {
  orbit = Motion.orbit.rocking()
  expect orbit.lean(0).cross(orbit.lean(1)) > 0
  expect orbit.reversed().lean(0).cross(orbit.reversed().lean(1)) < 0
}

test "no built-in motion leans one way more than another" (motion: Motion) {
  expect motion.rocking().tilts.sum(tilt => Int(tilt.east)).abs() < 10
  expect motion.rocking().tilts.sum(tilt => Int(tilt.southeast)).abs() < 10
}

test "no built-in motion ever makes two downhill branches equally steep" {
  for tilt in each(Motion.all).rocking().tilts {
    slopes = Direction.all.map(way => tilt.slope(way)).filter(slope => slope > 0)
    expect not slopes.is_empty() and Set.of(slopes).size == slopes.size
  }
}
