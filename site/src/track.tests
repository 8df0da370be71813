import ./helpers/tracks { fork, toward_east, toward_west }

test "a lone marble takes the steepest branch, and not the first or the longest" {
  expect fork().lone_step(0, toward_east) == 2
  expect fork().lone_step(0, Tilt { east: 700, southeast: 900 }) == 1
  expect fork().lone_step(0, toward_west) == 3
}

test "a groove runs both ways" { expect fork().lone_step(2, toward_west) == 0 }

test "a marble stays in a dead end, and in a level groove" {
  expect fork().lone_step(2, toward_east) == 2
  expect fork().lone_step(2, Tilt { east: 0, southeast: 800 }) == 2
  expect fork().lone_step(0, Tilt { east: 0, southeast: 0 }) == 0
}

test "a tie goes to the exit that comes first in the seat's list" {
  expect fork().lone_step(0, Tilt { east: 800, southeast: 800 }) == 1
}

test "a closed branch is passed over for the next steepest, but never for one that climbs" {
  hub = fork().seats[0]
  expect hub.way_down(toward_east, seat => seat != 2)?.to == 1
  expect hub.way_down(toward_east, seat => seat == 3) is none
}
