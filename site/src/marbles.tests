import ./carving { Carving, Groove, middle }
import ./track
import ./helpers/tracks { fork, seated, toward_east, toward_west }

fn straight_groove(length: Int) -> Track {
  var track = Track()
  for q in 0..length {
    seat = track.add_seat(Place { q, r: 0 }, 1)
    if q > 0 { track.join(seat - 1, seat) }
  }

  track
}

test "a row of marbles rolls as one, whichever way it's numbered" {
  var marbles = seated(straight_groove(5), [0, 1, 2])
  marbles.roll(toward_east)
  expect marbles.spots == [1, 2, 3]
  marbles.roll(toward_west)
  expect marbles.spots == [0, 1, 2]
}

test "marbles queue at the end of a groove" {
  var marbles = seated(straight_groove(5), [0, 2])
  for _ in 0..9 { marbles.roll(toward_east) }
  expect marbles.spots == [3, 4]
}

test "a pocket takes its share, the next branch takes the overflow, and the rest wait" {
  var marbles = seated(fork(east_capacity: 3, hub_capacity: 6), [0, 0, 0, 0, 0, 0])
  marbles.roll(toward_east)
  expect marbles.counts == [2, 1, 3, 0]
}

test "of two marbles that want the last place, the lower gets it" {
  var marbles = seated(fork(), [1, 2])
  marbles.roll(toward_west)
  expect marbles.spots == [0, 2]
}

test "of two equally low marbles that want the last place, the one with the smaller number gets it" {
  (first, second) = each((SeatId(1), SeatId(2)), (SeatId(2), SeatId(1)))
  var marbles = seated(fork(), [first, second])
  marbles.roll(Tilt { east: -400, southeast: -800 })
  expect marbles.spots == [0, second]
}

test "the marbles in a pocket choose their branches in the order of their numbers" {
  var marbles = seated(fork(hub_capacity: 3), [0, 0, 0])
  marbles.roll(toward_east)
  expect marbles.spots == [2, 1, 0]
}

test "a full seat refuses a marble, which stays in the cup" {
  var marbles = Marbles(fork(east_capacity: 2), 3)
  expect marbles.put(0, 2) and marbles.put(1, 2) and not marbles.put(2, 2)
  expect marbles.in_cup == 1
  marbles.put_in_cup(0)
  expect marbles.spots == [none, 2, none] and marbles.in_cup == 2
}

test "carving leaves marbles where they are, and tips those that lose their seats into the cup" {
  var carved = Carving()
  carved.cut(Groove(middle, :east))
  carved.dig(middle, 3)
  var marbles = seated(carved.track(), [0, 0, 0, 1])
  carved.cut(Groove(middle, :northwest))
  marbles.recarve(carved.track())
  expect marbles.in_cup == 0 and marbles.place_of(3) == Place { q: 4, r: 0 }

  carved.dig(middle, 2)
  carved.fill(Groove(middle, :east))
  marbles.recarve(carved.track())
  expect marbles.in_cup == 2 and marbles.place_of(1) == Place { q: 0, r: 0 }
  expect marbles.place_of(2) is none and marbles.place_of(3) is none
}
