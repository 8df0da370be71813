import ./plane

fn columns(carving: Carving) -> List<Int> {
  carving.track().seats.map(seat => Int(seat.place.q)).sorted()
}

test "a groove is the same from either end, and is only cut once" {
  var carving = Carving()
  carving.cut(Groove(middle, :east))
  carving.cut(Groove(middle.moved(:east), :west))
  expect columns(carving) == [0, 1, 2, 3, 4]
  carving.fill(Groove(middle.moved(:east), :west))
  expect carving.track().seats.is_empty()
}

test "a pocket takes the place of the seats that it covers" {
  var carving = Carving()
  carving.cut(Groove(middle, :east))
  carving.dig(middle, 7)
  expect columns(carving) == [0, 2, 3, 4]
  carving.dig(middle.moved(:east), 12)
  expect carving.track().seats.map(seat => Int(seat.capacity)) == [7, 12]
  expect carving.track().seats[0].exits.map(exit => Int(exit.to)) == [1]
  carving.dig(middle, 1)
  expect columns(carving) == [0, 1, 4]
}

test "nothing is carved off the table" {
  var carving = Carving()
  corner = middle.moved(each(Direction.all), rings)
  carving.dig(corner.moved(:east, 40), 7)
  for direction in Direction.all { carving.cut(Groove(corner, direction)) }
  expect carving.grooves.size == 3 and carving.pockets.is_empty()
}

test "a table that's carved all over has a seat at each place, and no place twice" {
  var carving = Carving()
  for dot in dots {
    for direction in Direction.all { carving.cut(Groove(dot, direction)) }
  }

  places = carving.track().seats.map(seat => seat.place)
  expect dots.size == 817 and carving.grooves.size == 2352
  expect Set.of(places).size == places.size and places.size == 817 + 3 * 2352
}

test "turning goes clockwise, and keeps a groove's ends together" (direction: Direction) {
  groove = Groove(Dot { q: 3, r: 1 }, direction)
  turned = groove.turned(1)
  expect Dot { q: 3, r: 1 }.turned(1) == Dot { q: -1, r: 4 }
  expect Set.of([turned.from, turned.to()])
    == Set.of([groove.from.turned(1), groove.to().turned(1)])
}

test "equally steep branches go northwest, northeast, west, east, southeast and then southwest" {
  order: List<Direction> = [:northwest, :northeast, :west, :east, :southeast, :southwest]
  (first, second) = (each(Direction.all), each(Direction.all))
  if first == second or first == second.turned(3) { return }

  // They're cut in either order, and the table leans halfway between them.
  var carving = Carving()
  for way in [first, second] { carving.cut(Groove(middle, way)) }
  tilt = plane.tilt_of((plane.step_toward(first) + plane.step_toward(second)) / 2)
  expect tilt.slope(first) == tilt.slope(second)

  track = carving.track()
  fork = track.seats_by_place()[middle.place()]
  taken = order.first_where(way => way == first or way == second) else panic("all are listed")
  expect track.seats[track.lone_step(fork, tilt)].place == middle.place().moved(taken, 1)
}
