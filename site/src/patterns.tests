import ./layout { Layout }
import ./route { Hop }
import ./toy
import ./helpers/tracks { seated }

const designed: List<Pattern> = [:pumps, :streets, :dividers, :wheels]

// How many more marbles go one way than the other through a typical groove of a piece, in a lap,
// once it has been running for a while.
fn typical_flow(piece: Piece, motion: Motion) -> Int {
  track = piece.carving.track()
  seats = track.seats_by_place()
  stock = Layout.of([piece]).stock.map(bead => seats.get(bead.place) else panic("it has a seat"))
  var crowd = seated(track, stock), times = Map<Hop, Int>()
  for lap in 0..12 {
    for tilt in motion.rocking().tilts {
      before = crowd.spots
      crowd.roll(tilt)
      if lap < 8 { continue }
      for marble, spot in before {
        (some(from), some(to)) = (spot, crowd.spots[marble]) else panic("it's on the table")
        if from != to { times.get_or_insert(Hop { from, to }, 0) += 1 }
      }
    }
  }

  flows = times.map((hop, count) => (count - (times.get(hop.reversed()) else 0)).abs())
  flows.sorted()[flows.size / 2] / 4
}

test "every piece of every designed pattern keeps a crowd going round" {
  set_time_limit(2m)
  pattern = each(designed)
  for piece in pattern.pieces() { expect typical_flow(piece, pattern.motion) >= 3 }
}

test "no two pieces of a designed pattern touch" {
  pieces = each(designed).pieces()
  expect Layout.of(pieces).carving.track().seats.size
    == pieces.sum(piece => piece.carving.track().seats.size)
}

test "the first table has thousands of beads, and none asks for more than there are" {
  expect Layout.of(each(Pattern.all).pieces()).stock.size <= toy.marble_count
  expect Layout.of(Pattern.pumps.pieces()).stock.size > 2000
}
