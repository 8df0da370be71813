// A table as it's first set out: its carving, and a bead for some of its seats.
import shading { Rgb, Vec2, rgb, sin }
import ./carving { Carving }
import ./lattice { Place }
import ./patterns { Piece }
import ./plane

// A few beads are white, so that the eye can follow them around.
const pearl = rgb(0.85, 0.82, 0.76)
const beads_per_pearl = 23

pub data Stocked { place: Place, color: Rgb }
pub data Layout { carving: Carving, stock: List<Stocked> }

pub fn Layout.of(pieces: [Piece]) -> Layout {
  var whole = Carving()
  for piece in pieces { whole.add(piece.carving) }
  Layout { carving: whole, stock: pieces.flat_map(stock_of) }
}

// Spreads beads evenly through a piece. Their color shades into the next glass and back, three
// times around the piece, and those bands show how far they've been carried.
fn stock_of(piece: Piece) -> List<Stocked> {
  room = piece.carving.track().seats.flat_map(seat => List.filled(seat.capacity, seat.place))
  var middle = Vec2.zero()
  for place in room { middle += plane.point_of(place) / F32(room.size) }

  count = room.size * piece.percent_full / 100
  List.filled_by(count, k => {
    place = room[k * room.size / count]
    offset = plane.point_of(place) - middle
    band = 0.5 + 0.5 * sin(offset.y.atan2(offset.x) * 3)
    color = piece.glass.color().mix(piece.glass.shifted(1).color(), band)
    Stocked { place, color: if k % beads_per_pearl == 0 { pearl } else { color } }
  })
}
