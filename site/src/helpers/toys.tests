// Whole toys that several tests begin with, and ways to handle and compare them.
import shading { Rgb, Vec2, vec2, white }
import ../beads { Bead }
import ../carving { Carving, Groove }
import ../chisel { Chisel }
import ../glass { Glass }
import ../lattice { Direction }
import ../plane
import ../rocking { Beat, Motion }
import ../saved { SavedTable }
import ../toy { Toy, marble_count }
import ../track { SeatId }
import ./carvings { ClusterDot, Cut, cluster_dots }

// The mill is a diamond under the Eight, with a pocket of 5 that holds three marbles and the ghost.
pub fn mill() -> Toy {
  var toy = Toy(:blank), chisel = Chisel(3, 0)
  for way in [Direction.east, :southeast, :west, :northwest] { chisel.go(way) }
  chisel.pocket(5)
  toy.rock(Motion.eight.rocking())
  toy.recarve(chisel.carving)
  for _ in 0..3 { toy.pour(vec2(12, 0), 1, Glass.jade.color()) }
  toy.drop_ghost(vec2(12, 0), 1)
  toy
}

// Every groove, the largest pocket at every dot, and every marble out of the cup.
pub fn largest() -> Toy {
  var carved = Carving(), toy = Toy(:blank)
  for dot in carving.dots {
    carved.dig(dot, 12)
    for way in Direction.all { carved.cut(Groove(dot, way)) }
  }

  toy.recarve(carved)
  for k in 0..marble_count {
    toy.pour(plane.middle_of(carving.dots[k / 3]), 1, Glass.ruby.shifted(k).color())
  }

  toy
}

// The text of the mill's file, after a change.
pub fn edited_mill(change: fn(edit SavedTable)) -> Text {
  var written = SavedTable.of(mill())
  change(edit written)
  written.text()
}

// Moves marbles from the cup to the mill's pocket, until it has this many.
pub fn fill_pocket(edit written: SavedTable, count: Int) {
  for marble in 3..count { written.marbles[marble].seat = (12, 0) }
}

// Something that's done to a toy whose carving is a `cluster`.
pub type Deed = cut(Cut) | pour(ClusterDot) | lean(i8, i8)
pub type Deeds = List<Deed> where it.size <= 24

// A lean plays one beat.
pub fn Deed.apply(self, edit toy: Toy) {
  match self {
    :cut(cut) => {
      var carved = copy toy.carving
      cut.apply(edit carved)
      toy.recarve(carved)
    }
    :pour(dot) => for _ in 0..8 { toy.pour(plane.middle_of(cluster_dots[dot]), 1, white) }
    :lean(x, y) => {
      toy.hold_at(vec2(F32(x), F32(y)).normalize_or_zero())
      toy.advance(1, 1)
    }
  }
}

// All that a beat can change, taken from the toy itself.
pub data Seen {
  beat: Beat,
  spots: List<SeatId?>,
  counts: List<Size>,
  beads: List<(Rgb, F32, Vec2)>,
  ghost: SeatId?,
  trail: List<Vec2>,
}

pub fn seen(toy: Toy) -> Seen {
  Seen {
    beat: toy.beat,
    spots: toy.marbles.spots,
    counts: toy.marbles.counts,
    beads: toy.beads.all.map(bead => (bead.color, bead.seed, bead.to)),
    ghost: toy.ghost?.seat(),
    trail: if toy.ghost is some(ghost) { ghost.marks(1).map(mark => mark.from) } else { [] },
  }
}

pub fn is_at_rest(toy: Toy) -> Bool {
  ghosts: List<Bead> = if toy.ghost is some(ghost) { [ghost.bead] } else { [] }
  (toy.beads.all + ghosts).all(bead => bead.from == bead.to and bead.swerve == Vec2.zero())
}
