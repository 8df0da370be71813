// The ready-made tables.
import ./carving { Carving, Junction }
import ./chisel { Chisel }
import ./glass { Glass }
import ./lattice { Direction }
import ./rocking { Motion }
import ./track { Capacity }

pub table Pattern | label: Str | motion: Motion {
  pumps           | "Pumps"    | :clover
}

// A part of a pattern, which is stocked with beads of its own. Marbles need room to move, so about
// half full is best.
pub data Piece { carving: Carving, glass: Glass, percent_full: Int = 50 }

pub fn Pattern.pieces(self) -> List<Piece> {
  match self {
    :pumps => pumps()
  }
}

// ## Pumps

// Under the clover, a zigzag carries marbles east and a straight groove carries them west. That
// holds for each third of a turn, so a ring with three sides of each kind is a circuit.
fn pumps() -> List<Piece> {
  [
    Piece { carving: clockwise_pump([2; 8], 12), glass: :aqua },
    Piece { carving: counterclockwise_pump([1, 2, 2, 1, 1, 1, 2, 2, 1], 7), glass: :coral },
    Piece { carving: clockwise_pump([1; 12], 7), glass: :sapphire },
    Piece { carving: counterclockwise_pump([1; 10], 6), glass: :amber },
    Piece { carving: clockwise_pump([1, 2, 1, 1, 1, 2, 1], 7), glass: :jade },
    Piece { carving: counterclockwise_pump([1, 2, 2, 1], 7), glass: :rose },
    Piece { carving: clockwise_pump([1; 5], 7), glass: :aqua, percent_full: 45 },
    Piece { carving: counterclockwise_pump([1; 3], 3), glass: :amber, percent_full: 45 },
    Piece { carving: clockwise_pump([1; 2], 3), glass: :violet, percent_full: 40 },
  ]
}

fn clockwise_pump(teeth: [Int], capacity: Capacity) -> Carving {
  ring = teeth.sum()
  var chisel = Chisel(0, -ring)
  chisel.zigzag(teeth, capacity)
  chisel.go(:southeast, ring)
  chisel.carving.repeated(3)
}

fn counterclockwise_pump(teeth: [Int], capacity: Capacity) -> Carving {
  ring = teeth.sum()
  var chisel = Chisel(-ring, ring)
  chisel.zigzag(teeth, capacity)
  chisel.go(:northeast, ring)
  chisel.carving.repeated(3)
}
