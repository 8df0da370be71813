// The ready-made tables.
import ./carving { Carving, Dot, middle }
import ./chisel { Chisel }
import ./glass { Glass }
import ./lattice { Direction }
import ./rocking { Motion }
import ./surprise
import ./track { Capacity }

pub table Pattern | label: Str | motion: Motion | caption: Str {
  pumps           | "Pumps"    | :clover        | "Each zigzag pumps one way. A lone marble sticks in the red rings, but a crowd shoves through."
  streets         | "Streets"  | :orbit         | "Barbs shelter the marbles while the tilt is against them, which makes one-way streets."
  dividers        | "Dividers" | :clover        | "Each large pocket splits its marbles between two smaller ones, and gathers them again."
  wheels          | "Wheels"   | :orbit         | "A ring follows the tilt around. Cut a groove between two, and they trade their colors."
  surprise        | "Surprise" | :orbit         | "New loops every time, with a few bridges that let the marbles stray."
  blank           | "Blank"    | :clover        | "Carve a zigzag going east and a straight groove back, and pour some marbles in."
}

// A part of a pattern, which is stocked with beads of its own. Marbles need room to move, so about
// half full is best.
pub data Piece { carving: Carving, glass: Glass, percent_full: Int = 50 }

// Only the surprise depends on the seed.
pub fn Pattern.pieces(self, seed: Int = 0) -> List<Piece> {
  match self {
    :pumps => pumps()
    :streets => streets()
    :dividers => dividers()
    :wheels => wheels()
    :surprise => random_loops(seed)
    :blank => []
  }
}

// ## Pumps

// Under the clover, a zigzag carries marbles east and a straight groove carries them west. That
// holds for each third of a turn, so a ring with three sides of each kind is a circuit.
fn pumps() -> List<Piece> {
  [
    Piece { carving: clockwise_pump([2; 8], 12), glass: :aqua },
    Piece { carving: counterclockwise_pump([1, 2, 2, 1, 1, 1, 2, 2, 1], 7), glass: :coral },
    Piece { carving: clockwise_pump([1; 12], 7), glass: :sapphire },
    Piece { carving: counterclockwise_pump([1; 10], 6), glass: :amber },
    Piece { carving: clockwise_pump([1, 2, 1, 1, 1, 2, 1], 7), glass: :jade },
    Piece { carving: counterclockwise_pump([1, 2, 2, 1], 7), glass: :rose },
    Piece { carving: clockwise_pump([1; 5], 7), glass: :aqua, percent_full: 45 },
    Piece { carving: counterclockwise_pump([1; 3], 3), glass: :amber, percent_full: 45 },
    Piece { carving: clockwise_pump([1; 2], 3), glass: :violet, percent_full: 40 },
  ]
}

fn clockwise_pump(teeth: [Int], capacity: Capacity) -> Carving {
  ring = teeth.sum()
  var chisel = Chisel(0, -ring)
  chisel.zigzag(teeth, capacity)
  chisel.go(:southeast, ring)
  chisel.carving.repeated(3)
}

fn counterclockwise_pump(teeth: [Int], capacity: Capacity) -> Carving {
  ring = teeth.sum()
  var chisel = Chisel(-ring, ring)
  chisel.zigzag(teeth, capacity)
  chisel.go(:northeast, ring)
  chisel.carving.repeated(3)
}

// ## Streets

fn streets() -> List<Piece> {
  [
    Piece { carving: street(16, :east, first_barb: 3), glass: :sapphire },
    Piece { carving: street(14, :west), glass: :ruby },
    Piece { carving: street(13, :east, first_barb: 2), glass: :jade },
    Piece { carving: street(11, :west), glass: :amber },
    Piece { carving: street(10, :east, first_barb: 3), glass: :violet },
    Piece { carving: street(8, :west), glass: :coral },
    Piece { carving: street(7, :east, first_barb: 2), glass: :aqua },
    Piece { carving: street(5, :west), glass: :rose },
    Piece { carving: street(4, :east, first_barb: 1), glass: :citrine, percent_full: 45 },
    wheel(middle, 2, :sapphire),
    wheel(middle, 1, :amber),
  ]
}

// A ring whose top side runs this way, with a barb pointing back from every second dot.
fn street(ring: Int, way: Direction, first_barb: Int = 0) -> Carving {
  var chisel = Chisel(if way == :east { 0 } else { ring }, -ring)
  chisel.pocket(7)
  for step in 0..ring {
    if step >= first_barb and step % 2 == first_barb % 2 { chisel.barb(way.turned(2), 6) }
    chisel.go(way)
  }

  chisel.carving.repeated(6)
}

// ## Dividers

fn dividers() -> List<Piece> {
  [
    Piece { carving: divider(-2, -14, [2; 9], (7, 5), 12), glass: :jade },
    Piece { carving: divider(-11, 13, [2, 2, 1, 2, 2], (6, 3), 15), glass: :ruby },
    Piece { carving: divider(-2, -8, [2; 6], (3, 7), 6), glass: :sapphire },
    Piece { carving: divider(-5, 7, [1; 3], (5, 2), 9), glass: :amber },
    Piece { carving: divider(-1, -3, [1; 5], (2, 3), 2), glass: :aqua, percent_full: 45 },
  ]
}

// A ring in which three chains of diamonds take turns with three straight grooves.
fn divider(q: Int, r: Int, sizes: [Int], shares: (Capacity, Capacity), straight: Int) -> Carving {
  var chisel = Chisel(q, r)
  chisel.diamonds(sizes, shares.0, shares.1)
  chisel.go(if r < 0 { :southeast } else { :northeast }, straight)
  chisel.carving.repeated(3)
}

// ## Wheels

fn wheels() -> List<Piece> {
  var pieces = List<Piece>()
  for size in 1..=5 {
    pieces.push(wheel(middle, size, Glass.ruby.shifted(2 * size)))
  }

  for sixths in 0..6 {
    glass = Glass.ruby.shifted(sixths * 3 / 2)
    for size in 1..=5 {
      pieces.push(wheel(Dot { q: 11, r: 0 }.turned(sixths), size, glass.shifted(5 - size)))
    }

    for gap in [4, 7] {
      pieces.push(wheel(Dot { q: gap, r: gap }.turned(sixths), 1, glass.shifted(gap)))
    }
  }

  pieces
}

// A hexagon with a pocket at each corner. The larger it is, the fuller it can be and still turn.
fn wheel(hub: Dot, size: Int, glass: Glass) -> Piece {
  var chisel = Chisel(hub.q, hub.r - size)
  for direction in Direction.all {
    chisel.go(direction, size)
    chisel.pocket(if size == 1 { 5 } else { 7 })
  }

  Piece { carving: chisel.carving, glass, percent_full: 37 + 4 * size }
}

// ## The surprise

fn random_loops(seed: Int) -> List<Piece> {
  loops = surprise.loops(seed)
  stocked = List.filled_by(loops.size, k => Piece {
    carving: loops[k],
    glass: Glass.ruby.shifted(seed + 4 * k),
    percent_full: 48,
  })

  stocked + [Piece { carving: surprise.bridges(loops, seed), glass: :ruby, percent_full: 0 }]
}
