// A tool for writing carvings in code. It moves from junction to junction, and cuts as it goes.
import ./carving { Carving, Groove, Junction }
import ./lattice { Direction }
import ./track { Capacity }

pub type Chisel { at: Junction, pub readonly carving: Carving = Carving() }

pub fn Chisel.new(q: Int, r: Int) -> Chisel { Chisel { at: Junction { q, r } } }

pub fn Chisel.go(edit self, direction: Direction, steps: Int = 1) {
  for _ in 0..steps {
    @carving.cut(Groove(@at, direction))
    @at = @at.moved(direction)
  }
}

pub fn Chisel.pocket(edit self, capacity: Capacity) { @carving.dig(@at, capacity) }

// Cuts eastward, with a tooth of each of these depths, and a pocket at every corner.
pub fn Chisel.zigzag(edit self, teeth: [Int], capacity: Capacity) {
  @pocket(capacity)
  for depth in teeth {
    for direction in [Direction.southeast, :northeast] {
      @go(direction, depth)
      @pocket(capacity)
    }
  }
}
