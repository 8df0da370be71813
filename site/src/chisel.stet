// A tool for writing carvings in code. It moves from dot to dot, and cuts as it goes.
import ./carving { Carving, Dot, Groove }
import ./lattice { Direction }
import ./track { Capacity }

pub type Chisel { at: Dot, pub readonly carving: Carving = Carving() }

pub fn Chisel.new(q: Int, r: Int) -> Chisel { Chisel { at: Dot { q, r } } }

pub fn Chisel.go(edit self, direction: Direction, steps: Int = 1) {
  for _ in 0..steps {
    @carving.cut(Groove(@at, direction))
    @at = @at.moved(direction)
  }
}

pub fn Chisel.pocket(edit self, capacity: Capacity) { @carving.dig(@at, capacity) }

// Cuts a short dead end with a pocket in it, and comes back.
pub fn Chisel.barb(edit self, direction: Direction, capacity: Capacity) {
  @go(direction)
  @pocket(capacity)
  @go(direction.turned(3))
}

// Cuts eastward, with a tooth of each of these depths, and a pocket at every corner.
pub fn Chisel.zigzag(edit self, teeth: [Int], capacity: Capacity) {
  @pocket(capacity)
  for depth in teeth {
    for direction in [Direction.southeast, :northeast] {
      @go(direction, depth)
      @pocket(capacity)
    }
  }
}

// Cuts eastward, in a chain of diamonds. Each divides the marbles from one hub between the pockets
// of its upper and lower lanes, which meet again at the next.
pub fn Chisel.diamonds(edit self, sizes: [Int], upper: Capacity, lower: Capacity) {
  @pocket(upper + lower)
  for size in sizes {
    hub = @at
    for (out, back, capacity) in [
      (Direction.northeast, Direction.southeast, upper),
      (Direction.southeast, Direction.northeast, lower),
    ] {
      @at = hub
      @go(out, size)
      @pocket(capacity)
      @go(back, size)
    }

    @pocket(upper + lower)
  }
}
