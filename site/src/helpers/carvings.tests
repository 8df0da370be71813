// Carvings that several tests begin with.
import shading { Vec2 }
import ../carving { Carving, Dot, Groove, middle }
import ../hollows { Hollow }
import ../lattice { Direction }
import ../track { Capacity }

// Cuts a groove that goes in each of these directions in turn.
pub fn path(directions: [Direction], from: Dot = middle) -> Carving {
  var carved = Carving(), at = from
  for direction in directions {
    carved.cut(Groove(at, direction))
    at = at.moved(direction)
  }

  carved
}

// Under the eight, a clockwise triangle and a counterclockwise diamond both run west along the
// groove that's three rows north of where this begins.
pub const triangle_and_diamond: List<Direction> = [
  :northeast, :northwest, :northwest, :east, :northwest, :southwest, :southeast, :east, :northwest,
  :northeast,
]

// A dot and the six around it, which is all that can crowd a pocket.
pub const cluster_dots: List<Dot> =
  [middle] + Direction.all.map(direction => middle.moved(direction))

pub type ClusterDot = Int where 0 <= it < 7

pub type Cut =
  | dig(ClusterDot, Capacity)
  | groove(ClusterDot, Direction)
  | fill(ClusterDot, Direction)

pub fn Cut.apply(self, edit carved: Carving) {
  match self {
    :dig(dot, capacity) => carved.dig(cluster_dots[dot], capacity)
    :groove(dot, direction) => carved.cut(Groove(cluster_dots[dot], direction))
    :fill(dot, direction) => carved.fill(Groove(cluster_dots[dot], direction))
  }
}

// Digs the largest pocket at each of those dots, and then makes some cuts.
pub fn cluster(cuts: [Cut]) -> Carving {
  var carved = Carving()
  for dot in cluster_dots { carved.dig(dot, 12) }
  for cut in cuts { cut.apply(edit carved) }
  carved
}

// The picture has the deepest of the hollows at each point.
pub fn inside_any(hollows: [Hollow], point: Vec2) -> F32 {
  var deepest: F32 = -99
  for hollow in hollows { deepest = max(deepest, hollow.inside(point)) }
  deepest
}
