// A small picture of a carving. A small carving is shown closer up.
import shading { Vec2, vec2 }
import ./carving { Carving, middle, rings }
import ./hollows { Hollow }
import ./lattice { Direction }
import ./plane

fn coordinates(point: Vec2) -> Text { "{point.x.to_fixed(1)} {point.y.to_fixed(1)}" }

fn groove_path(hollow: Hollow) -> Text { "M{coordinates(hollow.from)}L{coordinates(hollow.to)}" }

// Two half circles.
fn pocket_path(hollow: Hollow) -> Text {
  across = vec2(hollow.radius, 0)
  (west, east) = (coordinates(hollow.from - across), coordinates(hollow.from + across))
  "M{west}A1 1 0 0 0 {east}A1 1 0 0 0 {west}"
}

// A square around the hollows.
fn view_box(shown: [Hollow]) -> Text {
  ends = shown.flat_map(hollow => [hollow.from, hollow.to])
  var low = ends.first() else Vec2.zero(), high = low
  for end in ends { (low, high) = (low.min(end), high.max(end)) }
  side = max(max(high.x - low.x, high.y - low.y), 20) + 10
  "{coordinates(low.mix(high, 0.5) - side / 2)} {coordinates(vec2(side, side))}"
}

pub view Thumbnail(carved: Carving) {
  shown = hollows.of(carved)
  rim = Direction.all.map(way => plane.middle_of(middle.moved(way, rings + 1)))

  <svg class="thumbnail" viewBox={view_box(shown)} aria-hidden="true">
    <polygon points={rim.map(coordinates).join(" ")}/>
    <path class="grooves" d={shown.filter(it => it.capacity == 1).map(groove_path).join("")}/>
    <path class="pockets" d={shown.filter(it => it.capacity > 1).map(pocket_path).join("")}/>
  </svg>
}
