// The tools, and what a stroke of each does to the toy.
import math { tau }
import shading { Vec2, direction, rgb }
import ./carving { Carving, Copies, Dot, Groove, spacing }
import ./glass { Glass }
import ./hollows
import ./marks { Mark }
import ./plane
import ./stage { distance_to_line }
import ./toy { Toy, marble_count }
import ./track { Capacity }

pub table Tool | label: Str | shortcut: Str | hint: Str {
  carve        | "Carve"    | "1"           | "Drag from dot to dot to cut a groove."
  pocket       | "Pocket"   | "2"           | "Tap a dot to dig a pocket there."
  fill         | "Fill"     | "3"           | "Rub over a groove or a pocket to fill it in."
  pour         | "Pour"     | "4"           | "Hold over a groove to pour marbles from the cup."
  scoop        | "Scoop"    | "5"           | "Hold over marbles to scoop them into the cup."
  trace        | "Trace"    | "6"           | "Tap a groove to drop a lone marble, or bare wood to lift it."
}

// This leaves the middle of a groove to neither of its dots.
const dot_reach: F32 = 0.4 * spacing

const fill_reach: F32 = 0.9
const trace_reach: F32 = 3
const cup_reach: F32 = 4
const poured_per_second: F32 = 30

// No one move of the pointer takes more steps than this, which is several times across the table.
const most_steps = 1000

// The tool works at each of `copies` points around the table at once, as in a kaleidoscope.
pub data Brush {
  tool: Tool = :carve,
  copies: Copies = 3,
  capacity: Capacity = 7,
  glass: Glass = :ruby,
}

fn Brush.points(self, point: Vec2) -> List<Vec2> {
  if @tool == :trace { return [point] }
  List.filled_by(@copies, k => point.rotate(direction(tau * F32(k) / F32(@copies))))
}

// How many sixths of a turn each copy is from the pointer. Carving turns whole dots and grooves by
// these, since a point that's between two might round a different way in each copy.
fn Brush.turns(self) -> List<Int> { List.filled_by(@copies, k => k * 6 / @copies) }

// Outlines where the tool would work.
pub fn Brush.cursor(self, point: Vec2) -> List<Mark> {
  if not plane.nearest_dot(point).is_on_table() { return [] }
  (points, turns) = (@points(point), @turns())
  List.filled_by(points.size, k => {
    (at, dot) = (points[k], plane.middle_of(plane.nearest_dot(point).turned(turns[k])))
    (middle, radius) = match @tool {
      :carve => (dot, hollows.radius_for(1))
      :pocket => (dot, hollows.radius_for(@capacity))
      :fill => (at, fill_reach)
      :pour | :scoop => (at, cup_reach)
      :trace => (at, trace_reach)
    }

    Mark.ring(middle, radius, if @tool == :pour { @glass.color() } else { rgb(1, 0.9, 0.7) })
  })
}

// One press of the pointer. `chisel` is the dot that the last groove was cut to, and `due` is how
// many marbles it's time to pour.
pub type Stroke { brush: Brush, pub readonly point: Vec2, chisel: Dot, due: F32 = 1 }

pub fn Stroke.new(brush: Brush, point: Vec2) -> Stroke {
  Stroke { brush, point, chisel: plane.nearest_dot(point) }
}

// The cup works for as long as it's held, even if the pointer is still.
pub fn Stroke.hold(edit self, edit toy: Toy, seconds: F32) {
  claim terminates

  if @brush.tool == :scoop {
    for at in @brush.points(@point) { toy.scoop(at, cup_reach) }
  } else if @brush.tool == :pour {
    @due += seconds * poured_per_second
    for _ in 0..@due.floor().to_int_clamped(0, marble_count) {
      @due -= 1
      for at in @brush.points(@point) { toy.pour(at, cup_reach, @brush.glass.color()) }
    }
  }
}

pub fn Stroke.move_to(edit self, point: Vec2, edit toy: Toy) {
  claim terminates

  var carving = copy toy.carving
  if @brush.tool == :carve { @chisel_toward(edit carving, point) }

  // A quick pointer skips over places, so this visits all that lie between.
  steps = ((point - @point).length() * 2).ceil().to_int_clamped(1, most_steps)
  for step in 0..=steps {
    @touch(edit carving, @point.mix(point, F32(step) / F32(steps)))
  }

  @point = point
  toy.recarve(carving)
}

// Whether going on to this point would take Carve from one dot to another.
fn Stroke.joins_dots(self, point: Vec2) -> Bool {
  (some(from), some(to)) = (dot_at(@point), dot_at(point)) else return false
  @brush.tool == :carve and from != to
}

fn dot_at(point: Vec2) -> Dot? {
  nearest = plane.nearest_dot(point)
  if (point - plane.middle_of(nearest)).length() < dot_reach { nearest } else { none }
}

// Ends the stroke as a tap or a drag. The pointer `has_moved` if it went farther than a finger may
// slip in a tap. On a small screen that's more than from one dot to the next, so a press that joins
// two dots is a drag too, however few pixels it has gone.
pub fn Stroke.lift(edit self, point: Vec2, has_moved: Bool, edit toy: Toy) {
  claim terminates

  joins_dots = @joins_dots(point)
  is_tap = not has_moved and not joins_dots
  if joins_dots { @move_to(point, edit toy) }
  @hold(edit toy, 0)
  if @brush.tool == :trace { toy.drop_ghost(@point, trace_reach) }
  var carving = copy toy.carving
  if is_tap {
    if @brush.tool == :carve { @cut(edit carving, plane.nearest_groove(@point)) }
    @touch(edit carving, @point)
  } else if @brush.tool == :carve {
    @chisel_toward(edit carving, plane.middle_of(plane.nearest_dot(@point)))
  }

  toy.recarve(carving)
}

// The chisel lags most of a groove behind the pointer, so that a shaky hand cuts a straight line.
fn Stroke.chisel_toward(edit self, edit carving: Carving, point: Vec2) {
  for _ in 0..most_steps {
    if (point - plane.middle_of(@chisel)).length() <= 0.8 * spacing { return }
    way = plane.direction_toward(point, @chisel)
    @cut(edit carving, Groove(@chisel, way))
    @chisel = @chisel.moved(way)
  }
}

fn Stroke.cut(self, edit carving: Carving, groove: Groove) {
  for sixths in @brush.turns() { carving.cut(groove.turned(sixths)) }
}

fn Stroke.touch(self, edit carving: Carving, point: Vec2) {
  if @brush.tool == :pocket {
    dot = plane.nearest_dot(point)
    for sixths in @brush.turns() { carving.dig(dot.turned(sixths), @brush.capacity) }
  } else if @brush.tool == :fill {
    // All the copies look before any fills, since they may share the middle pocket.
    for found in @brush.turns().filter_map(sixths => fillable_at(carving, point, sixths)) {
      match found {
        :pocket(dot) => carving.dig(dot, 1)
        :groove(groove) => carving.fill(groove)
      }
    }
  }
}

type Fillable = pocket(Dot) | groove(Groove)

// The pocket, or else the groove, that's at a point once that's been turned by some sixths.
fn fillable_at(carving: Carving, point: Vec2, sixths: Int) -> Fillable? {
  (dot, groove) = (plane.nearest_dot(point), plane.nearest_groove(point))
  capacity = carving.capacity(dot.turned(sixths))
  (from, to) = (plane.middle_of(groove.from), plane.middle_of(groove.to()))
  is_in_pocket =
    capacity > 1 and (point - plane.middle_of(dot)).length() < hollows.radius_for(capacity)

  // Large pockets can cover all of a groove, so its middle always counts as its own.
  is_mid_groove = carving.grooves.has(groove.turned(sixths))
    and (point - from.mix(to, 0.5)).length() < hollows.radius_for(1)
  if is_in_pocket and not is_mid_groove { return :pocket(dot.turned(sixths)) }
  if distance_to_line(point, from, to) < fill_reach { :groove(groove.turned(sixths)) } else { none }
}
