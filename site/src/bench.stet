// The toy on the page, and all that changes it.
import shading { Vec2 }
import extra/undo { History }
import ./patterns { Pattern }
import ./tools { Brush, Stroke }
import ./toy { Toy }

const beats_per_second: F32 = 15

pub var toy = Toy(:pumps)

// Undoing goes back to the whole toy as it was, so that spilled marbles are put back too.
pub var history = History<Toy>.new(max_steps: 20)

data Underway { stroke: Stroke, before: Toy }

var underway: Underway? = none
pub live is_stroking = @underway is not none

pub fn advance(seconds: F32) {
  if edit @underway is some(it) { it.stroke.hold(edit @toy, seconds) }
  @toy.advance(seconds, seconds * beats_per_second)
}

pub fn set_out(pattern: Pattern) {
  @history.record(replace(edit @toy, Toy(pattern, Random.below(1_000_000))))
}

pub fn undo() { @history.undo(edit @toy) }

pub fn redo() { @history.redo(edit @toy) }

pub fn begin_stroke(brush: Brush, point: Vec2) {
  @underway = Underway { stroke: Stroke(brush, point), before: @toy }
}

pub fn move_stroke(point: Vec2) {
  if edit @underway is some(it) { it.stroke.move_to(point, edit @toy) }
}

pub fn end_stroke(is_tap: Bool) {
  var ended = @underway.take() else return
  ended.stroke.finish(edit @toy, is_tap)
  if @toy.carving != ended.before.carving or @toy.marbles.in_cup != ended.before.marbles.in_cup {
    @history.record(ended.before)
  }
}
