// The toy on the page, and all that changes it.
import shading { Vec2 }
import extra/undo { History }
import ./patterns { Pattern }
import ./rocking { Rocking }
import ./tools { Brush, Stroke }
import ./toy { Toy }

pub var toy = Toy(:pumps)
pub var beats_per_second = 15
pub var is_paused = Window.matches_media("(prefers-reduced-motion: reduce)")

// Undoing goes back to the whole toy as it was, so that spilled marbles are put back too.
pub var history = History<Toy>.new(max_steps: 20)

data Underway { stroke: Stroke, before: Toy }

var underway: Underway? = none
pub live is_stroking = @underway is not none

pub fn advance(seconds: F32) {
  if edit @underway is some(it) { it.stroke.hold(edit @toy, seconds) }
  @toy.advance(seconds, if @is_paused { 0 } else { seconds * F32(@beats_per_second) })
}

pub fn set_out(pattern: Pattern) {
  @history.record(replace(edit @toy, Toy(pattern, Random.below(1_000_000))))
}

pub fn set_speed(beats: Int) { @beats_per_second = beats }

pub fn toggle_pause() { @is_paused = not @is_paused }

pub fn hold_at(lean: Vec2) {
  if @toy.hand is none { @history.record(@toy) }
  @toy.hold_at(lean)
}

pub fn rock(rocking: Rocking) {
  if @toy.hand is none { @history.record(@toy) }
  @toy.rock(rocking)
}

pub fn reverse() { rock(@toy.rocking.reversed()) }

// A key can come in the middle of a stroke, or while the table is held. The toy that's brought back
// mustn't be left waiting for either to end.
pub fn undo() {
  end_stroke(is_tap: false)
  @history.undo(edit @toy)
  @toy.let_go()
}

pub fn redo() {
  end_stroke(is_tap: false)
  @history.redo(edit @toy)
  @toy.let_go()
}

pub fn begin_stroke(brush: Brush, point: Vec2) {
  @underway = Underway { stroke: Stroke(brush, point), before: @toy }
}

pub fn move_stroke(point: Vec2) {
  if edit @underway is some(it) { it.stroke.move_to(point, edit @toy) }
}

pub fn end_stroke(is_tap: Bool) {
  var ended = @underway.take() else return
  ended.stroke.finish(edit @toy, is_tap)
  if @toy.carving != ended.before.carving or @toy.marbles.in_cup != ended.before.marbles.in_cup {
    @history.record(ended.before)
  }
}
