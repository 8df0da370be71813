// What a person does to the toy, as steps that can be undone.
import shading { Vec2 }
import extra/undo { History }
import ./rocking { Rocking }
import ./tools { Brush, Stroke }
import ./toy { Toy }

// The two fingers of a pinch land within this many seconds of each other.
const pinch_seconds: F32 = 0.3

data Underway { stroke: Stroke, before: Toy, seconds: F32 = 0 }

fn Underway.has_changed(self, toy: Toy) -> Bool {
  toy.carving != @before.carving or toy.marbles.in_cup != @before.marbles.in_cup
}

// Where the person's latest own work is, if it hasn't been kept or downloaded.
pub type Unkept = nowhere | on_table | behind_undo

// Undoing goes back to the whole toy as it was, so that spilled marbles are put back too.
// `changes` counts those that have been finished, and `own_changes` those that are the person's own
// work, which is a table that's changed with a tool, or a drawn loop. `tables` counts those that
// have been set out.
pub type Editor {
  pub readonly history: History<Toy> = History<Toy>.new(max_steps: 20),
  pub readonly changes: Int = 0,
  pub readonly own_changes: Int = 0,
  pub readonly tables: Int = 0,
  pub readonly unkept: Unkept,
  underway: Underway? = none,
}

// The first table may have unkept work from an earlier visit.
pub fn Editor.new(is_unkept: Bool = false) -> Editor {
  Editor { unkept: if is_unkept { :on_table } else { :nowhere } }
}

pub fn Editor.is_stroking(self) -> Bool { @underway is not none }

pub fn Editor.set_out(edit self, edit toy: Toy, fresh: Toy) {
  @change(edit toy, (edit it) => it = fresh)
  @count_change(is_own: false)
  @tables += 1
  if @unkept == :on_table { @unkept = :behind_undo }
}

// The table has been kept or downloaded, which does nothing for work that's behind Undo.
pub fn Editor.mark_kept(edit self) {
  if @unkept == :on_table { @unkept = :nowhere }
}

// Holding the table, and the loop that's drawn by it, are one step.
pub fn Editor.hold_at(edit self, edit toy: Toy, lean: Vec2) {
  if toy.hand is not none { return toy.hold_at(lean) }
  @change(edit toy, (edit it) => it.hold_at(lean))
}

pub fn Editor.rock(edit self, edit toy: Toy, rocking: Rocking) {
  is_drawn = toy.hand is not none
  @change(edit toy, (edit it) => it.rock(rocking), is_new_step: not is_drawn)
  @count_change(is_own: is_drawn)
}

// A stroke may be underway. What it has done so far is then a step before this change, and the rest
// of it will be one after.
fn Editor.change(edit self, edit toy: Toy, make: fn(edit Toy), is_new_step: Bool = true) {
  if @underway is some(it) and it.has_changed(toy) { @record_stroke(copy it.before) }
  if is_new_step { @record(toy) }
  make(edit toy)
  if edit @underway is some(it) { it.before = toy }
}

// A key can come in the middle of a stroke, or while the table is held. The toy that's brought back
// mustn't be left waiting for either to end.
pub fn Editor.undo(edit self, edit toy: Toy) {
  @end_stroke(edit toy, false)
  if @history.can_undo() { toy.forget_beats() }
  if @history.undo(edit toy) { @count_return() }
  toy.let_go()
}

pub fn Editor.redo(edit self, edit toy: Toy) {
  @end_stroke(edit toy, false)
  if @history.can_redo() { toy.forget_beats() }
  if @history.redo(edit toy) { @count_return() }
  toy.let_go()
}

pub fn Editor.begin_stroke(edit self, toy: Toy, brush: Brush, point: Vec2) {
  @underway = Underway { stroke: Stroke(brush, point), before: toy }
}

pub fn Editor.hold_stroke(edit self, edit toy: Toy, seconds: F32) {
  if edit @underway is some(it) {
    it.seconds += seconds
    it.stroke.hold(edit toy, seconds)
  }
}

pub fn Editor.move_stroke(edit self, edit toy: Toy, point: Vec2) {
  if edit @underway is some(it) { it.stroke.move_to(point, edit toy) }
}

pub fn Editor.end_stroke(edit self, edit toy: Toy, is_tap: Bool) {
  var ended = @underway.take() else return
  ghost = toy.lone?.seat()
  ended.stroke.finish(edit toy, is_tap)

  // Dropping or lifting the ghost is a change, though it isn't a step.
  if toy.lone?.seat() != ghost { @count_change(is_own: false) }
  if ended.has_changed(toy) { @record_stroke(ended.before) }
}

// Stops a stroke that wasn't let go of. One that had only just begun was the first finger of a
// pinch, so it's taken back. A longer one keeps what it has done.
pub fn Editor.interrupt_stroke(edit self, edit toy: Toy) {
  stopped = @underway.take() else return
  if not stopped.has_changed(toy) { return }
  if stopped.seconds < pinch_seconds {
    toy = stopped.before
  } else {
    @record_stroke(stopped.before)
  }
}

// A lap of beats takes megabytes, so no step of the history has any, whether it's to undo or to
// redo.
fn Editor.record(edit self, take before: Toy) {
  before.forget_beats()
  @history.record(before)
}

fn Editor.record_stroke(edit self, take before: Toy) {
  @record(before)
  @count_change(is_own: true)
}

// An Undo or a Redo may have brought back own work, whether it's from this visit or an earlier one.
fn Editor.count_return(edit self) {
  @count_change(is_own: @own_changes > 0)
  if @unkept == :behind_undo { @unkept = :on_table }
}

fn Editor.count_change(edit self, is_own: Bool) {
  @changes += 1
  if is_own { (@own_changes, @unkept) = (@own_changes + 1, :on_table) }
}
