// What a person does to the toy, as steps that can be undone.
import shading { Vec2 }
import extra/undo { History }
import ./ledger { Entry, Ledger, TableId }
import ./rocking { Rocking }
import ./tools { Brush, Stroke }
import ./toy { Toy }

// The two fingers of a pinch land within this many seconds of each other.
const pinch_seconds: F32 = 0.3

data Underway { stroke: Stroke, before: Toy, seconds: F32 = 0 }

fn Underway.has_changed(self, toy: Toy) -> Bool {
  toy.carving != @before.carving or toy.marbles.in_cup != @before.marbles.in_cup
}

fn Underway.has_taken_away(self, toy: Toy) -> Bool {
  toy.carving.grooves.size < @before.carving.grooves.size
    or toy.carving.pockets.size < @before.carving.pockets.size
    or toy.marbles.in_cup > @before.marbles.in_cup
}

// The toy after some change, which table that was, and whether the change was work.
pub data Step { toy: Toy, table: TableId, is_work: Bool }

// Undoing goes back to the whole toy as it was, so that spilled marbles are put back too.
// `is_work` is the present step's.
pub type Editor {
  pub readonly history: History<Step> = History<Step>.new(max_steps: 20),
  pub readonly ledger: Ledger,
  is_work: Bool = false,
  underway: Underway? = none,
}

pub fn Editor.new(take visit: Text = "", take first: Entry? = none) -> Editor {
  Editor { ledger: Ledger(visit, first) }
}

pub fn Editor.is_stroking(self) -> Bool { @underway is not none }

pub fn Editor.set_out(edit self, edit toy: Toy, fresh: Toy) {
  @change(edit toy, (edit it) => it = fresh, is_work: false)
  @ledger.show_new_table()
  @ledger.note(:other)
}

pub fn Editor.mark_kept(edit self) { @ledger.keep() }

// Holding the table, and the loop that's drawn by it, are one step.
pub fn Editor.hold_at(edit self, edit toy: Toy, lean: Vec2) {
  if toy.hand is not none { return toy.hold_at(lean) }
  @change(edit toy, (edit it) => it.hold_at(lean), is_work: true)
}

// A loop that's being drawn may have lost its hold, if another table was set out meanwhile.
pub fn Editor.rock(edit self, edit toy: Toy, rocking: Rocking, is_drawn: Bool = false) {
  is_held = toy.hand is not none
  is_work = is_drawn or is_held
  @change(edit toy, (edit it) => it.rock(rocking), is_work, is_new_step: not is_held)
  @ledger.note(if is_work { :addition } else { :chosen_loop })
}

// A stroke may be underway. What it has done so far is then a step before this change, and the rest
// of it will be one after.
fn Editor.change(
  edit self,
  edit toy: Toy,
  make: fn(edit Toy),
  is_work: Bool,
  is_new_step: Bool = true,
) {
  if @underway is some(it) and it.has_changed(toy) { @record_stroke(copy it, toy) }
  if is_new_step { @record(toy, is_work) }
  make(edit toy)
  if edit @underway is some(it) { it.before = toy }
}

// A key can come in the middle of a stroke, or while the table is held. The toy that's brought back
// mustn't be left waiting for either to end.
pub fn Editor.undo(edit self, edit toy: Toy) {
  @end_stroke(edit toy, false)
  if @history.can_undo() {
    var step = @present_step(toy)
    @history.undo(edit step)
    @return_to(step, edit toy, is_work: @is_work)
  }

  toy.let_go()
}

pub fn Editor.redo(edit self, edit toy: Toy) {
  @end_stroke(edit toy, false)
  if @history.can_redo() {
    var step = @present_step(toy)
    @history.redo(edit step)
    is_work = step.is_work
    @return_to(step, edit toy, is_work)
  }

  toy.let_go()
}

pub fn Editor.begin_stroke(edit self, toy: Toy, brush: Brush, point: Vec2) {
  @underway = Underway { stroke: Stroke(brush, point), before: toy }
}

pub fn Editor.hold_stroke(edit self, edit toy: Toy, seconds: F32) {
  if edit @underway is some(it) {
    it.seconds += seconds
    it.stroke.hold(edit toy, seconds)
  }
}

pub fn Editor.move_stroke(edit self, edit toy: Toy, point: Vec2) {
  if edit @underway is some(it) { it.stroke.move_to(point, edit toy) }
}

// On a small screen, a finger may slip farther in a tap than it is from one dot to the next. So a
// press that's lifted at another dot is a drag, however few pixels it has gone.
pub fn Editor.lift_stroke(edit self, edit toy: Toy, point: Vec2, is_tap: Bool) {
  joins_dots = @underway is some(it) and it.stroke.joins_dots(point)
  if joins_dots { @move_stroke(edit toy, point) }
  @end_stroke(edit toy, is_tap and not joins_dots)
}

pub fn Editor.end_stroke(edit self, edit toy: Toy, is_tap: Bool) {
  var ended = @underway.take() else return
  ghost = toy.lone?.seat()
  ended.stroke.finish(edit toy, is_tap)

  // Dropping or lifting the ghost is a change, though it isn't a step.
  if toy.lone?.seat() != ghost { @ledger.note(:other) }
  if ended.has_changed(toy) { @record_stroke(ended, toy) }
}

// Stops a stroke that wasn't let go of. One that had only just begun was the first finger of a
// pinch, so it's taken back. A longer one keeps what it has done.
pub fn Editor.interrupt_stroke(edit self, edit toy: Toy) {
  stopped = @underway.take() else return
  if not stopped.has_changed(toy) { return }
  if stopped.seconds < pinch_seconds { toy = stopped.before } else { @record_stroke(stopped, toy) }
}

// A lap of beats takes megabytes, so no step of the history has any, whether it's to undo or to
// redo.
fn Editor.present_step(self, take toy: Toy) -> Step {
  toy.forget_beats()
  Step { toy, table: @ledger.shown, is_work: @is_work }
}

fn Editor.record(edit self, take before: Toy, is_work: Bool) {
  @history.record(@present_step(before))
  @is_work = is_work
}

fn Editor.record_stroke(edit self, take stroke: Underway, toy: Toy) {
  takes_away = stroke.has_taken_away(toy)
  @record(take stroke.before, is_work: true)
  @ledger.note(if takes_away { :removal } else { :addition })
}

// Undoing or redoing work is work too. Any other step is only a way back to a table or a loop.
fn Editor.return_to(edit self, take step: Step, edit toy: Toy, is_work: Bool) {
  @ledger.show(step.table)
  @is_work = step.is_work
  toy = take step.toy
  @ledger.note(if is_work { :removal } else { :other })
}
