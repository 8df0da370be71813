// What a person does to the toy. Each act may add a step to the timeline, and a change to the
// ledger.
import shading { Vec2 }
import ./ledger { Change, Entry, Ledger }
import ./rocking { Rocking }
import ./timeline { Timeline, Way }
import ./tools { Brush, Stroke }
import ./toy { Toy }
import ./underway { Underway }

pub type Editor {
  pub readonly timeline: Timeline = Timeline(),
  pub readonly ledger: Ledger,
  underway: Underway? = none,
}

pub fn Editor.new(take visit: Text = "", take first: Entry? = none) -> Editor {
  Editor { ledger: Ledger(visit, first) }
}

pub fn Editor.mark_kept(edit self) { @ledger.keep() }

// ## Tables and loops

pub fn Editor.set_out(edit self, edit toy: Toy, fresh: Toy) {
  @make(edit toy, :choice, (edit it) => it = fresh)
  @ledger.show_new_table()
  @ledger.note(:other)
}

// Holding the table, and the loop that's drawn by it, are one step.
pub fn Editor.hold_at(edit self, edit toy: Toy, lean: Vec2) {
  if toy.hand is not none { return toy.hold_at(lean) }
  @make(edit toy, :work, (edit it) => it.hold_at(lean))
}

// The hold is lost if another table is set out while the loop is being drawn.
pub fn Editor.draw_loop(edit self, edit toy: Toy, drawn: Rocking) {
  @make(edit toy, if toy.hand is none { :work } else { :end_of_hold }, (edit it) => it.rock(drawn))
  @ledger.note(:addition)
}

// A loop that ends a hold counts as drawn, however it was come by.
pub fn Editor.choose_loop(edit self, edit toy: Toy, chosen: Rocking) {
  if toy.hand is not none { return @draw_loop(edit toy, chosen) }
  @make(edit toy, :choice, (edit it) => it.rock(chosen))
  @ledger.note(:chosen_loop)
}

// A choice or a piece of work is a new step, and the end of a hold belongs to the latest.
type Making = choice | work | end_of_hold

// A stroke may be underway. What it has done so far is then a step before this, and the rest of it
// will be one after.
fn Editor.make(edit self, edit toy: Toy, making: Making, alter: fn(edit Toy)) {
  if @underway is some(it) and it.work_on(toy) is some(work) { @record_stroke(copy it, work) }
  if making != :end_of_hold {
    @timeline.record(toy, @ledger.shown, is_work: making == :work)
  }

  alter(edit toy)
  if edit @underway is some(it) { it.before = toy }
}

// ## Undo and Redo

// A key can come in the middle of a stroke, or while the table is held. The toy that's brought back
// mustn't be left waiting for either to end.
pub fn Editor.go(edit self, edit toy: Toy, way: Way) {
  if @underway is some(it) {
    @lift_stroke(edit toy, copy it.stroke.point, has_moved: true)
  }

  if @timeline.can_go(way) {
    (table, is_work) = @timeline.go(way, edit toy, @ledger.shown)
    @ledger.show(table)
    @ledger.note(if is_work { :removal } else { :other })
  }

  toy.let_go()
}

// ## Strokes

pub fn Editor.is_stroking(self) -> Bool { @underway is not none }

pub fn Editor.begin_stroke(edit self, toy: Toy, brush: Brush, point: Vec2) {
  @underway = Underway { stroke: Stroke(brush, point), before: toy }
}

pub fn Editor.hold_stroke(edit self, edit toy: Toy, seconds: F32) {
  if edit @underway is some(it) { it.hold(edit toy, seconds) }
}

pub fn Editor.move_stroke(edit self, edit toy: Toy, point: Vec2) {
  if edit @underway is some(it) { it.stroke.move_to(point, edit toy) }
}

pub fn Editor.lift_stroke(edit self, edit toy: Toy, point: Vec2, has_moved: Bool) {
  var lifted = @underway.take() else return
  ghost_seat = toy.ghost?.seat()
  lifted.stroke.lift(point, has_moved, edit toy)
  if lifted.work_on(toy) is some(work) { return @record_stroke(lifted, work) }

  // Dropping or lifting the ghost is a change, though it isn't a step.
  if toy.ghost?.seat() != ghost_seat { @ledger.note(:other) }
}

// Stops a stroke that wasn't let go of. One that had only just begun was the first finger of a
// pinch, so it's taken back. A longer one keeps what it has done.
pub fn Editor.interrupt_stroke(edit self, edit toy: Toy) {
  stopped = @underway.take() else return
  work = stopped.work_on(toy) else return
  if stopped.may_be_pinch() { toy = stopped.before } else { @record_stroke(stopped, work) }
}

fn Editor.record_stroke(edit self, take stroke: Underway, work: Change) {
  @timeline.record(take stroke.before, @ledger.shown, is_work: true)
  @ledger.note(work)
}
