// The steps that Undo and Redo go through.
import extra/undo { History }
import ./ledger { TableId }
import ./toy { Toy }

// It has the whole toy, so that spilled marbles are put back too. `is_after_work` is whether the
// step that led here was work.
pub data Snapshot { toy: Toy, table: TableId, is_after_work: Bool }

// `is_after_work` is the same for the toy as it is now.
pub type Timeline {
  history: History<Snapshot> = History<Snapshot>.new(max_steps: 20),
  is_after_work: Bool = false,
}

pub type Way = undo | redo

pub fn Timeline.new() -> Timeline { Timeline {} }

// Adds a step, given the toy and the table that it began with.
pub fn Timeline.record(edit self, take before: Toy, table: TableId, is_work: Bool) {
  @history.record(@snapshot(before, table))
  @is_after_work = is_work
}

pub fn Timeline.can_go(self, way: Way) -> Bool {
  if way == :undo { @history.can_undo() } else { @history.can_redo() }
}

// Goes one step from this toy and table. Returns the table that it comes to, and whether the step
// was work.
pub fn Timeline.go(edit self, way: Way, edit toy: Toy, table: TableId) -> (TableId, Bool) {
  require @can_go(way)

  var reached = @snapshot(toy, table)
  if way == :undo { @history.undo(edit reached) } else { @history.redo(edit reached) }
  is_work = if way == :undo { @is_after_work } else { reached.is_after_work }
  @is_after_work = reached.is_after_work
  toy = take reached.toy
  (reached.table, is_work)
}

// A lap of beats takes megabytes, so no snapshot has any.
fn Timeline.snapshot(self, take toy: Toy, table: TableId) -> Snapshot {
  toy.forget_beats()
  Snapshot { toy, table, is_after_work: @is_after_work }
}
