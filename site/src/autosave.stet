// Saves the table as it's left, and says so if it can't.
import router
import storage
import widgets/toasts
import ./bench
import ./left { Left, Reopening, Saver }

fn as_left() -> Left {
  Left.of(bench.toy, bench.is_paused, bench.unkept == :on_table)
}

var saver = Saver(as_left())
pub var has_failed = false

var reopening = Reopening.this_table
live other_tabs = storage.watch(left.key, on.outside_change: check_other_tabs())

fn check_other_tabs() { @reopening = @saver.reopening() }

// Work from an earlier visit is only at risk while it's on the table, and no other tab has gone on
// with it.
live is_work_displaced = if bench.own_changes > 0 {
  bench.unkept != :nowhere and @reopening != :this_table
} else {
  bench.unkept == :on_table and @reopening == :another_table
}

// How many of the bench's changes and tables have been heard of, and how much of its own work is
// saved.
var changes_seen = 0
var tables_seen = 0
var own_changes_saved = 0

fn save() {
  if bench.changes != @changes_seen { @saver.take_over(is_new_table: bench.tables != @tables_seen) }
  (@changes_seen, @tables_seen) = (bench.changes, bench.tables)
  match @saver.save(as_left()) {
    :saved => (@has_failed, @own_changes_saved) = (false, bench.own_changes)
    :failed => @has_failed = true
    :not_needed => {}
  }

  check_other_tabs()
}

task save_changes {
  restart on bench.changes, bench.is_paused, bench.toy.name, bench.unkept

  save()
}

task save_on_leaving {
  loop {
    await Window.wait_for(["visibilitychange", "pagehide"])
    save()
  }
}

task guard_own_work {
  run while (@has_failed and bench.own_changes > @own_changes_saved) or @is_work_displaced

  await router.ask_before_leaving("Leave, and lose what you've made?")
}

task report_damage {
  if bench.found is :unreadable {
    toasts.show(
      "The table that you left couldn't be read, so here is Pumps.",
      kind: :error,
      duration: 0s,
    )
  }
}
