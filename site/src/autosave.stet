// Saves the table as it's left, and says so if it can't.
import router
import storage
import widgets/toasts
import ./bench
import ./left { Left, Saver }

var saver = Saver(Left.of(bench.toy, bench.is_paused))
pub var has_failed = false

var is_displaced = false
live other_tabs = storage.watch(left.key, on.outside_change: check_other_tabs())

fn check_other_tabs() { @is_displaced = @saver.is_displaced() }

// How many of the bench's changes have been heard of, and how much of its own work is saved.
var changes_seen = 0
var own_changes_saved = 0

fn save() {
  if bench.changes != @changes_seen { @saver.take_over() }
  @changes_seen = bench.changes
  match @saver.save(Left.of(bench.toy, bench.is_paused)) {
    :saved => (@has_failed, @own_changes_saved) = (false, bench.own_changes)
    :failed => @has_failed = true
    :not_needed => {}
  }

  check_other_tabs()
}

task save_changes {
  restart on bench.changes, bench.is_paused, bench.toy.name

  save()
}

task save_on_leaving {
  loop {
    await Window.wait_for(["visibilitychange", "pagehide"])
    save()
  }
}

task guard_own_work {
  run while (@has_failed and bench.own_changes > @own_changes_saved)
    or (@is_displaced and bench.unkept != :nowhere)

  await router.ask_before_leaving("Leave, and lose what you've made?")
}

task report_damage {
  if bench.found is :unreadable {
    toasts.show(
      "The table that you left couldn't be read, so here is Pumps.",
      kind: :error,
      duration: 0s,
    )
  }
}
