// Saves the table as it's left, and says so if it can't.
import router
import storage
import widgets/toasts
import ./bench
import ./left { Left, Saver }

fn as_left() -> Left { Left.of(bench.toy, bench.is_paused, bench.entry.is_unkept) }

var saver = Saver(as_left())
pub var has_failed = false

var saved_version = left.stored_version()
live other_tabs = storage.watch(left.key, on.outside_change: check_other_tabs())

fn check_other_tabs() { @saved_version = left.stored_version() }

// How many of the bench's changes have been heard of, and how much of its own work is saved.
var changes_seen = 0
var own_changes_saved = 0

live must_ask =
  (@has_failed and bench.own_changes > @own_changes_saved) or bench.is_at_risk(@saved_version)

fn save() {
  if bench.changes != @changes_seen { @saver.take_over() }
  @changes_seen = bench.changes
  match @saver.save(as_left(), bench.entry.version) {
    :saved => (@has_failed, @own_changes_saved) = (false, bench.own_changes)
    :failed => @has_failed = true
    :not_needed => {}
  }

  check_other_tabs()
}

task save_changes {
  restart on bench.changes, bench.is_paused, bench.toy.name, bench.entry.is_unkept

  save()
}

task save_on_leaving {
  loop {
    await Window.wait_for(["visibilitychange", "pagehide"])

    // After a save has failed, the stored table may be work that's behind Undo or Redo. The person
    // wasn't asked about that, so it has to stay.
    if @must_ask or not bench.has_unkept_elsewhere { save() } else { check_other_tabs() }
  }
}

task guard_own_work {
  run while @must_ask

  await router.ask_before_leaving("Leave, and lose what you've made?")
}

task report_damage {
  if bench.found is :unreadable {
    toasts.show(
      "The table that you left couldn't be read, so here is Pumps.",
      kind: :error,
      duration: 0s,
    )
  }
}
