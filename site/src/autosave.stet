// Saves the table as it's left, says so if it can't, and has the browser ask before work is lost.
import router
import storage
import widgets/toasts
import ./bench
import ./leaving { Leaving }
import ./left { Left, Saver }

live is_unkept = bench.ledger.shown_entry().is_unkept

fn as_left() -> Left { Left.of(bench.toy, bench.is_paused, @is_unkept) }

var saver = Saver(as_left())
live other_tabs = storage.watch(left.key, on.outside_change: @saver.look())
live on_leaving = Leaving.of(bench.ledger, @saver)
pub live has_failed = @saver.has_failed()

fn save() { @saver.save(as_left(), bench.ledger) }

task save_changes {
  restart on bench.ledger.latest_change, bench.is_paused, bench.toy.name, @is_unkept

  save()
}

task save_on_leaving {
  loop {
    await Window.wait_for(["visibilitychange", "pagehide"])
    if @on_leaving == :go_without_saving { @saver.look() } else { save() }
  }
}

task guard_work {
  run while @on_leaving == :ask

  await router.ask_before_leaving("Leave, and lose what you've made?")
}

task report_damage {
  if bench.found is :unreadable {
    toasts.show(
      "The table that you left couldn't be read, so here is Pumps.",
      kind: :error,
      duration: 0s,
    )
  }
}
