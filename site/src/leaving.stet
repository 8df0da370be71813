// The rule for asking before a person leaves a tab, which README.md gives in full.
import ./ledger { Ledger }
import ./left { Saver }
import ./version { Part, Version }

// Hiding or leaving the page saves the table, unless this is `go_without_saving`.
pub type Leaving = ask | go | go_without_saving

pub fn Leaving.of(ledger: Ledger, saver: Saver) -> Leaving {
  // The browser asks if the tab has unkept work, on the table or behind Undo or Redo, unless the
  // page would reopen with that work.
  if would_lose_work(ledger, saver.stored) { return :ask }

  // It also asks if some work couldn't be saved, even if the table has been kept since.
  if saver.has_failed() and ledger.latest_work > saver.saved_at { return :ask }

  // So any unkept work is in the stored table. If that isn't the one that's shown, as after a save
  // has failed, saving now would lose it without a question.
  if has_unkept_work_out_of_sight(ledger) { :go_without_saving } else { :go }
}

spec fn times_added(part: Part?) -> Int {
  if part is some(:added(times)) { times } else { 0 }
}

pub fn would_lose_work(ledger: Ledger, stored: Version?) -> Bool {
  claim if ledger.entries.all(entry => not entry.is_unkept or entry.version == stored) {
    not result
  }

  claim result or every entry in ledger.entries {
    not entry.is_unkept
      or (stored is some(it)
        and it.origin == entry.version.origin
        and every visit, part in entry.version.parts {
          times_added(it.parts.get(visit)) >= times_added(part)
        })
  }

  ledger.entries.any(
    entry => entry.is_unkept and not would_reopen_with(entry.version, stored, ledger.visit)
  )
}

// A tab that has added nothing to a table doesn't ask while another carries on with that table.
fn would_reopen_with(version: Version, stored: Version?, visit: Str) -> Bool {
  reopened = stored else return false
  if version.additions_by(visit) > 0 { reopened == version } else { reopened.carries_on(version) }
}

fn has_unkept_work_out_of_sight(ledger: Ledger) -> Bool {
  any table, entry in ledger.entries { entry.is_unkept and table != ledger.shown }
}
