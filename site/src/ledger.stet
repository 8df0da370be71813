// What has changed in a tab, and which of its tables are unkept work.
import ./version { Version }

// Work is changing a table with a tool other than Trace, or drawing its loop. Undoing or redoing
// work is a `removal`. Setting out a table or moving the ghost is an `other` change.
pub table Change | is_work: Bool {
  addition       | true
  removal        | true
  chosen_loop    | false
  other          | false
}

pub data Entry { version: Version, is_unkept: Bool = false }

// A table's place in the ledger, which it keeps whatever is done to it.
pub type TableId = Size

// It has an entry for each table that has been set out in one visit. No other visit has the same
// name, and `origins` counts those that this one has given out.
// Finished changes are numbered from 1, and `latest_work` is the last of them that was work.
pub type Ledger {
  pub readonly visit: Text,
  origins: Int = 0,
  pub readonly entries: List<Entry> = [],
  pub readonly shown: TableId = 0,
  pub readonly latest_change: Int = 0,
  pub readonly latest_work: Int = 0,
}
  // Nothing but keeping makes unkept work kept.
  claim every pub method except [keep] {
    every table, entry in old @entries { not entry.is_unkept or @entries[table].is_unkept }
  }

// The first table may have been left by an earlier visit.
pub fn Ledger.new(take visit: Text, take first: Entry?) -> Ledger {
  var ledger = Ledger { visit }
  if first is some(entry) { ledger.entries.push(entry) } else { ledger.add_entry() }
  ledger
}

fn Ledger.fresh_version(edit self) -> Version {
  @origins += 1
  Version { origin: "{@visit}/{@origins}" }
}

fn Ledger.add_entry(edit self) {
  version = @fresh_version()
  @entries.push(Entry { version })
}

pub fn Ledger.shown_entry(self) -> read Entry { @entries[@shown] }

pub fn Ledger.show_new_table(edit self) {
  @add_entry()
  @shown = @entries.size - 1
}

pub fn Ledger.show(edit self, table: TableId) { @shown = table }

// The change was to the table that's shown.
pub fn Ledger.note(edit self, change: Change) {
  claim @shown == old @shown and if change.is_work { @entries[@shown].is_unkept }

  @latest_change += 1
  if change == :removal {
    version = @fresh_version()
    @entries[@shown].version = version
  }

  if change == :chosen_loop { @entries[@shown].version.choose_loop(@visit) }
  if change.is_work {
    @latest_work = @latest_change
    @entries[@shown].version.add(@visit)
    @entries[@shown].is_unkept = true
  }
}

// The table that's shown has been kept or downloaded, which does nothing for any other.
pub fn Ledger.keep(edit self) {
  claim @shown == old @shown and not @entries[@shown].is_unkept
  claim every other, entry in old @entries { other == @shown or @entries[other] == entry }

  @entries[@shown].is_unkept = false
}
