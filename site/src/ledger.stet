// Which of a tab's tables are unkept work, and whether the page would reopen with it.
import ./version { Version }

pub data Entry { version: Version, is_unkept: Bool = false }

// A table's place in the ledger, which it keeps whatever is done to it.
pub type TableId = Size

// It has an entry for each table that has been set out in one visit. No other visit has the same
// name, and `origins` counts those that this one has given out.
pub type Ledger { visit: Text, origins: Int = 0, pub readonly entries: List<Entry> = [] }
  // Nothing but keeping makes unkept work kept.
  claim every pub method except [keep] {
    every table, entry in old @entries { not entry.is_unkept or @entries[table].is_unkept }
  }

// The first table may have been left by an earlier visit.
pub fn Ledger.new(take visit: Text, take first: Entry?) -> Ledger {
  var ledger = Ledger { visit }
  if first is some(entry) { ledger.entries.push(entry) } else { _ = ledger.add_table() }
  ledger
}

fn Ledger.fresh_version(edit self) -> Version {
  @origins += 1
  Version { origin: "{@visit}/{@origins}" }
}

pub fn Ledger.add_table(edit self) -> TableId {
  version = @fresh_version()
  @entries.push(Entry { version })
  @entries.size - 1
}

pub fn Ledger.note_work(edit self, table: TableId, takes_away: Bool) {
  claim @entries[table].is_unkept

  if takes_away { @entries[table].version = @fresh_version() }
  @entries[table].version.add(@visit)
  @entries[table].is_unkept = true
}

pub fn Ledger.note_loop(edit self, table: TableId) { @entries[table].version.choose_loop(@visit) }

pub fn Ledger.keep(edit self, table: TableId) {
  claim not @entries[table].is_unkept
  claim every other, entry in old @entries { other == table or @entries[other] == entry }

  @entries[table].is_unkept = false
}

// Whether any unkept work would be lost, if the page reopened with a table that has `saved`.
// Another tab may carry on with a table that this one has added nothing to.
pub fn Ledger.is_at_risk(self, saved: Version?) -> Bool {
  claim if @entries.all(entry => not entry.is_unkept or entry.version == saved) { not result }
  claim result or every entry in @entries {
    not entry.is_unkept
      or (saved is some(it)
        and it.origin == entry.version.origin
        and every visit, part in entry.version.parts {
          (it.parts.get(visit)?.additions() else 0) >= part.additions()
        })
  }

  @entries.any(entry => entry.is_unkept and not @is_safe(entry.version, saved))
}

fn Ledger.is_safe(self, version: Version, saved: Version?) -> Bool {
  reopened = saved else return false
  if version.additions_by(@visit) > 0 { reopened == version } else { reopened.carries_on(version) }
}

pub fn Ledger.has_unkept_besides(self, table: TableId) -> Bool {
  @entries.count(entry => entry.is_unkept) > if @entries[table].is_unkept { 1 } else { 0 }
}
