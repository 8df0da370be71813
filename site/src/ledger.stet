// Which of a tab's tables are unkept work, and whether the page would reopen with it.

// Says what work a table has, in a way that tabs can compare. Copies of a table share an `origin`
// until something is taken away from one. `changes` has how much each visit to the page has added
// since, which is 0 for one that has only chosen a loop.
pub data Work { origin: Text, changes: Map<Text, Int> = Map() }

fn Work.added_by(self, visit: Str) -> Int { @changes.get(visit) else 0 }

fn Work.includes(self, earlier: Work) -> Bool {
  @origin == earlier.origin and earlier.changes.all((visit, count) => @added_by(visit) >= count)
}

pub data Entry { work: Work, is_unkept: Bool = false }

// A table's place in the ledger, which it keeps whatever is done to it.
pub type TableId = Size

// It has an entry for each table that has been set out in one visit. No other visit has the same
// name, and `origins` counts those that this one has given out.
pub type Ledger { visit: Text, origins: Int = 0, pub readonly entries: List<Entry> = [] }
  // Nothing but keeping makes unkept work kept.
  claim every pub method except [keep] {
    every table, entry in old @entries { not entry.is_unkept or @entries[table].is_unkept }
  }

// The first table may have been left by an earlier visit.
pub fn Ledger.new(take visit: Text, take first: Entry?) -> Ledger {
  var ledger = Ledger { visit }
  if first is some(entry) { ledger.entries.push(entry) } else { _ = ledger.add_table() }
  ledger
}

fn Ledger.fresh_work(edit self) -> Work {
  @origins += 1
  Work { origin: "{@visit}/{@origins}" }
}

pub fn Ledger.add_table(edit self) -> TableId {
  work = @fresh_work()
  @entries.push(Entry { work })
  @entries.size - 1
}

pub fn Ledger.note_work(edit self, table: TableId, takes_away: Bool) {
  claim @entries[table].is_unkept

  if takes_away { @entries[table].work = @fresh_work() }
  @entries[table].work.changes.get_or_insert(@visit, 0) += 1
  @entries[table].is_unkept = true
}

// A ready-made or reversed loop isn't work, but it may replace one that was drawn in another tab.
pub fn Ledger.note_loop(edit self, table: TableId) {
  _ = @entries[table].work.changes.get_or_insert(@visit, 0)
}

pub fn Ledger.keep(edit self, table: TableId) {
  claim not @entries[table].is_unkept
  claim every other, entry in old @entries { other == table or @entries[other] == entry }

  @entries[table].is_unkept = false
}

// Whether any unkept work would be lost, if the page reopened with a table that has `saved`.
// Another tab may carry on with a table that this one has added nothing to.
pub fn Ledger.is_at_risk(self, saved: Work?) -> Bool {
  claim if @entries.all(entry => not entry.is_unkept or entry.work == saved) { not result }
  claim result or every entry in @entries {
    not entry.is_unkept
      or (saved is some(it)
        and it.origin == entry.work.origin
        and every visit, count in entry.work.changes { (it.changes.get(visit) else 0) >= count })
  }

  @entries.any(entry => entry.is_unkept and not @is_safe(entry.work, saved))
}

fn Ledger.is_safe(self, work: Work, saved: Work?) -> Bool {
  reopened = saved else return false
  if work.added_by(@visit) > 0 { reopened == work } else { reopened.includes(work) }
}

pub fn Ledger.has_unkept_besides(self, table: TableId) -> Bool {
  @entries.count(entry => entry.is_unkept) > if @entries[table].is_unkept { 1 } else { 0 }
}
