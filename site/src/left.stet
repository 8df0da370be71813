// The table that was left, which the browser keeps from one visit to the next.
import format { Flat }
import json { Json }
import page
import ./ledger { Entry, Ledger }
import ./patterns { Pattern }
import ./saved { SavedTable }
import ./toy { Toy }
import ./version { Version }

pub const key = "table"

// `is_unkept` is whether it has work that hasn't been kept or downloaded.
pub data Left { written: SavedTable, pattern: Pattern?, is_paused: Bool, is_unkept: Bool = false }

pub fn Left.of(shown: Toy, is_paused: Bool, is_unkept: Bool) -> Left {
  Left { written: SavedTable.of(shown), pattern: shown.pattern, is_paused, is_unkept }
}

// All tabs share one of these, and each may only save while it has the stamp that it last saw. The
// tab that made the latest change renews the stamp whenever it saves, which shuts the others out.
// It's empty until a change has been saved.
data Stored { stamp: Text, version: Flat<Version>, left: Left }
Stored is Json { is_saved = true }

// The same without the table, which is slow to read.
data Stamped is Json { stamp: Text = "", version: Flat<Version> }

fn stamped() -> Stamped? { json.try_decode<Stamped>(try Storage.get(:local, key)) }

pub type Found = nothing | unreadable | table(Toy, is_paused: Bool, Entry)

pub fn find() -> Found { found_in(Storage.get(:local, key) else return :nothing) }

pub fn found_in(text: Str) -> Found {
  Stored { version, left, .. } = json.try_decode<Stored>(text) else return :unreadable
  :table(
    Toy.opened(left.written, pattern: left.pattern) catch _ { return :unreadable },
    left.is_paused,
    Entry { version: version.value, is_unkept: left.is_unkept },
  )
}

// One tab's saving. `stored` is the version that the page would reopen with, when this last looked.
// `saved` is what the tab opened with or last saved, and `saved_at` is the number that the ledger's
// latest change had then. `failed_at` is that number for the latest try, if it failed.
pub type Saver {
  stamp: Text,
  pub readonly stored: Version?,
  saved: Left,
  pub readonly saved_at: Int = 0,
  failed_at: Int? = none,
}

pub fn Saver.new(take first: Left) -> Saver {
  found = stamped()
  Saver { stamp: found?.stamp else "", stored: found?.version.value, saved: first }
}

pub fn Saver.has_failed(self) -> Bool { @failed_at is not none }

// Looks at what's stored, which another tab may have changed, and returns its stamp.
pub fn Saver.look(edit self) -> ignorable Text {
  found = stamped()
  @stored = found?.version.value
  found?.stamp else ""
}

pub fn Saver.save(edit self, take left: Left, ledger: Ledger) {
  (found, change) = (@look(), ledger.latest_change)

  // A new change makes this tab's table the one that was changed last.
  if change > (@failed_at else @saved_at) { @stamp = found }
  is_shut_out = not found.is_empty() and found != @stamp
  is_saved = change == @saved_at and left == @saved
  if is_shut_out or is_saved { return }

  stamp = if change > 0 { page.uuid() } else { @stamp }
  version = ledger.shown_entry().version
  if Storage.set(:local, key, json.encode(Stored { stamp, version: Flat(version), left })) {
    self = Saver { stamp, stored: version, saved: left, saved_at: change }
  } else {
    @failed_at = change
  }
}
