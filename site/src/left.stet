// The table that was left, which the browser keeps from one visit to the next.
import format { Flat }
import json { Json }
import page
import ./ledger { Entry }
import ./patterns { Pattern }
import ./saved { SavedTable }
import ./toy { Toy }
import ./version { Version }

pub const key = "table"

// `is_unkept` is whether it has the person's own work, which hasn't been kept or downloaded.
pub data Left { written: SavedTable, pattern: Pattern?, is_paused: Bool, is_unkept: Bool = false }

pub fn Left.of(shown: Toy, is_paused: Bool, is_unkept: Bool) -> Left {
  Left { written: SavedTable.of(shown), pattern: shown.pattern, is_paused, is_unkept }
}

// All tabs share one of these, and each may only save while it has the stamp that it last saw. The
// tab that made the latest change renews the stamp whenever it saves, which shuts the others out.
data Stored { stamp: Text, version: Flat<Version>, left: Left }
Stored is Json { is_saved = true }

// The same without the table, which is slow to read.
data Stamped is Json { stamp: Text = "", version: Flat<Version> }

fn stored() -> Stamped? { json.try_decode<Stamped>(try Storage.get(:local, key)) }

// It's empty until a change has been saved.
fn stored_stamp() -> Text { stored()?.stamp else "" }

// The one that the page would reopen with.
pub fn stored_version() -> Version? { stored()?.version.value }

pub type Found = nothing | unreadable | table(Toy, is_paused: Bool, Entry)

pub fn find() -> Found { found_in(Storage.get(:local, key) else return :nothing) }

pub fn found_in(text: Str) -> Found {
  Stored { version, left, .. } = json.try_decode<Stored>(text) else return :unreadable
  :table(
    Toy.opened(left.written, pattern: left.pattern) catch _ { return :unreadable },
    left.is_paused,
    Entry { version: version.value, is_unkept: left.is_unkept },
  )
}

// One tab's right to save. `latest` is what it opened with or last saved, unless it has made a
// change since.
pub type Saver { stamp: Text, is_author: Bool = false, latest: Left? }

pub fn Saver.new(take first: Left) -> Saver { Saver { stamp: stored_stamp(), latest: first } }

// This tab's table is now the one that was changed last.
pub fn Saver.take_over(edit self) { (@stamp, @is_author, @latest) = (stored_stamp(), true, none) }

pub type Outcome = saved | not_needed | failed

pub fn Saver.save(edit self, take left: Left, version: Version) -> Outcome {
  if left == @latest { return :not_needed }
  found = stored_stamp()
  if not found.is_empty() and found != @stamp { return :not_needed }
  stamp = if @is_author { page.uuid() } else { @stamp }
  text = json.encode(Stored { stamp, version: Flat(version), left })
  if not Storage.set(:local, key, text) { return :failed }
  (@stamp, @latest) = (stamp, left)
  :saved
}
