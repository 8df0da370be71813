// The table that was left, which the browser keeps from one visit to the next.
import json { Json }
import page
import ./patterns { Pattern }
import ./saved { SavedTable }
import ./toy { Toy }

pub const key = "table"

pub data Left { written: SavedTable, pattern: Pattern?, is_paused: Bool }

pub fn Left.of(shown: Toy, is_paused: Bool) -> Left {
  Left { written: SavedTable.of(shown), pattern: shown.pattern, is_paused }
}

// All tabs share one of these, and each may only save while it has the stamp that it last saw. The
// tab that made the latest change renews the stamp whenever it saves, which shuts the others out.
data Stored { stamp: Text, left: Left }
Stored is Json { is_saved = true }

data Stamped is Json { stamp: Text }

// It's empty until a change has been saved.
fn stored_stamp() -> Text {
  json.try_decode<Stamped>(Storage.get(:local, key) else return "")?.stamp else ""
}

pub type Found = nothing | unreadable | table(Toy, is_paused: Bool)

pub fn find() -> Found { found_in(Storage.get(:local, key) else return :nothing) }

pub fn found_in(text: Str) -> Found {
  left = (json.try_decode<Stored>(text) else return :unreadable).left
  :table(
    Toy.opened(left.written, pattern: left.pattern) catch _ { return :unreadable },
    left.is_paused,
  )
}

// One tab's right to save. `latest` is what it opened with or last saved, unless it has made a
// change since. `own_stamp` is what its table was last stored under, which is older than `stamp` if
// it has taken over but failed to save.
pub type Saver { stamp: Text, own_stamp: Text, is_author: Bool = false, latest: Left? }

pub fn Saver.new(take first: Left) -> Saver {
  stamp = stored_stamp()
  Saver { stamp, own_stamp: stamp, latest: first }
}

// Whether the page would reopen with another tab's table.
pub fn Saver.is_displaced(self) -> Bool {
  found = stored_stamp()
  not found.is_empty() and found != @own_stamp
}

// This tab's table is now the one that was changed last.
pub fn Saver.take_over(edit self) {
  (@stamp, @is_author, @latest) = (stored_stamp(), true, none)
}

pub type Outcome = saved | not_needed | failed

pub fn Saver.save(edit self, take left: Left) -> Outcome {
  if left == @latest { return :not_needed }
  found = stored_stamp()
  if not found.is_empty() and found != @stamp { return :not_needed }
  stamp = if @is_author { page.uuid() } else { @stamp }
  if not Storage.set(:local, key, json.encode(Stored { stamp, left })) { return :failed }
  (@stamp, @own_stamp, @latest) = (stamp, stamp, left)
  :saved
}
