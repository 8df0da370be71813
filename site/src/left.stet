// The table that was left, which the browser keeps from one visit to the next.
import json { Json }
import page
import ./patterns { Pattern }
import ./saved { SavedTable }
import ./toy { Toy }

pub const key = "table"

// `is_unkept` is whether it has the person's own work, which hasn't been kept or downloaded.
pub data Left { written: SavedTable, pattern: Pattern?, is_paused: Bool, is_unkept: Bool = false }

pub fn Left.of(shown: Toy, is_paused: Bool, is_unkept: Bool) -> Left {
  Left { written: SavedTable.of(shown), pattern: shown.pattern, is_paused, is_unkept }
}

// All tabs share one of these, and each may only save while it has the stamp that it last saw. The
// tab that made the latest change renews the stamp whenever it saves, which shuts the others out.
// `origin` stays the same for as long as each change carries on from the table that was stored.
data Stored { stamp: Text, origin: Text = "", left: Left }
Stored is Json { is_saved = true }

data Stamped is Json { stamp: Text = "", origin: Text = "" }

// Both are empty until a change has been saved.
fn stored() -> Stamped {
  json.try_decode<Stamped>(Storage.get(:local, key) else return Stamped {}) else Stamped {}
}

pub type Found = nothing | unreadable | table(Toy, is_paused: Bool, is_unkept: Bool)

pub fn find() -> Found { found_in(Storage.get(:local, key) else return :nothing) }

pub fn found_in(text: Str) -> Found {
  left = (json.try_decode<Stored>(text) else return :unreadable).left
  :table(
    Toy.opened(left.written, pattern: left.pattern) catch _ { return :unreadable },
    left.is_paused,
    left.is_unkept,
  )
}

// One tab's right to save. `latest` is what it opened with or last saved, unless it has made a
// change since. `own_stamp` is what its table was last stored under, which is older than `stamp` if
// it has taken over but failed to save.
pub type Saver {
  stamp: Text,
  own_stamp: Text,
  origin: Text,
  is_author: Bool = false,
  latest: Left?,
}

pub fn Saver.new(take first: Left) -> Saver {
  found = stored()
  Saver { stamp: found.stamp, own_stamp: found.stamp, origin: found.origin, latest: first }
}

// What the page would reopen with. It's `carried_on` if another tab has gone on with this table.
pub type Reopening = this_table | carried_on | another_table

pub fn Saver.reopening(self) -> Reopening {
  found = stored()
  if found.stamp.is_empty() or found.stamp == @own_stamp { return :this_table }
  if found.origin == @origin { :carried_on } else { :another_table }
}

// This tab's table is now the one that was changed last.
pub fn Saver.take_over(edit self, is_new_table: Bool) {
  (@stamp, @is_author, @latest) = (stored().stamp, true, none)
  if is_new_table or @stamp != @own_stamp { @origin = page.uuid() }
}

pub type Outcome = saved | not_needed | failed

pub fn Saver.save(edit self, take left: Left) -> Outcome {
  if left == @latest { return :not_needed }
  found = stored().stamp
  if not found.is_empty() and found != @stamp { return :not_needed }
  stamp = if @is_author { page.uuid() } else { @stamp }
  if not Storage.set(:local, key, json.encode(Stored { stamp, origin: @origin, left })) {
    return :failed
  }

  (@stamp, @own_stamp, @latest) = (stamp, stamp, left)
  :saved
}
