// Says what work a table has, in a way that tabs can compare.
import json { Json }

// What one visit to the page has done to a table. A ready-made or reversed loop isn't work, but it
// may replace one that was drawn in another tab.
pub type Part = chose_loop | added(times: Int)

pub fn Part.additions(self) -> Int {
  if self is :added(times) { times } else { 0 }
}

// It's stored as a number.
pub Part is StandIn {
  fn stand_in(self) -> Int { @additions() }

  fn from_stand_in(take times: Int) -> Part? {
    if times == 0 { Part.chose_loop } else { Part.added(times) }
  }
}

// Copies of a table share an `origin` until something is taken away from one. `parts` has what each
// visit has done to it since.
pub data Version { origin: Text = "", parts: Map<Text, Part> = Map() }
pub Version is Json { parts as "changes" }

pub fn Version.additions_by(self, visit: Str) -> Int { @parts.get(visit)?.additions() else 0 }

pub fn Version.add(edit self, visit: Str) { @parts[visit] = :added(@additions_by(visit) + 1) }

pub fn Version.choose_loop(edit self, visit: Str) {
  if not @parts.has(visit) { @parts[visit] = :chose_loop }
}

// Whether this is the earlier table, or comes from it by adding things and choosing loops.
pub fn Version.carries_on(self, earlier: Version) -> Bool {
  @origin == earlier.origin
    and earlier.parts.all((visit, part) => @additions_by(visit) >= part.additions())
}
