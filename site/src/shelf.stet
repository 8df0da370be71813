// The tables that have been kept, which all tabs share. Each is a file under a key of its own
// that's never written again, so a table is replaced by adding the new one and then removing the
// old.
import browser
import json
import page
import widgets/dialog
import ./names { Name }
import ./saved { SavedTable }

// A key goes on with a number, an id and the name, so even a damaged table can be listed.
pub const folder = "shelf/"

pub data Kept { key key: Text, number: Int, name: Name, file: File }

fn Kept.of(key: Str, file: File) -> Kept? {
  (number, some(rest)) = (try key.strip_prefix(folder)).cut('/') else return none
  name = Name(try rest.cut('/').1) catch _ { return none }
  Kept { key, number: try number.parse_digits(10), name, file }
}

// The latest comes first. It's none if the browser refuses.
pub fn list() -> List<Kept>? {
  files = try await Storage.files(folder)
  files.filter_map(((key, file)) => Kept.of(key, file)).sorted_by(kept => -kept.number)
}

pub type Keeping = kept | declined | failed | kept_beside_old

pub fn keep(name: Name, written: SavedTable) -> Keeping {
  var all = await list() else return :failed
  var replaced = List<Text>()

  // Another tab may keep a table under this name while the question is being asked.
  while not keys_of(name, all).all(key => replaced.has(key)) {
    if not await agrees_to_replace(name) { return :declined }
    replaced = keys_of(name, all)
    all = await list() else return :failed
  }

  if not await add(name, written, (all.first()?.number else 0) + 1) { return :failed }
  for key in replaced {
    if not await remove(key) { return :kept_beside_old }
  }

  :kept
}

fn agrees_to_replace(name: Name) -> Bool {
  await dialog.confirm(
    "Replace “{name.text}”?",
    detail: "The table that's on the shelf under that name will be lost.",
    accept: "Replace",
    is_destructive: true,
  )
}

fn keys_of(name: Name, all: [Kept]) -> List<Text> {
  all.filter(kept => kept.name.matches(name)).map(kept => kept.key)
}

fn add(name: Name, written: SavedTable, number: Int) -> Bool {
  file = Files.from_bytes(name.text, "application/json", json.encode(written))
  await Storage.set_file("{folder}{number}/{page.uuid()}/{name.text}", file)
}

// Returns false if the browser refused.
pub fn offer_to_delete(kept: Kept) -> Bool {
  not await agrees_to_delete(kept.name) or await remove(kept.key)
}

fn agrees_to_delete(name: Name) -> Bool {
  await dialog.confirm(
    "Delete “{name.text}”?",
    detail: "This can't be undone.",
    accept: "Delete",
    is_destructive: true,
  )
}

fn remove(key: Str) -> Bool { await Storage.set_file(key, none) }
