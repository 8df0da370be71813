// What a table may be called.
import unicode

pub const longest_name = 40

// A character is what a reader would count as one, however many code points it takes.
pub type Name { pub readonly text: Text }

pub table BadName | reason: Str {
  blank           | "A name needs at least one character that isn't a space."
  too_long        | "A name can't have more than 40 characters."
}

pub fn Name.new(typed: Str) -> Name {
  text = unicode.trim(typed)
  if text.is_empty() { fail BadName.blank }
  if unicode.grapheme_count(text) > longest_name { fail BadName.too_long }
  Name { text }
}

// Whether the two are the same, ignoring case.
pub fn Name.matches(self, other: Name) -> Bool {
  unicode.name_key(@text) == unicode.name_key(other.text)
}

expect Name("  Mill  ").text == "Mill" and Name("\u{a0}Rope  1\t").text == "Rope  1"
expect Name("") fails BadName.blank
expect Name("   ") fails BadName.blank

test "a name has up to 40 characters of any kind, not counting the spaces at its ends" {
  character = each("a", "é", "e\u{301}", "水", "👩‍🔧")
  expect Name(" {character.repeat(40)} ").text == character.repeat(40)
  expect Name(character.repeat(41)) fails BadName.too_long
}

test "names match whatever their case, but accents count" {
  expect Name("Mill").matches(Name("mILL")) and Name("MÜHLE").matches(Name("mu\u{308}hle"))
  expect not Name("Mühle").matches(Name("Muhle")) and not Name("Mill").matches(Name("Mill 2"))
}
