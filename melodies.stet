// Tells which of a book's entries are the same melody. Musicians know a tune by its name.

import unicode
import ./marked { is_invisible }
import ./tunes { Tune }

// Whether the entries at two indexes are one melody.
pub spec fn is_same_melody(tunes: [Tune], a: Int, b: Int) -> Bool {
  a == b or (key_at(tunes, a) is some(key) and key_at(tunes, b) == key)
}

spec fn key_at(tunes: [Tune], index: Int) -> Text? { melody_key((try tunes.get(index)).name) }

// Returns a name without its capitals, spaces and punctuation, or none if that leaves nothing.
fn melody_key(name: Str) -> Text? {
  var key = ""
  for char in unicode.name_key(name).chars {
    if not is_ignored(char) { key.push_char(char) }
  }

  if key.is_empty() { none } else { key }
}

// All of ASCII's signs pass for punctuation. Other symbols count, since E♭ isn't E.
fn is_ignored(char: Char) -> Bool {
  if Int(char) < 128 { return char is not 'a'..='z' | '0'..='9' }
  char.is_space() or is_invisible(char) or unicode.category(char).label.starts_with("P")
}
