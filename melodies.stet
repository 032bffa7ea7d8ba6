// Tells which of a book's entries are the same melody. Musicians know a tune by its name.

import unicode
import ./marked { is_invisible }
import ./tunes { Tune }

// Whether the entries at two indexes are one melody.
pub spec fn is_same_melody(tunes: [Tune], a: Int, b: Int) -> Bool {
  a == b or (key_at(tunes, a) is some(key) and key_at(tunes, b) == key)
}

spec fn key_at(tunes: [Tune], index: Int) -> Text? { melody_key((try tunes.get(index)).name) }

// Whether each entry has a number, which it shares with just the other entries of its melody.
pub spec fn are_melodies_of(melodies: [Size], tunes: [Tune]) -> Bool {
  melodies.size == tunes.size and every a in 0..tunes.size {
    every b in 0..tunes.size { (melodies[a] == melodies[b]) == is_same_melody(tunes, a, b) }
  }
}

// Numbers each entry's melody by the first entry that has it.
pub fn melodies_of(tunes: [Tune]) -> List<Size> {
  claim are_melodies_of(result, tunes)

  var melodies = List<Size>(), firsts = Map<Text, Size>()
  for index, tune in tunes {
    invariant melodies.size == index
    invariant every key, first in firsts { first < index and key_at(tunes, first) == key }
    invariant every i in 0..index {
      if key_at(tunes, i) is some(key) { firsts.get(key) == melodies[i] } else { melodies[i] == i }
    }

    melodies.push(
      if melody_key(tune.name) is some(key) { firsts.get_or_insert(key, index) } else { index }
    )
  }

  melodies
}

// The melodies of the entries at these indexes.
pub spec fn melodies_among(entries: [Size], melodies: [Size]) -> SpecSet<Size> {
  claim every index in entries {
    if index < melodies.size { result.has(melodies[index]) }
  }

  claim every melody in result.keys() {
    any index in entries { melodies.get(index) == melody }
  }

  SpecSet.of(entries.filter_map(index => melodies.get(index)))
}

pub fn count_melodies(entries: [Size], melodies: [Size]) -> Size {
  claim result == melodies_among(entries, melodies).size()

  found = Set.of(entries.map(index => melodies[index]))
  prove SpecSet.of(found.keys()) == melodies_among(entries, melodies)
  found.size
}

// Returns a name without its capitals, spaces and punctuation, or none if that leaves nothing.
fn melody_key(name: Str) -> Text? {
  var key = ""
  for char in unicode.name_key(name).chars {
    if not is_ignored(char) { key.push_char(char) }
  }

  if key.is_empty() { none } else { key }
}

// All of ASCII's signs pass for punctuation. Other symbols count, since E♭ isn't E.
fn is_ignored(char: Char) -> Bool {
  if Int(char) < 128 { return char is not 'a'..='z' | '0'..='9' }
  char.is_space() or is_invisible(char) or unicode.category(char).label.starts_with("P")
}
