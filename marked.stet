// What the parsers of marked words and marked music share.

import masks
import unicode

// How many bytes a parser looks at together.
pub const window = 64

const padding = "\n".repeat(window)

// Returns the text with only plain spaces and line breaks, and with newlines after it, so that a
// whole window can be read from anywhere in it.
pub fn padded(marked: Str) -> Text {
  var text = ""
  text.reserve(marked.size + window)
  if is_plain(marked) {
    text.add(marked)
  } else {
    for line in marked.split('\n') { add_plain_line(edit text, line.trim_end_chars("\r")) }
  }

  text.add(padding)
  text
}

// Whether it's all printable ASCII and newlines.
simd fn is_plain(marked: Str) -> Bool {
  var highest: u8 = 0
  for byte in marked.bytes {
    highest = max(highest, if byte == '\n' { 0 } else { byte -% ' ' })
  }

  highest <= '~' - ' '
}

// An invisible character is kept only within a word, where some scripts need one. Anywhere else it
// could pass for a syllable or a note.
fn add_plain_line(edit text: Text, line: Str) {
  var previous: Char = ' '
  for written in line.chars {
    char = plain_char(written)
    if not is_invisible(char) {
      previous = char
    } else if previous.is_space() or unicode.is_punctuation_or_symbol(previous) {
      continue
    }

    text.push_char(char)
  }

  text.push('\n')
}

inline fn plain_char(char: Char) -> Char {
  if char is '\r' | '\u{b}' | '\u{85}' | '\u{2028}' | '\u{2029}' { return '\n' }
  if char.is_space() { ' ' } else { char }
}

pub inline fn is_invisible(char: Char) -> Bool {
  if char is ' '..='~' | '\n' { return false }
  unicode.is_default_ignorable(char) or unicode.category(char) is :control
}

pub fn without_invisibles(text: Str) -> Text {
  Text.from_chars(text.chars.filter(char => not is_invisible(char)))
}

pub inline fn has_letter(text: Str) -> Bool {
  (text.get(0) is some(byte) and byte.is_letter()) or text.chars.any(unicode.is_letter)
}

// Verse numbers are often printed raised or circled, which Unicode classes as other numbers.
pub fn is_digit(char: Char) -> Bool { unicode.category(char) is :decimal_number | :other_number }

// A run of pieces ends at `stop` or a newline. The `joiners` divide a group into pieces, and no
// piece may hold the `reserved` byte, or a mark except as its first byte.
pub data Syntax { stop: Ascii, joiners: [Ascii; 2], reserved: u8? }

// A piece's first byte, which may be its mark, and the bytes that divide it from its neighbors.
pub data Around { before: u8, first: u8, after: u8 }

// Reads a line's syllables or a phrase's notes from a padded text, and passes each to `make`
// without its mark. Also returns the position after the stop. Returns none if a piece is malformed.
pub inline fn read_pieces<T: Owned>(
  text: Str,
  from: Int,
  syntax: Syntax,
  make: fn(take Text, Around) -> T,
) -> (List<T>, Int)? {
  var pieces = List<T>(), at = from, start = from, before: u8 = ' ', stray_marks = 0
  loop {
    bytes = text.bytes[at..at + window]
    stops = masks.bitmask_x64(k => (bytes[k] == '\n') | (bytes[k] == syntax.stop))
    in_run = stops ^ (stops -% 1)
    if syntax.reserved is some(reserved)
        and (masks.bitmask_x64(k => bytes[k] == reserved) & in_run) != 0 {
      return none
    }

    stray_marks += (masks.bitmask_x64(k => is_mark(bytes[k])) & in_run).count_ones()
    var ends = (masks.bitmask_x64(k => is_gap(bytes[k]) | syntax.joins(bytes[k])) | stops) & in_run
    pieces.reserve_exact((ends & ~(ends <<% 1) & ~u64(start == at)).count_ones())
    while ends != 0 {
      end = at + masks.first_set_bit(ends)
      ends = masks.clear_first_set_bit(ends)
      around = Around { before, first: text[start], after: text[end] }
      mark_size = Int(is_mark(around.first))
      if start + mark_size < end {
        pieces.push(make(text_between(text, start + mark_size, end), around))
        stray_marks -= mark_size
      } else if syntax.joins(before) or syntax.joins(around.after) {
        return none
      }

      (start, before) = (end + 1, around.after)
    }

    if stops != 0 {
      return if stray_marks == 0 { (pieces, start) } else { none }
    }

    at += window
  }
}

// Returns the word, or the group of notes, for which read_pieces refused the run at the text's
// start.
pub fn first_bad_group(text: Str, syntax: Syntax) -> Str {
  text.cut(syntax.stop).0.words().first_where(group => is_malformed(group, syntax))
    else panic("the run was refused for one of its groups")
}

pub fn is_malformed(group: Str, syntax: Syntax) -> Bool {
  if syntax.reserved is some(reserved) and group.has(reserved) { return true }
  for part in group.split(syntax.joiners[0]) {
    for piece in part.split(syntax.joiners[1]) {
      // A mark anywhere else usually means a missing hyphen or space, which would lose a piece.
      letters = piece.strip_prefix("*") else piece.trim_prefix("+")
      if letters.is_empty() or letters.has('*') or letters.has('+') { return true }
    }
  }

  false
}

inline fn Syntax.joins(self, byte: u8) -> Bool { (byte == @joiners[0]) | (byte == @joiners[1]) }

// A padded text has no other white space.
inline fn is_gap(byte: u8) -> Bool { (byte == ' ') | (byte == '\n') }

inline fn is_mark(byte: u8) -> Bool { (byte == '*') | (byte == '+') }

// The least room that any Text is given.
const least_room = 16

// Copies part of a padded text. Copying a fixed size and cutting it short is quicker than a
// branch on the size, which a processor can't predict.
inline fn text_between(text: Str, start: Int, end: Int) -> Text {
  if end - start > least_room or not text.is_boundary(start + least_room) {
    return text[start..end]
  }

  var copied: Text = text[start..start + least_room]
  copied.truncate(end - start)
  copied
}
