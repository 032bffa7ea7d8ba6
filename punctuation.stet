// Keeps the punctuation and numbers in marked words from being sung, and from making two syllables
// one.

import masks
import unicode
import ./marked { has_letter, is_digit, window }
import ./words { Line, Syllable }

// Whether a text has nothing in it to sing. Its first byte rules most texts out quickly.
inline fn is_silent(text: Str) -> Bool {
  not (text.get(0) is some(byte) and byte.is_letter()) and text.chars.all(is_silent_char)
}

// An ampersand is sung, as "and".
fn is_silent_char(char: Char) -> Bool { char != '&' and unicode.is_punctuation_or_symbol(char) }

// Any dash or hyphen but ASCII's.
fn is_typeset_dash(char: Char) -> Bool {
  Int(char) > 127 and unicode.category(char) is :dash_punctuation
}

pub fn has_typeset_dash(marked: Str) -> Bool {
  not marked.bytes.is_ascii() and marked.chars.any(is_typeset_dash)
}

type Place = before_syllable | in_syllable | after_dash

// Makes each typeset hyphen a plain one, and puts a space after the dashes that end a word.
pub fn with_plain_dashes(marked: Str) -> Text {
  var text = "", place = Place.before_syllable
  for written in marked.chars {
    char: Char = if written is '\u{2010}' | '\u{2011}' { '-' } else { written }
    if char is '-' | ' ' | '\n' {
      place = :before_syllable
    } else if is_typeset_dash(char) {
      if place is :in_syllable { place = :after_dash }
    } else {
      if place is :after_dash {
        text.push(' ')
        place = :before_syllable
      }

      if not is_silent_char(char) { place = :in_syllable }
    }

    text.push_char(char)
  }

  text
}

// These signs end a word, if its syllable has a letter on each side of them.
inline fn is_word_ending(char: Char) -> Bool { char is ',' | '.' | ';' | ':' | '!' | '?' | '…' }

// Puts a space after each run of those signs that ends a word in mid-syllable. The text has to be
// padded, and to have plain dashes.
pub fn with_missing_spaces(take marked: Text) -> Text {
  var text = "", copied = 0, end = 0
  while next_crowded_sign(marked, end) is some(sign) {
    start = (marked.bytes[..sign].find_last_where(is_syllable_gap) else -1) + 1
    end = sign + (marked.bytes[sign..].find_where(is_syllable_gap) else panic("it's padded"))
    for word_end in word_ends_in(marked[start..end]) {
      text.add(marked[copied..start + word_end])
      text.push(' ')
      copied = start + word_end
    }
  }

  if text.is_empty() { marked } else { text + marked[copied..] }
}

// Finds a byte that may be one of those signs, and doesn't end its syllable. Few texts have any.
simd fn next_crowded_sign(text: Str, from: Int) -> Int? {
  for at in from..text.size - window by window {
    (bytes, next) = (text.bytes[at..at + window], text.bytes[at + 1..at + 1 + window])
    found = masks.bitmask_x64(k => may_be_word_ending(bytes[k]) & (not is_syllable_gap(next[k])))
    if found != 0 { return at + masks.first_set_bit(found) }
  }

  none
}

// An ellipsis has three bytes, and this looks for its last.
inline fn may_be_word_ending(byte: u8) -> Bool { is_word_ending(Char(byte)) | (byte == "…"[2]) }

inline fn is_syllable_gap(byte: u8) -> Bool { (byte == '-') | (byte == ' ') | (byte == '\n') }

// Where words end within what's written as one syllable. Between two letters, that's after the
// first run of signs.
fn word_ends_in(written: Str) -> List<Int> {
  var ends = List<Int>(), follows_letter = false, run_end: Int? = none
  for (at, char) in unicode.char_indices(written) {
    if unicode.is_letter(char) {
      follows_letter = true
      if run_end.take() is some(end) { ends.push(end) }
    } else if follows_letter and is_word_ending(char) and (run_end else at) == at {
      run_end = at + char.utf8_size()
    }
  }

  ends
}

// Returns the first word of a line that marks or hyphenates something silent as if it were a
// syllable, or the first of all if the whole line is silent.
pub fn first_unsingable_word(line: Str) -> Str? {
  if line.words().all(word => is_silent(word)) { return line.words().first() }
  line.words().first_where(word => {
    word.bytes.find_in(syllable_marks) is not none and word.split('-').any(part => is_silent(part))
  })
}

const syllable_marks = ascii_set("*+-")

// Returns the first word of a line that has a syllable with a digit and no letter.
pub fn first_number(line: Str) -> Str? {
  line.words().first_where(word => {
    word.split('-').any(part => part.chars.any(is_digit) and not has_letter(part))
  })
}

// Joins each silent piece to a syllable of its own line, which has to have one. Quotation marks are
// counted from the first of these lines, so that has to begin its verse or refrain.
pub fn join_punctuation(edit lines: [Line]) {
  var marks = 0
  for edit line in lines {
    if line.syllables.any(piece => is_silent(piece.text)) {
      line = Line { syllables: with_punctuation_joined(line.syllables, edit marks) }
    } else {
      marks += line.syllables.sum(syllable => count_quotation_marks(syllable.text))
    }
  }
}

// `marks` counts the quotation marks so far. At either end of the line, a silent piece has only one
// syllable to join.
fn with_punctuation_joined(take pieces: List<Syllable>, edit marks: Int) -> List<Syllable> {
  // `waiting` holds the punctuation that's on its way to the next syllable.
  var syllables = List<Syllable>(), waiting = ""
  syllables.reserve_exact(pieces.size)
  for piece in take pieces {
    marks_before = marks
    marks += count_quotation_marks(piece.text)
    if not is_silent(piece.text) {
      syllables.push(piece)
      syllables[syllables.size - 1].text.insert(0, waiting)
      waiting.clear()
    } else if syllables.is_empty() or joins_next(piece.text, marks_before, not waiting.is_empty()) {
      waiting.add(piece.text)
    } else {
      syllables[syllables.size - 1].text.add(replace(edit waiting, "") + piece.text)
    }
  }

  syllables[syllables.size - 1].text.add(waiting)
  syllables
}

// Whether a silent piece between two syllables joins the next one, and not the one before.
inline fn joins_next(piece: Str, marks_before: Int, follows_opening: Bool) -> Bool {
  is_lone_mark = piece.chars.all(is_quotation_mark) and piece.char_count() == 1
  if is_lone_mark { return marks_before % 2 == 0 }
  follows_opening or piece.chars.any(opens)
}

// Languages differ over which of these open a quotation, so they're taken to open and close by
// turns.
inline fn is_quotation_mark(char: Char) -> Bool { char is '"' | '“' | '”' | '„' | '«' | '»' }

fn count_quotation_marks(text: Str) -> Int {
  var count = 0
  for char in text.chars { count += Int(is_quotation_mark(char)) }
  count
}

fn opens(char: Char) -> Bool {
  unicode.category(char) is :open_punctuation | :initial_punctuation
}
