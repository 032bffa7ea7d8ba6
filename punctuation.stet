// Keeps the punctuation and numbers in marked words from being sung, and dashes from making two
// syllables one.

import unicode
import ./words { Syllable }

pub inline fn has_letter(text: Str) -> Bool {
  (text.get(0) is some(byte) and byte.is_letter()) or text.chars.any(unicode.is_letter)
}

// Whether a text has nothing in it to sing.
fn is_silent(text: Str) -> Bool { text.chars.all(is_silent_char) }

// An ampersand is sung, as "and".
fn is_silent_char(char: Char) -> Bool { char != '&' and unicode.is_punctuation_or_symbol(char) }

// Any dash or hyphen but ASCII's.
fn is_typeset_dash(char: Char) -> Bool {
  Int(char) > 127 and unicode.category(char) is :dash_punctuation
}

pub fn has_typeset_dash(marked: Str) -> Bool {
  not marked.bytes.is_ascii() and marked.chars.any(is_typeset_dash)
}

type Place = before_syllable | in_syllable | after_dash

// Makes each typeset hyphen a plain one, and puts a space after the dashes that end a word.
pub fn with_plain_dashes(marked: Str) -> Text {
  var text = "", place = Place.before_syllable
  for written in marked.chars {
    char: Char = if written is '\u{2010}' | '\u{2011}' { '-' } else { written }
    if char is '-' | ' ' | '\n' {
      place = :before_syllable
    } else if is_typeset_dash(char) {
      if place is :in_syllable { place = :after_dash }
    } else {
      if place is :after_dash {
        text.push(' ')
        place = :before_syllable
      }

      if not is_silent_char(char) { place = :in_syllable }
    }

    text.push_char(char)
  }

  text
}

// Returns the first word of a line that marks or hyphenates something silent as if it were a
// syllable, or the first of all if the whole line is silent.
pub fn first_unsingable_word(line: Str) -> Str? {
  if line.words().all(word => is_silent(word)) { return line.words().first() }
  line.words().first_where(word => {
    word.bytes.find_in(syllable_marks) is not none and word.split('-').any(part => is_silent(part))
  })
}

const syllable_marks = ascii_set("*+-")

// Returns the first word of a line that has a syllable with a digit and no letter.
pub fn first_number(line: Str) -> Str? {
  line.words().first_where(word => {
    word.split('-').any(part => part.chars.any(is_digit) and not has_letter(part))
  })
}

// Verse numbers are often printed raised or circled, which Unicode classes as other numbers.
fn is_digit(char: Char) -> Bool { unicode.category(char) is :decimal_number | :other_number }

// Joins each silent piece of a line to the syllable before it, or to the next one if it begins the
// line or opens a bracket or a quotation. At least one of the pieces has to be a syllable.
pub fn with_punctuation_joined(take pieces: List<Syllable>) -> List<Syllable> {
  var syllables = List<Syllable>(), opening = ""
  for piece in take pieces {
    if not is_silent(piece.text) {
      syllables.push(Syllable { ..piece, text: replace(edit opening, "") + piece.text })
    } else if syllables.is_empty() or not opening.is_empty() or piece.text.chars.any(opens) {
      opening.add(piece.text)
    } else {
      syllables[syllables.size - 1].text.add(piece.text)
    }
  }

  syllables[syllables.size - 1].text.add(opening)
  syllables
}

fn opens(char: Char) -> Bool {
  unicode.category(char) is :open_punctuation | :initial_punctuation
}
