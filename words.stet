// The words of a hymn, with their syllables and stresses marked.

import ./marked {
  Syntax, first_bad_group, has_letter, padded, read_pieces, window, without_invisibles,
}
import ./punctuation {
  first_number, first_unsingable_word, has_typeset_dash, join_punctuation, with_missing_spaces,
  with_plain_dashes,
}

// A light syllable sits well on any beat. Most small words and secondary stresses are light.
pub type Stress = unstressed | light | stressed

pub data Syllable { text: Text, stress: Stress, ends_word: Bool = true }
pub data Line { syllables: List<Syllable> } where not syllables.is_empty()
pub data Verse { lines: List<Line> } where not lines.is_empty()

// The refrain is sung after every verse, and is empty if the hymn has none.
pub data Hymn { title: Text, verses: List<Verse>, refrain: List<Line> = [] }
  where not verses.is_empty()

// The lines that are sung for a verse.
pub inline fn with_refrain(verse: Verse, refrain: [Line]) -> List<read Line> {
  claim result == verse.lines + refrain

  var lines = List<read Line>()
  lines.reserve_exact(verse.lines.size + refrain.size)
  for line in verse.lines { lines.push(line) }
  for line in refrain { lines.push(line) }
  lines
}

// Asking for all of a hymn's syllables at once overlaps the waits for them. A cache line holds two,
// and few lines have more than 12.
pub inline fn prefetch(hymn: Hymn) {
  for verse in hymn.verses {
    for line in verse.lines {
      for index in 0..12 by 2 { line.syllables.prefetch(index) }
    }
  }
}

// Line numbers count from 1, as an editor's do.
pub type WordsError =
  | no_words
  | bad_word(Int, Text)
  | number(Int, Text)
  | early_refrain(Int)
  | empty_refrain(Int)
  | second_refrain(Int)

WordsError is Shown {
  fn text(self) -> Text {
    match self {
      :no_words => "the hymn has no words"
      :bad_word(line, word) => "line {line}: {word} has an empty syllable or a misplaced mark"
      :number(line, word) => {
        advice = "leave out verse numbers, and spell out a number that's sung"
        "line {line}: {word} has a number, so {advice}"
      }
      :early_refrain(line) => "line {line}: the refrain has to come after a verse"
      :empty_refrain(line) => "line {line}: the refrain has no words below its heading"
      :second_refrain(line) => "line {line}: the hymn already has a refrain, so write it only once"
    }
  }
}

// Reads words such as "A-*maz-ing *grace, +how *sweet the *sound". Hyphens divide syllables, a *
// marks a stressed one and a + a light one. Blank lines divide verses, and a line that says
// only "Refrain" or "Chorus" begins the refrain.
pub fn Hymn.parse(take title: Text, marked: Str) -> Hymn fails WordsError {
  var text = padded(marked)
  if has_typeset_dash(text) { text = with_plain_dashes(text) }
  (verses, refrain) = parse_verses(with_missing_spaces(text))
  if verses.is_empty() { fail :no_words }
  Hymn { title, verses, refrain }
}

// Also returns the refrain.
simd fn parse_verses(text: Str) -> (List<Verse>, List<Line>) fails WordsError {
  var reader = Reader { text }, verses = List<Verse>(), refrain = List<Line>()
  verses.reserve(8)
  while not reader.is_done() {
    (lines, ends_at_heading) = reader.read_stanza()
    if not lines.is_empty() { verses.push(Verse { lines }) }
    if ends_at_heading {
      if not refrain.is_empty() { fail :second_refrain(reader.line_number) }
      if verses.is_empty() { fail :early_refrain(reader.line_number) }
      refrain = reader.read_refrain()
    }
  }

  (verses, refrain)
}

// Goes through a padded text. `line_number` is that of the last line that it read, and
// `likely_size` is a guess at how many lines the next stanza has.
data Reader { text: Str, at: Int = 0, line_number: Int = 0, likely_size: Size = 8 }

inline fn Reader.is_done(self) -> Bool { @at > @text.size - window }

// Reads the lines below the heading that was just read.
inline fn Reader.read_refrain(edit self) -> List<Line> fails WordsError {
  heading_line = @line_number
  (lines, ends_at_heading) = @read_stanza()
  if ends_at_heading { fail :second_refrain(@line_number) }
  if lines.is_empty() { fail :empty_refrain(heading_line) }
  lines
}

// A stanza is a verse or the refrain. This reads lines up to a blank one, a refrain's heading or
// the end of the text, and also returns whether it was a heading.
inline fn Reader.read_stanza(edit self) -> (List<Line>, Bool) fails WordsError {
  var lines = List<Line>(), ends_at_heading = false, lines_to_join = 0
  while not @is_done() {
    (syllables, written) = @read_line()
    ends_at_heading = 1 <= syllables.size <= 2 and is_refrain_heading(written)
    if syllables.is_empty() or ends_at_heading { break }

    // Only a piece with no letter can be a number or punctuation. Few lines have one, so joining
    // punctuation stops after the last that does.
    if syllables.any(syllable => not has_letter(syllable.text)) {
      check_is_singable(written, @line_number)
      lines_to_join = lines.size + 1
    }

    if lines.is_empty() { lines.reserve_exact(@likely_size) }
    lines.push(Line { syllables })
  }

  if lines_to_join > 0 { join_punctuation(edit lines[..lines_to_join]) }
  if not lines.is_empty() { @likely_size = lines.size }
  (lines, ends_at_heading)
}

// Also returns the line as it's written. Punctuation that stands alone still counts as a syllable.
inline fn Reader.read_line(edit self) -> (List<Syllable>, Str) fails WordsError {
  start = @at
  @line_number += 1
  (syllables, next) = parse_line(@text, start)
    else fail :bad_word(@line_number, first_bad_group(@text[start..], syntax))
  @at = next
  (syllables, @text[start..next])
}

fn check_is_singable(line: Str, line_number: Int) fails WordsError {
  if first_unsingable_word(line) is some(word) { fail :bad_word(line_number, word) }
  if first_number(line) is some(word) { fail :number(line_number, word) }
}

// Its first letter rules most lines out quickly.
fn is_refrain_heading(line: Str) -> Bool {
  if line.trim_start()[0].lower_ascii() is not 'r' | 'c' { return false }
  visible = without_invisibles(line)
  word = visible.trim().trim_suffix(":").trim_end()
  word.equals_no_case_ascii("refrain") or word.equals_no_case_ascii("chorus")
}

const syntax = Syntax { stop: '\n', joiners: ['-', '-'], reserved: none }

// Also returns where the next line starts, or returns none if the line has a bad word.
inline fn parse_line(text: Str, start: Int) -> (List<Syllable>, Int)? {
  if text[start] == '\n' { return ([], start + 1) }
  read_pieces(text, start, syntax, (take letters, around) => {
    Syllable {
      text: letters,
      stress: stress_marks[Int(around.first)],
      ends_word: around.after != '-',
    }
  })
}

// The stress of a syllable that begins with each byte.
const stress_marks: List<Stress> = List.filled_by(256, byte => if byte == '*' {
  Stress.stressed
} else if byte == '+' {
  Stress.light
} else {
  Stress.unstressed
})
