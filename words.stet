// The words of a hymn, with their syllables and stresses marked.

import ./marked {
  Syntax, first_bad_group, has_letter, padded, read_pieces, window, without_invisibles,
}
import ./punctuation {
  count_quotation_marks, first_number, first_unsingable_word, has_typeset_dash, with_missing_spaces,
  with_plain_dashes, with_punctuation_joined,
}

// A light syllable sits well on any beat. Most small words and secondary stresses are light.
pub type Stress = unstressed | light | stressed

pub data Syllable { text: Text, stress: Stress, ends_word: Bool = true }
pub data Line { syllables: List<Syllable> } where not syllables.is_empty()
pub data Verse { lines: List<Line> } where not lines.is_empty()

// The refrain is sung after every verse, and is empty if the hymn has none.
pub data Hymn { title: Text, verses: List<Verse>, refrain: List<Line> = [] }
  where not verses.is_empty()

// The lines that are sung for a verse.
pub inline fn with_refrain(verse: Verse, refrain: [Line]) -> List<read Line> {
  claim result == verse.lines + refrain

  var lines = List<read Line>()
  lines.reserve_exact(verse.lines.size + refrain.size)
  for line in verse.lines { lines.push(line) }
  for line in refrain { lines.push(line) }
  lines
}

// Asking for all of a hymn's syllables at once overlaps the waits for them. A cache line holds two,
// and few lines have more than 12.
pub inline fn prefetch(hymn: Hymn) {
  for verse in hymn.verses {
    for line in verse.lines {
      for index in 0..12 by 2 { line.syllables.prefetch(index) }
    }
  }
}

// Line numbers count from 1, as an editor's do.
pub type WordsError =
  | no_words
  | bad_word(Int, Text)
  | number(Int, Text)
  | early_refrain(Int)
  | empty_refrain(Int)
  | second_refrain(Int)

WordsError is Shown {
  fn text(self) -> Text {
    match self {
      :no_words => "the hymn has no words"
      :bad_word(line, word) => "line {line}: {word} has an empty syllable or a misplaced mark"
      :number(line, word) => {
        advice = "leave out verse numbers, and spell out a number that's sung"
        "line {line}: {word} has a number, so {advice}"
      }
      :early_refrain(line) => "line {line}: the refrain has to come after a verse"
      :empty_refrain(line) => "line {line}: the refrain has no words below its heading"
      :second_refrain(line) => "line {line}: the hymn already has a refrain, so write it only once"
    }
  }
}

// Reads words such as "A-*maz-ing *grace, +how *sweet the *sound". Hyphens divide syllables, a *
// marks a stressed one and a + a light one. Blank lines divide verses, and a line that says
// only "Refrain" or "Chorus" begins the refrain.
pub fn Hymn.parse(take title: Text, marked: Str) -> Hymn fails WordsError {
  var text = padded(marked)
  if has_typeset_dash(text) { text = with_plain_dashes(text) }
  (verses, refrain) = parse_verses(with_missing_spaces(text))
  if verses.is_empty() { fail :no_words }
  Hymn { title, verses, refrain }
}

// Also returns the refrain.
simd fn parse_verses(text: Str) -> (List<Verse>, List<Line>) fails WordsError {
  var verses = List<Verse>(), lines = List<Line>(), at = 0, line_number = 0

  // The refrain is read as a verse, and taken out at the end.
  var heading: Heading? = none

  // How many quotation marks the verse has before `counted_to`. Few lines need to know.
  var marks = 0, counted_to = 0
  verses.reserve(8)
  lines.reserve(8)
  while at <= text.size - window {
    line_number += 1
    if lines.is_empty() { (marks, counted_to) = (0, at) }
    (syllables, next) =
      parse_line(text, at) else fail :bad_word(line_number, first_bad_group(text[at..], syntax))
    line = text[at..next]
    if 1 <= syllables.size <= 2 and is_refrain_heading(line) {
      if heading is not none { fail :second_refrain(line_number) }
      if not lines.is_empty() { verses.push(Verse { lines: lines.take() }) }
      if verses.is_empty() { fail :early_refrain(line_number) }
      heading = Heading { line_number, verses_above: verses.size }
    } else if syllables.any(syllable => not has_letter(syllable.text)) {
      if first_unsingable_word(line) is some(word) { fail :bad_word(line_number, word) }
      if first_number(line) is some(word) { fail :number(line_number, word) }
      marks += count_quotation_marks(text[counted_to..at])
      counted_to = at
      lines.push(Line { syllables: with_punctuation_joined(syllables, marks) })
    } else if not syllables.is_empty() {
      lines.push(Line { syllables })
    } else if not lines.is_empty() {
      // The next verse most likely has as many lines.
      size = lines.size
      verses.push(Verse { lines: lines.take() })
      lines.reserve_exact(size)
    } else if heading?.verses_above == verses.size {
      break  // The refrain is empty.
    }

    at = next
  }

  if not lines.is_empty() { verses.push(Verse { lines }) }
  found = heading else return (verses, [])
  if found.verses_above == verses.size { fail :empty_refrain(found.line_number) }
  refrain = verses.remove(found.verses_above).lines
  (verses, refrain)
}

data Heading { line_number: Int, verses_above: Size }

// Its first letter rules most lines out quickly.
fn is_refrain_heading(line: Str) -> Bool {
  if line.trim_start()[0].lower_ascii() is not 'r' | 'c' { return false }
  visible = without_invisibles(line)
  word = visible.trim().trim_suffix(":").trim_end()
  word.equals_no_case_ascii("refrain") or word.equals_no_case_ascii("chorus")
}

const syntax = Syntax { stop: '\n', joiners: ['-', '-'], reserved: none }

// Also returns where the next line starts, or returns none if the line has a bad word.
inline fn parse_line(text: Str, start: Int) -> (List<Syllable>, Int)? {
  read_pieces(text, start, syntax, (take letters, around) => {
    Syllable {
      text: letters,
      stress: stress_marks[Int(around.first)],
      ends_word: around.after != '-',
    }
  })
}

// The stress of a syllable that begins with each byte.
const stress_marks: List<Stress> = List.filled_by(256, byte => if byte == '*' {
  Stress.stressed
} else if byte == '+' {
  Stress.light
} else {
  Stress.unstressed
})
