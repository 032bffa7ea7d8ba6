// Prints a line's words under its notes, with a ^ under each awkward syllable.

import unicode
import ./layout { SungLine }
import ./tunes { Note }
import ./underlay { SungSyllable }

// The number of spaces between columns.
const gap = 2

pub inline fn add_line(edit out: List<u8>, line: SungLine) {
  if not add_usual_line(edit out, line) { out.extend(table_of(line)) }
}

// A usual line's cells all begin and end within this many columns.
const usual_width = 160

// One row of a line, with room for a write that goes past its end.
type Strip = [u8; usual_width + 32]

const blank_strip: Strip = [' '; usual_width + 32]

// Adds what table_of would, if the line is all printable ASCII, isn't very wide, and has no row
// that ends in a space. Otherwise adds nothing, and returns false.
inline fn add_usual_line(edit out: List<u8>, line: SungLine) -> Bool {
  var notes = blank_strip, words = blank_strip, marks = blank_strip
  var column = 0, notes_end = 0, words_end = 0, marks_end = 0
  for sung in line.syllables {
    notes_end = put_note(edit notes, column, sung.notes[0]) else return false
    for note in sung.notes[1..] {
      notes[notes_end] = '_'
      notes_end = put_note(edit notes, notes_end + 1, note) else return false
    }

    words_end = put(edit words, column, sung.syllable.text) else return false
    words[words_end] = if sung.syllable.ends_word { ' ' } else { '-' }
    words_end += Int(not sung.syllable.ends_word)
    if sung.penalty() > 0 {
      marks[column] = '^'
      marks_end = column + 1
    }

    column = max(max(notes_end, words_end), marks_end) + gap
  }

  match line.repeated {
    :no_repeat => {}
    :music => notes_end = put(edit notes, column, music_again) else return false
    :words => words_end = put(edit words, column, words_again) else return false
  }

  if not (is_usual_row(notes, notes_end) and is_usual_row(words, words_end)) { return false }
  add_row(edit out, edit notes, notes_end)
  add_row(edit out, edit words, words_end)
  if marks_end > 0 { add_row(edit out, edit marks, marks_end) }
  true
}

// By beat. A weak one has no mark, so its space is written over.
const beat_marks: [u8; 3] = " +*"

inline fn put_note(edit strip: Strip, at: Int, note: Note) -> Int? {
  strip[at] = beat_marks[Int(note.beat)]
  put(edit strip, at + Int(note.beat is not :weak), note.name)
}

const spaces: u64 = 0x2020_2020_2020_2020

// Writes text where there are only spaces from `at` on, and returns where it ends.
inline fn put(edit strip: Strip, at: Int, text: Str) -> Int? {
  if at + text.size > usual_width { return none }
  if text.size < 8 {
    strip.store_le64(at, text.bytes.load_le64_padded() | (spaces <<% (8 * text.size)))
  } else {
    strip[at..at + text.size].copy_from(text.bytes)
  }

  at + text.size
}

inline fn is_usual_row(strip: Strip, end: Int) -> Bool {
  var highest: u8 = 0
  for k in 0..usual_width { highest = max(highest, strip[k] -% ' ') }
  highest <= '~' - ' ' and end > 0 and strip[end - 1] != ' '
}

inline fn add_row(edit out: List<u8>, edit strip: Strip, end: Int) {
  strip[end] = '\n'
  out.extend(strip[..end + 1])
}

const music_again = "(music again)"
const words_again = "(words again)"

// Takes any text, and measures it as a terminal would.
fn table_of(line: SungLine) -> Text {
  var notes = line.syllables.map(sung => sung.notes.map(note => marked_name(note)).join("_"))
  var words =
    line.syllables.map(sung => sung.syllable.text + if sung.syllable.ends_word { "" } else { "-" })
  match line.repeated {
    :no_repeat => {}
    :music => notes.push(music_again)
    :words => words.push(words_again)
  }

  var rows: List<List<Text>> = [notes, words]
  if line.syllables.any(sung => sung.penalty() > 0) {
    rows.push(line.syllables.map(sung => if sung.penalty() > 0 { "^" } else { "" }))
  }

  unicode.format_table(rows, [])
}

fn marked_name(note: Note) -> Text {
  match note.beat {
    :weak => note.name
    :medium => "+{note.name}"
    :strong => "*{note.name}"
  }
}
