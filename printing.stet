// Prints a line's words under its notes, with a ^ under each awkward syllable.

import unicode
import ./layout { SungLine }
import ./tunes { Note }
import ./underlay { SungSyllable }

// The number of spaces between columns.
const gap = 2

pub inline fn add_line(edit out: List<u8>, line: SungLine) {
  start = out.size
  if add_ascii_line(edit out, line) { return }
  out.truncate(start)
  out.extend(table_of(line))
}

// Writes what table_of would, in place, on the guess that each byte is a character one column wide.
// Returns false if that was wrong, or if a row ends in a blank cell or a space.
inline fn add_ascii_line(edit out: List<u8>, line: SungLine) -> Bool {
  var width = 0, notes_end = 0, words_end = 0, marks_end = 0
  for sung in line.syllables {
    notes_end = width + notes_width(sung.notes)
    words_end = width + word_width(sung)
    marks_end = if sung.penalty() > 0 { width + 1 } else { marks_end }
    width = max(notes_end, words_end) + gap
  }

  if width == 0 { return false }
  if line.repeated is :music { notes_end = width + music_again.size }
  if line.repeated is :words { words_end = width + words_again.size }

  // Each row is followed by a byte for its newline.
  start = out.size
  words = notes_end + 1
  marks = words + words_end + 1
  out.grow_by(marks + marks_end + Int(marks_end > 0), ' ')
  edit rows = out[start..]
  var column = 0
  for sung in line.syllables {
    end = put_notes(edit rows, column, sung.notes)
    text = sung.syllable.text
    rows[words + column..][..text.size].copy_from(text.bytes)
    rows[words + column + text.size] = if sung.syllable.ends_word { ' ' } else { '-' }
    if sung.penalty() > 0 { rows[marks + column] = '^' }
    column = max(end, column + word_width(sung)) + gap
  }

  if line.repeated is :music { rows[width..notes_end].copy_from(music_again.bytes) }
  if line.repeated is :words {
    rows[words + width..words + words_end].copy_from(words_again.bytes)
  }

  if notes_end == 0 or rows[notes_end - 1] == ' ' or rows[marks - 2] == ' ' { return false }
  if not is_printable_ascii(rows) { return false }

  rows[words - 1] = '\n'
  rows[marks - 1] = '\n'
  rows[rows.size - 1] = '\n'
  true
}

inline fn is_printable_ascii(bytes: [u8]) -> Bool {
  var highest: u8 = 0
  for byte in bytes { highest = max(highest, byte -% ' ') }
  highest <= '~' - ' '
}

inline fn word_width(sung: SungSyllable) -> Int {
  sung.syllable.text.size + Int(not sung.syllable.ends_word)
}

inline fn notes_width(notes: [Note]) -> Int {
  var width = -1
  for note in notes { width += 1 + Int(note.beat is not :weak) + note.name.size }
  width
}

// By beat. A weak one has no mark, so its space is written over.
const beat_marks: [u8; 3] = " +*"

// Returns where the notes end.
inline fn put_notes(edit row: [u8], start: Int, notes: [Note]) -> Int {
  var at = start
  for index, note in notes {
    if index > 0 {
      row[at] = '_'
      at += 1
    }

    row[at] = beat_marks[Int(note.beat)]
    at += Int(note.beat is not :weak)
    row[at..][..note.name.size].copy_from(note.name.bytes)
    at += note.name.size
  }

  at
}

const music_again = "(music again)"
const words_again = "(words again)"

// Takes any text, and measures it as a terminal would.
fn table_of(line: SungLine) -> Text {
  var notes = line.syllables.map(sung => sung.notes.map(note => marked_name(note)).join("_"))
  var words =
    line.syllables.map(sung => sung.syllable.text + if sung.syllable.ends_word { "" } else { "-" })
  match line.repeated {
    :no_repeat => {}
    :music => notes.push(music_again)
    :words => words.push(words_again)
  }

  var rows: List<List<Text>> = [notes, words]
  if line.syllables.any(sung => sung.penalty() > 0) {
    rows.push(line.syllables.map(sung => if sung.penalty() > 0 { "^" } else { "" }))
  }

  unicode.format_table(rows, [])
}

fn marked_name(note: Note) -> Text {
  match note.beat {
    :weak => note.name
    :medium => "+{note.name}"
    :strong => "*{note.name}"
  }
}
