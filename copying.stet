// Copies syllables and notes into a layout, which is most of what making one takes.

import ./tunes { Note }
import ./words { Syllable }

pub inline fn copy_of_syllable(syllable: Syllable) -> Syllable {
  Syllable { ..syllable, text: copy_of_text<8>(syllable.text) }
}

pub inline fn copy_of_note(note: Note) -> Note { Note { ..note, name: copy_of_text<3>(note.name) } }

// An ordinary copy branches on the text's size, which a processor can't predict. For ASCII of up to
// `room` bytes, this takes the same steps whatever the size.
inline fn copy_of_text<room>(text: Str) -> Text {
  claim result == text

  if not (1 <= text.size <= room) { return text }
  var bytes = List<Ascii>.filled(room, 0)
  for k in 0..room {
    byte = text[min(k, text.size - 1)]
    if byte > 127 { return text }
    bytes[k] = Ascii(byte)
  }

  bytes.truncate(text.size)
  Text.of(bytes)
}

test "a copy equals its text" {
  text = each("", "a", "F#", "Bb4", "grace", "strength", "strengths", "ö", "schö")
  expect copy_of_text<3>(text) == text and copy_of_text<8>(text) == text
}
