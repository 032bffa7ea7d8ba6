// Text that looks the same has to be read the same, whichever program it was pasted from.

import random { Rng }
import unicode
import ./samples { chars_in, one_of }
import ./tunes { Tune }
import ./words { Hymn }

const line_breaks: List<Text> = ["\n", "\r\n", "\r", "\u{b}", "\u{85}", "\u{2028}", "\u{2029}"]

const all_chars: List<Char> = chars_in(["C", "L", "M", "N", "P", "S", "Z"])

const spaces: List<Char> =
  all_chars.filter(char => char.is_space() and not line_breaks.has("{char}"))

const invisibles: List<Char> = all_chars.filter(char => {
  is_control = unicode.category(char) is :control and not char.is_space()
  is_control or unicode.is_default_ignorable(char)
})

// A space or two of any kind, which may have something invisible among them.
fn any_gap(edit rng: Rng) -> Text {
  var gap = ""
  for _ in 0..1 + rng.below(2) {
    gap.push_char(one_of(edit rng, spaces))
    if rng.chance(0.2) { gap.push_char(one_of(edit rng, invisibles)) }
  }

  gap
}

// Writes plainly typed text with other spaces and line breaks, and with gaps around some lines.
fn pasted(edit rng: Rng, typed: Str) -> Text {
  line_break = one_of(edit rng, line_breaks)
  var text = ""
  for line in typed.split('\n') {
    if rng.chance(0.3) { text.add(any_gap(edit rng)) }
    for char in line.chars {
      text.add(if char == ' ' { any_gap(edit rng) } else { "{char}" })
    }

    if rng.chance(0.3) { text.add(any_gap(edit rng)) }
    text.add(line_break)
  }

  text
}

fn typed_from(edit rng: Rng, pieces: [Text]) -> Text {
  List.filled_by(1 + rng.below(30), _ => one_of(edit rng, pieces)).join("")
}

const words_pieces: List<Text> = [
  "a ", "A-*maz-ing ", "*grace—how ", "+schö-ne\n", "*Dieu !\n", "主\n\n",
]

test "words are the same, whatever their spaces and line breaks" (seed: Int) {
  var rng = random.new(seed)
  typed = typed_from(edit rng, words_pieces) + "\nRefrain :\na"
  expect Hymn.parse("", pasted(edit rng, typed)) == Hymn.parse("", typed)
}

const music_pieces: List<Text> = ["A ", "*G~B♭ ", "+C | D ", "E_F\n", "G\n\n"]

test "music is the same, whatever its spaces and line breaks" (seed: Int) {
  var rng = random.new(seed)
  typed = typed_from(edit rng, music_pieces) + "\nsecond half:\nrepeat words: A"
  expect Tune.parse("", 0, pasted(edit rng, typed)) == Tune.parse("", 0, typed)
}
