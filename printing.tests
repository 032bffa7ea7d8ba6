import random
import ./samples { one_of }
import ./tunes { Beat, Repeat }
import ./words { Stress, Syllable }

const usual_texts: List<Text> = [
  "a", "F#", "the", "Lord", "strength;", "much-too-long-for-one-note",
]

const odd_texts: List<Text> = [
  "",
  " ",
  "a ",
  " a",
  "\n",
  "\t",
  "\u{7f}",
  "ö",
  "主",
  "e\u{301}",
  "\u{200e}",
]

fn any_text(edit rng: random.Rng, odd_share: F64) -> Text {
  texts = if rng.chance(odd_share) { odd_texts[..] } else { usual_texts[..] }
  one_of(edit rng, texts)
}

fn any_sung_line(edit rng: random.Rng, odd_share: F64) -> SungLine {
  var syllables = List<SungSyllable>()
  for _ in 0..rng.below(5) {
    var notes = List<Note>()
    for _ in 0..1 + rng.below(3) {
      notes.push(Note { name: any_text(edit rng, odd_share), beat: one_of(edit rng, Beat.all) })
    }

    text = any_text(edit rng, odd_share)
    syllable = Syllable { text, stress: one_of(edit rng, Stress.all), ends_word: rng.chance(0.5) }
    syllables.push(SungSyllable { syllable, notes })
  }

  SungLine { line: 0, section: 0, phrase: 0, repeated: one_of(edit rng, Repeat.all), syllables }
}

test "a line is printed as the general table would print it, whatever it holds" (seed: Int) {
  var rng = random.new(seed), printed = List<u8>(), expected = ""
  for round in 0..60 {
    line = any_sung_line(edit rng, [0.0, 0.2, 0.9][round % 3])
    add_line(edit printed, line)
    expected.add(table_of(line))
  }

  expect printed.utf8() == expected
}

test "a ^ takes a column, even under a syllable and a note that have no text" {
  syllables = ["", "la"].map(text => SungSyllable {
    syllable: Syllable { text, stress: :stressed },
    notes: [Note { name: text, beat: :weak }],
  })

  line = SungLine { line: 0, section: 0, phrase: 0, repeated: :no_repeat, syllables }
  var printed = List<u8>()
  add_line(edit printed, line)
  expect printed.utf8() == "   la\n   la\n^  ^\n" and printed.utf8() == table_of(line)
}
