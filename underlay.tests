import random
import ./plain
import ./samples
import ./tunes { Tune }
import ./words { Hymn }

// Writes each syllable with its notes, as in "a=C,D b=E".
fn layout(marked: Str, music: Str) -> Text? {
  line = Hymn.parse("", marked).verses[0].lines[0]
  sung = try lay_out_line(line, Tune.parse("", 0, music).sections[0].phrases[0])
  sung.map(s => "{s.syllable.text}={s.notes.map(note => note.name).join(",")}").join(" ")
}

test "the slur that's taken is the one that puts the stress on the beat" {
  expect layout("a *b c *d", "C~D *E~F *G") == "a=C,D b=E c=F d=G"
  expect layout("a b *c *d", "C~D *E~F *G") == "a=C b=D c=E,F d=G"
}

test "a required slur is always taken, and an unmarked one never" {
  expect layout("a b", "C_D E") == "a=C,D b=E"
  expect layout("a b c", "C_D E") is none
  expect layout("a b", "C D E") is none
  expect layout("a b c", "C~D") is none
}

test "in a tie, the later slur is taken" { expect layout("a b c", "C~D E~F") == "a=C b=D c=E,F" }

test "a line gets the plain version's penalty, and a layout that has it" (seed: Int) {
  var rng = random.new(seed)
  for _ in 0..50 {
    line = samples.any_line(edit rng, 6)
    phrase = samples.any_phrase(edit rng, 9)
    expected = plain.line_penalty(line, phrase)
    expect line_penalty(line, phrase) == expected
    expect lay_out_line(line, phrase) == with_best_slurs(line, phrase)

    sung = lay_out_line(line, phrase) else {
      expect expected is none
      continue
    }

    expect sung.sum(s => s.penalty()) == expected
    expect sung.map(s => s.syllable) == line.syllables
    expect sung.flat_map(s => s.notes) == phrase.notes
    expect sung.all(s => s.notes[0].slur is not :required)
    expect sung.all(s => s.notes[1..].all(note => note.slur is not :unslurred))
  }
}
