// Writes out known syllables with random punctuation, quotations and numbers, to see how
// Hymn.parse reads them.

import random { Rng }
import ./examples { syllables_in }
import ./samples { chars_in, one_of }
import ./words { Hymn, Line, Stress, Syllable }

const hyphens = "-\u{2010}\u{2011}"

const all_dashes: List<Char> = chars_in(["Pd"]).filter(char => not hyphens.contains("{char}"))

const all_punctuation: List<Char> =
  chars_in(["P", "Sm"]).filter(char => not "*+&{hyphens}".contains("{char}"))

const sounds: List<Text> = ["a", "grace", "'tis", "heav’n", "schö", "主", "&", "7th"]

fn any_syllables(edit rng: Rng) -> List<Syllable> {
  count = 1 + rng.below(20)
  List.filled_by(count, index => Syllable {
    text: one_of(edit rng, sounds),
    stress: one_of(edit rng, Stress.all),
    ends_word: index == count - 1 or rng.chance(0.7),
  })
}

// Writes a line out as a printer might, with any punctuation around its words.
fn punctuated(edit rng: Rng, syllables: [Syllable]) -> Text {
  var marked = if rng.chance(0.2) { "{one_of(edit rng, all_punctuation)} " } else { "" }
  for syllable in syllables {
    marked.add(["", "+", "*"][Int(syllable.stress)] + syllable.text)
    (sign, dash) = (one_of(edit rng, all_punctuation), one_of(edit rng, all_dashes))
    endings: List<Text> = if syllable.ends_word {
      [" ", "{sign} ", " {sign} ", " {sign}{dash} {sign} ", "{dash}", "{sign}{dash}{dash}"]
    } else {
      hyphens.char_list().map(hyphen => "{hyphen}")
    }

    marked.add(one_of(edit rng, endings))
  }

  marked
}

test "a line has the syllables that it was written from, however it's punctuated" (seed: Int) {
  var rng = random.new(seed)
  written = any_syllables(edit rng)
  marked = punctuated(edit rng, written)
  trace(marked)
  found = Hymn.parse("", marked).verses[0].lines[0].syllables
  expect found.map(s => (s.stress, s.ends_word)) == written.map(s => (s.stress, s.ends_word))
  for index, syllable in written { expect found[index].text.contains(syllable.text) }

  // The punctuation is all still there to print.
  expect found.flat_map(syllable => syllable.text.char_list())
    == marked.char_list().filter(char => not " *+{hyphens}".contains("{char}"))
}

const digits: List<List<Char>> = ["0123456789".char_list(), chars_in(["Nd"]), chars_in(["No"])]

const signs: List<Char> = all_punctuation.filter(char => not all_dashes.has(char))

const word_endings = ",.;:!?…"
const other_signs: List<Char> = signs.filter(char => not word_endings.contains("{char}"))

fn some_of(edit rng: Rng, chars: [Char], fewest: Int) -> Text {
  Text.from_chars(List.filled_by(fewest + rng.below(3), _ => one_of(edit rng, chars)))
}

test "words with only a run of signs between them are all sung apart" (seed: Int) {
  var rng = random.new(seed), marked = ""
  var written = any_syllables(edit rng)
  for edit syllable in written {
    letters = if syllable.text == "&" { "and" } else { syllable.text[..] }
    syllable.text = some_of(edit rng, other_signs, 0) + letters + some_of(edit rng, other_signs, 0)
    if syllable.ends_word {
      syllable.text.add(some_of(edit rng, word_endings.char_list(), 1))
    }

    marked.add(["", "+", "*"][Int(syllable.stress)] + syllable.text)
    if not syllable.ends_word { marked.add("-") }
  }

  trace(marked)
  expect Hymn.parse("", marked).verses[0].lines[0].syllables == written
}

test "no other sign divides a syllable" {
  for sign in other_signs { expect syllables_in("him{sign}her") == ["him{sign}her"] }
}

const quotation_styles: List<(Text, Text)> = [
  (`"`, `"`),
  ("“", "”"),
  ("„", "“"),
  ("„", "”"),
  ("”", "”"),
  ("«", "»"),
  ("»", "«"),
  ("»", "»"),
]

// Makes a verse in which some runs of words are quoted, and the last may be left open. Also returns
// it as it's written, with a space inside some of the marks.
fn any_quoting_verse(edit rng: Rng) -> (List<Line>, Text) {
  var lines = List<Line>(), marked = "", closing: Text? = none
  for _ in 0..1 + rng.below(4) {
    var syllables = List<Syllable>()
    for _ in 0..1 + rng.below(5) {
      var text = one_of(edit rng, sounds)
      if closing is none and rng.chance(0.4) {
        style = one_of(edit rng, quotation_styles)
        marked.add(style.0 + one_of(edit rng, ["", " "]) + text)
        (text, closing) = (style.0 + text, style.1)
      } else {
        marked.add(text)
      }

      if rng.chance(0.4) and closing.take() is some(mark) {
        marked.add(one_of(edit rng, ["", " "]) + mark)
        text.add(mark)
      }

      marked.add(" ")
      syllables.push(Syllable { text, stress: :unstressed })
    }

    marked.add("\n")
    lines.push(Line { syllables })
  }

  (lines, marked)
}

test "each quotation mark joins the words that it quotes, in any language's style" (seed: Int) {
  var rng = random.new(seed)
  (first, refrain, last) =
    (any_quoting_verse(edit rng), any_quoting_verse(edit rng), any_quoting_verse(edit rng))
  marked = first.1 + one_of(edit rng, ["", "\n"]) + "Refrain\n{refrain.1}\n{last.1}"
  trace(marked)
  hymn = Hymn.parse("", marked)
  expect hymn.verses.map(verse => verse.lines) == [first.0, last.0] and hymn.refrain == refrain.0
}

// Digits of any kind, with any punctuation among them.
fn any_number(edit rng: Rng) -> Text {
  kind = one_of(edit rng, digits)
  var chars = List.filled_by(1 + rng.below(3), _ => one_of(edit rng, kind))
  for _ in 0..rng.below(3) { chars.push(one_of(edit rng, signs)) }
  rng.shuffle(edit chars)
  Text.from_chars(chars)
}

fn any_words_or_none(edit rng: Rng) -> Text {
  if rng.chance(0.3) { return "" }
  syllables = any_syllables(edit rng)
  punctuated(edit rng, syllables)
}

test "a number is refused wherever it is, unless its syllable has a letter" (seed: Int) {
  var rng = random.new(seed)
  lines = List.filled_by(rng.below(4), _ => any_words_or_none(edit rng) + "\n")
  before = lines.join("") + any_words_or_none(edit rng)
  after = any_words_or_none(edit rng)
  lead = one_of(edit rng, ["", "a-"]) + one_of(edit rng, ["", "+", "*"]) + any_number(edit rng)
  tail = one_of(edit rng, ["", "-*fold"])
  marked = "{before} {lead}{tail} {after}"
  trace(marked)
  expect Hymn.parse("", marked) fails error
    and "{error}".starts_with("line {lines.size + 1}: {lead}{tail} ")

  letter = one_of(edit rng, ["a", "É", "主"])
  _ = Hymn.parse("", "{before} {lead}{letter}{tail} {after}")
}
