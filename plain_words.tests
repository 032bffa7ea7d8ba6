// The plain parser, which Hymn.parse is tested against. It shares no code with the real one.

import random
import unicode
import ./examples { outcome_of }
import ./plain
import ./samples { one_of }
import ./words { Hymn, Line, Stress, Syllable, Verse, WordsError }

fn plain_parse(take title: Text, marked: Str) -> Hymn fails WordsError {
  var verses = List<Verse>(), lines = List<Line>(), refrain = List<Line>(), is_in_refrain = false
  texts = plain.lines_of(marked) + [""]
  for index, text in texts {
    is_heading = is_plain_heading(text)
    if (is_heading or text == "") and not lines.is_empty() {
      verses.push(Verse { lines: replace(edit lines, []) })
    }

    if is_heading {
      if is_in_refrain or not refrain.is_empty() { fail :second_refrain(index + 1) }
      if verses.is_empty() { fail :early_refrain(index + 1) }
      if texts[index + 1] == "" { fail :empty_refrain(index + 1) }
      is_in_refrain = true
    } else if text == "" {
      is_in_refrain = false
    } else {
      above = if is_in_refrain { refrain[..] } else { lines[..] }
      line = Line { syllables: parse_syllables(plain_words(text), above, index + 1) }
      if is_in_refrain { refrain.push(line) } else { lines.push(line) }
    }
  }

  if verses.is_empty() { fail :no_words }
  Hymn { title, verses, refrain }
}

fn is_plain_heading(text: Str) -> Bool {
  visible = Text.from_chars(text.char_list().filter(char => plain.is_visible(char))).lower_ascii()
  ["refrain", "chorus"].any(word => ["", ":", " :"].any(colon => visible == "{word}{colon}"))
}

fn has_sound(text: Str) -> Bool {
  text.chars.any(char => char == '&' or not unicode.is_punctuation_or_symbol(char))
}

fn is_dash(char: Char) -> Bool { unicode.category(char) is :dash_punctuation }

fn is_word_ending(char: Char) -> Bool { ",.;:!?…".contains("{char}") }

// A word ends at a space, where dashes follow one of its syllables, or after a run of signs that's
// between two letters of a syllable.
fn plain_words(line: Str) -> List<Text> {
  var words = List<Text>()
  for spaced in line.replace("\u{2010}", "-").replace("\u{2011}", "-").words() {
    var word = ""
    chars = spaced.char_list()
    for index, char in chars {
      part = word.split('-').last() else ""
      rest = chars[index..index + (chars[index..].find_where(is_dash) else chars.size - index)]
      follows_dashes = has_sound(part) and is_dash(chars[index - 1]) and not is_dash(char)
      follows_signs = part.chars.any(unicode.is_letter)
        and is_word_ending(chars[index - 1])
        and not is_word_ending(char)
        and rest.any(unicode.is_letter)

      if follows_dashes or follows_signs { words.push(replace(edit word, "")) }
      word.push_char(char)
    }

    words.push(word)
  }

  words
}

const quotation_marks: List<Text> = [`"`, "“", "”", "„", "«", "»"]

// `above` holds the earlier lines of its verse or refrain.
fn parse_syllables(words: [Text], above: [Line], line_number: Int) -> List<Syllable>
    fails WordsError {
  pieces = parse_pieces(words, line_number)
  for word in words {
    is_marked = word.has('*') or word.has('+') or word.has('-')
    if not words.any(has_sound) or (is_marked and not word.split('-').all(has_sound)) {
      fail :bad_word(line_number, word)
    }
  }

  for word in words {
    for part in word.split('-') {
      labels = part.char_list().map(char => unicode.category(char).label)
      if labels.any(label => label is "Nd" | "No")
          and not labels.any(label => label.starts_with("L")) {
        fail :number(line_number, word)
      }
    }
  }

  // Each piece's text goes to the syllable whose number this is.
  var syllables = pieces.filter(piece => has_sound(piece.text)).map(s => Syllable { ..s, text: "" })
  var number = 0, sung = 0, numbers = List<Int>()
  for index, piece in pieces {
    opens = piece.text.chars.any(char => unicode.category(char).label is "Ps" | "Pi")
    if quotation_marks.has(piece.text) and 0 < sung < syllables.size {
      earlier = (above.flat_map(line => line.syllables) + pieces[..index]).map(s => s.text).join("")
      number = sung - quotation_marks.sum(mark => earlier.count(mark)) % 2
    } else if has_sound(piece.text) or opens {
      number = min(sung, syllables.size - 1)
    }

    if has_sound(piece.text) { sung += 1 }
    numbers.push(number)
  }

  // Nothing is moved past what was written after it.
  for index, piece in pieces {
    syllables[numbers[index..].min() else 0].text.add(piece.text)
  }

  syllables
}

fn parse_pieces(words: [Text], line_number: Int) -> List<Syllable> fails WordsError {
  var syllables = List<Syllable>()
  for word in words {
    parts = word.split('-').list()
    for index, part in parts {
      (stress, letters) = split_mark(part)

      // A mark anywhere else usually means a missing hyphen, which would lose a syllable.
      if letters.is_empty() or letters.has('*') or letters.has('+') {
        fail :bad_word(line_number, word)
      }

      syllables.push(Syllable { text: letters, stress, ends_word: index == parts.size - 1 })
    }
  }

  syllables
}

fn split_mark(part: Str) -> (Stress, Str) {
  if part.strip_prefix("*") is some(letters) { return (:stressed, letters) }
  if part.strip_prefix("+") is some(letters) { return (:light, letters) }
  (:unstressed, part)
}

const good_pieces: List<Text> = [
  "a ",
  "*grace ",
  "+how\n",
  "A-*maz-ing ",
  "schö-ne ",
  "主-*主主主主主主 ",
  "fifteen_letters sixteen__letters seventeen_letters ",
  "\n\n",
  "\r\n",
  "\t",
  "\r",
  "\u{c}",
  "\u{b}",
  "\u{a0}",
  "\u{feff}",
  "w".repeat(70),
  " ".repeat(63),
  "x",
  "—",
  " – ",
  "a\u{2011}b",
  " !",
  " « ",
  ` " `,
  "„x“",
  " ” ( ",
  "», ",
  "& ",
  "7th ",
  "\nRefrain\nla ",
  "\nchorus",
  ":\n",
  "x,",
  "x?!",
  "…",
  ".",
  ";(",
  "x,2",
]

const bad_pieces: List<Text> = ["-", "*", "+", "- ", " -", "* ", "*-", "1", "2. ", " ³ "]

test "words are read as the plain parser reads them, mistakes and all" (seed: Int) {
  var rng = random.new(seed)
  for round in 0..30 {
    var marked = ""
    for _ in 0..rng.below(3 + round) {
      pieces = if rng.chance(0.04) { bad_pieces[..] } else { good_pieces[..] }
      marked.add(one_of(edit rng, pieces))
    }

    trace(marked)
    expect outcome_of(() => Hymn.parse("", marked)) == outcome_of(() => plain_parse("", marked))
  }
}

test "any text at all is read as the plain parser reads it" (marked: Text) {
  expect outcome_of(() => Hymn.parse("", marked)) == outcome_of(() => plain_parse("", marked))
}
