import random { Rng }
import unicode
import ./examples { grace, help, outcome_of }
import ./plain
import ./samples { chars_where, is_in, one_of }

test "marks give stresses, and hyphens divide a word" {
  hymn = Hymn.parse("Grace", "A-*maz-ing +how")
  expect hymn.verses[0].lines[0].syllables == [
    Syllable { text: "A", stress: :unstressed, ends_word: false },
    Syllable { text: "maz", stress: :stressed, ends_word: false },
    Syllable { text: "ing", stress: :unstressed },
    Syllable { text: "how", stress: :light },
  ]
}

test "any run of blank lines divides verses" {
  hymn = Hymn.parse("", "\none\r\ntwo\r\n \r\n\r\nthree\n\n")
  expect hymn.verses.map(verse => verse.lines.size) == [2, 1]
}

test "pasted words keep their syllables, lines and verses" {
  pasted = each(
    "*grace\u{a0}how\n*sweet\n\nthe",
    "*grace how \u{a0}\n*sweet\n\u{a0}\nthe",
    "*grace how\n*sweet\n\u{feff}\nthe",
    "*grace how\r*sweet\r\rthe",
    "*grace how\u{b}*sweet\u{2028}\u{2029}the",
    "*grace how\r\r\n*sweet\r\r\n\r\r\nthe",
  )

  expect Hymn.parse("", pasted) == Hymn.parse("", "*grace how\n*sweet\n\nthe")
}

test "punctuation and other alphabets stay in their syllables" {
  hymn = Hymn.parse("", "'Tis *heav'n, *schö-ne")
  expect hymn.verses[0].lines[0].syllables.map(s => s.text) == ["'Tis", "heav'n,", "schö", "ne"]
}

fn syllables_in(marked: Str) -> List<Text> {
  Hymn.parse("", marked).verses[0].lines[0].syllables.map(syllable => syllable.text)
}

test "a joiner inside a word is kept" { expect syllables_in("می\u{200c}رود") == ["می\u{200c}رود"] }

test "punctuation that stands alone isn't a syllable" {
  expect syllables_in("*grace — how *sweet !") == ["grace—", "how", "sweet!"]
  expect syllables_in("… il *dit : « Ve-*nez »") == ["…il", "dit:", "«Ve", "nez»"]
}

test "a quotation mark that stands alone joins the words that it quotes" {
  expect syllables_in(`he *said, " *Come to *me."`) == ["he", "said,", `"Come`, "to", `me."`]
  expect syllables_in("er *sprach: „ *Komm “ *und *ging")
    == ["er", "sprach:", "„Komm“", "und", "ging"]
  expect syllables_in("er *sprach: » *Komm « *und") == ["er", "sprach:", "»Komm«", "und"]
  expect syllables_in("il *dit : « *viens » *et") == ["il", "dit:", "«viens»", "et"]
}

fn texts_of(lines: [Line]) -> List<Text> {
  lines.map(line => line.syllables.map(syllable => syllable.text).join(" "))
}

test "quotation marks are counted through a verse or a refrain, and afresh in the next" {
  expect texts_of(Hymn.parse("", "he *said, \" *Come to\n*me \" and I *came").verses[0].lines)
    == [`he said, "Come to`, `me" and I came`]

  (open, next) = (`*"Come to *me`, `he *said, " *Come`)
  expect texts_of(Hymn.parse("", "{open}\n\n{next}").verses[1].lines) == [`he said, "Come`]
  expect texts_of(Hymn.parse("", "{open}\nRefrain\n{next}").refrain) == [`he said, "Come`]
}

test "a quotation mark counts even where its word lacks a space, and lines later" {
  hymn = Hymn.parse("", "*come,\"rest—in\n*me\n*now \" and\n*say \" yes")
  expect texts_of(hymn.verses[0].lines) == [`come, "rest— in`, "me", `now" and`, `say "yes`]
}

test "punctuation beside a quotation mark stays in its order" {
  expect syllables_in(`" *Come [ … ] " he " … *said`) == [`"Come[…]"`, "he", `"…said`]
}

test "a quotation mark at either end of a line, or in a run of punctuation, isn't placed by count" {
  expect syllables_in("” a “ b „") == ["”a“", "b„"]
  expect syllables_in(`a ." b («  c`) == [`a."`, "b", "(«c"]
}

test "a dash or a typeset hyphen doesn't make two syllables one" {
  expect syllables_in("*grace—how *sweet–the") == ["grace—", "how", "sweet–", "the"]
  expect Hymn.parse("", "A\u{2010}*maz\u{2011}ing") == Hymn.parse("", "A-*maz-ing")
}

test "signs between two words end the first, even with no space after them" {
  (marked, spaced) = each(
    ("*grace,how", "*grace, how"),
    ("*grace...how", "*grace... how"),
    ("*grace…how", "*grace… how"),
    ("*grace?!how", "*grace?! how"),
    ("*grace,*how", "*grace, *how"),
    (`*grace,"how`, `*grace, "how`),
    (`*grace,"...how`, `*grace, "...how`),
    ("*Ho-ly,ho-ly,ho-ly", "*Ho-ly, ho-ly, ho-ly"),
  )

  expect Hymn.parse("", marked) == Hymn.parse("", spaced)
}

expect Hymn.parse("", "*grace,a*maz-ing") fails :bad_word(1, "a*maz-ing")

test "other signs, and those that lack a letter on one side, divide nothing" {
  expect syllables_in("o'er him/her") == ["o'er", "him/her"]
  expect syllables_in("...and") == ["...and"]
  expect syllables_in(`*grace," he *said`) == [`grace,"`, "he", "said"]
  expect syllables_in("1.O *Lord") == ["1.O", "Lord"]
  expect syllables_in("*grace,—how *sweet—,the") == ["grace,—", "how", "sweet—", ",the"]
  expect not Hymn.parse("", "a,-men").verses[0].lines[0].syllables[0].ends_word
}

test "a stress mark goes before opening punctuation" {
  expect Hymn.parse("", `*"Ho-ly`).verses[0].lines[0].syllables[0]
    == Syllable { text: `"Ho`, stress: :stressed, ends_word: false }

  expect Hymn.parse("", `"*Ho-ly`) fails :bad_word(1, `"*Ho-ly`)
}

test "a word that would lose or invent a syllable is refused" {
  word = each("a--b", "a-", "-", "*", "a*maz-ing", "*+a")
  expect Hymn.parse("", "fine\n\n{word}") fails :bad_word(3, found) and found == word
}

test "punctuation can't be marked or hyphenated as a syllable, or be a whole line" {
  (line, word) = each(("a *— b", "*—"), ("a-, b", "a-,"), ("b (-a", "(-a"), ("… !", "…"))
  expect Hymn.parse("", "fine\n{line}") fails :bad_word(2, found) and found == word
}

test "a verse number, or a number in figures, is refused" {
  (marked, line, word) = each(
    ("1. {grace}", 1, "1."),
    ("{grace}\n\nVerse 2\n{help}", 4, "2"),
    ("*10,000 *tongues", 1, "*10,000"),
  )

  expect Hymn.parse("", marked) fails error and "{error}".starts_with("line {line}: {word} ")
}

expect syllables_in("*ten *thou-sand *tongues").size == 4

expect syllables_in("*—and & (a —)") == ["—and", "&", "(a—)"]

expect Hymn.parse("", " \n") fails :no_words
expect "{WordsError.bad_word(3, "a-")}" == "line 3: a- has an empty syllable or a misplaced mark"

expect "{WordsError.number(1, "1.")}"
  == "line 1: 1. has a number, so leave out verse numbers, and spell out a number that's sung"

test "a heading begins the refrain, which isn't a verse" {
  heading =
    each("Refrain", "Chorus:", "rEFRAIN:", " CHORUS\u{a0}: ", "\u{feff}Re\u{ad}frain\u{200b}")
  gap = each("\n", "\n\n")
  hymn = Hymn.parse("", "a\n\nb{gap}{heading}\nc\nd\n\ne")
  expect hymn.verses == Hymn.parse("", "a\n\nb\n\ne").verses
  expect hymn.refrain == Hymn.parse("", "c\nd").verses[0].lines
}

test "a line that holds more than a heading is sung" {
  line = each("*Chorus", "Re-frain", "Refrain, O", "Refrain: la", "Chorus::", "Chorus.", "Refrains")
  hymn = Hymn.parse("", "a\n{line}\nb")
  expect hymn.refrain == [] and hymn.verses.map(verse => verse.lines.size) == [3]
}

test "a refrain is refused by its heading's line if it's early, empty or a second one" {
  (x, y) = ("a-*bide with *me", "*ho-ly, *ho-ly")
  expect Hymn.parse("", "Refrain:\n{y}\n\n{x}") fails :early_refrain(1)
  expect Hymn.parse("", "\nChorus") fails :early_refrain(2)
  expect Hymn.parse("", "{x}\nRefrain:\n\n{y}") fails :empty_refrain(2)
  expect Hymn.parse("", "{x}\n\nRefrain" + each("", "\n")) fails :empty_refrain(3)
  expect Hymn.parse("", "{x}\nRefrain:\n{y}\n\n{x}\nChorus\n{y}") fails :second_refrain(6)
  expect Hymn.parse("", "{x}\nRefrain\nChorus\n{y}") fails :second_refrain(3)
}

test "of two faults, the earlier line's is reported, and on one line a bad word before a number" {
  expect Hymn.parse("", "1. a*b") fails :bad_word(1, "a*b")
  expect Hymn.parse("", "1. la\na*b") fails :number(1, "1.")
  expect Hymn.parse("", "la\nRefrain\n\n1. la") fails :empty_refrain(2)
  expect Hymn.parse("", "la\nRefrain\n1.") fails :number(3, "1.")
}

expect "{WordsError.early_refrain(1)}" == "line 1: the refrain has to come after a verse"
expect "{WordsError.empty_refrain(2)}" == "line 2: the refrain has no words below its heading"

expect "{WordsError.second_refrain(6)}"
  == "line 6: the hymn already has a refrain, so write it only once"

const hyphens = "-\u{2010}\u{2011}"

const all_dashes: List<Char> =
  chars_where(char => is_in(char, "Pd") and not hyphens.contains("{char}"))

const all_punctuation: List<Char> = chars_where(char => {
  (is_in(char, "P") or is_in(char, "Sm")) and not "*+&{hyphens}".contains("{char}")
})

const sounds: List<Text> = ["a", "grace", "'tis", "heav’n", "schö", "主", "&", "7th"]

fn any_syllables(edit rng: Rng) -> List<Syllable> {
  count = 1 + rng.below(20)
  List.filled_by(count, index => Syllable {
    text: one_of(edit rng, sounds),
    stress: one_of(edit rng, Stress.all),
    ends_word: index == count - 1 or rng.chance(0.7),
  })
}

// Writes a line out as a printer might, with any punctuation around its words.
fn punctuated(edit rng: Rng, syllables: [Syllable]) -> Text {
  var marked = if rng.chance(0.2) { "{one_of(edit rng, all_punctuation)} " } else { "" }
  for syllable in syllables {
    marked.add(["", "+", "*"][Int(syllable.stress)] + syllable.text)
    (sign, dash) = (one_of(edit rng, all_punctuation), one_of(edit rng, all_dashes))
    endings: List<Text> = if syllable.ends_word {
      [" ", "{sign} ", " {sign} ", " {sign}{dash} {sign} ", "{dash}", "{sign}{dash}{dash}"]
    } else {
      hyphens.char_list().map(hyphen => "{hyphen}")
    }

    marked.add(one_of(edit rng, endings))
  }

  marked
}

test "a line has the syllables that it was written from, however it's punctuated" (seed: Int) {
  var rng = random.new(seed)
  written = any_syllables(edit rng)
  marked = punctuated(edit rng, written)
  trace(marked)
  found = Hymn.parse("", marked).verses[0].lines[0].syllables
  expect found.map(s => (s.stress, s.ends_word)) == written.map(s => (s.stress, s.ends_word))
  for index, syllable in written { expect found[index].text.contains(syllable.text) }

  // The punctuation is all still there to print.
  expect found.flat_map(syllable => syllable.text.char_list())
    == marked.char_list().filter(char => not " *+{hyphens}".contains("{char}"))
}

const digits: List<List<Char>> = [
  "0123456789".char_list(),
  chars_where(char => is_in(char, "Nd")),
  chars_where(char => is_in(char, "No")),
]

const signs: List<Char> = all_punctuation.filter(char => not all_dashes.has(char))

const word_endings = ",.;:!?…"
const other_signs: List<Char> = signs.filter(char => not word_endings.contains("{char}"))

fn some_of(edit rng: Rng, chars: [Char], fewest: Int) -> Text {
  Text.from_chars(List.filled_by(fewest + rng.below(3), _ => one_of(edit rng, chars)))
}

test "words with only a run of signs between them are all sung apart" (seed: Int) {
  var rng = random.new(seed), marked = ""
  var written = any_syllables(edit rng)
  for edit syllable in written {
    letters = if syllable.text == "&" { "and" } else { syllable.text[..] }
    syllable.text = some_of(edit rng, other_signs, 0) + letters + some_of(edit rng, other_signs, 0)
    if syllable.ends_word {
      syllable.text.add(some_of(edit rng, word_endings.char_list(), 1))
    }

    marked.add(["", "+", "*"][Int(syllable.stress)] + syllable.text)
    if not syllable.ends_word { marked.add("-") }
  }

  trace(marked)
  expect Hymn.parse("", marked).verses[0].lines[0].syllables == written
}

test "no other sign divides a syllable" {
  for sign in other_signs { expect syllables_in("him{sign}her") == ["him{sign}her"] }
}

const quotation_styles: List<(Text, Text)> = [
  (`"`, `"`),
  ("“", "”"),
  ("„", "“"),
  ("„", "”"),
  ("”", "”"),
  ("«", "»"),
  ("»", "«"),
  ("»", "»"),
]

// Makes a verse in which some runs of words are quoted, and the last may be left open. Also returns
// it as it's written, with a space inside some of the marks.
fn any_quoting_verse(edit rng: Rng) -> (List<Line>, Text) {
  var lines = List<Line>(), marked = "", closing: Text? = none
  for _ in 0..1 + rng.below(4) {
    var syllables = List<Syllable>()
    for _ in 0..1 + rng.below(5) {
      var text = one_of(edit rng, sounds)
      if closing is none and rng.chance(0.4) {
        style = one_of(edit rng, quotation_styles)
        marked.add(style.0 + one_of(edit rng, ["", " "]) + text)
        (text, closing) = (style.0 + text, style.1)
      } else {
        marked.add(text)
      }

      if rng.chance(0.4) and closing.take() is some(mark) {
        marked.add(one_of(edit rng, ["", " "]) + mark)
        text.add(mark)
      }

      marked.add(" ")
      syllables.push(Syllable { text, stress: :unstressed })
    }

    marked.add("\n")
    lines.push(Line { syllables })
  }

  (lines, marked)
}

test "each quotation mark joins the words that it quotes, in any language's style" (seed: Int) {
  var rng = random.new(seed)
  (first, refrain, last) =
    (any_quoting_verse(edit rng), any_quoting_verse(edit rng), any_quoting_verse(edit rng))
  marked = first.1 + one_of(edit rng, ["", "\n"]) + "Refrain\n{refrain.1}\n{last.1}"
  trace(marked)
  hymn = Hymn.parse("", marked)
  expect hymn.verses.map(verse => verse.lines) == [first.0, last.0] and hymn.refrain == refrain.0
}

// Digits of any kind, with any punctuation among them.
fn any_number(edit rng: Rng) -> Text {
  kind = one_of(edit rng, digits)
  var chars = List.filled_by(1 + rng.below(3), _ => one_of(edit rng, kind))
  for _ in 0..rng.below(3) { chars.push(one_of(edit rng, signs)) }
  rng.shuffle(edit chars)
  Text.from_chars(chars)
}

fn any_words_or_none(edit rng: Rng) -> Text {
  if rng.chance(0.3) { return "" }
  syllables = any_syllables(edit rng)
  punctuated(edit rng, syllables)
}

test "a number is refused wherever it is, unless its syllable has a letter" (seed: Int) {
  var rng = random.new(seed)
  lines = List.filled_by(rng.below(4), _ => any_words_or_none(edit rng) + "\n")
  before = lines.join("") + any_words_or_none(edit rng)
  after = any_words_or_none(edit rng)
  lead = one_of(edit rng, ["", "a-"]) + one_of(edit rng, ["", "+", "*"]) + any_number(edit rng)
  tail = one_of(edit rng, ["", "-*fold"])
  marked = "{before} {lead}{tail} {after}"
  trace(marked)
  expect Hymn.parse("", marked) fails error
    and "{error}".starts_with("line {lines.size + 1}: {lead}{tail} ")

  letter = one_of(edit rng, ["a", "É", "主"])
  _ = Hymn.parse("", "{before} {lead}{letter}{tail} {after}")
}

// The plain parser, which Hymn.parse is tested against.
fn plain_parse(take title: Text, marked: Str) -> Hymn fails WordsError {
  var verses = List<Verse>(), lines = List<Line>(), refrain = List<Line>(), is_in_refrain = false
  texts = plain.lines_of(marked) + [""]
  for index, text in texts {
    is_heading = is_plain_heading(text)
    if (is_heading or text == "") and not lines.is_empty() {
      verses.push(Verse { lines: replace(edit lines, []) })
    }

    if is_heading {
      if is_in_refrain or not refrain.is_empty() { fail :second_refrain(index + 1) }
      if verses.is_empty() { fail :early_refrain(index + 1) }
      if texts[index + 1] == "" { fail :empty_refrain(index + 1) }
      is_in_refrain = true
    } else if text == "" {
      is_in_refrain = false
    } else {
      above = if is_in_refrain { refrain[..] } else { lines[..] }
      line = Line { syllables: parse_syllables(plain_words(text), above, index + 1) }
      if is_in_refrain { refrain.push(line) } else { lines.push(line) }
    }
  }

  if verses.is_empty() { fail :no_words }
  Hymn { title, verses, refrain }
}

fn is_plain_heading(text: Str) -> Bool {
  visible = Text.from_chars(text.char_list().filter(char => plain.is_visible(char))).lower_ascii()
  ["refrain", "chorus"].any(word => ["", ":", " :"].any(colon => visible == "{word}{colon}"))
}

fn has_sound(text: Str) -> Bool {
  text.chars.any(char => char == '&' or not unicode.is_punctuation_or_symbol(char))
}

fn is_dash(char: Char) -> Bool { unicode.category(char) is :dash_punctuation }

fn is_word_ending(char: Char) -> Bool { word_endings.contains("{char}") }

// A word ends at a space, where dashes follow one of its syllables, or after a run of signs that's
// between two letters of a syllable.
fn plain_words(line: Str) -> List<Text> {
  var words = List<Text>()
  for spaced in line.replace("\u{2010}", "-").replace("\u{2011}", "-").words() {
    var word = ""
    chars = spaced.char_list()
    for index, char in chars {
      part = word.split('-').last() else ""
      rest = chars[index..index + (chars[index..].find_where(is_dash) else chars.size - index)]
      follows_dashes = has_sound(part) and is_dash(chars[index - 1]) and not is_dash(char)
      follows_signs = part.chars.any(unicode.is_letter)
        and is_word_ending(chars[index - 1])
        and not is_word_ending(char)
        and rest.any(unicode.is_letter)

      if follows_dashes or follows_signs { words.push(replace(edit word, "")) }
      word.push_char(char)
    }

    words.push(word)
  }

  words
}

const quotation_marks: List<Text> = [`"`, "“", "”", "„", "«", "»"]

// `above` holds the earlier lines of its verse or refrain.
fn parse_syllables(words: [Text], above: [Line], line_number: Int) -> List<Syllable>
    fails WordsError {
  pieces = parse_pieces(words, line_number)
  for word in words {
    is_marked = word.has('*') or word.has('+') or word.has('-')
    if not words.any(has_sound) or (is_marked and not word.split('-').all(has_sound)) {
      fail :bad_word(line_number, word)
    }
  }

  for word in words {
    for part in word.split('-') {
      labels = part.char_list().map(char => unicode.category(char).label)
      if labels.any(label => label is "Nd" | "No")
          and not labels.any(label => label.starts_with("L")) {
        fail :number(line_number, word)
      }
    }
  }

  // Each piece's text goes to the syllable whose number this is.
  var syllables = pieces.filter(piece => has_sound(piece.text)).map(s => Syllable { ..s, text: "" })
  var number = 0, sung = 0, numbers = List<Int>()
  for index, piece in pieces {
    opens = piece.text.chars.any(char => unicode.category(char).label is "Ps" | "Pi")
    if quotation_marks.has(piece.text) and 0 < sung < syllables.size {
      earlier = (above.flat_map(line => line.syllables) + pieces[..index]).map(s => s.text).join("")
      number = sung - quotation_marks.sum(mark => earlier.count(mark)) % 2
    } else if has_sound(piece.text) or opens {
      number = min(sung, syllables.size - 1)
    }

    if has_sound(piece.text) { sung += 1 }
    numbers.push(number)
  }

  // Nothing is moved past what was written after it.
  for index, piece in pieces {
    syllables[numbers[index..].min() else 0].text.add(piece.text)
  }

  syllables
}

fn parse_pieces(words: [Text], line_number: Int) -> List<Syllable> fails WordsError {
  var syllables = List<Syllable>()
  for word in words {
    parts = word.split('-').list()
    for index, part in parts {
      (stress, letters) = split_mark(part)

      // A mark anywhere else usually means a missing hyphen, which would lose a syllable.
      if letters.is_empty() or letters.has('*') or letters.has('+') {
        fail :bad_word(line_number, word)
      }

      syllables.push(Syllable { text: letters, stress, ends_word: index == parts.size - 1 })
    }
  }

  syllables
}

fn split_mark(part: Str) -> (Stress, Str) {
  if part.strip_prefix("*") is some(letters) { return (:stressed, letters) }
  if part.strip_prefix("+") is some(letters) { return (:light, letters) }
  (:unstressed, part)
}

const good_pieces: List<Text> = [
  "a ",
  "*grace ",
  "+how\n",
  "A-*maz-ing ",
  "schö-ne ",
  "主-*主主主主主主 ",
  "fifteen_letters sixteen__letters seventeen_letters ",
  "\n\n",
  "\r\n",
  "\t",
  "\r",
  "\u{c}",
  "\u{b}",
  "\u{a0}",
  "\u{feff}",
  "w".repeat(70),
  " ".repeat(63),
  "x",
  "—",
  " – ",
  "a\u{2011}b",
  " !",
  " « ",
  ` " `,
  "„x“",
  " ” ( ",
  "», ",
  "& ",
  "7th ",
  "\nRefrain\nla ",
  "\nchorus",
  ":\n",
  "x,",
  "x?!",
  "…",
  ".",
  ";(",
  "x,2",
]

const bad_pieces: List<Text> = ["-", "*", "+", "- ", " -", "* ", "*-", "1", "2. ", " ³ "]

test "words are read as the plain parser reads them, mistakes and all" (seed: Int) {
  var rng = random.new(seed)
  for round in 0..30 {
    var marked = ""
    for _ in 0..rng.below(3 + round) {
      pieces = if rng.chance(0.04) { bad_pieces[..] } else { good_pieces[..] }
      marked.add(one_of(edit rng, pieces))
    }

    trace(marked)
    expect outcome_of(() => Hymn.parse("", marked)) == outcome_of(() => plain_parse("", marked))
  }
}

test "any text at all is read as the plain parser reads it" (marked: Text) {
  expect outcome_of(() => Hymn.parse("", marked)) == outcome_of(() => plain_parse("", marked))
}
