// Examples of reading words. generated_words.tests and plain_words.tests try random ones.

import ./examples { grace, help, syllables_in }

test "marks give stresses, and hyphens divide a word" {
  hymn = Hymn.parse("Grace", "A-*maz-ing +how")
  expect hymn.verses[0].lines[0].syllables == [
    Syllable { text: "A", stress: :unstressed, ends_word: false },
    Syllable { text: "maz", stress: :stressed, ends_word: false },
    Syllable { text: "ing", stress: :unstressed },
    Syllable { text: "how", stress: :light },
  ]
}

test "any run of blank lines divides verses" {
  hymn = Hymn.parse("", "\none\r\ntwo\r\n \r\n\r\nthree\n\n")
  expect hymn.verses.map(verse => verse.lines.size) == [2, 1]
}

test "pasted words keep their syllables, lines and verses" {
  pasted = each(
    "*grace\u{a0}how\n*sweet\n\nthe",
    "*grace how \u{a0}\n*sweet\n\u{a0}\nthe",
    "*grace how\n*sweet\n\u{feff}\nthe",
    "*grace how\r*sweet\r\rthe",
    "*grace how\u{b}*sweet\u{2028}\u{2029}the",
    "*grace how\r\r\n*sweet\r\r\n\r\r\nthe",
  )

  expect Hymn.parse("", pasted) == Hymn.parse("", "*grace how\n*sweet\n\nthe")
}

test "punctuation and other alphabets stay in their syllables" {
  hymn = Hymn.parse("", "'Tis *heav'n, *schö-ne")
  expect hymn.verses[0].lines[0].syllables.map(s => s.text) == ["'Tis", "heav'n,", "schö", "ne"]
}

test "a joiner inside a word is kept" { expect syllables_in("می\u{200c}رود") == ["می\u{200c}رود"] }

test "punctuation that stands alone isn't a syllable" {
  expect syllables_in("*grace — how *sweet !") == ["grace—", "how", "sweet!"]
  expect syllables_in("… il *dit : « Ve-*nez »") == ["…il", "dit:", "«Ve", "nez»"]
}

test "a quotation mark that stands alone joins the words that it quotes" {
  expect syllables_in(`he *said, " *Come to *me."`) == ["he", "said,", `"Come`, "to", `me."`]
  expect syllables_in("er *sprach: „ *Komm “ *und *ging")
    == ["er", "sprach:", "„Komm“", "und", "ging"]
  expect syllables_in("er *sprach: » *Komm « *und") == ["er", "sprach:", "»Komm«", "und"]
  expect syllables_in("il *dit : « *viens » *et") == ["il", "dit:", "«viens»", "et"]
}

fn texts_of(lines: [Line]) -> List<Text> {
  lines.map(line => line.syllables.map(syllable => syllable.text).join(" "))
}

test "quotation marks are counted through a verse or a refrain, and afresh in the next" {
  expect texts_of(Hymn.parse("", "he *said, \" *Come to\n*me \" and I *came").verses[0].lines)
    == [`he said, "Come to`, `me" and I came`]

  (open, next) = (`*"Come to *me`, `he *said, " *Come`)
  expect texts_of(Hymn.parse("", "{open}\n\n{next}").verses[1].lines) == [`he said, "Come`]
  expect texts_of(Hymn.parse("", "{open}\nRefrain\n{next}").refrain) == [`he said, "Come`]
}

test "a quotation mark counts even where its word lacks a space, and lines later" {
  hymn = Hymn.parse("", "*come,\"rest—in\n*me\n*now \" and\n*say \" yes")
  expect texts_of(hymn.verses[0].lines) == [`come, "rest— in`, "me", `now" and`, `say "yes`]
}

test "punctuation beside a quotation mark stays in its order" {
  expect syllables_in(`" *Come [ … ] " he " … *said`) == [`"Come[…]"`, "he", `"…said`]
}

test "a quotation mark at either end of a line, or in a run of punctuation, isn't placed by count" {
  expect syllables_in("” a “ b „") == ["”a“", "b„"]
  expect syllables_in(`a ." b («  c`) == [`a."`, "b", "(«c"]
}

test "a dash or a typeset hyphen doesn't make two syllables one" {
  expect syllables_in("*grace—how *sweet–the") == ["grace—", "how", "sweet–", "the"]
  expect Hymn.parse("", "A\u{2010}*maz\u{2011}ing") == Hymn.parse("", "A-*maz-ing")
}

test "signs between two words end the first, even with no space after them" {
  (marked, spaced) = each(
    ("*grace,how", "*grace, how"),
    ("*grace...how", "*grace... how"),
    ("*grace…how", "*grace… how"),
    ("*grace?!how", "*grace?! how"),
    ("*grace,*how", "*grace, *how"),
    (`*grace,"how`, `*grace, "how`),
    (`*grace,"...how`, `*grace, "...how`),
    ("*Ho-ly,ho-ly,ho-ly", "*Ho-ly, ho-ly, ho-ly"),
  )

  expect Hymn.parse("", marked) == Hymn.parse("", spaced)
}

expect Hymn.parse("", "*grace,a*maz-ing") fails :bad_word(1, "a*maz-ing")

test "other signs, and those that lack a letter on one side, divide nothing" {
  expect syllables_in("o'er him/her") == ["o'er", "him/her"]
  expect syllables_in("...and") == ["...and"]
  expect syllables_in(`*grace," he *said`) == [`grace,"`, "he", "said"]
  expect syllables_in("1.O *Lord") == ["1.O", "Lord"]
  expect syllables_in("*grace,—how *sweet—,the") == ["grace,—", "how", "sweet—", ",the"]
  expect not Hymn.parse("", "a,-men").verses[0].lines[0].syllables[0].ends_word
}

test "a stress mark goes before opening punctuation" {
  expect Hymn.parse("", `*"Ho-ly`).verses[0].lines[0].syllables[0]
    == Syllable { text: `"Ho`, stress: :stressed, ends_word: false }

  expect Hymn.parse("", `"*Ho-ly`) fails :bad_word(1, `"*Ho-ly`)
}

test "a word that would lose or invent a syllable is refused" {
  word = each("a--b", "a-", "-", "*", "a*maz-ing", "*+a")
  expect Hymn.parse("", "fine\n\n{word}") fails :bad_word(3, found) and found == word
}

test "punctuation can't be marked or hyphenated as a syllable, or be a whole line" {
  (line, word) = each(("a *— b", "*—"), ("a-, b", "a-,"), ("b (-a", "(-a"), ("… !", "…"))
  expect Hymn.parse("", "fine\n{line}") fails :bad_word(2, found) and found == word
}

test "a verse number, or a number in figures, is refused" {
  (marked, line, word) = each(
    ("1. {grace}", 1, "1."),
    ("{grace}\n\nVerse 2\n{help}", 4, "2"),
    ("*10,000 *tongues", 1, "*10,000"),
  )

  expect Hymn.parse("", marked) fails error and "{error}".starts_with("line {line}: {word} ")
}

expect syllables_in("*ten *thou-sand *tongues").size == 4

expect syllables_in("*—and & (a —)") == ["—and", "&", "(a—)"]

expect Hymn.parse("", " \n") fails :no_words
expect "{WordsError.bad_word(3, "a-")}" == "line 3: a- has an empty syllable or a misplaced mark"

expect "{WordsError.number(1, "1.")}"
  == "line 1: 1. has a number, so leave out verse numbers, and spell out a number that's sung"

test "a heading begins the refrain, which isn't a verse" {
  heading =
    each("Refrain", "Chorus:", "rEFRAIN:", " CHORUS\u{a0}: ", "\u{feff}Re\u{ad}frain\u{200b}")
  gap = each("\n", "\n\n")
  hymn = Hymn.parse("", "a\n\nb{gap}{heading}\nc\nd\n\ne")
  expect hymn.verses == Hymn.parse("", "a\n\nb\n\ne").verses
  expect hymn.refrain == Hymn.parse("", "c\nd").verses[0].lines
}

test "a line that holds more than a heading is sung" {
  line = each("*Chorus", "Re-frain", "Refrain, O", "Refrain: la", "Chorus::", "Chorus.", "Refrains")
  hymn = Hymn.parse("", "a\n{line}\nb")
  expect hymn.refrain == [] and hymn.verses.map(verse => verse.lines.size) == [3]
}

test "a refrain is refused by its heading's line if it's early, empty or a second one" {
  (x, y) = ("a-*bide with *me", "*ho-ly, *ho-ly")
  expect Hymn.parse("", "Refrain:\n{y}\n\n{x}") fails :early_refrain(1)
  expect Hymn.parse("", "\nChorus") fails :early_refrain(2)
  expect Hymn.parse("", "{x}\nRefrain:\n\n{y}") fails :empty_refrain(2)
  expect Hymn.parse("", "{x}\n\nRefrain" + each("", "\n")) fails :empty_refrain(3)
  expect Hymn.parse("", "{x}\nRefrain:\n{y}\n\n{x}\nChorus\n{y}") fails :second_refrain(6)
  expect Hymn.parse("", "{x}\nRefrain\nChorus\n{y}") fails :second_refrain(3)
}

test "of two faults, the earlier line's is reported, and on one line a bad word before a number" {
  expect Hymn.parse("", "1. a*b") fails :bad_word(1, "a*b")
  expect Hymn.parse("", "1. la\na*b") fails :number(1, "1.")
  expect Hymn.parse("", "la\nRefrain\n\n1. la") fails :empty_refrain(2)
  expect Hymn.parse("", "la\nRefrain\n1.") fails :number(3, "1.")
}

expect "{WordsError.early_refrain(1)}" == "line 1: the refrain has to come after a verse"
expect "{WordsError.empty_refrain(2)}" == "line 2: the refrain has no words below its heading"

expect "{WordsError.second_refrain(6)}"
  == "line 6: the hymn already has a refrain, so write it only once"
