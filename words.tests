test "marks give stresses, and hyphens divide a word" {
  hymn = Hymn.parse("Grace", "A-*maz-ing +how")
  expect hymn.verses[0].lines[0].syllables == [
    Syllable { text: "A", stress: :unstressed, ends_word: false },
    Syllable { text: "maz", stress: :stressed, ends_word: false },
    Syllable { text: "ing", stress: :unstressed },
    Syllable { text: "how", stress: :light },
  ]
}

test "any run of blank lines divides verses" {
  hymn = Hymn.parse("", "\none\r\ntwo\r\n \r\n\r\nthree\n\n")
  expect hymn.verses.map(verse => verse.lines.size) == [2, 1]
}

test "punctuation and other alphabets stay in their syllables" {
  hymn = Hymn.parse("", "'Tis *heav'n, *schö-ne")
  expect hymn.verses[0].lines[0].syllables.map(s => s.text) == ["'Tis", "heav'n,", "schö", "ne"]
}

test "a word that would lose or invent a syllable is refused" {
  word = each("a--b", "a-", "-", "*", "a*maz-ing", "*+a")
  expect Hymn.parse("", "fine\n\n{word}") fails :bad_word(3, found) and found == word
}

expect Hymn.parse("", " \n") fails :no_words
expect "{WordsError.bad_word(3, "a-")}" == "line 3: a- has an empty syllable or a misplaced mark"
