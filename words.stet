// The words of a hymn, with their syllables and stresses marked.

// A light syllable sits well on any beat. Most small words and secondary stresses are light.
pub type Stress = unstressed | light | stressed

pub data Syllable { text: Text, stress: Stress, ends_word: Bool = true }
pub data Line { syllables: List<Syllable> } where not syllables.is_empty()
pub data Verse { lines: List<Line> } where not lines.is_empty()
pub data Hymn { title: Text, verses: List<Verse> } where not verses.is_empty()

// Line numbers count from 1, as an editor's do.
pub type WordsError = no_words | bad_word(Int, Text)

WordsError is Shown {
  fn text(self) -> Text {
    match self {
      :no_words => "the hymn has no words"
      :bad_word(line, word) => "line {line}: {word} has an empty syllable or a misplaced mark"
    }
  }
}

// Reads words such as "A-*maz-ing *grace, +how *sweet the *sound". Hyphens divide syllables, a *
// marks a stressed one and a + a light one. Blank lines divide verses.
pub fn Hymn.parse(take title: Text, marked: Str) -> Hymn fails WordsError {
  var verses = List<Verse>(), lines = List<Line>()
  for index, text in marked.lines() {
    syllables = parse_syllables(text, index + 1)
    if not syllables.is_empty() {
      lines.push(Line { syllables })
    } else if not lines.is_empty() {
      verses.push(Verse { lines: replace(edit lines, []) })
    }
  }

  if not lines.is_empty() { verses.push(Verse { lines }) }
  if verses.is_empty() { fail :no_words }
  Hymn { title, verses }
}

fn parse_syllables(text: Str, line_number: Int) -> List<Syllable> fails WordsError {
  var syllables = List<Syllable>()
  for word in text.words() {
    parts = word.split('-').list()
    for index, part in parts {
      (stress, letters) = split_mark(part)

      // A mark anywhere else usually means a missing hyphen, which would lose a syllable.
      if letters.is_empty() or letters.has('*') or letters.has('+') {
        fail :bad_word(line_number, word)
      }

      syllables.push(Syllable { text: letters, stress, ends_word: index == parts.size - 1 })
    }
  }

  syllables
}

fn split_mark(part: Str) -> (Stress, Str) {
  if part.strip_prefix("*") is some(letters) { return (:stressed, letters) }
  if part.strip_prefix("+") is some(letters) { return (:light, letters) }
  (:unstressed, part)
}
