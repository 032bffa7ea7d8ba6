// The plain version, which the package is tested against. It writes out every variant of a tune
// that fits, and scores each one. It calls none of the package's code, and has its own copy of the
// penalties.

import unicode
import ./doubling { Way }
import ./tunebook { Pairing, Standard }
import ./tunes { Beat, Phrase, Section, Tune }
import ./words { Hymn, Line, Stress, Verse }

pub fn penalty(stress: Stress, beat: Beat) -> Int {
  match stress {
    :unstressed => if beat is :strong { 3 } else if beat is :medium { 2 } else { 0 }
    :light => 0
    :stressed => if beat is :weak { 4 } else { 0 }
  }
}

// For each choice of slurs, the beats on which syllables begin.
fn rhythms(phrase: Phrase) -> List<List<Beat>> {
  var all: List<List<Beat>> = [[]]
  for note in phrase.notes {
    longer = all.map(beats => beats + [note.beat])
    all = match note.slur {
      :unslurred => longer
      :optional => all + longer
      :required => all
    }
  }

  all
}

pub fn line_penalty(line: Line, phrase: Phrase) -> Int? {
  rhythms(phrase)
    .filter(beats => beats.size == line.syllables.size)
    .map(beats => {
      var total = 0
      for i, syllable in line.syllables { total += penalty(syllable.stress, beats[i]) }
      total
    })
    .min()
}

// One way through a tune: the phrases that are played, and the number of the line that each takes.
pub data Variant {
  phrases: List<Phrase> = [],
  lines: List<Int> = [],
  line_count: Int = 0,
  penalty: Int = 0,
}

// Returns none if the verse's next lines don't fit the phrases.
fn Variant.with_new_words(self, verse: Verse, phrases: [Phrase]) -> Variant? {
  var total = @penalty
  for i, phrase in phrases {
    total += try line_penalty(try verse.lines.get(@line_count + i), phrase)
  }

  Variant {
    phrases: @phrases + phrases,
    lines: @lines + List.filled_by(phrases.size, i => @line_count + i),
    line_count: @line_count + phrases.size,
    penalty: total,
  }
}

// Every variant that can carry the verse.
pub fn variants(verse: Verse, tune: Tune) -> List<Variant> {
  var all: List<Variant> = [Variant {}]
  for section in tune.sections {
    var longer = List<Variant>()
    for before in all {
      if before.with_new_words(verse, section.phrases) is some(once) {
        longer.push(once)
        if section.repeat is :music and once.with_new_words(verse, section.phrases) is some(twice) {
          longer.push(twice)
        }
      }

      back = before.line_count - section.phrases.size
      if section.repeat is :words
          and Variant { ..before, line_count: back }.with_new_words(verse, section.phrases)
            is some(echo) {
        longer.push(echo)
      }
    }

    all = longer
  }

  all.filter(variant => variant.line_count == verse.lines.size)
}

pub fn verse_penalty(verse: Verse, tune: Tune) -> Int? {
  variants(verse, tune).map(variant => variant.penalty).min()
}

// Each verse with the refrain written at its end.
pub fn written_out(hymn: Hymn) -> List<Verse> {
  hymn.verses.map(verse => Verse { lines: verse.lines + hymn.refrain })
}

// The tune that each verse is sung to, written out, or none if a way doesn't apply.
pub fn tunes_by_verse(count: Int, tune: Tune, way: Way) -> List<Tune>? {
  music: List<List<Section>> = match way {
    :as_written => List.filled(count, tune.sections)
    :twice_through => List.filled(count, tune.sections + tune.sections)
    :in_pairs => {
      half = try tune.second_half
      if count < 2 { return none }
      pair: List<List<Section>> = [tune.sections[..half], tune.sections[half..]]
      List.filled(count / 2, pair).flat_map(each => each) + List.filled(count % 2, pair[1])
    }
  }

  music.map(sections => Tune { name: "", familiarity: 0, sections })
}

// Each verse's penalty, or none if a way doesn't apply.
pub fn verse_penalties(hymn: Hymn, tune: Tune, way: Way) -> List<Int?>? {
  tunes = try tunes_by_verse(hymn.verses.size, tune, way)
  verses = written_out(hymn)
  List.filled_by(verses.size, v => verse_penalty(verses[v], tunes[v]))
}

pub fn way_penalty(hymn: Hymn, tune: Tune, way: Way) -> Int? {
  tunes = try tunes_by_verse(hymn.verses.size, tune, way)
  var worst = 0
  for v, verse in written_out(hymn) { worst = max(worst, try verse_penalty(verse, tunes[v])) }
  worst
}

pub const ways: [Way; 3] = [:as_written, :in_pairs, :twice_through]

// The first way that carries the hymn, and its penalty.
pub fn sung(hymn: Hymn, tune: Tune) -> (Way, Int)? {
  for way in ways {
    if way_penalty(hymn, tune, way) is some(score) { return (way, score) }
  }

  none
}

pub fn pairings(hymn: Hymn, tunes: [Tune], standard: Standard) -> List<Pairing> {
  var found = List<Pairing>()
  for index, tune in tunes {
    (way, score) = sung(hymn, tune) else continue
    if way is not :as_written and not standard.allows_doubling { continue }
    if score <= standard.max_penalty and tune.familiarity >= standard.min_familiarity {
      found.push(Pairing { tune: index, penalty: score, way })
    }
  }

  found.sorted_by(pairing => (pairing.penalty, 100 - tunes[pairing.tune].familiarity, pairing.tune))
}

// Every way to give each hymn a suitable melody of its own. `melodies` says which one each tune is.
pub fn services(
  hymns: [Hymn],
  tunes: [Tune],
  melodies: [Int],
  standard: Standard,
) -> List<List<Pairing>> {
  var all: List<List<Pairing>> = [[]]
  for hymn in hymns {
    suitable = pairings(hymn, tunes, standard)
    all = all.flat_map(before => {
      suitable
        .filter(next => before.all(used => melodies[used.tune] != melodies[next.tune]))
        .map(next => before + [next])
    })
  }

  all
}

// The services in which each hymn with a choice has that very entry.
pub fn keeping(choices: [Int?], all: [List<Pairing>]) -> List<List<Pairing>> {
  all.filter(service => {
    for place, choice in choices {
      if choice is some(index) and service[place].tune != index { return false }
    }

    true
  })
}

// The lines of marked words or music, with plain spaces, for the plain parsers to read.
pub fn lines_of(marked: Str) -> List<Text> {
  var text: Text = marked
  while text.contains("\r\n") { text = text.replace("\r\n", "\n") }
  for line_break in ["\r", "\u{b}", "\u{85}", "\u{2028}", "\u{2029}"] {
    text = text.replace(line_break, "\n")
  }

  text.split('\n').map(line => {
    unicode.words(line).map(word => without_strays(word)).filter(word => word != "").join(" ")
  })
}

// Leaves out the invisible characters that begin a word or follow punctuation.
fn without_strays(word: Str) -> Text {
  var kept = List<Char>()
  for char in word.chars {
    if is_visible(char)
        or (kept.last() is some(last) and not unicode.is_punctuation_or_symbol(last)) {
      kept.push(char)
    }
  }

  Text.from_chars(kept)
}

pub fn is_visible(char: Char) -> Bool {
  not unicode.is_default_ignorable(char) and unicode.category(char).label != "Cc"
}
