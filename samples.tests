// Random words and music for tests. They're short, so that many of them fit each other.

import random { Rng }
import unicode
import ./plain
import ./tunes { Beat, Note, Phrase, Repeat, Section, Slur, Tune }
import ./words { Hymn, Line, Stress, Syllable, Verse }

pub fn one_of<T: Copy>(edit rng: Rng, items: [T]) -> T { items[rng.below(items.size)] }

const slurs: [Slur; 6] = [:unslurred, :unslurred, :optional, :optional, :optional, :required]

// Each syllable and note gets a name of its own, so that a test can tell if two are swapped.
fn any_syllable(edit rng: Rng) -> Syllable {
  Syllable { text: "s{rng.below(1_000_000)}", stress: one_of(edit rng, Stress.all) }
}

pub fn any_line(edit rng: Rng, longest: Int) -> Line {
  var syllables = List<Syllable>()
  for _ in 0..1 + rng.below(longest) { syllables.push(any_syllable(edit rng)) }
  Line { syllables }
}

pub fn any_phrase(edit rng: Rng, longest: Int) -> Phrase {
  var notes = List<Note>()
  for index in 0..1 + rng.below(longest) {
    slur = if index == 0 { Slur.unslurred } else { one_of(edit rng, slurs) }
    notes.push(Note { name: "n{rng.below(1_000_000)}", beat: one_of(edit rng, Beat.all), slur })
  }

  Phrase { notes }
}

pub fn any_verse(edit rng: Rng) -> Verse {
  var lines = List<Line>()
  for _ in 0..1 + rng.below(5) { lines.push(any_line(edit rng, 2)) }
  Verse { lines }
}

pub fn any_tune(edit rng: Rng) -> Tune {
  var sections = List<Section>()
  for _ in 0..1 + rng.below(3) {
    var phrases = List<Phrase>()
    for _ in 0..1 + rng.below(2) { phrases.push(any_phrase(edit rng, 4)) }
    sections.push(Section { phrases, repeat: one_of(edit rng, Repeat.all) })
  }

  Tune {
    name: "Tune",
    familiarity: 25 * rng.below(5),
    second_half: any_half(edit rng, sections.size),
    sections,
  }
}

pub fn any_half(edit rng: Rng, section_count: Int) -> Size? {
  if section_count > 1 and rng.chance(0.7) { 1 + rng.below(section_count - 1) } else { none }
}

// A verse that can be sung to the tune, by some of its slurs and repeats.
pub fn verse_for(edit rng: Rng, tune: Tune) -> Verse {
  var lines = List<Line>()
  for section in tune.sections {
    var times = 1
    if section.repeat is :music { times = 1 + rng.below(2) }
    if section.repeat is :words and ends_with_words_for(lines, section) { times = rng.below(2) }
    for _ in 0..times {
      for phrase in section.phrases { lines.push(line_for(edit rng, phrase)) }
    }
  }

  Verse { lines }
}

fn ends_with_words_for(lines: [Line], section: Section) -> Bool {
  first = lines.size - section.phrases.size
  if first < 0 { return false }
  for i, phrase in section.phrases {
    fewest = phrase.notes.count(note => note.slur is :unslurred)
    most = phrase.notes.count(note => note.slur is not :required)
    if not (fewest <= lines[first + i].syllables.size <= most) { return false }
  }

  true
}

fn line_for(edit rng: Rng, phrase: Phrase) -> Line {
  var syllables = List<Syllable>()
  for note in phrase.notes {
    if note.slur is :unslurred or (note.slur is :optional and rng.chance(0.5)) {
      syllables.push(any_syllable(edit rng))
    }
  }

  Line { syllables }
}

// Most of its verses can be sung to the tune, in one way or another. Some hymns are as long as a
// metrical psalm.
pub fn hymn_for(edit rng: Rng, tune: Tune) -> Hymn {
  count = if rng.chance(0.2) { 4 + rng.below(17) } else { 1 + rng.below(3) }
  way = if rng.chance(0.5) { plain.ways[0] } else { one_of(edit rng, plain.ways[1..]) }
  var verses = List<Verse>()
  for music in plain.tunes_by_verse(count, tune, way) else List.filled(count, tune) {
    is_stray = rng.chance(min(0.1, 0.3 / F64(count)))
    verses.push(if is_stray { any_verse(edit rng) } else { verse_for(edit rng, music) })
  }

  hymn = Hymn { title: "Hymn", verses }
  if rng.chance(0.3) { ending_in_refrain(edit rng, hymn) } else { hymn }
}

// Makes a refrain of the first verse's last lines, and takes as many off the end of every verse.
fn ending_in_refrain(edit rng: Rng, hymn: Hymn) -> Hymn {
  shortest = hymn.verses.map(verse => verse.lines.size).min() else panic("a hymn has a verse")
  size = rng.below(shortest)
  Hymn {
    ..hymn,
    verses: hymn.verses.map(verse => Verse { lines: verse.lines[..verse.lines.size - size] }),
    refrain: hymn.verses[0].lines.last_items(size),
  }
}

// A hymn of `count` verses that are all "a *b", but for the one at `odd_index`.
pub fn hymn_with_odd_verse(count: Int, odd_index: Int, odd_verse: Str) -> Hymn {
  Hymn.parse(
    "",
    "a *b\n\n".repeat(odd_index) + odd_verse + "\n\na *b".repeat(count - odd_index - 1),
  )
}

// A tune that has the same sections and repeats as another, with different notes, and now and then
// different halves.
pub fn tune_like(edit rng: Rng, model: Tune) -> Tune {
  var tune = Tune { ..model, familiarity: 25 * rng.below(5) }
  if rng.chance(0.2) { tune.second_half = any_half(edit rng, tune.sections.size) }
  for edit section in tune.sections {
    for edit phrase in section.phrases {
      if rng.chance(0.3) { phrase = any_phrase(edit rng, 4) }
      for edit note in phrase.notes { note.beat = one_of(edit rng, Beat.all) }
    }
  }

  tune
}

// Every character of these Unicode categories. Each is given by its label, such as "Nd", or by the
// first letter of several.
pub fn chars_in(categories: [Str]) -> List<Char> {
  var chars = List<Char>()
  for category in categories {
    ranges = unicode.category_ranges(category) else panic("it's a category")
    for range in ranges.chunks(2) {
      for code in range[0]..=range[1] { chars.push(Char.of(u32(code)) else continue) }
    }
  }

  chars
}

// These all differ, if only by a digit, an accent or a flat.
const melody_names: List<Text> = [
  "oldhundredth", "old100th", "old104th", "württemberg", "wurttemberg", "chantine", "chantine♭",
  "φῶςἱλαρόν", "großergott", "茉莉花",
]

const name_fillers: List<List<Char>> = [
  " .,'-`\t\n\u{ad}\u{200b}\u{feff}".char_list(),
  chars_in(["Z"]),
  chars_in(["P"]),
]

// Writes a name as some hymnal might, with any capitals, spaces and punctuation.
fn any_spelling(edit rng: Rng, name: Str) -> Text {
  var written = ""
  for letter in name.char_list().map(char => "{char}") + [""] {
    while rng.chance(0.2) {
      written.push_char(one_of(edit rng, one_of(edit rng, name_fillers)))
    }

    written.add(if rng.chance(0.5) { unicode.upper(letter) } else { letter })
  }

  if rng.chance(0.5) { unicode.nfd(written) } else { written }
}

// Names the tunes at random, and returns a number for each, which is shared by those of one melody.
pub fn name_melodies(edit rng: Rng, edit tunes: [Tune]) -> List<Int> {
  var names = copy melody_names, melodies = List<Int>()
  rng.shuffle(edit names)
  name_count = 1 + rng.below(names.size)
  for index, edit tune in tunes {
    is_nameless = rng.chance(0.15)
    melody = if is_nameless { name_count + index } else { rng.below(name_count) }
    tune.name = any_spelling(edit rng, if is_nameless { "" } else { names[melody] })
    melodies.push(melody)
  }

  melodies
}
