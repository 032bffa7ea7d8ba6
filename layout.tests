import random
import ./examples { layout_of }
import ./plain
import ./samples

test "each stress costs what the README says on each beat" {
  expect ["A", "+A", "*A"].map(music => layout_of("la", music).penalty()) == [0, 2, 3]
  expect ["A", "+A", "*A"].map(music => layout_of("+la", music).penalty()) == [0, 0, 0]
  expect ["A", "+A", "*A"].map(music => layout_of("*la", music).penalty()) == [4, 0, 0]
}

test "a hymn is judged by its worst verse, and the first of those in a tie" {
  layout = layout_of("a *b\n\n*a b\n\na b\n\n*a b", "A *B")
  expect layout.verses.map(verse => verse.penalty()) == [0, 7, 3, 7]
  expect layout.penalty() == 7 and layout.worst_verse() == 1
}

test "one verse that can't be sung rules the tune out" {
  expect layout_of("a *b\n\na *b\n\na *b c", "A *B") fails Unsingable { verse: 2 }
}

test "every verse of a long hymn is laid out and warned of, wherever it is" {
  count = each(8, 9, 17, 33, 65, 130)
  tune = Tune.parse("", 0, "A *B")
  for verse in 0..count {
    expect Layout.of(samples.hymn_with_odd_verse(count, verse, "a *b c"), tune) fails Unsingable {
      verse,
    }

    layout = Layout.of(samples.hymn_with_odd_verse(count, verse, "a b"), tune)
    syllable = Syllable { text: "b", stress: :unstressed }
    expect layout.worst_verse() == verse and layout.penalty() == 3
    expect layout.awkward()
      == [Awkward { verse, line: 0, position: 1, syllable, beat: :strong, penalty: 3 }]
    expect "{layout}".count("Verse ") == count and "{layout}".count("^") == 1
  }
}

test "verses may take different slurs and repeats" {
  layout = layout_of("*a b *c\n\n*a *b\n*c d *e", "repeat music: *A~B *C")
  expect layout.verses.map(verse => verse.lines.map(line => line.syllables.size)) == [[3], [2, 3]]
  expect layout.penalty() == 0
}

test "an awkward syllable in repeated words is traced to the line that it's from" {
  layout = layout_of("+a +b\n\n+a *men", "A *B\nrepeat words: *C D")
  syllable = Syllable { text: "men", stress: :stressed }
  expect layout.awkward()
    == [Awkward { verse: 1, line: 0, position: 1, syllable, beat: :weak, penalty: 4 }]
}

test "a layout sings every syllable in order, at the plain version's penalty" (seed: Int) {
  var rng = random.new(seed)
  for _ in 0..10 {
    tune = samples.any_tune(edit rng)
    hymn = samples.hymn_for(edit rng, tune)
    verses = plain.written_out(hymn)
    layout = Layout.of(hymn, tune) catch e {
      stops = plain.ways
        .filter_map(way => plain.verse_penalties(hymn, tune, way))
        .map(penalties => penalties.find(none) else panic("a way carries every verse"))
      expect stops.max() == e.verse
      continue
    }

    expect plain.sung(hymn, tune) == (layout.way, layout.penalty())
    expect layout.verses.size == hymn.verses.size
    parts = try plain.tunes_by_verse(verses.size, tune, layout.way)
    for index, verse in verses {
      sung = layout.verses[index]
      expect sung.penalty() == plain.verse_penalty(verse, parts[index])

      new_music = sung.lines.filter(line => line.repeated is not :music)
      expect new_music.map(line => tune.sections[line.section].phrases[line.phrase])
        == parts[index].sections.flat_map(section => section.phrases)

      new_words = sung.lines.filter(line => line.repeated is not :words)
      expect new_words.map(line => line.syllables.map(s => s.syllable))
        == verse.lines.map(line => line.syllables)
      for line in sung.lines {
        section = tune.sections[line.section]
        expect line.is_refrain == (line.line >= hymn.verses[index].lines.size)
        expect line.repeated is :no_repeat or line.repeated == section.repeat
        expect line.syllables.flat_map(s => s.notes) == section.phrases[line.phrase].notes
      }

      awkward = layout.awkward().filter(found => found.verse == index)
      expect awkward.sum(found => found.penalty) == sung.penalty()
      for found in awkward {
        expect found.syllable == verse.lines[found.line].syllables[found.position]
        expect found.penalty > 0
          and found.penalty == plain.penalty(found.syllable.stress, found.beat)
      }
    }
  }
}

test "words are printed under their notes" {
  layout = layout_of("*Schö-ner *Herr\n\nA-*men +now", "*C~D E +F\nrepeat words: *G A *B")
  expect "{layout}" == """
    Verse 1, penalty 0
    *C_D   E    +F
    Schö-  ner  Herr
    *G     A    *B
    Schö-  ner  Herr  (words again)

    Verse 2, penalty 14
    *C_D  E    +F
    A-    men  now
    ^     ^
    *G  A    *B
    A-  men  now  (words again)
    ^   ^

    """
}

test "repeated music is marked" {
  layout = layout_of("a\nb", "repeat music: C")
  expect "{layout}" == "Verse 1, penalty 0\nC\na\nC  (music again)\nb\n"
}

// Each line's number, its section's, and what's repeated.
fn places_in(verse: SungVerse) -> List<(Size, Size, Repeat)> {
  verse.lines.map(line => (line.line, line.section, line.repeated))
}

test "the second time through may repeat words from the first, and takes its own repeats" {
  echoed = layout_of("a\nb\nc", "repeat words: A\nB").verses[0]
  expect places_in(echoed)
    == [(0, 0, :no_repeat), (1, 1, :no_repeat), (1, 0, :words), (2, 1, :no_repeat)]
  expect echoed.lines.map(line => line.is_second_time) == [false, false, true, true]
  expect places_in(layout_of("a\nb\nc", "repeat music: A").verses[0])
    == [(0, 0, :no_repeat), (1, 0, :no_repeat), (2, 0, :music)]
}

test "a very long tune is doubled without weighing every line against every section" {
  (half, lines) = ("A\n".repeat(20_000), "a\n".repeat(20_000))
  expect layout_of(lines + lines, half).way is :twice_through
  expect layout_of("{lines}\n{lines}", "{half}second half:\n{half}").way is :in_pairs
}

test "a half never repeats words from another verse" {
  music = "A B\nsecond half:\nrepeat words: C D\nE"
  expect layout_of("a b\n\nc d\ne", music).way is :in_pairs
  expect layout_of("a b\n\ne", music) fails Unsingable { verse: 1 }
}

test "a refrain is headed once in each verse, even if its words are repeated" {
  hymn = Hymn { ..Hymn.parse("", "a\n\nb"), refrain: Hymn.parse("", "c").verses[0].lines }
  expect "{Layout.of(hymn, Tune.parse("", 0, "A | B\nrepeat words: C"))}"
    == "Verse 1, penalty 0\nA\na\nRefrain\nB\nc\nC\nc  (words again)\n\n"
      + "Verse 2, penalty 0\nA\nb\nRefrain\nB\nc\nC\nc  (words again)\n"
}

expect "{Unsingable { verse: 2 }}" == "verse 3 can't be sung to this tune"
