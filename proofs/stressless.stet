// Why a stressless hymn costs nothing wherever it can be sung.

part of stressless

pub spec fn is_stressless_copy(stressless: Hymn, hymn: Hymn) -> Bool {
  stressless.verses.size == hymn.verses.size
    and are_stressless_lines(stressless.refrain, hymn.refrain)
    and every v, verse in hymn.verses {
      are_stressless_lines(stressless.verses[v].lines, verse.lines)
    }
}

spec fn are_stressless_lines(stressless: [Line], lines: [Line]) -> Bool {
  stressless.size == lines.size and every i, line in lines {
    are_stressless_syllables(stressless[i].syllables, line.syllables)
  }
}

spec fn are_stressless_syllables(stressless: [Syllable], syllables: [Syllable]) -> Bool {
  stressless.size == syllables.size and every syllable in stressless { syllable.stress is :light }
}

pub spec fn is_stressless(line: Line) -> Bool {
  every syllable in line.syllables { syllable == Syllable { text: "", stress: :light } }
}

pub spec fn stressless_copy(hymn: Hymn) -> Hymn {
  claim is_stressless_copy(result, hymn)

  Hymn {
    title: "",
    verses: hymn.verses.map(verse => Verse {
      lines: verse.lines.map(line => stressless_copy_of_line(line)),
    }),
    refrain: hymn.refrain.map(line => stressless_copy_of_line(line)),
  }
}

pub spec fn stressless_copy_of_line(line: Line) -> Line {
  Line { syllables: line.syllables.map(_ => Syllable { text: "", stress: :light }) }
}

pub spec fn for_free(cost: Int?) -> Int? {
  if cost is none { none } else { 0 }
}

proof fn stressless_line_is_free(
  stressless: [Syllable],
  syllables: [Syllable],
  notes: [Note],
  begun: Int,
  played: Int,
) {
  require are_stressless_syllables(stressless, syllables)
  claim rest_of_line(stressless, notes, begun, played)
    == for_free(rest_of_line(syllables, notes, begun, played))
  decreases notes.size - played

  if 0 <= played < notes.size {
    stressless_line_is_free(stressless, syllables, notes, begun, played + 1)
    stressless_line_is_free(stressless, syllables, notes, begun + 1, played + 1)
  }
}

proof fn stressless_run_is_free(
  stressless: [Line],
  lines: [Line],
  first: Int,
  phrases: [Phrase],
  count: Int,
) {
  require are_stressless_lines(stressless, lines)
  claim run_cost(stressless, first, phrases, count)
    == for_free(run_cost(lines, first, phrases, count))
  decreases count

  last = first + count - 1
  if 0 < count <= phrases.size and 0 <= last < lines.size {
    stressless_run_is_free(stressless, lines, first, phrases, count - 1)
    stressless_line_is_free(
      stressless[last].syllables,
      lines[last].syllables,
      phrases[count - 1].notes,
      0,
      0,
    )
  }
}

proof fn stressless_sections_are_free(
  stressless: [Line],
  lines: [Line],
  sections: [Section],
  count: Int,
  sung: Int,
) {
  require are_stressless_lines(stressless, lines)
  claim sections_cost(stressless, sections, count, sung)
    == for_free(sections_cost(lines, sections, count, sung))
  decreases count

  if sections.get(count - 1) is some(section) {
    size = section.phrases.size
    stressless_run_is_free(stressless, lines, sung - size, section.phrases, size)
    stressless_sections_are_free(stressless, lines, sections, count - 1, sung)
    stressless_sections_are_free(stressless, lines, sections, count - 1, sung - size)
    stressless_sections_are_free(stressless, lines, sections, count - 1, sung - 2 * size)
  }
}

pub proof fn stressless_hymn_is_free(stressless: Hymn, hymn: Hymn, tune: Tune, way: Way) {
  require is_stressless_copy(stressless, hymn)
  claim way_cost(stressless, tune, way) == for_free(way_cost(hymn, tune, way))

  prove every v in 0..hymn.verses.size {
    verse_cost(stressless, v, tune, way) == for_free(verse_cost(hymn, v, tune, way))
  } by {
    (lines, sections) = (lines_of(hymn, v), sections_of(tune, part_of(way, v, hymn.verses.size)))
    stressless_sections_are_free(
      lines_of(stressless, v),
      lines,
      sections,
      sections.size,
      lines.size,
    )
  }
}
