// Why a hymn without its stresses costs nothing wherever it can be sung.

part of stressless

pub spec fn is_light_copy(light: Hymn, hymn: Hymn) -> Bool {
  light.verses.size == hymn.verses.size
    and are_light_lines(light.refrain, hymn.refrain)
    and every v, verse in hymn.verses { are_light_lines(light.verses[v].lines, verse.lines) }
}

spec fn are_light_lines(light: [Line], lines: [Line]) -> Bool {
  light.size == lines.size
    and every i, line in lines { are_light_syllables(light[i].syllables, line.syllables) }
}

spec fn are_light_syllables(light: [Syllable], syllables: [Syllable]) -> Bool {
  light.size == syllables.size and every syllable in light { syllable.stress is :light }
}

pub spec fn is_stand_in(line: Line) -> Bool {
  every syllable in line.syllables { syllable == Syllable { text: "", stress: :light } }
}

pub spec fn light_copy(hymn: Hymn) -> Hymn {
  claim is_light_copy(result, hymn)

  Hymn {
    title: "",
    verses: hymn.verses.map(verse => Verse { lines: verse.lines.map(line => stand_in(line)) }),
    refrain: hymn.refrain.map(line => stand_in(line)),
  }
}

pub spec fn stand_in(line: Line) -> Line {
  Line { syllables: line.syllables.map(_ => Syllable { text: "", stress: :light }) }
}

pub spec fn for_free(cost: Int?) -> Int? {
  if cost is none { none } else { 0 }
}

proof fn light_line_is_free(
  light: [Syllable],
  syllables: [Syllable],
  notes: [Note],
  begun: Int,
  played: Int,
) {
  require are_light_syllables(light, syllables)
  claim rest_of_line(light, notes, begun, played)
    == for_free(rest_of_line(syllables, notes, begun, played))
  decreases notes.size - played

  if 0 <= played < notes.size {
    light_line_is_free(light, syllables, notes, begun, played + 1)
    light_line_is_free(light, syllables, notes, begun + 1, played + 1)
  }
}

proof fn light_run_is_free(
  light: [Line],
  lines: [Line],
  first: Int,
  phrases: [Phrase],
  count: Int,
) {
  require are_light_lines(light, lines)
  claim run_cost(light, first, phrases, count) == for_free(run_cost(lines, first, phrases, count))
  decreases count

  last = first + count - 1
  if 0 < count <= phrases.size and 0 <= last < lines.size {
    light_run_is_free(light, lines, first, phrases, count - 1)
    light_line_is_free(light[last].syllables, lines[last].syllables, phrases[count - 1].notes, 0, 0)
  }
}

proof fn light_sections_are_free(
  light: [Line],
  lines: [Line],
  sections: [Section],
  count: Int,
  sung: Int,
) {
  require are_light_lines(light, lines)
  claim sections_cost(light, sections, count, sung)
    == for_free(sections_cost(lines, sections, count, sung))
  decreases count

  if sections.get(count - 1) is some(section) {
    size = section.phrases.size
    light_run_is_free(light, lines, sung - size, section.phrases, size)
    light_sections_are_free(light, lines, sections, count - 1, sung)
    light_sections_are_free(light, lines, sections, count - 1, sung - size)
    light_sections_are_free(light, lines, sections, count - 1, sung - 2 * size)
  }
}

pub proof fn light_hymn_is_free(light: Hymn, hymn: Hymn, tune: Tune, way: Way) {
  require is_light_copy(light, hymn)
  claim way_cost(light, tune, way) == for_free(way_cost(hymn, tune, way))

  prove every v in 0..hymn.verses.size {
    verse_cost(light, v, tune, way) == for_free(verse_cost(hymn, v, tune, way))
  } by {
    (lines, sections) = (lines_of(hymn, v), sections_of(tune, part_of(way, v, hymn.verses.size)))
    light_sections_are_free(lines_of(light, v), lines, sections, sections.size, lines.size)
  }
}
