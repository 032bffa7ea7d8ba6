// What follows for a singer from the claims on Layout.of.

part of layout

// Leaving out repeated words gives the verse's syllables, line for line, and leaving out repeated
// music gives the notes of its part of the tune. Nothing is repeated in a section that doesn't
// allow it.
pub proof fn nothing_is_lost(sung: SungVerse, verse: [Line], tune: Tune) {
  require sung.sings(verse, tune)

  spec sections = sections_of(tune, sung.part)
  claim words_of(sung.lines) == verse.map(line => line.syllables)
  claim music_of(sung.lines) == notes_of(sections)
  claim every line in sung.lines {
    line.repeated is :no_repeat or line.repeated == tune.sections[line.section].repeat
  }

  sections_are_whole(sung.lines, verse, tune, sung.part, sections.size, verse.size)
}

spec fn words_of(lines: [SungLine]) -> [[Syllable]] {
  lines
    .filter(line => line.repeated is not :words)
    .map(line => line.syllables.map(each => each.syllable))
}

spec fn music_of(lines: [SungLine]) -> [[Note]] {
  lines
    .filter(line => line.repeated is not :music)
    .map(line => line.syllables.flat_map(each => each.notes))
}

spec fn notes_of(sections: [Section]) -> [[Note]] {
  sections.flat_map(section => section.phrases.map(phrase => phrase.notes))
}

proof fn sections_are_whole(
  lines: [SungLine],
  verse: [Line],
  tune: Tune,
  part: Part,
  count: Int,
  sung: Int,
) {
  spec sections = sections_of(tune, part)

  require 0 <= count <= sections.size,
    every line in lines { line.sings(verse, tune) and line.is_in(tune, part) }

  spec route = lines.map(line => line.placement(tune, part))

  require is_route(route, sections, count, sung)

  claim 0 <= sung <= verse.size and words_of(lines) == verse[..sung].map(line => line.syllables)
  claim music_of(lines) == notes_of(sections[..count])
  claim every line in lines {
    line.repeated is :no_repeat or line.repeated == tune.sections[line.section].repeat
  }

  decreases count

  if count > 0 {
    section = sections[count - 1]
    (index, size) = (count - 1, section.phrases.size)
    before = lines[..lines.size - size]
    if ends_with_pass(route, index, size, sung, :no_repeat) {
      pass_is_whole(lines, verse, tune, part, index, sung, :no_repeat)
      sections_are_whole(before, verse, tune, part, index, sung - size)
    } else {
      pass_is_whole(lines, verse, tune, part, index, sung, section.repeat)
      if section.repeat is :words {
        sections_are_whole(before, verse, tune, part, index, sung)
      } else {
        pass_is_whole(before, verse, tune, part, index, sung - size, :no_repeat)
        sections_are_whole(before[..before.size - size], verse, tune, part, index, sung - 2 * size)
      }
    }
  }
}

proof fn pass_is_whole(
  lines: [SungLine],
  verse: [Line],
  tune: Tune,
  part: Part,
  index: Int,
  end: Int,
  repeated: Repeat,
) {
  spec sections = sections_of(tune, part)

  require 0 <= index < sections.size,
    every line in lines { line.sings(verse, tune) and line.is_in(tune, part) }

  spec phrases = sections[index].phrases
  spec start = lines.size - phrases.size

  require ends_with_pass(
    lines.map(line => line.placement(tune, part)),
    index,
    phrases.size,
    end,
    repeated,
  )

  claim phrases.size <= end <= verse.size
  claim every at in start..lines.size {
    tune.sections.get(lines[at].section) == sections[index] and lines[at].repeated == repeated
  }

  claim words_of(lines)
    == if repeated is :words {
      words_of(lines[..start])
    } else {
      words_of(lines[..start]) + verse[end - phrases.size..end].map(line => line.syllables)
    }

  claim music_of(lines)
    == if repeated is :music {
      music_of(lines[..start])
    } else {
      music_of(lines[..start]) + phrases.map(phrase => phrase.notes)
    }

  route = lines.map(line => line.placement(tune, part))
  prove every at in start..lines.size {
    lines[at].placement(tune, part) == route[at] and lines[at].sings(verse, tune)
  }

  prove lines[start].line == end - phrases.size and lines[lines.size - 1].line == end - 1
  pass = lines[start..]
  prove every line in pass { line.repeated == repeated }
  prove pass.map(line => line.syllables.map(each => each.syllable))
    == verse[end - phrases.size..end].map(line => line.syllables)
  prove pass.map(line => line.syllables.flat_map(each => each.notes))
    == phrases.map(phrase => phrase.notes)
  prove lines == lines[..start] + pass
  prove words_of(lines) == words_of(lines[..start]) + words_of(pass)
  prove music_of(lines) == music_of(lines[..start]) + music_of(pass)
}

// A hymn begins at the start of its tune and ends at the end, and a first half is always followed
// by the second.
pub proof fn never_stops_halfway(layout: Layout, hymn: Hymn, tune: Tune) {
  require layout.verses.size == hymn.verses.size, way_of(hymn, tune) == layout.way
  require every v, sung in layout.verses { sung.is_best_for(hymn, v, tune, layout.way) }
  claim layout.verses[0].part is not :second_half
  claim every v, sung in layout.verses {
    if sung.part is :first_half { layout.verses.get(v + 1)?.part == Part.second_half }
  }
}

// No way of singing a verse that its part allows costs less than the one in its layout.
pub proof fn no_layout_is_better(other: SungVerse, verse: [Line], tune: Tune) {
  require other.sings(verse, tune)

  spec sections = sections_of(tune, other.part)
  claim is_no_worse(lines_cost(verse, sections), other.cost())

  route = other.lines.map(line => line.placement(tune, other.part))
  no_route_is_better(route, verse, sections, sections.size, verse.size)
  lines_cost_no_less(other.lines, verse, tune, other.part)
}

proof fn lines_cost_no_less(lines: [SungLine], verse: [Line], tune: Tune, part: Part) {
  require every line in lines { line.sings(verse, tune) and line.is_in(tune, part) }
  claim is_no_worse(
    route_cost(lines.map(line => line.placement(tune, part)), verse, sections_of(tune, part)),
    lines.sum(line => total_cost(line.syllables)),
  )
  decreases lines.size

  if lines.last() is some(last) {
    lines_cost_no_less(lines[..lines.size - 1], verse, tune, part)
    no_slurs_are_better(
      last.syllables,
      verse[last.line],
      tune.sections[last.section].phrases[last.phrase],
    )
  }
}

// Each warning names a syllable of the hymn that costs something on its beat, and a verse's
// warnings add up to its whole penalty, so none is missing.
pub proof fn warnings_are_exact(layout: Layout, hymn: Hymn, tune: Tune) {
  require layout.verses.size == hymn.verses.size
  require every v, sung in layout.verses { sung.sings(lines_of(hymn, v), tune) }

  spec warnings = awkward_in_verses(layout, layout.verses.size)
  claim every found in warnings { is_true_of(found, hymn) }
  claim every v, verse in layout.verses { warned_penalty(warnings, v) == verse.cost() }

  verses_are_warned_of(layout, hymn, tune, layout.verses.size)
}

spec fn is_true_of(found: Awkward, hymn: Hymn) -> Bool {
  lines_of(hymn, found.verse).get(found.line) is some(line)
    and line.syllables.get(found.position) == found.syllable
    and found.penalty == syllable_cost(found.syllable.stress, found.beat)
    and found.penalty > 0
}

spec fn warned_penalty(warnings: [Awkward], verse: Int) -> Int {
  warnings.sum(found => if found.verse == verse { found.penalty } else { 0 })
}

proof fn verses_are_warned_of(layout: Layout, hymn: Hymn, tune: Tune, count: Int) {
  require 0 <= count <= layout.verses.size, layout.verses.size == hymn.verses.size
  require every v, sung in layout.verses { sung.sings(lines_of(hymn, v), tune) }

  spec warnings = awkward_in_verses(layout, count)
  claim every found in warnings { is_true_of(found, hymn) }
  claim every v, verse in layout.verses {
    warned_penalty(warnings, v) == if v < count { verse.cost() } else { 0 }
  } by {
    if count > 0 {
      verses_are_warned_of(layout, hymn, tune, count - 1)
      lines_are_warned_of(
        count - 1,
        layout.verses[count - 1],
        hymn,
        tune,
        layout.verses[count - 1].lines.size,
        v,
      )
    }
  }

  decreases count

  if count > 0 {
    verses_are_warned_of(layout, hymn, tune, count - 1)
    lines_are_warned_of(
      count - 1,
      layout.verses[count - 1],
      hymn,
      tune,
      layout.verses[count - 1].lines.size,
      0,
    )
  }
}

proof fn lines_are_warned_of(
  index: Size,
  verse: SungVerse,
  hymn: Hymn,
  tune: Tune,
  count: Int,
  v: Int,
) {
  require 0 <= count <= verse.lines.size, index < hymn.verses.size
  require every line in verse.lines { line.sings(lines_of(hymn, index), tune) }

  spec warnings = awkward_in_lines(index, verse, count)
  claim every found in warnings { is_true_of(found, hymn) }
  claim warned_penalty(warnings, v)
    == if v == index { verse.lines[..count].sum(line => total_cost(line.syllables)) } else { 0 }

  decreases count

  if count > 0 {
    line = verse.lines[count - 1]
    lines_are_warned_of(index, verse, hymn, tune, count - 1, v)
    line_is_warned_of(index, line, hymn, tune, line.syllables.size, v)
  }
}

proof fn line_is_warned_of(
  index: Size,
  line: SungLine,
  hymn: Hymn,
  tune: Tune,
  count: Int,
  v: Int,
) {
  require 0 <= count <= line.syllables.size,
    index < hymn.verses.size,
    line.sings(lines_of(hymn, index), tune)

  spec warnings = awkward_in_line(index, line, count)
  claim every found in warnings { is_true_of(found, hymn) }
  claim warned_penalty(warnings, v)
    == if v == index { total_cost(line.syllables[..count]) } else { 0 }

  decreases count

  if count > 0 { line_is_warned_of(index, line, hymn, tune, count - 1, v) }
}
