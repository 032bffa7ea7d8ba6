// The rules of singing, which the claims in the other modules are stated in. This is the plain
// version that the proofs use. It's never compiled, and calls none of the package's code.
//
// A cost is a penalty, or none for something that can't be sung.

import ./doubling { Part, Way }
import ./route { Placement }
import ./tunes { Beat, Note, Phrase, Repeat, Section, Tune }
import ./words { Hymn, Line, Stress, Syllable }

// The cost of singing one thing and then another.
pub spec fn both(a: Int?, b: Int?) -> Int? { (try a) + (try b) }

// The cost of the better of two ways to sing something.
pub spec fn either(a: Int?, b: Int?) -> Int? {
  if a is some(first) and b is some(second) {
    min(first, second)
  } else if a is none {
    b
  } else {
    a
  }
}

// Whether `a` can be sung at no more cost than `b`, if that can be sung at all.
pub spec fn is_no_worse(a: Int?, b: Int?) -> Bool { either(a, b) == a }

// The table in README.md.
pub spec fn syllable_cost(stress: Stress, beat: Beat) -> Int {
  match stress {
    :unstressed => if beat is :strong { 3 } else if beat is :medium { 2 } else { 0 }
    :light => 0
    :stressed => if beat is :weak { 4 } else { 0 }
  }
}

// The least cost of a line over every choice of slurs.
pub spec fn line_cost(line: Line, phrase: Phrase) -> Int? {
  rest_of_line(line.syllables, phrase.notes, 0, 0)
}

// The least cost of the syllables from `begun` on, sung to the notes from `played` on. Each note
// either begins a syllable or carries one on, as its slur allows.
pub spec fn rest_of_line(syllables: [Syllable], notes: [Note], begun: Int, played: Int) -> Int? {
  claim if result is some(cost) {
    cost >= 0 and begun <= syllables.size and syllables.size - begun <= notes.size - played
  }

  decreases notes.size - played

  note = notes.get(played)
    else return if begun == syllables.size and played == notes.size { 0 } else { none }
  if_begun: Int? = if note.slur is not :required and syllables.get(begun) is some(syllable) {
    both(
      syllable_cost(syllable.stress, note.beat),
      rest_of_line(syllables, notes, begun + 1, played + 1),
    )
  } else {
    none
  }

  if note.slur is :unslurred { return if_begun }
  either(if_begun, rest_of_line(syllables, notes, begun, played + 1))
}

// The cost of a hymn, in the way that it's sung.
pub spec fn hymn_cost(hymn: Hymn, tune: Tune) -> Int? {
  claim (result is none) == every way in Way.all {
    not is_allowed(way, hymn, tune)
      or any v in 0..hymn.verses.size { verse_cost(hymn, v, tune, way) is none }
  }

  claim if way_of(hymn, tune) is some(way) {
    (every v in 0..hymn.verses.size { is_no_worse(verse_cost(hymn, v, tune, way), result) })
      and any v in 0..hymn.verses.size { verse_cost(hymn, v, tune, way) == result }
  }

  // Doubling never changes what a hymn costs on a tune that can carry it as written.
  claim if worst_cost(hymn, tune, :as_written, hymn.verses.size) is some(cost) { result == cost }

  way_cost(hymn, tune, try way_of(hymn, tune))
}

// The first way that can carry every verse.
pub spec fn way_of(hymn: Hymn, tune: Tune) -> Way? {
  if way_cost(hymn, tune, :as_written) is not none { return Way.as_written }
  if way_cost(hymn, tune, :in_pairs) is not none { return Way.in_pairs }
  if way_cost(hymn, tune, :twice_through) is not none { return Way.twice_through }
  none
}

// The cost of a way is that of its worst verse.
pub spec fn way_cost(hymn: Hymn, tune: Tune, way: Way) -> Int? {
  if is_allowed(way, hymn, tune) { worst_cost(hymn, tune, way, hymn.verses.size) } else { none }
}

pub spec fn is_allowed(way: Way, hymn: Hymn, tune: Tune) -> Bool {
  if way is :in_pairs { hymn.verses.size >= 2 and tune.second_half is not none } else { true }
}

// The cost of the worst of the first `count` verses.
pub spec fn worst_cost(hymn: Hymn, tune: Tune, way: Way, count: Int) -> Int? {
  require 0 <= count <= hymn.verses.size
  claim is_no_worse(0, result)
  claim every v in 0..count { is_no_worse(verse_cost(hymn, v, tune, way), result) }
  claim count == 0 or any v in 0..count { verse_cost(hymn, v, tune, way) == result }
  decreases count

  if count == 0 { return 0 }
  max(try worst_cost(hymn, tune, way, count - 1), try verse_cost(hymn, count - 1, tune, way))
}

// The least cost of a verse over every choice of slurs and repeats.
pub spec fn verse_cost(hymn: Hymn, v: Int, tune: Tune, way: Way) -> Int? {
  lines_cost(lines_of(hymn, v), sections_of(tune, part_of(way, v, hymn.verses.size)))
}

// In pairs, verses take the halves by turns, but the last one always takes the second.
pub spec fn part_of(way: Way, v: Int, verse_count: Int) -> Part {
  if way is :as_written { return :whole }
  if way is :twice_through { return :twice }
  if v % 2 != 0 or v + 1 == verse_count { :second_half } else { :first_half }
}

// Each part is sung like a tune of its own.
pub spec fn sections_of(tune: Tune, part: Part) -> [Section] {
  match part {
    :whole => tune.sections
    :first_half => if tune.second_half is some(half) { tune.sections[..half] } else { [] }
    :second_half => if tune.second_half is some(half) { tune.sections[half..] } else { [] }
    :twice => tune.sections + tune.sections
  }
}

// A verse is sung as if the refrain were written at its end.
pub spec fn lines_of(hymn: Hymn, v: Int) -> [Line] {
  verse = hymn.verses.get(v) else return []
  verse.lines + hymn.refrain
}

pub spec fn lines_cost(lines: [Line], sections: [Section]) -> Int? {
  sections_cost(lines, sections, sections.size, lines.size)
}

// The least cost of singing the first `sung` lines to the first `count` sections.
pub spec fn sections_cost(lines: [Line], sections: [Section], count: Int, sung: Int) -> Int? {
  claim if result is some(cost) { cost >= 0 and sung >= 0 }
  decreases count

  section = sections.get(count - 1) else return if sung == 0 { 0 } else { none }
  size = section.phrases.size
  last = pass_cost(lines, section, sung)
  once = both(sections_cost(lines, sections, count - 1, sung - size), last)
  match section.repeat {
    :no_repeat => once
    :words => either(once, both(sections_cost(lines, sections, count - 1, sung), last))
    :music => {
      before = sections_cost(lines, sections, count - 1, sung - 2 * size)
      either(once, both(both(before, pass_cost(lines, section, sung - size)), last))
    }
  }
}

// The cost of going once through a section, to the lines that come before `end`.
pub spec fn pass_cost(lines: [Line], section: Section, end: Int) -> Int? {
  claim if result is some(cost) { cost >= 0 and section.phrases.size <= end <= lines.size }

  run_cost(lines, end - section.phrases.size, section.phrases, section.phrases.size)
}

// The cost of singing `count` lines, from `first` on, to the first `count` phrases.
pub spec fn run_cost(lines: [Line], first: Int, phrases: [Phrase], count: Int) -> Int? {
  claim if result is some(cost) {
    cost >= 0 and (count <= 0 or (0 <= first and first + count <= lines.size))
  }

  decreases count

  if count <= 0 { return 0 }
  last = line_cost(try lines.get(first + count - 1), try phrases.get(count - 1))
  both(run_cost(lines, first, phrases, count - 1), last)
}

// Whether a route is one that the first `count` sections allow, for a verse's first `sung`
// lines. Each section takes the next lines, unless it repeats as it's marked.
pub spec fn is_route(route: [Placement], sections: [Section], count: Int, sung: Int) -> Bool {
  decreases count

  section = sections.get(count - 1) else return route.is_empty() and sung == 0
  (index, size) = (count - 1, section.phrases.size)
  if route.size < size { return false }
  before = route[..route.size - size]
  if ends_with_pass(route, index, size, sung, :no_repeat) {
    return is_route(before, sections, index, sung - size)
  }

  ends_with_pass(route, index, size, sung, section.repeat)
    and if section.repeat is :words {
      is_route(before, sections, index, sung)
    } else {
      ends_with_pass(before, index, size, sung - size, :no_repeat)
        and is_route(before[..before.size - size], sections, index, sung - 2 * size)
    }
}

// Whether a route ends with a whole section of `size` phrases, sung to the lines before `end`.
pub spec fn ends_with_pass(
  route: [Placement],
  section: Int,
  size: Int,
  end: Int,
  repeated: Repeat,
) -> Bool {
  size <= route.size and every at in max(route.size - size, 0)..route.size {
    route[at].section == section
      and route[at].phrase == at - (route.size - size)
      and route[at].line == end - (route.size - at)
      and route[at].repeated == repeated
  }
}

// The cost of a verse along one route, with the best slurs for each line.
pub spec fn route_cost(route: [Placement], lines: [Line], sections: [Section]) -> Int? {
  placed = route.last() else return 0
  phrase = try (try sections.get(placed.section)).phrases.get(placed.phrase)
  both(
    route_cost(route[..route.size - 1], lines, sections),
    line_cost(try lines.get(placed.line), phrase),
  )
}
