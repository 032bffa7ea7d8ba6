// Lays a whole hymn under a tune, and finds its worst verse and its awkward syllables.

part proofs/layout

import ./doubling { Part, Way, can_try, index_in_tune, part_for, sections_for }
import ./printing { add_line }
import ./route {
  Placement, best_route, forced_route, no_route_is_better, route_needs_each_line, stays_in_sections,
}
import ./rules {
  ends_with_pass, hymn_cost, is_allowed, is_no_worse, is_route, line_cost, lines_cost, lines_of,
  part_of, route_cost, sections_of, syllable_cost, verse_cost, way_cost, way_of,
}
import ./tunes { Beat, Note, Repeat, Section, Tune }
import ./underlay { SungSyllable, is_underlay, lay_out_line, no_slurs_are_better, total_cost }
import ./words { Hymn, Line, Syllable, with_refrain }

// `line` is an index into the verse, which goes on into the refrain. `section` and `phrase` say
// where in the tune it's sung, and `repeated` whether the words or the music have been heard
// already.
pub data SungLine {
  line: Size,
  section: Size,
  phrase: Size,
  repeated: Repeat,
  syllables: List<SungSyllable>,
  is_refrain: Bool = false,

  // Whether the verse is going through the tune for the second time, which isn't a repeat.
  is_second_time: Bool = false,
}

pub data SungVerse { lines: List<SungLine>, part: Part = :whole }
pub data Layout { verses: List<SungVerse>, way: Way = :as_written } where not verses.is_empty()

// A syllable whose stress is at odds with its beat. The three indexes are into the hymn, and a
// refrain's lines are numbered on from the verse's.
pub data Awkward {
  verse: Size,
  line: Size,
  position: Size,
  syllable: Syllable,
  beat: Beat,
  penalty: Int,
}

// Each way that's allowed has a first verse that it can't carry. This holds the index of the
// latest.
pub data Unsingable { verse: Size }

Unsingable is Shown {
  fn text(self) -> Text { "verse {@verse + 1} can't be sung to this tune" }
}

// Takes the first way that can carry every verse, and gives each verse the slurs and repeats that
// have the least penalty.
pub fn Layout.of(hymn: Hymn, tune: Tune) -> Layout fails Unsingable {
  // No verse is left out to make a tune fit.
  claim if succeeds { result.verses.size == hymn.verses.size }
  claim if succeeds { result.way == way_of(hymn, tune) }

  // Each verse is sung whole, as the tune allows, and no other slurs or repeats would cost less.
  claim if succeeds {
    every v, sung in result.verses { sung.is_best_for(hymn, v, tune, result.way) }
  }

  claim if succeeds { result.penalty() == hymn_cost(hymn, tune) }

  // A tune is refused just when no way can carry every verse. The verse that's named stops one way,
  // and none gets past it.
  claim fails == (hymn_cost(hymn, tune) is none)
  claim if fails Unsingable { verse } {
    (any way in Way.all { stops_at(verse, hymn, tune, way) })
      and every way in Way.all { stops_by(verse, hymn, tune, way) }
  }

  words.prefetch(hymn)
  var latest: Size = 0
  for at, way in Way.all {
    // No way so far gets past the latest verse, and one of them stops there.
    invariant every w in 0..at { stops_by(latest, hymn, tune, Way.all[w]) }
    invariant if at == 0 {
      latest == 0
    } else {
      any each in Way.all { stops_at(latest, hymn, tune, each) }
    }

    if not can_try(way, hymn, tune) { continue }
    return lay_out(hymn, tune, way) catch refusal {
      latest = max(latest, refusal.verse)
      continue
    }
  }

  fail Unsingable { verse: latest }
}

// Whether a way is allowed, and this is the first verse that it can't carry.
spec fn stops_at(verse: Int, hymn: Hymn, tune: Tune, way: Way) -> Bool {
  is_allowed(way, hymn, tune)
    and 0 <= verse < hymn.verses.size
    and verse_cost(hymn, verse, tune, way) is none
    and every v in 0..verse { verse_cost(hymn, v, tune, way) is not none }
}

// Whether a way isn't allowed, or stops at this verse or before it.
spec fn stops_by(verse: Int, hymn: Hymn, tune: Tune, way: Way) -> Bool {
  not is_allowed(way, hymn, tune) or any v in 0..verse + 1 { stops_at(v, hymn, tune, way) }
}

fn lay_out(hymn: Hymn, tune: Tune, way: Way) -> Layout fails Unsingable {
  proved require is_allowed(way, hymn, tune)
  claim if succeeds {
    result.way == way
      and result.verses.size == hymn.verses.size
      and every v, sung in result.verses { sung.is_best_for(hymn, v, tune, way) }
  }

  claim if succeeds { result.penalty() == way_cost(hymn, tune, way) }
  claim fails == (way_cost(hymn, tune, way) is none)
  claim if fails Unsingable { verse } { stops_at(verse, hymn, tune, way) }

  usual_part = part_for(way, 0, hymn.verses.size)
  usual_size = hymn.verses[0].lines.size + hymn.refrain.size
  usual_route = forced_route(usual_size, sections_for(tune, usual_part))
  var verses = List<SungVerse>()
  verses.reserve_exact(hymn.verses.size)
  for index, verse in hymn.verses {
    invariant verses.size == index
      and every v, sung in verses { sung.is_best_for(hymn, v, tune, way) }

    part = part_for(way, index, hymn.verses.size)
    lines = with_refrain(verse, hymn.refrain)
    sung = if part == usual_part and lines.size == usual_size and usual_route is some(route) {
      lay_out_along(route, lines, verse.lines.size, tune, part)
    } else {
      lay_out_verse(lines, verse.lines.size, tune, part)
    }

    verses.push(sung else fail Unsingable { verse: index })
  }

  Layout { verses, way }
}

fn lay_out_verse(verse: [read Line], refrain_start: Size, tune: Tune, part: Part) -> SungVerse? {
  claim if result is some(sung) {
    sung.part == part and sung.sings(verse, tune) and sung.has_refrain_from(refrain_start)
  }

  claim lines_cost(verse, sections_of(tune, part))
    == if result is some(sung) { sung.cost() } else { none }

  sections = sections_for(tune, part)
  route = forced_route(verse.size, sections) else try best_route(verse, sections)
  lay_out_along(route, verse, refrain_start, tune, part)
}

fn lay_out_along(
  route: [Placement],
  verse: [read Line],
  refrain_start: Size,
  tune: Tune,
  part: Part,
) -> SungVerse? {
  spec sections = sections_of(tune, part)
  proved require is_route(route, sections, sections.size, verse.size)
  claim if result is some(sung) {
    sung.part == part and sung.sings(verse, tune) and sung.has_refrain_from(refrain_start)
  }

  claim route_cost(route, verse, sections) == if result is some(sung) { sung.cost() } else { none }

  var lines = List<SungLine>()
  lines.reserve_exact(route.size)
  for at, placed in route {
    invariant lines.map(line => line.placement(tune, part)) == route[..at]
    invariant route_cost(route[..at], verse, sections)
      == lines.sum(line => total_cost(line.syllables))
    invariant every line in lines {
      line.sings(verse, tune)
        and line.is_in(tune, part)
        and line.is_refrain == (line.line >= refrain_start)
    }

    proof route_needs_each_line(route, verse, sections, at + 1)
    proof stays_in_sections(route, sections, sections.size, verse.size)
    section = index_in_tune(tune, part, placed.section)
    phrase = tune.sections[section].phrases[placed.phrase]
    lines.push(SungLine {
      line: placed.line,
      section,
      phrase: placed.phrase,
      repeated: placed.repeated,
      syllables: try lay_out_line(verse[placed.line], phrase),
      is_refrain: placed.line >= refrain_start,
      is_second_time: placed.section >= tune.sections.size,
    })
  }

  SungVerse { lines, part }
}

// Whether this sings one of a hymn's verses and then its refrain, to the part of the tune that a
// way gives it, at the least cost.
spec fn SungVerse.is_best_for(self, hymn: Hymn, v: Int, tune: Tune, way: Way) -> Bool {
  hymn.verses.get(v) is some(verse)
    and @part == part_of(way, v, hymn.verses.size)
    and @sings(lines_of(hymn, v), tune)
    and @has_refrain_from(verse.lines.size)
    and @cost() == verse_cost(hymn, v, tune, way)
}

spec fn SungVerse.has_refrain_from(self, start: Int) -> Bool {
  every line in @lines { line.is_refrain == (line.line >= start) }
}

// Whether this is the verse along a route that its part allows, with each line under its phrase.
pub spec fn SungVerse.sings(self, verse: [Line], tune: Tune) -> Bool {
  sections = sections_of(tune, @part)
  is_route(@lines.map(line => line.placement(tune, @part)), sections, sections.size, verse.size)
    and every line in @lines { line.sings(verse, tune) and line.is_in(tune, @part) }
}

spec fn SungLine.sings(self, verse: [Line], tune: Tune) -> Bool {
  verse.get(@line) is some(line)
    and tune.sections.get(@section) is some(section)
    and section.phrases.get(@phrase) is some(phrase)
    and is_underlay(@syllables, line, phrase)
}

// Whether the line's place in the tune is in a part.
spec fn SungLine.is_in(self, tune: Tune, part: Part) -> Bool {
  (part is :twice or not @is_second_time)
    and sections_of(tune, part).get(@index_in(tune, part)) is some(section)
    and tune.sections.get(@section) == section
}

// Which of a part's sections the line is sung to.
spec fn SungLine.index_in(self, tune: Tune, part: Part) -> Int {
  if part is :second_half and tune.second_half is some(half) { return @section - half }
  if @is_second_time { tune.sections.size + @section } else { @section }
}

// Where the line is in a part, if it's in that part at all.
spec fn SungLine.placement(self, tune: Tune, part: Part) -> Placement {
  section = Size.of(@index_in(tune, part)) else 0
  Placement { line: @line, section, phrase: @phrase, repeated: @repeated }
}

pub spec fn SungVerse.cost(self) -> Int { @lines.sum(line => total_cost(line.syllables)) }

pub fn SungVerse.penalty(self) -> Int {
  claim result == @cost()

  @lines.sum(line => line.syllables.sum(sung => sung.penalty()))
}

// The index of the first verse that has the highest penalty.
pub fn Layout.worst_verse(self) -> Size {
  claim result < @verses.size
  claim every verse in @verses { verse.cost() <= @verses[result].cost() }
  claim every v in 0..result { @verses[v].cost() < @verses[result].cost() }

  @verses.find_max_by(verse => verse.penalty()) else panic("a layout has a verse")
}

// A pairing is judged by its worst verse.
pub fn Layout.penalty(self) -> Int {
  claim every verse in @verses { verse.cost() <= result }
  claim any verse in @verses { verse.cost() == result }

  @verses[@worst_verse()].penalty()
}

// Lists them in the order that they're sung, so one in a repeated line may be listed twice.
pub fn Layout.awkward(self) -> List<Awkward> {
  claim result == awkward_in_verses(self, @verses.size)

  var found = List<Awkward>()
  for index, verse in @verses {
    invariant found == awkward_in_verses(self, index)

    for at, line in verse.lines {
      invariant found == awkward_in_verses(self, index) + awkward_in_lines(index, verse, at)

      spec before = found
      for position, sung in line.syllables {
        invariant found == before + awkward_in_line(index, line, position)

        if sung.penalty() == 0 { continue }
        found.push(Awkward {
          verse: index,
          line: line.line,
          position,
          syllable: sung.syllable,
          beat: sung.notes[0].beat,
          penalty: sung.penalty(),
        })
      }
    }
  }

  found
}

// Each syllable that costs something, in the first `count` verses, lines or syllables.
spec fn awkward_in_verses(layout: Layout, count: Int) -> [Awkward] {
  decreases count

  verse = layout.verses.get(count - 1) else return []
  awkward_in_verses(layout, count - 1) + awkward_in_lines(count - 1, verse, verse.lines.size)
}

spec fn awkward_in_lines(index: Size, verse: SungVerse, count: Int) -> [Awkward] {
  decreases count

  line = verse.lines.get(count - 1) else return []
  awkward_in_lines(index, verse, count - 1) + awkward_in_line(index, line, line.syllables.size)
}

spec fn awkward_in_line(verse: Size, line: SungLine, count: Int) -> [Awkward] {
  decreases count

  sung = line.syllables.get(count - 1) else return []
  before = awkward_in_line(verse, line, count - 1)
  if sung.cost() == 0 { before } else { before + [warning(verse, line, count - 1)] }
}

spec fn warning(verse: Size, line: SungLine, position: Int) -> Awkward {
  require 0 <= position < line.syllables.size

  sung = line.syllables[position]
  Awkward {
    verse,
    line: line.line,
    position,
    syllable: sung.syllable,
    beat: sung.notes[0].beat,
    penalty: sung.cost(),
  }
}

// Prints each line's words under its notes, with a ^ under each awkward syllable.
Layout is Shown {
  fn text(self) -> Text { text_of(@verses) }
}

// About what a line of a hymn takes, with its notes.
const usual_line_bytes = 128

table heading_of(part: Part) -> Str {
  :whole       => ""
  :first_half  => ", first half"
  :second_half => ", second half"
  :twice       => ", tune twice"
}

simd fn text_of(verses: [SungVerse]) -> Text {
  var out = List<u8>()
  out.reserve(usual_line_bytes * verses.sum(verse => verse.lines.size))
  for index, verse in verses {
    if index > 0 { out.push('\n') }
    out.extend("Verse ")
    out.extend_number(index + 1, 10)
    out.extend(heading_of(verse.part))
    out.extend(", penalty ")
    out.extend_number(verse.penalty(), 10)
    out.push('\n')
    refrain_start = verse.lines.find_where(line => line.is_refrain)
    for at, line in verse.lines {
      if at == refrain_start { out.extend("Refrain\n") }
      add_line(edit out, line)
    }
  }

  out.into_text() else panic("only whole texts were added")
}
