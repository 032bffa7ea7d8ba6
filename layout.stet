// Lays a whole hymn under a tune, and finds its worst verse and its awkward syllables.

part proofs/layout

import ./printing { add_line }
import ./route { Placement, best_route, forced_route, no_route_is_better, route_needs_each_line }
import ./rules {
  ends_with_pass, hymn_cost, is_no_worse, is_route, line_cost, lines_cost, lines_of, route_cost,
  syllable_cost, verse_cost,
}
import ./tunes { Beat, Note, Repeat, Section, Tune }
import ./underlay { SungSyllable, is_underlay, lay_out_line, no_slurs_are_better, total_cost }
import ./words { Hymn, Line, Syllable, with_refrain }

// `line` is an index into the verse, which goes on into the refrain. `section` and `phrase` say
// where in the tune it's sung, and `repeated` whether the words or the music have been heard
// already.
pub data SungLine {
  line: Size,
  section: Size,
  phrase: Size,
  repeated: Repeat,
  syllables: List<SungSyllable>,
  is_refrain: Bool = false,
}

pub data SungVerse { lines: List<SungLine> }
pub data Layout { verses: List<SungVerse> } where not verses.is_empty()

// A syllable whose stress is at odds with its beat. The three indexes are into the hymn, and a
// refrain's lines are numbered on from the verse's.
pub data Awkward {
  verse: Size,
  line: Size,
  position: Size,
  syllable: Syllable,
  beat: Beat,
  penalty: Int,
}

// Holds the index of the first verse that no variant of the tune can carry.
pub data Unsingable { verse: Size }

Unsingable is Shown {
  fn text(self) -> Text { "verse {@verse + 1} can't be sung to this tune" }
}

// Gives each verse the slurs and repeats that have the least penalty.
pub fn Layout.of(hymn: Hymn, tune: Tune) -> Layout fails Unsingable {
  // No verse is left out to make a tune fit.
  claim if succeeds { result.verses.size == hymn.verses.size }

  // Each verse is sung whole, as the tune allows, and no other slurs or repeats would cost less.
  claim if succeeds {
    every v, sung in result.verses { sung.is_best_for(hymn, v, tune) }
  }

  claim if succeeds { result.penalty() == hymn_cost(hymn, tune) }

  // A tune is refused just when a verse can't be sung to it, and the first such verse is named.
  claim fails == (hymn_cost(hymn, tune) is none)
  claim if fails Unsingable { verse } {
    verse < hymn.verses.size
      and verse_cost(hymn, verse, tune) is none
      and every v in 0..verse { verse_cost(hymn, v, tune) is not none }
  }

  words.prefetch(hymn)
  sections: List<read Section> = tune.sections.map(section => section)
  usual_size = hymn.verses[0].lines.size + hymn.refrain.size
  usual_route = forced_route(usual_size, sections)
  var verses = List<SungVerse>()
  verses.reserve_exact(hymn.verses.size)
  for index, verse in hymn.verses {
    invariant verses.size == index and every v, sung in verses { sung.is_best_for(hymn, v, tune) }

    lines = with_refrain(verse, hymn.refrain)
    sung = if lines.size == usual_size and usual_route is some(route) {
      lay_out_along(route, lines, verse.lines.size, tune)
    } else {
      lay_out_verse(lines, verse.lines.size, tune)
    }

    verses.push(sung else fail Unsingable { verse: index })
  }

  Layout { verses }
}

fn lay_out_verse(verse: [read Line], refrain_start: Size, tune: Tune) -> SungVerse? {
  claim if result is some(sung) {
    sung.sings(verse, tune) and sung.has_refrain_from(refrain_start)
  }

  claim lines_cost(verse, tune.sections) == if result is some(sung) { sung.cost() } else { none }

  sections: List<read Section> = tune.sections.map(section => section)
  route = forced_route(verse.size, sections) else try best_route(verse, sections)
  lay_out_along(route, verse, refrain_start, tune)
}

fn lay_out_along(
  route: [Placement],
  verse: [read Line],
  refrain_start: Size,
  tune: Tune,
) -> SungVerse? {
  proved require is_route(route, tune.sections, tune.sections.size, verse.size)
  claim if result is some(sung) {
    sung.sings(verse, tune) and sung.has_refrain_from(refrain_start)
  }

  claim route_cost(route, verse, tune.sections)
    == if result is some(sung) { sung.cost() } else { none }

  var lines = List<SungLine>()
  lines.reserve_exact(route.size)
  for at, placed in route {
    invariant lines.map(line => line.placement()) == route[..at]
    invariant route_cost(route[..at], verse, tune.sections)
      == lines.sum(line => total_cost(line.syllables))

    proof route_needs_each_line(route, verse, tune.sections, at + 1)
    phrase = tune.sections[placed.section].phrases[placed.phrase]
    lines.push(SungLine {
      line: placed.line,
      section: placed.section,
      phrase: placed.phrase,
      repeated: placed.repeated,
      syllables: try lay_out_line(verse[placed.line], phrase),
      is_refrain: placed.line >= refrain_start,
    })
  }

  SungVerse { lines }
}

// Whether this sings one of a hymn's verses and then its refrain, at the least cost.
spec fn SungVerse.is_best_for(self, hymn: Hymn, v: Int, tune: Tune) -> Bool {
  hymn.verses.get(v) is some(verse)
    and @sings(lines_of(hymn, v), tune)
    and @has_refrain_from(verse.lines.size)
    and @cost() == verse_cost(hymn, v, tune)
}

spec fn SungVerse.has_refrain_from(self, start: Int) -> Bool {
  every line in @lines { line.is_refrain == (line.line >= start) }
}

// Whether this is the verse along a route that the tune allows, with each line under its phrase.
pub spec fn SungVerse.sings(self, verse: [Line], tune: Tune) -> Bool {
  is_route(@lines.map(line => line.placement()), tune.sections, tune.sections.size, verse.size)
    and every line in @lines { line.sings(verse, tune) }
}

spec fn SungLine.sings(self, verse: [Line], tune: Tune) -> Bool {
  verse.get(@line) is some(line)
    and tune.sections.get(@section) is some(section)
    and section.phrases.get(@phrase) is some(phrase)
    and is_underlay(@syllables, line, phrase)
}

spec fn SungLine.placement(self) -> Placement {
  Placement { line: @line, section: @section, phrase: @phrase, repeated: @repeated }
}

pub spec fn SungVerse.cost(self) -> Int { @lines.sum(line => total_cost(line.syllables)) }

pub fn SungVerse.penalty(self) -> Int {
  claim result == @cost()

  @lines.sum(line => line.syllables.sum(sung => sung.penalty()))
}

// The index of the first verse that has the highest penalty.
pub fn Layout.worst_verse(self) -> Size {
  claim result < @verses.size
  claim every verse in @verses { verse.cost() <= @verses[result].cost() }
  claim every v in 0..result { @verses[v].cost() < @verses[result].cost() }

  @verses.find_max_by(verse => verse.penalty()) else panic("a layout has a verse")
}

// A pairing is judged by its worst verse.
pub fn Layout.penalty(self) -> Int {
  claim every verse in @verses { verse.penalty() <= result }
  claim any verse in @verses { verse.penalty() == result }
  claim every verse in @verses { verse.cost() <= result }
  claim any verse in @verses { verse.cost() == result }

  @verses[@worst_verse()].penalty()
}

// Lists them in the order that they're sung, so one in a repeated line may be listed twice.
pub fn Layout.awkward(self) -> List<Awkward> {
  claim result == awkward_in_verses(self, @verses.size)

  var found = List<Awkward>()
  for index, verse in @verses {
    invariant found == awkward_in_verses(self, index)

    for at, line in verse.lines {
      invariant found == awkward_in_verses(self, index) + awkward_in_lines(index, verse, at)

      spec before = found
      for position, sung in line.syllables {
        invariant found == before + awkward_in_line(index, line, position)

        if sung.penalty() == 0 { continue }
        found.push(Awkward {
          verse: index,
          line: line.line,
          position,
          syllable: sung.syllable,
          beat: sung.notes[0].beat,
          penalty: sung.penalty(),
        })
      }
    }
  }

  found
}

// Each syllable that costs something, in the first `count` verses, lines or syllables.
spec fn awkward_in_verses(layout: Layout, count: Int) -> [Awkward] {
  decreases count

  verse = layout.verses.get(count - 1) else return []
  awkward_in_verses(layout, count - 1) + awkward_in_lines(count - 1, verse, verse.lines.size)
}

spec fn awkward_in_lines(index: Size, verse: SungVerse, count: Int) -> [Awkward] {
  decreases count

  line = verse.lines.get(count - 1) else return []
  awkward_in_lines(index, verse, count - 1) + awkward_in_line(index, line, line.syllables.size)
}

spec fn awkward_in_line(verse: Size, line: SungLine, count: Int) -> [Awkward] {
  decreases count

  sung = line.syllables.get(count - 1) else return []
  before = awkward_in_line(verse, line, count - 1)
  if sung.cost() == 0 { before } else { before + [warning(verse, line, count - 1)] }
}

spec fn warning(verse: Size, line: SungLine, position: Int) -> Awkward {
  require 0 <= position < line.syllables.size

  sung = line.syllables[position]
  Awkward {
    verse,
    line: line.line,
    position,
    syllable: sung.syllable,
    beat: sung.notes[0].beat,
    penalty: sung.cost(),
  }
}

// Prints each line's words under its notes, with a ^ under each awkward syllable.
Layout is Shown {
  fn text(self) -> Text { text_of(@verses) }
}

// About what a line of a hymn takes, with its notes.
const usual_line_bytes = 128

simd fn text_of(verses: [SungVerse]) -> Text {
  var out = List<u8>()
  out.reserve(usual_line_bytes * verses.sum(verse => verse.lines.size))
  for index, verse in verses {
    if index > 0 { out.push('\n') }
    out.extend("Verse ")
    out.extend_number(index + 1, 10)
    out.extend(", penalty ")
    out.extend_number(verse.penalty(), 10)
    out.push('\n')
    refrain_start = verse.lines.find_where(line => line.is_refrain)
    for at, line in verse.lines {
      if at == refrain_start { out.extend("Refrain\n") }
      add_line(edit out, line)
    }
  }

  out.into_text() else panic("only whole texts were added")
}
