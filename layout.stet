// Lays a whole hymn under a tune, and finds its worst verse and its awkward syllables.

import ./printing { add_line }
import ./route { Placement, best_route, forced_route }
import ./tunes { Beat, Repeat, Tune }
import ./underlay { SungSyllable, lay_out_line }
import ./words { Hymn, Syllable, Verse }

// `line` is an index into the verse, and `section` and `phrase` say where in the tune it's sung.
// `repeated` says whether the words or the music have been heard already.
pub data SungLine {
  line: Size,
  section: Size,
  phrase: Size,
  repeated: Repeat,
  syllables: List<SungSyllable>,
}

pub data SungVerse { lines: List<SungLine> }
pub data Layout { verses: List<SungVerse> } where not verses.is_empty()

// A syllable whose stress is at odds with its beat. The three indexes are into the hymn.
pub data Awkward {
  verse: Size,
  line: Size,
  position: Size,
  syllable: Syllable,
  beat: Beat,
  penalty: Int,
}

// Holds the index of the first verse that no variant of the tune can carry.
pub data Unsingable { verse: Size }

Unsingable is Shown {
  fn text(self) -> Text { "verse {@verse + 1} can't be sung to this tune" }
}

// Gives each verse the slurs and repeats that have the least penalty.
pub fn Layout.of(hymn: Hymn, tune: Tune) -> Layout fails Unsingable {
  // No verse is left out to make a tune fit.
  claim if succeeds { result.verses.size == hymn.verses.size }

  words.prefetch(hymn)
  usual_size = hymn.verses[0].lines.size
  usual_route = forced_route(usual_size, tune)
  var verses = List<SungVerse>()
  verses.reserve_exact(hymn.verses.size)
  for index, verse in hymn.verses {
    sung = if verse.lines.size == usual_size and usual_route is some(route) {
      lay_out_along(route, verse, tune)
    } else {
      lay_out_verse(verse, tune)
    }

    verses.push(sung else fail Unsingable { verse: index })
  }

  Layout { verses }
}

fn lay_out_verse(verse: Verse, tune: Tune) -> SungVerse? {
  route = forced_route(verse.lines.size, tune) else try best_route(verse, tune)
  lay_out_along(route, verse, tune)
}

fn lay_out_along(route: [Placement], verse: Verse, tune: Tune) -> SungVerse? {
  var lines = List<SungLine>()
  lines.reserve_exact(route.size)
  for placed in route {
    phrase = tune.sections[placed.section].phrases[placed.phrase]
    lines.push(SungLine {
      line: placed.line,
      section: placed.section,
      phrase: placed.phrase,
      repeated: placed.repeated,
      syllables: try lay_out_line(verse.lines[placed.line], phrase),
    })
  }

  SungVerse { lines }
}

pub fn SungVerse.penalty(self) -> Int {
  @lines.sum(line => line.syllables.sum(sung => sung.penalty()))
}

// The index of the first verse that has the highest penalty.
pub fn Layout.worst_verse(self) -> Size {
  @verses.find_max_by(verse => verse.penalty()) else panic("a layout has a verse")
}

// A pairing is judged by its worst verse.
pub fn Layout.penalty(self) -> Int {
  claim every verse in @verses { verse.penalty() <= result }
  claim any verse in @verses { verse.penalty() == result }

  @verses[@worst_verse()].penalty()
}

// Lists them in the order that they're sung, so one in a repeated line may be listed twice.
pub fn Layout.awkward(self) -> List<Awkward> {
  var found = List<Awkward>()
  for index, verse in @verses {
    for line in verse.lines {
      for position, sung in line.syllables {
        if sung.penalty() == 0 { continue }
        found.push(Awkward {
          verse: index,
          line: line.line,
          position,
          syllable: sung.syllable,
          beat: sung.notes[0].beat,
          penalty: sung.penalty(),
        })
      }
    }
  }

  found
}

// Prints each line's words under its notes, with a ^ under each awkward syllable.
Layout is Shown {
  fn text(self) -> Text { text_of(@verses) }
}

// About what a line of a hymn takes, with its notes.
const usual_line_bytes = 128

simd fn text_of(verses: [SungVerse]) -> Text {
  var out = List<u8>()
  out.reserve(usual_line_bytes * verses.sum(verse => verse.lines.size))
  for index, verse in verses {
    if index > 0 { out.push('\n') }
    out.extend("Verse ")
    out.extend_number(index + 1, 10)
    out.extend(", penalty ")
    out.extend_number(verse.penalty(), 10)
    out.push('\n')
    for line in verse.lines { add_line(edit out, line) }
  }

  out.into_text() else panic("only whole texts were added")
}
