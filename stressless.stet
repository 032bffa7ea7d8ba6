// With its stresses taken out, a hymn costs nothing on any tune that can carry it. So a search for
// it tells those tunes from the rest, which one for the hymn can't if their penalties are high.

part proofs/stressless

import ./doubling { Way }
import ./rules {
  lines_of, part_of, rest_of_line, run_cost, sections_cost, sections_of, verse_cost, way_cost,
}
import ./tunes { Note, Phrase, Section, Tune }
import ./words { Hymn, Line, Syllable, Verse }

// It leaves out the texts too, which would only take time to copy.
pub fn without_stresses(hymn: Hymn) -> Hymn {
  claim is_light_copy(result, hymn)

  Hymn {
    title: "",
    verses: hymn.verses.map(verse => Verse { lines: verse.lines.map(line => all_light(line)) }),
    refrain: hymn.refrain.map(line => all_light(line)),
  }
}

pub fn all_light(line: Line) -> Line {
  claim is_stand_in(result) and result.syllables.size == line.syllables.size

  Line { syllables: line.syllables.map(_ => Syllable { text: "", stress: :light }) }
}
