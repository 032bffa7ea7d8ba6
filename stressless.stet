// A hymn is stressless when every syllable has been made light, and then it costs nothing on any
// tune that can carry it. So a search for it tells those tunes from the rest, which one for the
// hymn itself can't if their penalties are high.

part proofs/stressless

import ./doubling { Way }
import ./query { Query, QueryVerse }
import ./rules {
  lines_of, part_of, rest_of_line, run_cost, sections_cost, sections_of, verse_cost, way_cost,
}
import ./tunes { Note, Phrase, Section, Tune }
import ./words { Hymn, Line, Syllable, Verse }

// A stressless line for each size that the hymn's lines have. Their syllables have no text.
pub fn stressless_lines(query: Query) -> List<Line> {
  claim every line in result { is_stressless(line) }

  var found = List<Line>()
  for verse in query.verses {
    for line in verse.lines {
      if not found.any(other => other.syllables.size == line.syllables.size) {
        syllables = line.syllables.map(_ => Syllable { text: "", stress: :light })
        found.push(Line { syllables })
      }
    }
  }

  found
}

// The query for the stressless hymn. It borrows each of its lines from those that stressless_lines
// gave, which is quicker than copying the hymn.
internal fn stressless_query(query: Query, lines: [Line]) -> Query {
  from lines, query
  proved require query.is_valid(), every line in lines { is_stressless(line) }
  claim result.is_valid() and is_stressless_copy(result.hymn, query.hymn)

  verses = query.verses.map(verse => QueryVerse {
    lines: verse.lines.map(line => line_of_same_size(line, lines)),
    sizes: verse.sizes,
    first_line: verse.first_line,
  })

  Query {
    verses,
    bits: List.filled(query.bits.size, 0),
    hymn: proof_only(stressless_copy(query.hymn)),
  }
}

inline fn line_of_same_size(line: Line, lines: [Line]) -> read Line {
  from lines

  lines.first_where(other => other.syllables.size == line.syllables.size)
    else panic("each size has a stressless line")
}
