// Works out, once for each search, what a scan asks of a hymn.

part proofs/query

import ./rules { lines_of }
import ./shelved_routes { Sizes, are_sizes_of, sizes_of }
import ./shelves { StressBits, bit_positions, stress_bit }
import ./words { Hymn, Line, Stress, Syllable, with_refrain }

// A hymn, with what's asked of it again for each shelf worked out once. `bits` has an item for each
// line, and each verse says where its own begin.
pub data Query { verses: List<QueryVerse>, bits: List<StressBits>, hymn: ProofOnly<Hymn> }
pub data QueryVerse { lines: List<read Line>, sizes: Sizes, first_line: Size }

pub inline fn Query.of(hymn: Hymn) -> Query {
  claim result.hymn == hymn and result.is_valid()

  words.prefetch(hymn)
  var verses = List<QueryVerse>(), bits = List<StressBits>()
  verses.reserve_exact(hymn.verses.size)
  bits.reserve_exact(hymn.verses.sum(verse => verse.lines.size + hymn.refrain.size))
  for v, verse in hymn.verses {
    invariant verses.size == v and every u in 0..v { verses[u].is_of(lines_of(hymn, u), bits) }

    lines = with_refrain(verse, hymn.refrain)
    first_line = bits.size
    spec before = bits
    for at, line in lines {
      invariant bits.size == before.size + at and bits[..before.size] == before
      invariant every i in 0..at {
        has_stresses_of(bits[before.size + i], lines[i].syllables, 0)
      }

      bits.push(stresses_of(line))
    }

    sizes = sizes_of(lines, line => line.syllables.size)
    verses.push(QueryVerse { lines, sizes, first_line })
  }

  Query { verses, bits, hymn: proof_only(hymn) }
}

inline fn stresses_of(line: Line) -> StressBits {
  claim has_stresses_of(result, line.syllables, 0)

  var bits: StressBits = 0
  for at, syllable in reverse line.syllables.first_items(bit_positions) {
    invariant has_stresses_of(bits, line.syllables, at)

    bits = (bits <<% 2) | stress_bit(syllable.stress)
  }

  bits
}
