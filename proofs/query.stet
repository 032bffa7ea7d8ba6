// What it means for a query to be that of its hymn.

part of query

pub spec fn Query.is_valid(self) -> Bool {
  @verses.size == @hymn.verses.size
    and every v in 0..@verses.size { @verses[v].is_of(lines_of(@hymn, v), @bits) }
}

spec fn QueryVerse.is_of(self, lines: [Line], bits: [StressBits]) -> Bool {
  @lines == lines
    and are_sizes_of(@sizes, @lines)
    and @first_line + @lines.size <= bits.size
    and every i in 0..@lines.size {
      has_stresses_of(bits[@first_line + i], @lines[i].syllables, 0)
    }
}

pub spec fn QueryVerse.is_valid(self, bits: [StressBits]) -> Bool {
  @has_sizes() and are_bits_of(bits, @lines)
}

pub spec fn QueryVerse.has_sizes(self) -> Bool { @lines.size > 0 and are_sizes_of(@sizes, @lines) }

pub spec fn are_bits_of(bits: [StressBits], lines: [Line]) -> Bool {
  lines.size <= bits.size
    and every i in 0..lines.size { has_stresses_of(bits[i], lines[i].syllables, 0) }
}

// Whether a set has just the stresses of the syllables from `first` on.
pub spec fn has_stresses_of(bits: StressBits, syllables: [Syllable], first: Int) -> Bool {
  every p in 0..bit_positions {
    has_bit(bits, 2 * p) == has_stress(syllables, first + p, :unstressed)
      and has_bit(bits, 2 * p + 1) == has_stress(syllables, first + p, :stressed)
  }
}

pub spec fn has_stress(syllables: [Syllable], index: Int, stress: Stress) -> Bool {
  0 <= index < min(syllables.size, bit_positions) and syllables[index].stress == stress
}
