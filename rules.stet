// The rules of singing, which the claims in the other modules are stated in. This is the plain
// version that the proofs use. It's never compiled, and calls none of the package's code.
//
// A cost is a penalty, or none for something that can't be sung.

import ./tunes { Beat, Note, Phrase }
import ./words { Line, Stress, Syllable }

// The cost of singing one thing and then another.
pub spec fn both(a: Int?, b: Int?) -> Int? { (try a) + (try b) }

// The cost of the better of two ways to sing something.
pub spec fn either(a: Int?, b: Int?) -> Int? {
  if a is some(first) and b is some(second) {
    min(first, second)
  } else if a is none {
    b
  } else {
    a
  }
}

// Whether `a` can be sung at no more cost than `b`, if that can be sung at all.
pub spec fn is_no_worse(a: Int?, b: Int?) -> Bool { either(a, b) == a }

// The table in README.md.
pub spec fn syllable_cost(stress: Stress, beat: Beat) -> Int {
  match stress {
    :unstressed => if beat is :strong { 3 } else if beat is :medium { 2 } else { 0 }
    :light => 0
    :stressed => if beat is :weak { 4 } else { 0 }
  }
}

// The least cost of a line over every choice of slurs.
pub spec fn line_cost(line: Line, phrase: Phrase) -> Int? {
  rest_of_line(line.syllables, phrase.notes, 0, 0)
}

// The least cost of the syllables from `begun` on, sung to the notes from `played` on. Each note
// either begins a syllable or carries one on, as its slur allows.
pub spec fn rest_of_line(syllables: [Syllable], notes: [Note], begun: Int, played: Int) -> Int? {
  claim if result is some(cost) {
    cost >= 0 and begun <= syllables.size and syllables.size - begun <= notes.size - played
  }

  decreases notes.size - played

  note = notes.get(played)
    else return if begun == syllables.size and played == notes.size { 0 } else { none }
  if_begun: Int? = if note.slur is not :required and syllables.get(begun) is some(syllable) {
    both(
      syllable_cost(syllable.stress, note.beat),
      rest_of_line(syllables, notes, begun + 1, played + 1),
    )
  } else {
    none
  }

  if note.slur is :unslurred { return if_begun }
  either(if_begun, rest_of_line(syllables, notes, begun, played + 1))
}
