// Random words and music for tests. They're short, so that many of them fit each other.

import random { Rng }
import ./tunes { Beat, Note, Phrase, Slur }
import ./words { Line, Stress, Syllable }

const slurs: [Slur; 6] = [:unslurred, :unslurred, :optional, :optional, :optional, :required]

// Each syllable and note gets a name of its own, so that a test can tell if two are swapped.
pub fn any_line(edit rng: Rng, longest: Int) -> Line {
  var syllables = List<Syllable>()
  for _ in 0..1 + rng.below(longest) {
    syllables.push(Syllable { text: "s{rng.below(1_000_000)}", stress: Stress.all[rng.below(3)] })
  }

  Line { syllables }
}

pub fn any_phrase(edit rng: Rng, longest: Int) -> Phrase {
  var notes = List<Note>()
  for index in 0..1 + rng.below(longest) {
    slur = if index == 0 { Slur.unslurred } else { slurs[rng.below(slurs.size)] }
    notes.push(Note { name: "n{rng.below(1_000_000)}", beat: Beat.all[rng.below(3)], slur })
  }

  Phrase { notes }
}
