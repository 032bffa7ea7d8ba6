// The plain version, which the package is tested against. It writes out every variant of a tune and
// scores each one. It calls none of the package's code, and has its own copy of the penalties.

import ./tunes { Beat, Phrase }
import ./words { Line, Stress }

pub fn penalty(stress: Stress, beat: Beat) -> Int {
  match stress {
    :unstressed => if beat is :strong { 3 } else if beat is :medium { 2 } else { 0 }
    :light => 0
    :stressed => if beat is :weak { 4 } else { 0 }
  }
}

// For each choice of slurs, the beats on which syllables begin.
fn rhythms(phrase: Phrase) -> List<List<Beat>> {
  var all: List<List<Beat>> = [[]]
  for note in phrase.notes {
    longer = all.map(beats => beats + [note.beat])
    all = match note.slur {
      :unslurred => longer
      :optional => all + longer
      :required => all
    }
  }

  all
}

pub fn line_penalty(line: Line, phrase: Phrase) -> Int? {
  rhythms(phrase)
    .filter(beats => beats.size == line.syllables.size)
    .map(beats => {
      var total = 0
      for i, syllable in line.syllables { total += penalty(syllable.stress, beats[i]) }
      total
    })
    .min()
}
