// Lays one line of words under one phrase of music.

import ./tunes { Beat, Note, Phrase }
import ./words { Line, Stress, Syllable }

// What it costs to start a syllable on a beat. The notes that it's then held over cost nothing.
pub table stress_penalty(stress: Stress, beat: Beat) -> u8 {
  :stressed   | :weak   => 4
  :unstressed | :strong => 3
  :unstressed | :medium => 2
  _           | _       => 0
}

pub data SungSyllable { syllable: Syllable, notes: List<Note> } where not notes.is_empty()

pub fn SungSyllable.penalty(self) -> Int { stress_penalty(@syllable.stress, @notes[0].beat) }

// The least penalty for the rest of a line, from each point in it. A point is a count of syllables
// that have begun and a count of notes that were slurred, so their sum is the next note's index.
type Costs { slur_count: Size, cells: List<Int?> }

// Returns the least penalty for a line, or none if no choice of slurs fits it to the phrase.
pub fn line_penalty(line: Line, phrase: Phrase) -> Int? { (try Costs.of(line, phrase)).at(0, 0) }

// Returns the layout that has the least penalty. In a tie, it slurs as late as it can.
pub fn lay_out_line(line: Line, phrase: Phrase) -> List<SungSyllable>? {
  costs = try Costs.of(line, phrase)
  if costs.at(0, 0) is none { return none }

  var sung = List<SungSyllable>()
  for index, note in phrase.notes {
    slurred = index - sung.size
    if costs.if_begun(line, note, sung.size, slurred) == costs.at(sung.size, slurred) {
      sung.push(SungSyllable { syllable: line.syllables[sung.size], notes: [note] })
    } else {
      sung[sung.size - 1].notes.push(note)
    }
  }

  sung
}

fn Costs.of(line: Line, phrase: Phrase) -> Costs? {
  syllable_count = line.syllables.size
  slur_count = try Size.of(phrase.notes.size - syllable_count)
  var costs = Costs {
    slur_count,
    cells: List.filled((syllable_count + 1) * (slur_count + 1), none),
  }

  for begun in reverse 0..syllable_count + 1 {
    for slurred in reverse 0..slur_count + 1 {
      cost: Int? = if phrase.notes.get(begun + slurred) is some(note) {
        least(costs.if_begun(line, note, begun, slurred), costs.if_slurred(note, begun, slurred))
      } else {
        0
      }

      costs.cells[begun * (slur_count + 1) + slurred] = cost
    }
  }

  costs
}

fn Costs.at(self, begun: Int, slurred: Int) -> Int? { @cells[begun * (@slur_count + 1) + slurred] }

// The least penalty from a point, if its note begins a syllable.
fn Costs.if_begun(self, line: Line, note: Note, begun: Int, slurred: Int) -> Int? {
  if note.slur is :required { return none }
  syllable = try line.syllables.get(begun)
  (try @at(begun + 1, slurred)) + stress_penalty(syllable.stress, note.beat)
}

// The least penalty from a point, if its note carries on a syllable.
fn Costs.if_slurred(self, note: Note, begun: Int, slurred: Int) -> Int? {
  if note.slur is :unslurred or slurred == @slur_count { return none }
  @at(begun, slurred + 1)
}

// The lesser of two penalties, where none means that there's no way to sing it.
pub fn least(a: Int?, b: Int?) -> Int? {
  first = a else return b
  second = b else return a
  min(first, second)
}
