// Lays one line of words under one phrase of music.

part proofs/underlay

import ./copying { copy_of_note, copy_of_syllable }
import ./rules { both, is_no_worse, line_cost, rest_of_line, syllable_cost }
import ./tunes { Beat, Note, Phrase, Slur }
import ./words { Line, Stress, Syllable }

// What it costs to start a syllable on a beat. The notes that it's then held over cost nothing.
pub table stress_penalty(stress: Stress, beat: Beat) -> u8 {
  :stressed   | :weak   => 4
  :unstressed | :strong => 3
  :unstressed | :medium => 2
  _           | _       => 0
}

// The search for very high penalties relies on this.
claim every beat: Beat { stress_penalty(:light, beat) == 0 }

// stress_penalty as an array, since a processor can't predict the table's branches. Each stress has
// room for 16 beats, so that a vector of them can be looked up with one shuffle. The 13 that aren't
// beats cost 255, which the search takes to mean that a syllable can't begin there.
pub const penalties: [[u8; 16]; 3] = penalty_array()

fn penalty_array() -> [[u8; 16]; 3] {
  var array = [[u8(255); 16]; 3]
  for stress in Stress.all {
    for beat in Beat.all { array[Int(stress)][Int(beat)] = stress_penalty(stress, beat) }
  }

  array
}

inline fn penalty_on(stress: Stress, beat: Beat) -> u8 {
  claim result == stress_penalty(stress, beat) and result == syllable_cost(stress, beat)

  penalties[Int(stress)][Int(beat)]
}

pub data SungSyllable { syllable: Syllable, notes: List<Note> } where not notes.is_empty()

pub fn SungSyllable.penalty(self) -> Int {
  claim result == @cost()

  penalty_on(@syllable.stress, @notes[0].beat)
}

pub spec fn SungSyllable.cost(self) -> Int { syllable_cost(@syllable.stress, @notes[0].beat) }

pub spec fn total_cost(sung: [SungSyllable]) -> Int { sung.sum(each => each.cost()) }

// The least penalty for the rest of a line, from each point in it. A point is a count of syllables
// that have begun and a count of notes that were slurred, so their sum is the next note's index.
type Costs { slur_count: Size, cells: List<List<Int?>> }

// Returns the least penalty for a line, or none if no choice of slurs fits it to the phrase.
pub fn line_penalty(line: Line, phrase: Phrase) -> Int? {
  claim result == line_cost(line, phrase)

  var begun = 0, penalty = 0
  for played, note in phrase.notes {
    invariant begun == unslurred_count(phrase.notes[..played]) and begun <= line.syllables.size
    invariant if line.syllables.size <= unslurred_count(phrase.notes) {
      line_cost(line, phrase)
        == both(penalty, rest_of_line(line.syllables, phrase.notes, begun, played))
    }

    proof needs_unslurred(line.syllables, phrase.notes, begun + 1, played + 1)
    if note.slur is not :unslurred { continue }
    syllable = try line.syllables.get(begun)
    penalty += penalty_on(syllable.stress, note.beat)
    begun += 1
  }

  if begun == line.syllables.size { penalty } else { (try Costs.of(line, phrase)).at(0, 0) }
}

// Returns the layout that has the least penalty. In a tie, it slurs as late as it can.
pub inline fn lay_out_line(line: Line, phrase: Phrase) -> List<SungSyllable>? {
  claim if result is some(sung) { is_underlay(sung, line, phrase) }
  claim line_cost(line, phrase) == if result is some(sung) { total_cost(sung) } else { none }

  with_every_slur(line, phrase) else with_best_slurs(line, phrase)
}

// Most lines have a syllable for each unslurred note and no more, which leaves nothing to choose.
// Returns none for any other line.
inline fn with_every_slur(line: Line, phrase: Phrase) -> List<SungSyllable>? {
  claim if result is some(sung) { is_underlay(sung, line, phrase) }
  claim if result is some(sung) { line_cost(line, phrase) == total_cost(sung) }

  notes = phrase.notes[..]
  spec is_tight = line.syllables.size <= unslurred_count(notes)
  var sung = List<SungSyllable>(), played = 0
  sung.reserve_exact(line.syllables.size)
  for begun, syllable in line.syllables {
    invariant played == notes.size or notes[played].slur is :unslurred
    invariant sung.flat_map(each => each.notes) == notes[..played]
    invariant begun == unslurred_count(notes[..played])
    invariant if is_tight {
      line_cost(line, phrase)
        == both(total_cost(sung), rest_of_line(line.syllables, notes, begun, played))
    }

    first = played
    if first >= notes.size { return none }
    copied = copy_of_syllable(syllable)
    played += 1
    while played < notes.size and notes[played].slur is not :unslurred {
      invariant begun + 1 == unslurred_count(notes[..played])
      invariant if is_tight {
        rest_of_line(line.syllables, notes, begun + 1, played)
          == rest_of_line(line.syllables, notes, begun + 1, first + 1)
      }

      proof needs_unslurred(line.syllables, notes, begun + 2, played + 1)
      played += 1
    }

    if played == first + 1 {
      sung.push(SungSyllable { syllable: copied, notes: [copy_of_note(notes[first])] })
    } else {
      sung.push(SungSyllable { syllable: copied, notes: notes[first..played] })
    }
  }

  if played == notes.size { sung } else { none }
}

fn with_best_slurs(line: Line, phrase: Phrase) -> List<SungSyllable>? {
  claim if result is some(sung) { is_underlay(sung, line, phrase) }
  claim line_cost(line, phrase) == if result is some(sung) { total_cost(sung) } else { none }

  costs = try Costs.of(line, phrase)
  if costs.at(0, 0) is none { return none }

  var sung = List<SungSyllable>()
  for index, note in phrase.notes {
    invariant sung.size <= index
    invariant sung.size <= line.syllables.size and index - sung.size <= costs.slur_count
    invariant index == 0 or sung.size > 0
    invariant sung.map(each => each.syllable) == line.syllables[..sung.size]
    invariant sung.flat_map(each => each.notes) == phrase.notes[..index]
    invariant every each in sung { slurs_are_allowed(each.notes) }
    invariant line_cost(line, phrase)
      == both(total_cost(sung), rest_of_line(line.syllables, phrase.notes, sung.size, index))

    slurred = index - sung.size
    if_begun = costs.if_begun(line, note, sung.size, slurred)
    if least(if_begun, costs.if_slurred(note, sung.size, slurred)) == if_begun {
      sung.push(SungSyllable { syllable: line.syllables[sung.size], notes: [note] })
    } else {
      sung[sung.size - 1].notes.push(note)
    }
  }

  sung
}

fn Costs.of(line: Line, phrase: Phrase) -> Costs? {
  claim (result is none) == (phrase.notes.size < line.syllables.size)
  claim if result is some(costs) {
    costs.has_shape(line, phrase)
      and every b in 0..costs.cells.size { is_filled(costs.cells[b], line, phrase, b, 0) }
  }

  syllable_count = line.syllables.size
  slur_count = try Size.of(phrase.notes.size - syllable_count)
  var costs = Costs {
    slur_count,
    cells: List.filled(syllable_count + 1, List<Int?>.filled(slur_count + 1, none)),
  }

  for begun in reverse 0..syllable_count + 1 {
    invariant every b in begun..syllable_count + 1 { is_filled(costs.cells[b], line, phrase, b, 0) }

    for slurred in reverse 0..slur_count + 1 {
      invariant is_filled(costs.cells[begun], line, phrase, begun, slurred)

      cost: Int? = if phrase.notes.get(begun + slurred) is some(note) {
        least(costs.if_begun(line, note, begun, slurred), costs.if_slurred(note, begun, slurred))
      } else {
        0
      }

      costs.cells[begun][slurred] = cost
    }
  }

  costs
}

fn Costs.at(self, begun: Int, slurred: Int) -> Int? { @cells[begun][slurred] }

// The least penalty from a point, if its note begins a syllable.
fn Costs.if_begun(self, line: Line, note: Note, begun: Int, slurred: Int) -> Int? {
  if note.slur is :required { return none }
  syllable = try line.syllables.get(begun)
  (try @at(begun + 1, slurred)) + penalty_on(syllable.stress, note.beat)
}

// The least penalty from a point, if its note carries on a syllable.
fn Costs.if_slurred(self, note: Note, begun: Int, slurred: Int) -> Int? {
  if note.slur is :unslurred or slurred == @slur_count { return none }
  @at(begun, slurred + 1)
}

// The lesser of two penalties, where none means that there's no way to sing it.
pub fn least(a: Int?, b: Int?) -> Int? {
  first = a else return b
  second = b else return a
  min(first, second)
}

// Whether these are all of the line's syllables and all of the phrase's notes, in order, with only
// the slurs that the tune allows.
pub spec fn is_underlay(sung: [SungSyllable], line: Line, phrase: Phrase) -> Bool {
  sung.map(each => each.syllable) == line.syllables
    and sung.flat_map(each => each.notes) == phrase.notes
    and every each in sung { slurs_are_allowed(each.notes) }
}

// Whether the tune lets one syllable be sung over just these notes.
spec fn slurs_are_allowed(notes: [Note]) -> Bool {
  every i in 0..notes.size {
    notes[i].slur != if i == 0 { Slur.required } else { Slur.unslurred }
  }
}

spec fn Costs.has_shape(self, line: Line, phrase: Phrase) -> Bool {
  @slur_count == phrase.notes.size - line.syllables.size
    and @cells.size == line.syllables.size + 1
    and every row in @cells { row.size == @slur_count + 1 }
}

// Whether a row's cells, from `first` on, have the least costs.
spec fn is_filled(row: [Int?], line: Line, phrase: Phrase, begun: Int, first: Int) -> Bool {
  every s in max(first, 0)..row.size {
    row[s] == rest_of_line(line.syllables, phrase.notes, begun, begun + s)
  }
}

pub spec fn unslurred_count(notes: [Note]) -> Int { notes.count(note => note.slur is :unslurred) }
