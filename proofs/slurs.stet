// Why a lane's sums and minimums give a line's cost.

part of slurs

spec fn cost_on_row(rows: [Codes], row: Int, lane: Int, syllables: [Syllable], index: Int) -> Int {
  syllable = syllables.get(index) else return too_high
  code_cost(syllable.stress, code_at(rows, row, lane))
}

// The least cost in one lane of a phrase's rows up to a point, with this many extras among them.
spec fn lane_cost(
  phrase: ShelvedPhrase,
  rows: [Codes],
  lane: Int,
  syllables: [Syllable],
  position: Int,
  slot: Int,
  extras: Int,
) -> Int {
  claim 0 <= result <= too_high
  claim if slot >= 0 and not (0 <= extras <= slot) { result == too_high }
  claim if extras == 0 {
    result == min(slurred_cost(phrase, rows, lane, syllables, position), too_high)
  }

  decreases (position, slot)

  if position <= 0 {
    return if extras == 0 { 0 } else { too_high }
  }

  last = position - 1 + extras
  if phrase.ends_in_slot(position, slot) {
    row = phrase.first_row + phrase.fewest_syllables + slot - 1
    return min(
      lane_cost(phrase, rows, lane, syllables, position, slot - 1, extras),
      lane_cost(phrase, rows, lane, syllables, position, slot - 1, extras - 1)
        + cost_on_row(rows, row, lane, syllables, last),
    )
  }

  before = lane_cost(phrase, rows, lane, syllables, position - 1, slot, extras)
  min(before + cost_on_row(rows, phrase.first_row + position - 1, lane, syllables, last), too_high)
}

// The same with no extras.
pub spec fn slurred_cost(
  phrase: ShelvedPhrase,
  rows: [Codes],
  lane: Int,
  syllables: [Syllable],
  position: Int,
) -> Int {
  claim result >= 0
  decreases position

  if position <= 0 { return 0 }
  slurred_cost(phrase, rows, lane, syllables, position - 1)
    + cost_on_row(rows, phrase.first_row + position - 1, lane, syllables, position - 1)
}

pub spec fn lane_line_cost(
  phrase: ShelvedPhrase,
  rows: [Codes],
  lane: Int,
  syllables: [Syllable],
) -> Int {
  fewest = phrase.fewest_syllables
  if not (fewest <= syllables.size <= phrase.most_syllables) { return too_high }
  lane_cost(phrase, rows, lane, syllables, fewest, phrase.slots.size, syllables.size - fewest)
}

spec fn is_cost_row(
  row: Row,
  phrase: ShelvedPhrase,
  rows: [Codes],
  syllables: [Syllable],
  position: Int,
  slot: Int,
  extras: Int,
) -> Bool {
  every k in 0..lane_count {
    row[k] == lane_cost(phrase, rows, k, syllables, position, slot, extras)
  }
}

// Whether a point comes just before an unslurred note, or at the phrase's end.
spec fn is_after_slots(phrase: ShelvedPhrase, position: Int, slot: Int) -> Bool {
  phrase.is_point(position, slot) and (slot == phrase.slots.size or phrase.slots[slot] > position)
}

spec fn is_band(phrase: ShelvedPhrase, slot: Int, extras: Int, low: Int, high: Int) -> Bool {
  low == max(extras - (phrase.slots.size - slot), 0) and high == min(slot, extras)
}

pub proof fn lanes_give_line_costs(shelf: Shelf, block: Int, index: Int, line: Line) {
  require shelf.is_packed(), 0 <= block < shelf.known.size, 0 <= index < shelf.phrases.size
  claim every k in 0..lane_count {
    if shelf.tune_at(block, k) is some(tune) { gives_cost(shelf, block, k, tune, index, line) }
  } by {
    if shelf.tune_at(block, k) is some(tune) {
      lane_gives_line_cost(
        shelf.phrases[index],
        shelf.rows_of(block),
        k,
        phrases_of(tune)[index],
        line,
      )
    }
  }
}

spec fn gives_cost(
  shelf: Shelf,
  block: Int,
  lane: Int,
  tune: Tune,
  index: Int,
  line: Line,
) -> Bool {
  shelved = shelf.phrases.get(index) else return false
  phrase = phrases_of(tune).get(index) else return false
  rows = shelf.rows_of(block)
  extras = line.syllables.size - shelved.fewest_syllables
  lane_line_cost(shelved, rows, lane, line.syllables) == capped(line_cost(line, phrase))
    and (line_cost(line, phrase) is none
      or (extras >= 0
        and line.syllables.size <= shelved.most_syllables
        and min(extras, 15) <= code_at(
          rows,
          shelved.first_row + shelved.fewest_syllables + shelved.slots.size,
          lane,
        )))
}

// A lane that holds a phrase gives the rules' cost for any line.
pub proof fn lane_gives_line_cost(
  shelved: ShelvedPhrase,
  rows: [Codes],
  lane: Int,
  phrase: Phrase,
  line: Line,
) {
  require shelved.holds(rows, lane, phrase)

  spec extras = line.syllables.size - shelved.fewest_syllables
  claim lane_line_cost(shelved, rows, lane, line.syllables) == capped(line_cost(line, phrase))
  claim if line_cost(line, phrase) is not none {
    shelved.fewest_syllables <= line.syllables.size <= shelved.most_syllables
      and min(extras, 15)
        <= code_at(rows, shelved.first_row + shelved.fewest_syllables + shelved.slots.size, lane)
  }

  (syllables, notes) = (line.syllables, phrase.notes)
  lane_follows_notes(
    shelved, rows, lane, syllables, notes, notes.size, shelved.fewest_syllables, shelved.slots.size,
    extras,
  )
  rest_bounds_start(syllables, notes, syllables.size, notes.size)
  start_bounds_rest(syllables, notes, 0, 0)
  start_takes(syllables, notes, syllables.size, notes.size)
}

// The rules work back from a line's end, and a lane works forward. This is the least cost of the
// first `begun` syllables on the first `played` notes.
spec fn start_of_line(syllables: [Syllable], notes: [Note], begun: Int, played: Int) -> Int? {
  claim if result is some(cost) { cost >= 0 and 0 <= begun <= syllables.size }
  decreases played

  note = notes.get(played - 1) else return if begun == 0 { 0 } else { none }
  if_begun: Int? = if note.slur is not :required and syllables.get(begun - 1) is some(syllable) {
    both(
      start_of_line(syllables, notes, begun - 1, played - 1),
      syllable_cost(syllable.stress, note.beat),
    )
  } else {
    none
  }

  if note.slur is :unslurred { return if_begun }
  either(if_begun, start_of_line(syllables, notes, begun, played - 1))
}

proof fn start_takes(syllables: [Syllable], notes: [Note], begun: Int, played: Int) {
  require 0 <= played <= notes.size
  claim if start_of_line(syllables, notes, begun, played) is not none {
    0 <= begun - unslurred_before(notes, played) <= optional_before(notes, played)
  }

  decreases played

  if played > 0 {
    start_takes(syllables, notes, begun, played - 1)
    start_takes(syllables, notes, begun - 1, played - 1)
  }
}

proof fn rest_bounds_start(syllables: [Syllable], notes: [Note], begun: Int, played: Int) {
  require 0 <= played <= notes.size

  spec through = both(
    start_of_line(syllables, notes, begun, played),
    rest_of_line(syllables, notes, begun, played),
  )
  claim is_no_worse(rest_of_line(syllables, notes, 0, 0), through)

  decreases played

  if played > 0 {
    rest_bounds_start(syllables, notes, begun, played - 1)
    rest_bounds_start(syllables, notes, begun - 1, played - 1)
  }
}

proof fn start_bounds_rest(syllables: [Syllable], notes: [Note], begun: Int, played: Int) {
  require 0 <= played <= notes.size

  spec through = both(
    start_of_line(syllables, notes, begun, played),
    rest_of_line(syllables, notes, begun, played),
  )
  claim is_no_worse(start_of_line(syllables, notes, syllables.size, notes.size), through)

  decreases notes.size - played

  if played < notes.size {
    start_bounds_rest(syllables, notes, begun, played + 1)
    start_bounds_rest(syllables, notes, begun + 1, played + 1)
  }
}

proof fn lane_follows_notes(
  shelved: ShelvedPhrase,
  rows: [Codes],
  lane: Int,
  syllables: [Syllable],
  notes: [Note],
  played: Int,
  position: Int,
  slot: Int,
  extras: Int,
) {
  require shelved.is_valid(), shelved.spells(rows, lane, notes, played, position, slot)
  claim lane_cost(shelved, rows, lane, syllables, position, slot, extras)
    == capped(start_of_line(syllables, notes, position + extras, played))
  decreases (played, slot)

  if shelved.ends_in_gap(rows, lane, position, slot) {
    lane_follows_notes(shelved, rows, lane, syllables, notes, played, position, slot - 1, extras)
  } else if notes.get(played - 1) is some(note) {
    if note.slur is :optional {
      lane_follows_notes(
        shelved,
        rows,
        lane,
        syllables,
        notes,
        played - 1,
        position,
        slot - 1,
        extras,
      )
      lane_follows_notes(
        shelved,
        rows,
        lane,
        syllables,
        notes,
        played - 1,
        position,
        slot - 1,
        extras - 1,
      )
    } else {
      before = if note.slur is :unslurred { position - 1 } else { position }
      lane_follows_notes(shelved, rows, lane, syllables, notes, played - 1, before, slot, extras)
    }
  }
}
