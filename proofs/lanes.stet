// What it means for a lane of a block to hold a phrase.

part of shelves

pub spec fn code_at(rows: [Codes], row: Int, lane: Int) -> Int {
  if 0 <= row < rows.size and 0 <= lane < lane_count { rows[row][lane] } else { no_note }
}

// Whether only one lane has changed, and only in the rows from `first` up to `end`.
spec fn differs_within(a: [Codes], b: [Codes], lane: Int, first: Int, end: Int) -> Bool {
  a.size == b.size and every row in 0..a.size {
    every k in 0..lane_count { (k == lane and first <= row < end) or a[row][k] == b[row][k] }
  }
}

// Three counts of a phrase's first `played` notes.
pub spec fn unslurred_before(notes: [Note], played: Int) -> Int {
  require 0 <= played <= notes.size
  claim result == unslurred_count(notes[..played]) and 0 <= result <= unslurred_count(notes)
  decreases played

  if played == 0 { return 0 }
  unslurred_before(notes, played - 1) + if notes[played - 1].slur is :unslurred { 1 } else { 0 }
}

pub spec fn optional_before(notes: [Note], played: Int) -> Int {
  require 0 <= played <= notes.size
  claim result >= 0
  decreases played

  if played == 0 { return 0 }
  optional_before(notes, played - 1) + if notes[played - 1].slur is :optional { 1 } else { 0 }
}

spec fn slurs_in_a_row(notes: [Note], played: Int) -> Int {
  require 0 <= played <= notes.size
  claim result >= 0
  decreases played

  if played == 0 or notes[played - 1].slur is :unslurred { return 0 }
  slurs_in_a_row(notes, played - 1) + if notes[played - 1].slur is :optional { 1 } else { 0 }
}

spec fn has_beat(beats: u8, beat: Beat) -> Bool { has_bit(beats, Int(beat)) }

// Whether a set has each stress that costs something on the beat with this code, at a position.
pub spec fn has_costly(costly: StressBits, position: Int, code: Int) -> Bool {
  (code == 0 or has_bit(costly, 2 * position)) and (code != 0 or has_bit(costly, 2 * position + 1))
}

spec fn has_stresses(costly: StressBits, position: Int, beats: u8) -> Bool {
  (not has_bit(beats, 0) or has_costly(costly, position, 0))
    and (not has_bit(beats, 1) or has_costly(costly, position, 1))
    and (not has_bit(beats, 2) or has_costly(costly, position, 2))
}

spec fn Outline.is_valid(self) -> Bool {
  @slots.size == @beats.size
    and 0 <= @most_slurs <= @slots.sum()
    and every count in @slots { count >= 0 }
}

spec fn Outline.includes(self, other: Outline) -> Bool {
  @beats.size == other.beats.size
    and @slots.size == other.slots.size
    and @most_slurs >= other.most_slurs
    and (every p in 0..@slots.size { @slots[p] >= other.slots[p] })
    and (every p in 0..@beats.size { @beats[p] & other.beats[p] == other.beats[p] })
}

spec fn Outline.covers(self, notes: [Note], played: Int) -> Bool {
  require 0 <= played <= notes.size

  @beats.size == unslurred_count(notes)
    and @most_slurs >= optional_before(notes, played)
    and every i in 0..played { @has_room(notes, i) }
}

spec fn Outline.has_room(self, notes: [Note], i: Int) -> Bool {
  require 0 <= i < notes.size

  position = unslurred_before(notes, i)
  match notes[i].slur {
    :unslurred => position < @beats.size and has_beat(@beats[position], notes[i].beat)
    :optional => 1 <= position <= @slots.size and @slots[position - 1] > slurs_in_a_row(notes, i)
    :required => true
  }
}

pub spec fn ShelvedPhrase.is_valid(self) -> Bool {
  @most_syllables <= @fewest_syllables + @slots.size and every i in 0..@slots.size {
    1 <= @slots[i] <= @fewest_syllables and every j in 0..i { @slots[j] <= @slots[i] }
  }
}

spec fn ShelvedPhrase.has_outline(self, outline: Outline) -> Bool {
  @fewest_syllables == outline.beats.size
    and @most_syllables == @fewest_syllables + outline.most_slurs
    and (every p in 0..outline.slots.size {
      @slots.count(slot => slot == p + 1) == outline.slots[p]
    })
    and (every p in 0..min(@fewest_syllables, bit_positions) {
      has_stresses(@costly, p, outline.beats[p])
    })
}

spec fn ShelvedPhrase.has_room_for(self, phrase: Phrase) -> Bool {
  @is_valid()
    and @fewest_syllables == unslurred_count(phrase.notes)
    and @most_syllables >= @fewest_syllables + optional_before(phrase.notes, phrase.notes.size)
    and every i in 0..phrase.notes.size { @has_room(phrase.notes, i) }
}

spec fn ShelvedPhrase.has_room(self, notes: [Note], i: Int) -> Bool {
  require 0 <= i < notes.size

  position = unslurred_before(notes, i)
  match notes[i].slur {
    :unslurred => position >= bit_positions or has_costly(@costly, position, Int(notes[i].beat))
    :optional => @slots.count(slot => slot == position) > slurs_in_a_row(notes, i)
    :required => true
  }
}

// Whether going through the phrase in order comes to this many unslurred notes and slots at once.
pub spec fn ShelvedPhrase.is_point(self, position: Int, slot: Int) -> Bool {
  0 <= position <= @fewest_syllables
    and 0 <= slot <= @slots.size
    and (slot == 0 or @slots[slot - 1] <= position)
    and (slot == @slots.size or @slots[slot] >= position)
}

// Whether the last row before a point is a slot's.
pub spec fn ShelvedPhrase.ends_in_slot(self, position: Int, slot: Int) -> Bool {
  1 <= slot <= @slots.size and @slots[slot - 1] == position
}

// Whether it's one for which this lane has no note.
pub spec fn ShelvedPhrase.ends_in_gap(
  self,
  rows: [Codes],
  lane: Int,
  position: Int,
  slot: Int,
) -> Bool {
  @ends_in_slot(position, slot)
    and code_at(rows, @first_row + @fewest_syllables + slot - 1, lane) == no_note
}

// Whether a lane's rows up to a point have the beats of the first `played` notes, and no others.
pub spec fn ShelvedPhrase.spells(
  self,
  rows: [Codes],
  lane: Int,
  notes: [Note],
  played: Int,
  position: Int,
  slot: Int,
) -> Bool {
  decreases (played, slot)

  if @ends_in_gap(rows, lane, position, slot) {
    return @spells(rows, lane, notes, played, position, slot - 1)
  }

  note = notes.get(played - 1) else return played == 0 and position == 0 and slot == 0
  match note.slur {
    :unslurred => position > 0
      and not @ends_in_slot(position, slot)
      and code_at(rows, @first_row + position - 1, lane) == Int(note.beat)
      and @spells(rows, lane, notes, played - 1, position - 1, slot)
    :optional => @ends_in_slot(position, slot)
      and code_at(rows, @first_row + @fewest_syllables + slot - 1, lane) == Int(note.beat)
      and @spells(rows, lane, notes, played - 1, position, slot - 1)
    :required => position > 0 and @spells(rows, lane, notes, played - 1, position, slot)
  }
}

pub spec fn ShelvedPhrase.is_costly_up_to(self, rows: [Codes], lane: Int, end: Int) -> Bool {
  every p in 0..min(end, bit_positions) {
    code_at(rows, @first_row + p, lane) < no_note
      and has_costly(@costly, p, code_at(rows, @first_row + p, lane))
  }
}

pub spec fn ShelvedPhrase.holds(self, rows: [Codes], lane: Int, phrase: Phrase) -> Bool {
  opaque

  notes = phrase.notes
  slurs = optional_before(notes, notes.size)
  @is_valid()
    and @fewest_syllables == unslurred_count(notes)
    and @most_syllables >= @fewest_syllables + slurs
    and code_at(rows, @first_row + @fewest_syllables + @slots.size, lane) == min(slurs, 15)
    and @is_costly_up_to(rows, lane, @fewest_syllables)
    and @spells(rows, lane, notes, notes.size, @fewest_syllables, @slots.size)
}

// What a lane spells up to a point depends only on its rows before that point.
proof fn spells_the_same(
  shelved: ShelvedPhrase,
  a: [Codes],
  b: [Codes],
  lane: Int,
  notes: [Note],
  played: Int,
  position: Int,
  slot: Int,
) {
  spec first_slot_row = shelved.first_row + shelved.fewest_syllables

  require every row in shelved.first_row..shelved.first_row + position {
    code_at(a, row, lane) == code_at(b, row, lane)
  }

  require every row in first_slot_row..first_slot_row + slot {
    code_at(a, row, lane) == code_at(b, row, lane)
  }

  require shelved.spells(a, lane, notes, played, position, slot)

  claim shelved.spells(b, lane, notes, played, position, slot)

  decreases (played, slot)

  if shelved.ends_in_gap(a, lane, position, slot) {
    spells_the_same(shelved, a, b, lane, notes, played, position, slot - 1)
  } else if notes.get(played - 1) is some(note) {
    next_position = if note.slur is :unslurred { position - 1 } else { position }
    next_slot = if note.slur is :optional { slot - 1 } else { slot }
    spells_the_same(shelved, a, b, lane, notes, played - 1, next_position, next_slot)
  }
}

proof fn next_slot_is_free(shelved: ShelvedPhrase, position: Int, slot: Int) {
  require shelved.is_valid(), shelved.is_point(position, slot)
  require shelved.slots.count(each => each == position)
    > shelved.slots[..slot].count(each => each == position)
  claim slot < shelved.slots.size and shelved.slots[slot] == position
}
