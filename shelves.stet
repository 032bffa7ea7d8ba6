// Packs tunes side by side, one in each lane of a vector, for scan.stet to score.
//
// A shelf holds tunes of one meter, which is the number of unslurred notes in each phrase. Those
// notes line up across the shelf, so a line with just that many syllables is scored by one sum.
// A rack has a shelf for each part of those tunes that a verse may be sung to.

part proofs/lanes, proofs/racks, proofs/shelves

import parallel
import ./doubling { Part }
import ./rules { sections_of }
import ./shelved_routes {
  Form, ShelvedRoutes, form_of, is_form_of, is_intricate, is_intricate_twice, max_forms,
  repeat_count,
}
import ./tunes { Beat, Note, Phrase, Repeat, Tune, phrases_in, phrases_of, section_in_phrases }
import ./underlay { stress_penalty, unslurred_count }
import ./words { Stress }

pub const lane_count = 64

// This many blocks of lanes make a full shelf. A meter may take several shelves.
pub const max_blocks = 32

// A number that's small enough to look up in a table with one shuffle.
pub type Code = u8 where it < 16
pub type Codes = [Code; lane_count]

// Stands in place of a beat, for a tune that has no note there.
pub const no_note: Code = 3

// A set of pairs of a position in a line and a stress that can cost something there.
pub type StressBits = u64

// How many positions StressBits has room for.
pub const bit_positions = 32

// The bit for a stress at the first position. Each later position is two bits higher.
pub table stress_bit(stress: Stress) -> StressBits {
  :unstressed => 1
  :stressed   => 2
  :light      => 0
}

// One phrase of each of a shelf's tunes. In each block, it has a row of beats for each unslurred
// note, then one for each slot, and then a row that counts each tune's optional slurs, up to 15.
// A required slur offers no choice and costs nothing, so it has no row.
pub data ShelvedPhrase {
  first_row: Size,
  fewest_syllables: Size,
  most_syllables: Size,

  // The stresses that cost something in at least one tune, if every slur is taken.
  costly: StressBits,

  // A slot is a place where some tune has an optional slur. This holds the number of unslurred
  // notes before each.
  slots: List<Size>,
}

pub fn ShelvedPhrase.counts_row(self) -> Int { @first_row + @fewest_syllables + @slots.size }

// A block's first row holds the number of each tune's form, among those on its shelf.
pub const forms_row = 0

pub data Shelf {
  // For each block, one more than each tune's familiarity, or 0 in a lane that has no tune.
  known: List<[u8; lane_count]>,
  phrases: List<ShelvedPhrase>,
  routes: ShelvedRoutes,
  rows_per_block: Size,
  rows: Frozen<List<Codes>>,

  // The tune in each lane.
  tunes: ProofOnly<List<Tune>>,
}

pub inline fn Shelf.block(self, number: Int) -> [Codes] {
  claim result == @rows_of(number)

  @rows.chunk(number, @rows_per_block)
}

// Its shelves have each tune in the same lane, and share their rows. Only a rack that was packed
// for doubling has more than the whole tunes.
pub data Rack {
  // The rank of the tune in each lane, in rising order.
  ranks: List<u32>,
  whole: Shelf,
  twice: Shelf? = none,
  halves: Halves? = none,
}

pub data Halves { first: Shelf, second: Shelf }

pub inline fn Rack.shelf(self, part: Part) -> read Shelf? {
  match part {
    :whole => @whole
    :first_half => if @halves is some(halves) { halves.first } else { none }
    :second_half => if @halves is some(halves) { halves.second } else { none }
    :twice => if @twice is some(twice) { twice } else { none }
  }
}

// How many sections and phrases a tune has in its first half.
data Split { sections: Size, phrases: Size }

// The tunes that will go on a rack, and the number of each one's form.
data Pile {
  meter: ProofOnly<List<Int>>,
  is_doubled: Bool,
  split: Split?,
  ranks: List<u32> = [],
  form_numbers: List<Code> = [],
  forms: List<Form> = [],
}

// `ranking` holds the index of each tune, and a tune's position there is its rank. Fewer tunes can
// share a rack for doubling, so a search of them as written is quicker on racks of its own.
internal fn shelve(tunes: [Tune], ranking: [Size], is_doubled: Bool) -> List<Rack> {
  proved require is_ranking(ranking, tunes)
  claim are_racks_of(result, tunes, ranking)
  claim every rack in result { rack.is_doubled() == is_doubled }

  // Through parallel.map, an app that relies on these claims can't prove what rack_of requires.
  piles = piles_of(tunes, ranking, is_doubled)
  parallel.filled_by(piles.size, at => rack_of(piles[at], tunes, ranking))
}

fn piles_of(tunes: [Tune], ranking: [Size], is_doubled: Bool) -> List<Pile> {
  proved require is_ranking(ranking, tunes)
  claim are_piles_of(result, tunes, ranking, ranking.size)
  claim every pile in result { pile.is_doubled == is_doubled }

  keys = parallel.map(
    tunes,
    tune => (meter_of(tune), if is_doubled { split_of(tune) } else { none }, form_of(tune)),
  )
  var piles = List<Pile>(), open_piles = Map<(List<Int>, Split?, Form, Int), Int>()
  for rank, index in ranking {
    invariant are_piles_of(piles, tunes, ranking, rank)
    invariant every pile in piles { pile.is_doubled == is_doubled }
    invariant every key, at in open_piles {
      0 <= at < piles.size and piles[at].has_key(key.0, key.1, key.2)
    }

    (meter, split, form) = keys[index]
    spec before = piles

    own_form: Form = if needs_own_pile(form, is_doubled) { form } else { [] }

    // Doubling multiplies the routes through a tune's repeats, and a block is scored along each
    // route that any of its tunes has. So that's quicker if the few with more repeats are apart.
    repeats = if is_doubled { repeat_count(form) } else { 0 }
    edit open = open_piles.get_or_insert((meter, split, own_form, repeats), piles.size)
    if open == piles.size or not piles[open].has_room_for(form) {
      open = piles.size
      piles.push(Pile { meter: proof_only(meter), is_doubled, split })
    }

    piles[open].add(u32(rank), form)
    proof stay_piles(before, piles, open, form, tunes, ranking, rank)
  }

  piles
}

// Tunes with so many repeats that their routes aren't listed have to share their form too.
fn needs_own_pile(form: Form, is_doubled: Bool) -> Bool {
  if is_doubled { is_intricate_twice(form) } else { is_intricate(form) }
}

fn meter_of(tune: Tune) -> List<Int> {
  claim is_meter_of(result, tune)

  var meter = List<Int>()
  meter.reserve_exact(tune.sections.sum(section => section.phrases.size))
  for s, section in tune.sections {
    invariant meter == phrases_in(tune, s).map(phrase => unslurred_count(phrase.notes))

    for p, phrase in section.phrases {
      invariant meter
        == (phrases_in(tune, s) + section.phrases[..p]).map(each => unslurred_count(each.notes))

      meter.push(phrase.notes.count(note => note.slur is :unslurred))
    }
  }

  meter
}

fn split_of(tune: Tune) -> Split? {
  claim is_split_of(result, tune)

  half = try tune.second_half
  var phrases = 0
  for s in 0..half { phrases += tune.sections[s].phrases.size }

  Split { sections: half, phrases }
}

fn Pile.has_room_for(self, form: Form) -> Bool {
  @ranks.size < max_blocks * lane_count and (@forms.size < max_forms or @forms.has(form))
}

fn Pile.add(edit self, rank: u32, form: Form) {
  claim @is_with(old self, rank, form)

  number = @forms.find(form) else @forms.size
  if number == @forms.size { @forms.push(form) }
  @ranks.push(rank)
  @form_numbers.push(Code(u8(number)))
}

fn rack_of(pile: Pile, tunes: [Tune], ranking: [Size]) -> Rack {
  proved require is_ranking(ranking, tunes), pile.is_of(tunes, ranking, ranking.size)
  claim result.ranks == pile.ranks and result.is_of(tunes, ranking)
  claim result.is_doubled() == pile.is_doubled

  whole = shelf_of(pile, tunes, ranking)
  if not pile.is_doubled { return Rack { ranks: pile.ranks, whole } }

  twice = whole.for_part(:twice, pile)
  halves: Halves? = if pile.split is none {
    none
  } else {
    Halves { first: whole.for_part(:first_half, pile), second: whole.for_part(:second_half, pile) }
  }

  Rack { ranks: pile.ranks, whole, twice, halves }
}

// A shelf on which a part of each tune is a tune of its own.
fn Shelf.for_part(self, part: Part, pile: Pile) -> Shelf {
  proved require @is_packed(), @has_forms_of(pile), part is :twice or pile.split is not none
  claim result.is_part_of(self, part)

  forms = pile.forms.map(form => cut(form, part, pile.split?.sections))
  phrases = cut(@phrases, part, pile.split?.phrases)
  proof repeats_of_part(pile.forms[0], forms[0], part, pile.split?.sections)
  shelf = Shelf {
    known: @known,
    routes: ShelvedRoutes.of(forms, phrases),
    phrases,
    rows_per_block: @rows_per_block,
    rows: @rows,
    tunes: proof_only(@tunes.map(tune => as_tune(tune, part))),
  }

  proof shelf.holds_part(self, part, pile, forms)
  shelf
}

// What a part has of a tune's sections or phrases, if `half` of them are in its first half.
fn cut<T: Copy + Equal>(items: [T], part: Part, half: Size?) -> List<T> {
  claim is_cut(result, items, part, half)

  match part {
    :whole => items
    :first_half => items[..half else panic("the tune has halves")]
    :second_half => items[(half else panic("the tune has halves"))..]
    :twice => items + items
  }
}

fn shelf_of(pile: Pile, tunes: [Tune], ranking: [Size]) -> Shelf {
  spec piled = pile.ranks.map(rank => tunes[ranking[rank]])
  proved require is_ranking(ranking, tunes), pile.is_of(tunes, ranking, ranking.size)
  claim result.is_packed() and result.tunes == piled
  claim if pile.is_doubled { result.has_forms_of(pile) }

  (phrases, rows_per_block) = shelved_phrases(outlines_of(pile, tunes, ranking))
  block_count = pile.ranks.size.ceil_div(lane_count)
  var known = List.filled(block_count, [u8(0); lane_count])
  var rows = List<Codes>.filled(block_count * rows_per_block, [no_note; lane_count])
  for number in 0..block_count {
    invariant every row in number * rows_per_block..rows.size { rows[row] == [no_note; lane_count] }

    fill_block(
      edit rows.chunk(number, rows_per_block),
      edit known[number],
      number,
      phrases,
      pile,
      tunes,
      ranking,
    )
  }

  shelf = Shelf {
    known,
    routes: ShelvedRoutes.of(pile.forms, phrases),
    phrases,
    rows_per_block,
    rows: Frozen.of(rows),
    tunes: proof_only(piled),
  }

  prove every b in 0..block_count {
    every k in 0..lane_count { shelf.has_lane(b, k) }
  } by {
    prove shelf.rows_of(b) == shelf.rows.chunk(b, rows_per_block)
    if pile.form_numbers.get(b * lane_count + k) is some(number) {
      shelf.routes.serve_each_tune(number, pile.forms[number], piled[b * lane_count + k])
    }
  }

  shelf
}

fn outlines_of(pile: Pile, tunes: [Tune], ranking: [Size]) -> List<Outline> {
  proved require is_ranking(ranking, tunes), pile.is_of(tunes, ranking, ranking.size)
  claim every outline in result { outline.is_valid() }
  claim every rank in pile.ranks { cover(result, tunes[ranking[rank]]) }

  meter = meter_of(tunes[ranking[pile.ranks[0]]])
  var outlines =
    meter.map(size => Outline { beats: List.filled(size, u8(0)), slots: List.filled(size, 0) })
  for at, rank in pile.ranks {
    invariant outlines.size == meter.size
      and every i, outline in outlines { outline.is_valid() and outline.beats.size == meter[i] }
    invariant every a in 0..at { cover(outlines, tunes[ranking[pile.ranks[a]]]) }

    spec before = outlines
    add_to_outlines(edit outlines, tunes[ranking[rank]])
    prove every a in 0..at { cover(outlines, tunes[ranking[pile.ranks[a]]]) } by {
      still_cover(before, outlines, tunes[ranking[pile.ranks[a]]])
    }
  }

  outlines
}

fn add_to_outlines(edit outlines: [Outline], tune: Tune) {
  spec phrases = phrases_of(tune)
  proved require outlines.size == phrases.size
  proved require every i, outline in outlines {
    outline.is_valid() and outline.beats.size == unslurred_count(phrases[i].notes)
  }

  claim cover(outlines, tune)
  claim every i, outline in outlines { outline.is_valid() and outline.includes((old outlines)[i]) }

  var index = 0
  for s, section in tune.sections {
    invariant index == phrases_in(tune, s).size and take_in(outlines, old outlines, phrases, index)

    proof section_in_phrases(tune, s, tune.sections.size)
    for phrase in section.phrases {
      outlines[index].add(phrase)
      index += 1
    }
  }
}

// Also returns how many rows a block needs.
fn shelved_phrases(outlines: [Outline]) -> (List<ShelvedPhrase>, Size) {
  proved require every outline in outlines { outline.is_valid() }
  claim are_apart(result.0, result.1) and result.0.size == outlines.size
  claim every i, phrase in result.0 { phrase.is_valid() and phrase.has_outline(outlines[i]) }
  claim every tune: Tune {
    if cover(outlines, tune) { have_room_for(result.0, tune) }
  } by {
    outlines_make_room(outlines, result.0, tune)
  }

  var phrases = List<ShelvedPhrase>(), rows_per_block = forms_row + 1
  for outline in outlines {
    phrase = outline.shelved(rows_per_block)
    rows_per_block = phrase.counts_row() + 1
    phrases.push(phrase)
  }

  (phrases, rows_per_block)
}

fn fill_block(
  edit block: [Codes],
  edit known: [u8; lane_count],
  number: Int,
  phrases: [ShelvedPhrase],
  pile: Pile,
  tunes: [Tune],
  ranking: [Size],
) {
  spec piled = pile.ranks.map(rank => tunes[ranking[rank]])
  proved require is_ranking(ranking, tunes),
    pile.is_of(tunes, ranking, ranking.size),
    0 <= number * lane_count < pile.ranks.size
  proved require are_apart(phrases, block.size),
    every tune in piled { have_room_for(phrases, tune) }
  proved require known == [u8(0); lane_count], every row in block { row == [no_note; lane_count] }
  claim pile.fills(number, block, known, phrases, piled)

  first = number * lane_count
  for lane in 0..min(pile.ranks.size - first, lane_count) {
    invariant every k in 0..lane {
      lane_holds(phrases, block, k, piled[first + k])
        and code_at(block, forms_row, k) == pile.form_numbers[first + k]
    }

    invariant every row in 0..block.size {
      every k in lane..lane_count { block[row][k] == no_note }
    }

    spec before = block
    tune = tunes[ranking[pile.ranks[first + lane]]]
    known[lane] = u8(tune.familiarity + 1)
    block[forms_row][lane] = pile.form_numbers[first + lane]
    put_tune(edit block, lane, phrases, tune)
    prove every k in 0..lane { lane_holds(phrases, block, k, piled[first + k]) } by {
      lane_still_holds(phrases, before, block, k, piled[first + k])
    }
  }
}

fn put_tune(edit block: [Codes], lane: Int, phrases: [ShelvedPhrase], tune: Tune) {
  proved require 0 <= lane < lane_count,
    are_apart(phrases, block.size),
    have_room_for(phrases, tune)
  proved require every row in forms_row + 1..block.size { block[row][lane] == no_note }
  claim lane_holds(phrases, block, lane, tune)
  claim differs_within(block, old block, lane, forms_row + 1, block.size)

  var index = 0
  for s, section in tune.sections {
    invariant index == phrases_in(tune, s).size
      and are_put(phrases, block, old block, lane, tune, index)

    proof section_in_phrases(tune, s, tune.sections.size)
    for p, phrase in section.phrases {
      invariant index == phrases_in(tune, s).size + p
        and are_put(phrases, block, old block, lane, tune, index)

      spec before = block
      put_phrase(edit block, lane, phrases[index], phrase)
      prove every i in 0..index { phrases[i].holds(block, lane, phrases_of(tune)[i]) } by {
        still_holds(phrases[i], before, block, lane, phrases_of(tune)[i])
      }

      index += 1
    }
  }
}

// What a shelf's tunes have in one phrase. For each unslurred note, that's a bit for each beat that
// it falls on, and the most optional slurs that follow it.
data Outline { beats: List<u8>, slots: List<Int>, most_slurs: Int = 0 }

fn Outline.add(edit self, phrase: Phrase) {
  proved require @is_valid(), @beats.size == unslurred_count(phrase.notes)
  claim @is_valid() and @includes(old self) and @covers(phrase.notes, phrase.notes.size)

  var position = -1, in_a_row = 0, slurs = 0
  for played, note in phrase.notes {
    invariant position + 1 == unslurred_before(phrase.notes, played)
      and (played == 0 or position >= 0)
    invariant in_a_row == slurs_in_a_row(phrase.notes, played)
      and slurs == optional_before(phrase.notes, played)
    invariant every i in 0..played { @has_room(phrase.notes, i) }
    invariant if position >= 0 {
      in_a_row <= @slots[position] and slurs <= @slots[..position].sum() + in_a_row
    } else {
      slurs == 0
    }

    invariant position < @slots.size
      and @slots.size == @beats.size
      and every count in @slots { count >= 0 }

    match note.slur {
      :unslurred => {
        (position, in_a_row) = (position + 1, 0)
        @beats[position] |= u8(1) << Int(note.beat)
      }
      :optional => {
        (in_a_row, slurs) = (in_a_row + 1, slurs + 1)
        @slots[position] = max(@slots[position], in_a_row)
      }
      :required => {}
    }
  }

  @most_slurs = max(@most_slurs, slurs)
}

fn Outline.shelved(self, first_row: Size) -> ShelvedPhrase {
  proved require @is_valid()
  claim result.first_row == first_row and result.is_valid() and result.has_outline(self)

  var costly: StressBits = 0, slots = List<Size>()
  for position, count in @slots {
    invariant slots.size == @slots[..position].sum()
    invariant every i in 0..slots.size {
      1 <= slots[i] <= position and every j in 0..i { slots[j] <= slots[i] }
    }

    invariant every p in 0..position { slots.count(slot => slot == p + 1) == @slots[p] }

    slots.grow_by(count, position + 1)
  }

  for position, beats in @beats.first_items(bit_positions) {
    invariant every p in 0..position { has_stresses(costly, p, @beats[p]) }

    costly |= costly_stresses(beats) << (2 * position)
  }

  size = @beats.size
  ShelvedPhrase {
    first_row,
    fewest_syllables: size,
    most_syllables: size + @most_slurs,
    costly,
    slots,
  }
}

// The stresses that cost something on at least one of a set of beats.
fn costly_stresses(beats: u8) -> StressBits {
  claim result < 4 and has_stresses(result, 0, beats)

  var costly: StressBits = 0
  for beat in Beat.all {
    if (beats & (u8(1) << Int(beat))) == 0 { continue }
    for stress in Stress.all {
      if stress_penalty(stress, beat) > 0 { costly |= stress_bit(stress) }
    }
  }

  costly
}

fn put_phrase(edit block: [Codes], lane: Int, shelved: ShelvedPhrase, phrase: Phrase) {
  proved require 0 <= lane < lane_count, shelved.has_room_for(phrase)
  proved require shelved.counts_row() < block.size
  proved require every row in shelved.first_row..shelved.counts_row() {
    code_at(block, row, lane) == no_note
  }

  claim shelved.holds(block, lane, phrase)
  claim differs_within(block, old block, lane, shelved.first_row, shelved.counts_row() + 1)

  spec notes = phrase.notes
  first_slot_row = shelved.first_row + shelved.fewest_syllables
  var position = 0, slot = 0, slurs = 0
  for played, note in phrase.notes {
    // The rows so far have just the notes so far.
    invariant shelved.spells(block, lane, notes, played, position, slot)
    invariant position == unslurred_before(notes, played)
      and slurs == optional_before(notes, played)
    invariant shelved.slots[..slot].count(each => each == position) == slurs_in_a_row(notes, played)
    invariant not shelved.ends_in_gap(block, lane, position, slot)
    invariant shelved.is_costly_up_to(block, lane, position)
    invariant every s in slot..shelved.slots.size {
      code_at(block, first_slot_row + s, lane) == no_note
    }

    spec before = block
    match note.slur {
      :unslurred => {
        while slot < shelved.slots.size and shelved.slots[slot] == position {
          invariant shelved.is_point(position, slot)
            and shelved.spells(block, lane, notes, played, position, slot)

          slot += 1
        }

        block[shelved.first_row + position][lane] = Code(u8(Int(note.beat)))
        proof spells_the_same(shelved, before, block, lane, notes, played, position, slot)
        position += 1
      }
      :optional => {
        proof next_slot_is_free(shelved, position, slot)
        block[first_slot_row + slot][lane] = Code(u8(Int(note.beat)))
        proof spells_the_same(shelved, before, block, lane, notes, played, position, slot)
        (slot, slurs) = (slot + 1, slurs + 1)
      }
      :required => {}
    }
  }

  spec before = block
  prove every s in slot..shelved.slots.size + 1 {
    shelved.spells(block, lane, notes, notes.size, position, s)
  }

  block[shelved.counts_row()][lane] = Code(u8(min(slurs, 15)))
  proof spells_the_same(
    shelved, before, block, lane, notes, notes.size, position, shelved.slots.size,
  )
}
