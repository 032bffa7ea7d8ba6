// What it means for shelves to hold a book's tunes.

part of shelves

// Whether these are indexes of tunes, with the more familiar ones first.
pub spec fn is_ranking(ranking: [Size], tunes: [Tune]) -> Bool {
  (every r in 0..ranking.size { ranking[r] < tunes.size }) and every r in 0..ranking.size {
    every q in 0..r {
      tunes[ranking[q]].familiarity >= tunes[ranking[r]].familiarity
    }
  }
}

// Whether each tune is on one rack, and on no other.
pub spec fn are_racks_of(racks: [Rack], tunes: [Tune], ranking: [Size]) -> Bool {
  (every rack in racks { rack.is_of(tunes, ranking) })
    and (every rank in 0..ranking.size {
      any rack in racks { rack.ranks.has(rank) }
    })
    and every i in 0..racks.size {
      every j in 0..i { have_no_rank_in_common(racks[i].ranks, racks[j].ranks) }
    }
}

pub spec fn have_no_rank_in_common(a: [u32], b: [u32]) -> Bool {
  every x in a {
    every y in b { x != y }
  }
}

pub spec fn are_rising(ranks: [u32]) -> Bool {
  every i in 0..ranks.size {
    every j in 0..i { ranks[j] < ranks[i] }
  }
}

pub spec fn Rack.is_of(self, tunes: [Tune], ranking: [Size]) -> Bool {
  @is_packed()
    and @whole.tunes.size == @ranks.size
    and are_rising(@ranks)
    and every i, rank in @ranks {
      rank < ranking.size and tunes.get(ranking[rank]) == @whole.tunes[i]
    }
}

pub spec fn Shelf.is_packed(self) -> Bool {
  @known.size == @tunes.size.ceil_div(lane_count)
    and @known.size <= max_blocks
    and (every phrase in @phrases { phrase.is_valid() })
    and @routes.have_bounds_from(@phrases)
    and (every i in 0..@tunes.size {
      @tunes[i].familiarity <= @tunes[i - i % lane_count].familiarity
    })
    and every block in 0..@known.size {
      every k in 0..lane_count { @has_lane(block, k) }
    }
}

pub spec fn Shelf.tune_at(self, block: Int, lane: Int) -> Tune? {
  @tunes.get(block * lane_count + lane)
}

pub spec fn Shelf.rows_of(self, block: Int) -> [Codes] {
  opaque

  if block >= 0 and (block + 1) * @rows_per_block <= @rows.size {
    @rows.chunk(block, @rows_per_block)
  } else {
    []
  }
}

pub spec fn Shelf.form_at(self, block: Int, lane: Int) -> Int {
  code_at(@rows_of(block), forms_row, lane)
}

pub spec fn Shelf.has_lane(self, block: Int, lane: Int) -> Bool {
  require 0 <= block < @known.size, 0 <= lane < lane_count

  tune = @tune_at(block, lane) else return @known[block][lane] == 0
  @known[block][lane] == tune.familiarity + 1
    and lane_holds(@phrases, @rows_of(block), lane, tune)
    and @routes.serve_tune(@form_at(block, lane), tune)
}

pub spec fn lane_holds(phrases: [ShelvedPhrase], rows: [Codes], lane: Int, tune: Tune) -> Bool {
  phrases.size == phrases_of(tune).size
    and every i in 0..phrases.size { phrases[i].holds(rows, lane, phrases_of(tune)[i]) }
}

spec fn is_meter_of(meter: [Int], tune: Tune) -> Bool {
  meter == phrases_of(tune).map(phrase => unslurred_count(phrase.notes))
}

// Whether each of the first `count` tunes is in one pile, and in no other.
spec fn are_piles_of(piles: [Pile], tunes: [Tune], ranking: [Size], count: Int) -> Bool {
  (every pile in piles { pile.is_of(tunes, ranking, count) })
    and (every rank in 0..count {
      any pile in piles { pile.ranks.has(rank) }
    })
    and every i in 0..piles.size {
      every j in 0..i { have_no_rank_in_common(piles[i].ranks, piles[j].ranks) }
    }
}

spec fn Pile.is_of(self, tunes: [Tune], ranking: [Size], count: Int) -> Bool {
  1 <= @ranks.size <= max_blocks * lane_count
    and @form_numbers.size == @ranks.size
    and are_rising(@ranks)
    and 1 <= @forms.size <= max_forms
    and (@forms.size == 1 or not needs_own_pile(@forms[0], @is_doubled))
    and every i, rank in @ranks {
      rank < count
        and ranking.get(rank) is some(index)
        and tunes.get(index) is some(tune)
        and is_meter_of(@meter, tune)
        and (is_split_of(@split, tune) or not @is_doubled)
        and @forms.get(@form_numbers[i]) is some(form)
        and is_form_of(form, tune)
    }
}

spec fn Pile.has_key(self, meter: [Int], split: Split?, form: [(Int, Repeat)]) -> Bool {
  @meter == meter
    and @split == split
    and @forms.size > 0
    and (@forms[0] == form or not needs_own_pile(@forms[0], @is_doubled))
}

spec fn Pile.is_with(self, before: Pile, rank: Int, form: Form) -> Bool {
  size = before.form_numbers.size
  @meter == before.meter
    and @is_doubled == before.is_doubled
    and @split == before.split
    and @ranks == before.ranks + [rank]
    and @forms == (if before.forms.has(form) { before.forms } else { before.forms + [form] })
    and @form_numbers.size == size + 1
    and @form_numbers[..size] == before.form_numbers
    and @forms.get(@form_numbers[size]) == form
}

proof fn stay_piles(
  before: [Pile],
  piles: [Pile],
  at: Int,
  form: Form,
  tunes: [Tune],
  ranking: [Size],
  rank: Int,
) {
  require 0 <= rank < ranking.size,
    ranking[rank] < tunes.size,
    are_piles_of(before, tunes, ranking, rank)
  require 0 <= at <= before.size, piles.size == max(before.size, at + 1)
  require every i in 0..before.size { i == at or piles[i] == before[i] }

  spec pile = before.get(at) else Pile { ..piles[at], ranks: [], form_numbers: [], forms: [] }

  require piles[at].is_with(pile, rank, form), pile.has_room_for(form)
  require is_meter_of(pile.meter, tunes[ranking[rank]]), is_form_of(form, tunes[ranking[rank]])
  require is_split_of(pile.split, tunes[ranking[rank]]) or not pile.is_doubled
  require pile.forms.is_empty()
    or pile.forms[0] == form
    or not needs_own_pile(pile.forms[0], pile.is_doubled)

  claim are_piles_of(piles, tunes, ranking, rank + 1)
}

spec fn Pile.fills(
  self,
  number: Int,
  rows: [Codes],
  known: [u8; lane_count],
  phrases: [ShelvedPhrase],
  piled: [Tune],
) -> Bool {
  every k in 0..lane_count {
    if piled.get(number * lane_count + k) is some(tune) {
      known[k] == tune.familiarity + 1
        and lane_holds(phrases, rows, k, tune)
        and @form_numbers.get(number * lane_count + k) is some(form)
        and code_at(rows, forms_row, k) == form
    } else {
      known[k] == 0
    }
  }
}

spec fn cover(outlines: [Outline], tune: Tune) -> Bool {
  outlines.size == phrases_of(tune).size
    and every i, phrase in phrases_of(tune) { outlines[i].covers(phrase.notes, phrase.notes.size) }
}

// Whether the first `count` outlines have taken in their phrases, and the rest are as they were.
spec fn take_in(outlines: [Outline], before: [Outline], phrases: [Phrase], count: Int) -> Bool {
  0 <= count <= phrases.size
    and outlines.size == phrases.size
    and before.size == phrases.size
    and (every i in count..outlines.size { outlines[i] == before[i] })
    and every i in 0..count {
      outlines[i].is_valid()
        and outlines[i].includes(before[i])
        and outlines[i].covers(phrases[i].notes, phrases[i].notes.size)
    }
}

proof fn still_cover(before: [Outline], outlines: [Outline], tune: Tune) {
  require cover(before, tune), outlines.size == before.size
  require every i, outline in outlines { outline.includes(before[i]) }
  claim cover(outlines, tune)
}

spec fn have_room_for(phrases: [ShelvedPhrase], tune: Tune) -> Bool {
  phrases.size == phrases_of(tune).size
    and every i, phrase in phrases_of(tune) { phrases[i].has_room_for(phrase) }
}

proof fn outlines_make_room(outlines: [Outline], phrases: [ShelvedPhrase], tune: Tune) {
  require phrases.size == outlines.size
  require every i, phrase in phrases { phrase.is_valid() and phrase.has_outline(outlines[i]) }
  claim if cover(outlines, tune) { have_room_for(phrases, tune) }
}

// Whether each phrase has rows of its own, after the forms' row.
spec fn are_apart(phrases: [ShelvedPhrase], row_count: Int) -> Bool {
  forms_row < row_count and every i in 0..phrases.size {
    forms_row < phrases[i].first_row
      and phrases[i].end_row() <= row_count
      and every j in 0..i { phrases[j].end_row() <= phrases[i].first_row }
  }
}

spec fn ShelvedPhrase.end_row(self) -> Int { @first_row + @fewest_syllables + @slots.size + 1 }

// Whether a lane holds a tune's first `count` phrases, and nothing else has changed.
spec fn are_put(
  phrases: [ShelvedPhrase],
  block: [Codes],
  before: [Codes],
  lane: Int,
  tune: Tune,
  count: Int,
) -> Bool {
  0 <= count <= phrases.size
    and phrases.size == phrases_of(tune).size
    and (every i in 0..count { phrases[i].holds(block, lane, phrases_of(tune)[i]) })
    and differs_within(
      block,
      before,
      lane,
      forms_row + 1,
      phrases.get(count)?.first_row else block.size,
    )
}

proof fn still_holds(shelved: ShelvedPhrase, a: [Codes], b: [Codes], lane: Int, phrase: Phrase) {
  require every row in shelved.first_row..shelved.end_row() {
    code_at(a, row, lane) == code_at(b, row, lane)
  }

  require shelved.holds(a, lane, phrase)
  claim shelved.holds(b, lane, phrase)

  spells_the_same(
    shelved, a, b, lane, phrase.notes, phrase.notes.size, shelved.fewest_syllables,
    shelved.slots.size,
  )
}

proof fn lane_still_holds(phrases: [ShelvedPhrase], a: [Codes], b: [Codes], lane: Int, tune: Tune) {
  require a.size == b.size,
    0 <= lane < lane_count,
    every row in 0..a.size { a[row][lane] == b[row][lane] }
  require lane_holds(phrases, a, lane, tune)
  claim lane_holds(phrases, b, lane, tune)

  prove every i in 0..phrases.size { phrases[i].holds(b, lane, phrases_of(tune)[i]) } by {
    still_holds(phrases[i], a, b, lane, phrases_of(tune)[i])
  }
}
