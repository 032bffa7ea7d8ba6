// Scores a hymn against a shelf of tunes, with one tune in each lane of a block.

part scan_passes, scan_routes, proofs/scan_passes, proofs/scan_routes, proofs/scan

import ./doubling { Way, part_for }
import ./passes { pass_at }
import ./query { Query, QueryVerse, are_bits_of, has_stress, has_stresses_of }
import ./route { cost_after_pass, cost_before }
import ./rows {
  ExactPenalty, Row, agrees, capped, code_cost, greater, is_without, lanes_within, lesser,
  looked_up, penalties_on, plus, too_high, unsingable, where_at_least, without,
}
import ./rules {
  both, either, is_allowed, is_no_worse, line_cost, lines_cost, lines_of, part_of, run_cost,
  way_cost, worst_cost,
}
import ./set_bits { set_bits }
import ./shelved_routes {
  LineCounts, Route, ShelvedPass, Step, are_passes_of, are_sizes_of, counts_from, max_forms,
  serve_verse, steps_cost, unshelved,
}
import ./shelves {
  Codes, Rack, Shelf, ShelvedPhrase, StressBits, bit_positions, code_at, forms_row, lane_count,
}
import ./slurs { lane_gives_line_cost, lanes_give_line_costs, line_penalties, slurred_cost }
import ./stressless { for_free, is_stressless_copy, stressless_hymn_is_free }
import ./tunes { Familiarity, Tune, phrases_of, section_in_phrases }
import ./words { Hymn, Line, Stress, Syllable, Verse }

// What a scan works in, which serves for one shelf after another.
pub type Scanner {
  // Each block's penalties for the worst verse so far.
  pub readonly worst: List<Row> = [],

  // Each block's penalties for this verse, on its best route so far.
  best: List<Row> = [],

  // What there is to add up for this route: single syllables, and the steps whose lines still need
  // their slurs worked out.
  terms: List<Term> = [],
  slur_steps: List<Step> = [],
  by_extras: List<Row> = [],
  by_lines_sung: List<Row> = [],
}

pub fn Scanner.new() -> Scanner { Scanner {} }

// Returns a bit for each block that has a tune within both limits, sung in this way. In those
// blocks, `worst` then has those tunes' penalties, and is over max_penalty in every other lane.
internal inline fn Scanner.scan(
  edit self,
  rack: Rack,
  way: Way,
  query: Query,
  max_penalty: ExactPenalty,
  min_familiarity: Familiarity,
) -> u64 {
  proved require rack.is_packed(), rack.is_doubled() or way is :as_written, query.is_valid()
  spec search = Search {
    shelf: rack.whole,
    hymn: query.hymn,
    way,
    rivals: 0,
    limit: max_penalty,
    min_familiarity,
  }

  claim search.has_found(@worst, result, query.hymn.verses.size)

  if not can_try(way, query, rack) { return 0 }
  live = @start(rack.whole, min_familiarity)

  // Before any verse is scored, only the tunes that are too little known are ruled out.
  proof search.starts(@worst, live)
  @score_verses(rack, way, query, 0, query.verses.size, live, max_penalty, proof_only(search))
}

// The same for just the tunes that no earlier way can carry, at any penalty. `rival_scanner` finds
// those that one can, by scanning for the stressless hymn.
internal simd fn Scanner.scan_doubled(
  edit self,
  edit rival_scanner: Scanner,
  rack: Rack,
  way: Way,
  query: Query,
  stressless: Query,
  max_penalty: ExactPenalty,
  min_familiarity: Familiarity,
) -> u64 {
  proved require rack.is_packed(), rack.is_doubled(), query.is_valid()
  proved require stressless.is_valid(), is_stressless_copy(stressless.hymn, query.hymn)
  spec search = Search {
    shelf: rack.whole,
    hymn: query.hymn,
    way,
    rivals: Int(way),
    limit: max_penalty,
    min_familiarity,
  }

  claim search.has_found(@worst, result, query.hymn.verses.size)

  if not can_try(way, query, rack) { return 0 }
  var live = @start(rack.whole, min_familiarity)

  // The first verse rules most racks out, and of the rest, an earlier way often carries every tune.
  live = @score_verses(
    rack,
    way,
    query,
    0,
    1,
    live,
    max_penalty,
    proof_only(Search { ..search, rivals: 0 }),
  )
  for rivals in 0..Int(way) {
    // The tunes that are left have carried the first verse, and no way so far carries the hymn.
    invariant Search { ..search, rivals }.has_found(@worst, live, 1)

    if live == 0 {
      proof Search { ..search, rivals }.stays_out(@worst, 1, Int(way), query.verses.size)
      return 0
    }

    carried = rival_scanner.scan(rack, Way.all[rivals], stressless, 0, min_familiarity)
    spec (worst, was_live) = (@worst, live)
    live = @rule_out(live, rival_scanner.worst, carried, max_penalty)
    proof Search { ..search, rivals }.takes_rival(
      stressless.hymn, rival_scanner.worst, carried, worst, was_live, @worst, live,
    )
  }

  @score_verses(rack, way, query, 1, query.verses.size, live, max_penalty, proof_only(search))
}

inline fn can_try(way: Way, query: Query, rack: Rack) -> Bool {
  way is not :in_pairs or (query.verses.size > 1 and rack.halves is not none)
}

inline fn Scanner.score_verses(
  edit self,
  rack: Rack,
  way: Way,
  query: Query,
  first: Size,
  end: Size,
  first_live: u64,
  max_penalty: ExactPenalty,
  search: ProofOnly<Search>,
) -> u64 {
  proved require first <= end <= query.verses.size, has_parts_for(rack, way)
  proved require rack.is_packed(), query.is_valid(), search.has_found(@worst, first_live, first)
  proved require search.shelf == rack.whole,
    search.hymn == query.hymn,
    search.way == way,
    search.limit == max_penalty
  claim search.has_found(@worst, result, end)

  var live = first_live
  for v in first..end {
    // Each lane has the worst of the verses so far, or is over the limit just if that is.
    invariant search.has_found(@worst, live, v)

    if live == 0 {
      proof search.stays_out(@worst, v, search.rivals, end)
      break
    }

    verse = query.verses[v]
    shelf =
      rack.shelf(part_for(way, v, query.verses.size)) else panic("the rack has this way's parts")
    spec (worst, was_live) = (@worst, live)
    outcome = match shelf.routes {
      :listed(routes) =>
        @score_routes(shelf, routes, verse, query.bits[verse.first_line..], live, max_penalty)
      :intricate(passes, counts) =>
        @score_passes(shelf, passes, counts, verse.lines, live, max_penalty)
    }

    match outcome {
      :no_route => return 0
      :costs_nothing => {}
      :scored => live = @keep_worst(live, max_penalty)
    }

    proof search.takes_verse(v, shelf, outcome, @best, worst, was_live, @worst, live)
  }

  live
}

// Rules out the tunes that another scan of the rack found to cost nothing, and returns the blocks
// that still have a suitable tune.
inline fn Scanner.rule_out(
  edit self,
  live: u64,
  other: [Row],
  other_live: u64,
  max_penalty: u8,
) -> u64 {
  claim @worst.size == (old @worst).size
  claim rules_out(@worst, result, old @worst, live, other, live & other_live, 0, max_penalty)

  contested = live & other_live
  var still_live = live
  for block in set_bits(contested) {
    invariant _rest.are_from(contested) and @worst.size == (old @worst).size
    invariant rules_out(
      @worst,
      still_live,
      old @worst,
      live,
      other,
      contested,
      _rest.mask,
      max_penalty,
    )

    worst = without(@worst[block], other[block])
    @worst[block] = worst
    if lanes_within(worst, max_penalty) == 0 { still_live &= ~(u64(1) << block) }
  }

  still_live
}

// Rules out only the tunes that aren't familiar enough, and returns the blocks that have others.
inline fn Scanner.start(edit self, shelf: Shelf, min_familiarity: Familiarity) -> u64 {
  proved require shelf.is_packed()
  claim @worst.size >= shelf.known.size
  claim every b in 0..64 {
    has_bit(result, b) == (b < shelf.known.size and shelf.known[b][0] > min_familiarity)
  }

  claim every b in 0..shelf.known.size { is_start(@worst[b], shelf.known[b], min_familiarity) }

  @worst.grow_to(shelf.known.size, unsingable)
  @best.grow_to(shelf.known.size, unsingable)
  var live: u64 = 0
  for block, known in shelf.known {
    var start = unsingable
    for k in 0..lane_count {
      start[k] = if known[k] > u8(min_familiarity) { 0 } else { too_high }
    }

    @worst[block] = start
    live |= u64(known[0] > u8(min_familiarity)) << block
  }

  live
}

// What became of a verse. Only if it was scored are its penalties in `best`.
type Outcome = no_route | costs_nothing | scored

// Returns the blocks that still have a suitable tune.
inline fn Scanner.keep_worst(edit self, live: u64, max_penalty: u8) -> u64 {
  claim @best == old @best and @worst.size == (old @worst).size
  claim every b in 0..64 {
    if has_bit(live, b) {
      keeps_worst(@worst, old @worst, @best, b, result, max_penalty)
    } else {
      not has_bit(result, b)
    }
  }

  var still_live: u64 = 0
  for block in set_bits(live) {
    invariant _rest.are_from(live)
    invariant every b in 0..min(@worst.size, 64) {
      if has_bit(_rest.mask, b) { @worst[b] == (old @worst)[b] }
    }

    invariant every b in 0..64 {
      if _rest.have_passed(live, b) {
        keeps_worst(@worst, old @worst, @best, b, still_live, max_penalty)
      } else {
        not has_bit(still_live, b)
      }
    }

    worst = greater(@worst[block], @best[block])
    @worst[block] = worst
    still_live |= u64(lanes_within(worst, max_penalty) != 0) << block
  }

  still_live
}
