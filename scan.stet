// Scores a hymn against a shelf of tunes, with one tune in each lane of a block.

part proofs/scan_passes, proofs/scan_routes, proofs/scan

import ./doubling { Way, part_for }
import ./passes { pass_at }
import ./query { Query, QueryVerse, are_bits_of, has_stress, has_stresses_of }
import ./route { cost_after_pass, cost_before }
import ./rows {
  ExactPenalty, Row, agrees, capped, code_cost, greater, is_without, lanes_within, lesser,
  looked_up, penalties_on, plus, too_high, unsingable, where_at_least, without,
}
import ./rules {
  both, either, is_allowed, is_no_worse, line_cost, lines_cost, lines_of, part_of, run_cost,
  way_cost, worst_cost,
}
import ./set_bits { set_bits }
import ./shelved_routes {
  LineCounts, Route, ShelvedPass, Step, are_passes_of, are_sizes_of, counts_from, max_forms,
  serve_verse, steps_cost, unshelved,
}
import ./shelves {
  Codes, Rack, Shelf, ShelvedPhrase, StressBits, bit_positions, code_at, forms_row, lane_count,
}
import ./slurs { lane_gives_line_cost, lanes_give_line_costs, line_penalties, slurred_cost }
import ./stressless { for_free, is_stressless_copy, stressless_hymn_is_free }
import ./tunes { Familiarity, Tune, phrases_of, section_in_phrases }
import ./words { Hymn, Line, Stress, Syllable, Verse }

// A syllable that costs something in some tune, and the row of the beats that it begins on.
data Term { row: Size, stress: Stress }

// What a scan works in, which serves for one shelf after another.
pub type Scanner {
  // Each block's penalties for the worst verse so far.
  pub readonly worst: List<Row> = [],

  // Each block's penalties for this verse, on its best route so far.
  best: List<Row> = [],

  // What there is to add up for this route: single syllables, and the steps whose lines still need
  // their slurs worked out.
  terms: List<Term> = [],
  slur_steps: List<Step> = [],
  by_extras: List<Row> = [],
  by_lines_sung: List<Row> = [],
}

pub fn Scanner.new() -> Scanner { Scanner {} }

// Returns a bit for each block that has a tune within both limits, sung in this way. In those
// blocks, `worst` then has those tunes' penalties, and is over max_penalty in every other lane.
internal inline fn Scanner.scan(
  edit self,
  rack: Rack,
  way: Way,
  query: Query,
  max_penalty: ExactPenalty,
  min_familiarity: Familiarity,
) -> u64 {
  proved require rack.is_packed(), rack.is_doubled() or way is :as_written, query.is_valid()
  spec search = Search {
    shelf: rack.whole,
    hymn: query.hymn,
    way,
    rivals: 0,
    limit: max_penalty,
    min_familiarity,
  }

  claim search.has_found(@worst, result, query.hymn.verses.size)

  if not can_try(way, query, rack) { return 0 }
  live = @start(rack.whole, min_familiarity)

  // Before any verse is scored, only the tunes that are too little known are ruled out.
  proof search.starts(@worst, live)
  @score_verses(rack, way, query, 0, query.verses.size, live, max_penalty, proof_only(search))
}

// The same for just the tunes that no earlier way can carry, at any penalty. `rival_scanner` finds
// those that one can, by scanning for the stressless hymn.
internal simd fn Scanner.scan_doubled(
  edit self,
  edit rival_scanner: Scanner,
  rack: Rack,
  way: Way,
  query: Query,
  stressless: Query,
  max_penalty: ExactPenalty,
  min_familiarity: Familiarity,
) -> u64 {
  proved require rack.is_packed(), rack.is_doubled(), query.is_valid()
  proved require stressless.is_valid(), is_stressless_copy(stressless.hymn, query.hymn)
  spec search = Search {
    shelf: rack.whole,
    hymn: query.hymn,
    way,
    rivals: Int(way),
    limit: max_penalty,
    min_familiarity,
  }

  claim search.has_found(@worst, result, query.hymn.verses.size)

  if not can_try(way, query, rack) { return 0 }
  var live = @start(rack.whole, min_familiarity)

  // The first verse rules most racks out, and of the rest, an earlier way often carries every tune.
  live = @score_verses(
    rack,
    way,
    query,
    0,
    1,
    live,
    max_penalty,
    proof_only(Search { ..search, rivals: 0 }),
  )
  for rivals in 0..Int(way) {
    // The tunes that are left have carried the first verse, and no way so far carries the hymn.
    invariant Search { ..search, rivals }.has_found(@worst, live, 1)

    if live == 0 {
      proof Search { ..search, rivals }.stays_out(@worst, 1, Int(way), query.verses.size)
      return 0
    }

    carried = rival_scanner.scan(rack, Way.all[rivals], stressless, 0, min_familiarity)
    spec (worst, was_live) = (@worst, live)
    live = @rule_out(live, rival_scanner.worst, carried, max_penalty)
    proof Search { ..search, rivals }.takes_rival(
      stressless.hymn, rival_scanner.worst, carried, worst, was_live, @worst, live,
    )
  }

  @score_verses(rack, way, query, 1, query.verses.size, live, max_penalty, proof_only(search))
}

inline fn can_try(way: Way, query: Query, rack: Rack) -> Bool {
  way is not :in_pairs or (query.verses.size > 1 and rack.halves is not none)
}

inline fn Scanner.score_verses(
  edit self,
  rack: Rack,
  way: Way,
  query: Query,
  first: Size,
  end: Size,
  first_live: u64,
  max_penalty: ExactPenalty,
  search: ProofOnly<Search>,
) -> u64 {
  proved require first <= end <= query.verses.size, has_parts_for(rack, way)
  proved require rack.is_packed(), query.is_valid(), search.has_found(@worst, first_live, first)
  proved require search.shelf == rack.whole,
    search.hymn == query.hymn,
    search.way == way,
    search.limit == max_penalty
  claim search.has_found(@worst, result, end)

  var live = first_live
  for v in first..end {
    // Each lane has the worst of the verses so far, or is over the limit just if that is.
    invariant search.has_found(@worst, live, v)

    if live == 0 {
      proof search.stays_out(@worst, v, search.rivals, end)
      break
    }

    verse = query.verses[v]
    shelf =
      rack.shelf(part_for(way, v, query.verses.size)) else panic("the rack has this way's parts")
    spec (worst, was_live) = (@worst, live)
    outcome = match shelf.routes {
      :listed(routes) =>
        @score_routes(shelf, routes, verse, query.bits[verse.first_line..], live, max_penalty)
      :intricate(passes, counts) =>
        @score_passes(shelf, passes, counts, verse.lines, live, max_penalty)
    }

    match outcome {
      :no_route => return 0
      :costs_nothing => {}
      :scored => live = @keep_worst(live, max_penalty)
    }

    proof search.takes_verse(v, shelf, outcome, @best, worst, was_live, @worst, live)
  }

  live
}

// Rules out the tunes that another scan of the rack found to cost nothing, and returns the blocks
// that still have a suitable tune.
inline fn Scanner.rule_out(
  edit self,
  live: u64,
  other: [Row],
  other_live: u64,
  max_penalty: u8,
) -> u64 {
  claim @worst.size == (old @worst).size
  claim rules_out(@worst, result, old @worst, live, other, live & other_live, 0, max_penalty)

  contested = live & other_live
  var still_live = live
  for block in set_bits(contested) {
    invariant _rest.are_from(contested) and @worst.size == (old @worst).size
    invariant rules_out(
      @worst,
      still_live,
      old @worst,
      live,
      other,
      contested,
      _rest.mask,
      max_penalty,
    )

    worst = without(@worst[block], other[block])
    @worst[block] = worst
    if lanes_within(worst, max_penalty) == 0 { still_live &= ~(u64(1) << block) }
  }

  still_live
}

// Rules out only the tunes that aren't familiar enough, and returns the blocks that have others.
inline fn Scanner.start(edit self, shelf: Shelf, min_familiarity: Familiarity) -> u64 {
  proved require shelf.is_packed()
  claim @worst.size >= shelf.known.size
  claim every b in 0..64 {
    has_bit(result, b) == (b < shelf.known.size and shelf.known[b][0] > min_familiarity)
  }

  claim every b in 0..shelf.known.size { is_start(@worst[b], shelf.known[b], min_familiarity) }

  @worst.grow_to(shelf.known.size, unsingable)
  @best.grow_to(shelf.known.size, unsingable)
  var live: u64 = 0
  for block, known in shelf.known {
    var start = unsingable
    for k in 0..lane_count {
      start[k] = if known[k] > u8(min_familiarity) { 0 } else { too_high }
    }

    @worst[block] = start
    live |= u64(known[0] > u8(min_familiarity)) << block
  }

  live
}

// What became of a verse. Only if it was scored are its penalties in `best`.
type Outcome = no_route | costs_nothing | scored

// Returns the blocks that still have a suitable tune.
inline fn Scanner.keep_worst(edit self, live: u64, max_penalty: u8) -> u64 {
  claim @best == old @best and @worst.size == (old @worst).size
  claim every b in 0..64 {
    if has_bit(live, b) {
      keeps_worst(@worst, old @worst, @best, b, result, max_penalty)
    } else {
      not has_bit(result, b)
    }
  }

  var still_live: u64 = 0
  for block in set_bits(live) {
    invariant _rest.are_from(live)
    invariant every b in 0..min(@worst.size, 64) {
      if has_bit(_rest.mask, b) { @worst[b] == (old @worst)[b] }
    }

    invariant every b in 0..64 {
      if _rest.have_passed(live, b) {
        keeps_worst(@worst, old @worst, @best, b, still_live, max_penalty)
      } else {
        not has_bit(still_live, b)
      }
    }

    worst = greater(@worst[block], @best[block])
    @worst[block] = worst
    still_live |= u64(lanes_within(worst, max_penalty) != 0) << block
  }

  still_live
}

inline fn Scanner.score_routes(
  edit self,
  shelf: Shelf,
  routes: [Route],
  verse: QueryVerse,
  bits: [StressBits],
  live: u64,
  max_penalty: u8,
) -> Outcome {
  proved require shelf.is_packed(),
    shelf.routes is :listed(own) and own == routes,
    are_blocks_of(live, shelf)
  proved require verse.is_valid(bits), max_penalty < too_high
  claim @worst == old @worst and @best.size == (old @best).size
  claim is_outcome(result, @best, @worst, shelf, verse.lines, live, max_penalty)

  spec scan = RouteScan { shelf, routes, lines: verse.lines, worst: @worst, limit: max_penalty }
  proof scan.finds_verse_costs()
  var outcome = Outcome.no_route
  for at, route in routes {
    invariant if outcome is :scored {
      every b in 0..64 {
        if has_bit(live, b) { b < @best.size and scan.is_row(@best[b], b, at) }
      }
    } else {
      outcome is :no_route and scan.has_no_route(at)
    }

    proof bounds_admit(shelf, route, verse)
    if not ((route.line_count == verse.lines.size) & route.bounds.admit(verse.sizes)) { continue }
    if not @list_costs(shelf, route, verse.lines, bits) { continue }
    if route.suits_every_form and @terms.is_empty() and @slur_steps.is_empty() {
      proof scan.costs_nothing(at, @terms, @slur_steps)
      return :costs_nothing
    }

    spec before = @best
    for block in set_bits(live) {
      invariant _rest.are_from(live) and @best.size == before.size
      invariant every b in 0..min(@best.size, 64) {
        if has_bit(_rest.mask, b) { @best[b] == before[b] }
      }

      invariant every b in 0..64 {
        if _rest.have_passed(live, b) { b < @best.size and scan.is_row(@best[b], b, at + 1) }
      }

      rows = shelf.block(block)
      var cost = plus_terms(looked_up(route.barred, rows[forms_row]), rows, @terms)
      spec start = cost
      if not @slur_steps.is_empty() {
        cost = @plus_slur_steps(cost, shelf, block, rows, verse.lines, max_penalty)
      }

      proof scan.scores_route(at, block, @terms, @slur_steps, start, cost)
      @best[block] = if outcome is :scored { lesser(@best[block], cost) } else { cost }
    }

    outcome = :scored
  }

  outcome
}

// Fills in `terms` and `slur_steps`, or returns false if a line fits none of the shelf's tunes.
inline fn Scanner.list_costs(
  edit self,
  shelf: Shelf,
  route: Route,
  lines: [read Line],
  bits: [StressBits],
) -> Bool {
  proved require shelf.is_packed(), are_bits_of(bits, lines)
  claim @worst == old @worst and @best == old @best
  claim if result {
    add_up_to(@terms, @slur_steps, shelf, route.steps, route.steps.size, lines)
  } else {
    fits_no_tune(route.steps, shelf, lines)
  }

  @terms.clear()
  @slur_steps.clear()
  for at, step in route.steps {
    // In every lane, what's listed costs what the steps so far do.
    invariant add_up_to(@terms, @slur_steps, shelf, route.steps, at, lines)

    spec (terms, slur_steps) = (@terms, @slur_steps)
    phrase = shelf.phrases[step.phrase]
    size = lines[step.line].syllables.size
    if size == phrase.fewest_syllables and size <= bit_positions {
      clashes = bits[step.line] & phrase.costly
      add_terms(edit @terms, clashes, phrase.first_row)
      proof terms_add_step(
        terms,
        @terms,
        slur_steps,
        shelf,
        route.steps,
        at,
        lines,
        bits[step.line],
      )
    } else if phrase.fewest_syllables <= size <= phrase.most_syllables {
      @slur_steps.push(step)
      proof slur_step_adds_up(terms, slur_steps, shelf, route.steps, at, lines)
    } else {
      proof step_fits_no_tune(route.steps, at, shelf, lines)
      return false
    }
  }

  true
}

inline fn add_terms(edit terms: List<Term>, clashes: StressBits, first_row: Size) {
  claim are_terms_for(terms, (old terms).size, clashes, first_row)
    and terms[..(old terms).size] == old terms

  spec start = terms.size
  for bit in set_bits(clashes) {
    invariant terms.size >= start and terms[..start] == old terms and _rest.are_from(clashes)
    invariant every b in 0..64 {
      terms[start..].count(term => term.is_for(b, first_row))
        == if _rest.have_passed(clashes, b) { 1 } else { 0 }
    }

    stress: Stress = if bit % 2 == 0 { :unstressed } else { :stressed }
    terms.push(Term { row: first_row + bit / 2, stress })
  }
}

inline fn plus_terms(start: Row, rows: [Codes], terms: [Term]) -> Row {
  claim every k in 0..lane_count {
    result[k] == min(start[k] + terms_cost(terms, rows, k), too_high)
  }

  var cost = start
  for at, term in terms {
    invariant every k in 0..lane_count {
      cost[k] == min(start[k] + terms_cost(terms[..at], rows, k), too_high)
    }

    cost = plus(cost, penalties_on(rows[term.row], term.stress))
  }

  cost
}

inline fn Scanner.plus_slur_steps(
  edit self,
  start: Row,
  shelf: Shelf,
  block: Int,
  rows: [Codes],
  lines: [read Line],
  max_penalty: u8,
) -> Row {
  proved require shelf.is_packed(),
    0 <= block < shelf.known.size,
    rows == shelf.rows_of(block),
    max_penalty < too_high
  claim @worst == old @worst
    and @best == old @best
    and @terms == old @terms
    and @slur_steps == old @slur_steps
  claim adds_slur_steps(result, start, @slur_steps, shelf, block, lines, @worst, max_penalty)

  // Few tunes have enough slurs for several long lines, so counting them rules most blocks out.
  var cost = start
  for at, step in @slur_steps {
    invariant has_added(cost, start, @slur_steps, 0, shelf, block, lines)

    phrase = shelf.phrases[step.phrase]
    line = lines[step.line]
    proof {
      lanes_give_line_costs(shelf, block, step.phrase, line)
      steps_only_grow(@slur_steps, at + 1, shelf, block, lines)
    }

    extras = u8(min(line.syllables.size - phrase.fewest_syllables, 15))
    cost = where_at_least(rows[phrase.counts_row()], extras, cost)
  }

  for at, step in @slur_steps {
    invariant has_added(cost, start, @slur_steps, at, shelf, block, lines)

    proof steps_only_grow(@slur_steps, at, shelf, block, lines)
    if lanes_within(greater(cost, @worst[block]), max_penalty) == 0 { return unsingable }
    line = lines[step.line]
    phrase = shelf.phrases[step.phrase]
    proof lanes_give_line_costs(shelf, block, step.phrase, line)
    cost = plus(cost, line_penalties(phrase, rows, line.syllables, edit @by_extras))
  }

  cost
}

// Chooses the repeats in a verse by a dynamic program, in place of listing the routes.
inline fn Scanner.score_passes(
  edit self,
  shelf: Shelf,
  passes: [ShelvedPass],
  counts: LineCounts,
  lines: [read Line],
  live: u64,
  max_penalty: u8,
) -> Outcome {
  proved require shelf.is_packed(),
    shelf.routes is :intricate(own, own_counts) and own == passes and own_counts == counts,
    are_blocks_of(live, shelf),
    max_penalty < too_high
  claim @worst == old @worst and @best.size == (old @best).size
  claim is_outcome(result, @best, @worst, shelf, lines, live, max_penalty)

  proof passes_are_each_tunes(shelf, passes, counts, lines)
  if not (counts.fewest <= lines.size <= counts.most) { return :no_route }
  @by_lines_sung.grow_to(lines.size + 1, unsingable)
  for block in set_bits(live) {
    invariant _rest.are_from(live)
    invariant every b in 0..64 {
      if _rest.have_passed(live, b) {
        b < @best.size and is_verse_row(@best[b], shelf, b, lines, max_penalty)
      }
    }

    @best[block] = verse_penalties(
      shelf,
      block,
      passes,
      lines,
      max_penalty,
      edit @by_lines_sung,
      edit @by_extras,
    )
  }

  :scored
}

// Gives up, and returns too_high in every lane, once all of them are over max_penalty.
simd fn verse_penalties(
  shelf: Shelf,
  block: Int,
  passes: [ShelvedPass],
  lines: [read Line],
  max_penalty: u8,
  edit best: [Row],
  edit by_extras: List<Row>,
) -> Row {
  proved require shelf.is_packed(), 0 <= block < shelf.known.size, max_penalty < too_high
  proved require shelf.routes is :intricate(own, _) and own == passes
  claim is_verse_row(result, shelf, block, lines, max_penalty)

  spec scan = PassScan { shelf, block, passes, lines, limit: max_penalty }
  proof scan.starts()

  // best[n] is the least penalty for singing n lines in the passes so far. It's only kept for each
  // n from low to high, which are those that leave the later passes a count that they could take.
  rows = shelf.block(block)
  var low = 0, high = 0
  best[0] = [0; lane_count]
  for at, pass in passes {
    invariant scan.has_band(best, at, low, high)
      and (at == 0
        or (low <= high
          and low >= lines.size - counts_from(passes.get(at)).most
          and high <= lines.size))

    size = pass.phrase_count
    next_low = max(if pass.kind is :plain { low + size } else { low }, lines.size - pass.later.most)
    next_high = min(high + size, lines.size - pass.later.fewest)
    spec before = best
    proof scan.band_moves(before, at, low, high, next_low, next_high)

    // Going down lets each entry be replaced in place, as it depends on no higher one.
    var lowest = unsingable
    for sung in reverse next_low..next_high + 1 {
      invariant every n in 0..min(sung, best.size) { best[n] == before[n] }
      invariant every n in sung..next_high + 1 {
        0 <= n < best.size
          and scan.is_row(best[n], at + 1, n)
          and every k in 0..lane_count { lowest[k] <= best[n][k] }
      }

      invariant sung <= next_high or lowest == unsingable

      // New words and an echo both sing the lines that end at `sung`, and differ in what came
      // before.
      var cost = if low <= sung - size { best[sung - size] } else { unsingable }
      if pass.kind is :may_echo and sung <= high { cost = lesser(cost, best[sung]) }
      spec start = cost
      cost = plus_pass(cost, shelf, block, rows, pass, lines, sung, max_penalty, edit by_extras)
      spec passed = cost
      if pass.kind is :may_skip and sung <= high { cost = lesser(cost, best[sung]) }
      proof scan.row_moves(before, at, low, high, sung, start, passed, cost)
      best[sung] = cost
      lowest = lesser(lowest, cost)
    }

    if lanes_within(lowest, max_penalty) == 0 {
      proof scan.gives_up(best, at + 1, next_low, next_high)
      return unsingable
    }

    (low, high) = (next_low, next_high)
  }

  best[lines.size]
}

// Adds the penalties for singing the lines that come before `end` to a pass's phrases. It stops
// once every lane is over max_penalty.
inline fn plus_pass(
  start: Row,
  shelf: Shelf,
  block: Int,
  rows: [Codes],
  pass: ShelvedPass,
  lines: [read Line],
  end: Int,
  max_penalty: u8,
  edit by_extras: List<Row>,
) -> Row {
  proved require shelf.is_packed(),
    0 <= block < shelf.known.size,
    rows == shelf.rows_of(block),
    max_penalty < too_high
  claim adds_pass(result, start, shelf, block, pass, lines, end, pass.phrase_count, max_penalty)

  first_line = end - pass.phrase_count
  if first_line < 0 { return unsingable }
  var cost = start
  for p in 0..pass.phrase_count {
    if lanes_within(cost, max_penalty) == 0 {
      proof stays_too_high(cost, start, shelf, block, pass, lines, end, p, max_penalty)
      break
    }

    phrase = shelf.phrases[pass.first_phrase + p]
    line = lines[first_line + p]
    proof lanes_give_line_costs(shelf, block, pass.first_phrase + p, line)
    cost = plus(cost, line_penalties(phrase, rows, line.syllables, edit by_extras))
  }

  cost
}
