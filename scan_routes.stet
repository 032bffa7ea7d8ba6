// Scores one verse on a shelf whose routes are listed, by adding up each route that it could take.

part of scan

// A syllable that costs something in some tune, and the row of the beats that it begins on.
data Term { row: Size, stress: Stress }

inline fn Scanner.score_routes(
  edit self,
  shelf: Shelf,
  routes: [Route],
  verse: QueryVerse,
  bits: [StressBits],
  live: u64,
  max_penalty: u8,
) -> Outcome {
  proved require shelf.is_packed(),
    shelf.routes is :listed(own) and own == routes,
    are_blocks_of(live, shelf)
  proved require verse.is_valid(bits), max_penalty < too_high
  claim @worst == old @worst and @best.size == (old @best).size
  claim is_outcome(result, @best, @worst, shelf, verse.lines, live, max_penalty)

  spec scan = RouteScan { shelf, routes, lines: verse.lines, worst: @worst, limit: max_penalty }
  proof scan.finds_verse_costs()
  var outcome = Outcome.no_route
  for at, route in routes {
    invariant if outcome is :scored {
      every b in 0..64 {
        if has_bit(live, b) { b < @best.size and scan.is_row(@best[b], b, at) }
      }
    } else {
      outcome is :no_route and scan.has_no_route(at)
    }

    proof bounds_admit(shelf, route, verse)
    if not ((route.line_count == verse.lines.size) & route.bounds.admit(verse.sizes)) { continue }
    if not @list_costs(shelf, route, verse.lines, bits) { continue }
    if route.suits_every_form and @terms.is_empty() and @slur_steps.is_empty() {
      proof scan.costs_nothing(at, @terms, @slur_steps)
      return :costs_nothing
    }

    spec before = @best
    for block in set_bits(live) {
      invariant _rest.are_from(live) and @best.size == before.size
      invariant every b in 0..min(@best.size, 64) {
        if has_bit(_rest.mask, b) { @best[b] == before[b] }
      }

      invariant every b in 0..64 {
        if _rest.have_passed(live, b) { b < @best.size and scan.is_row(@best[b], b, at + 1) }
      }

      rows = shelf.block(block)
      var cost = plus_terms(looked_up(route.barred, rows[forms_row]), rows, @terms)
      spec start = cost
      if not @slur_steps.is_empty() {
        cost = @plus_slur_steps(cost, shelf, block, rows, verse.lines, max_penalty)
      }

      proof scan.scores_route(at, block, @terms, @slur_steps, start, cost)
      @best[block] = if outcome is :scored { lesser(@best[block], cost) } else { cost }
    }

    outcome = :scored
  }

  outcome
}

// Fills in `terms` and `slur_steps`, or returns false if a line fits none of the shelf's tunes.
inline fn Scanner.list_costs(
  edit self,
  shelf: Shelf,
  route: Route,
  lines: [read Line],
  bits: [StressBits],
) -> Bool {
  proved require shelf.is_packed(), are_bits_of(bits, lines)
  claim @worst == old @worst and @best == old @best
  claim if result {
    add_up_to(@terms, @slur_steps, shelf, route.steps, route.steps.size, lines)
  } else {
    fits_no_tune(route.steps, shelf, lines)
  }

  @terms.clear()
  @slur_steps.clear()
  for at, step in route.steps {
    // In every lane, what's listed costs what the steps so far do.
    invariant add_up_to(@terms, @slur_steps, shelf, route.steps, at, lines)

    spec (terms, slur_steps) = (@terms, @slur_steps)
    phrase = shelf.phrases[step.phrase]
    size = lines[step.line].syllables.size
    if size == phrase.fewest_syllables and size <= bit_positions {
      clashes = bits[step.line] & phrase.costly
      add_terms(edit @terms, clashes, phrase.first_row)
      proof terms_add_step(
        terms,
        @terms,
        slur_steps,
        shelf,
        route.steps,
        at,
        lines,
        bits[step.line],
      )
    } else if phrase.fewest_syllables <= size <= phrase.most_syllables {
      @slur_steps.push(step)
      proof slur_step_adds_up(terms, slur_steps, shelf, route.steps, at, lines)
    } else {
      proof step_fits_no_tune(route.steps, at, shelf, lines)
      return false
    }
  }

  true
}

inline fn add_terms(edit terms: List<Term>, clashes: StressBits, first_row: Size) {
  claim are_terms_for(terms, (old terms).size, clashes, first_row)
    and terms[..(old terms).size] == old terms

  spec start = terms.size
  for bit in set_bits(clashes) {
    invariant terms.size >= start and terms[..start] == old terms and _rest.are_from(clashes)
    invariant every b in 0..64 {
      terms[start..].count(term => term.is_for(b, first_row))
        == if _rest.have_passed(clashes, b) { 1 } else { 0 }
    }

    stress: Stress = if bit % 2 == 0 { :unstressed } else { :stressed }
    terms.push(Term { row: first_row + bit / 2, stress })
  }
}

inline fn plus_terms(start: Row, rows: [Codes], terms: [Term]) -> Row {
  claim every k in 0..lane_count {
    result[k] == min(start[k] + terms_cost(terms, rows, k), too_high)
  }

  var cost = start
  for at, term in terms {
    invariant every k in 0..lane_count {
      cost[k] == min(start[k] + terms_cost(terms[..at], rows, k), too_high)
    }

    cost = plus(cost, penalties_on(rows[term.row], term.stress))
  }

  cost
}

inline fn Scanner.plus_slur_steps(
  edit self,
  start: Row,
  shelf: Shelf,
  block: Int,
  rows: [Codes],
  lines: [read Line],
  max_penalty: u8,
) -> Row {
  proved require shelf.is_packed(),
    0 <= block < shelf.known.size,
    rows == shelf.rows_of(block),
    max_penalty < too_high
  claim @worst == old @worst
    and @best == old @best
    and @terms == old @terms
    and @slur_steps == old @slur_steps
  claim adds_slur_steps(result, start, @slur_steps, shelf, block, lines, @worst, max_penalty)

  // Few tunes have enough slurs for several long lines, so counting them rules most blocks out.
  var cost = start
  for at, step in @slur_steps {
    invariant has_added(cost, start, @slur_steps, 0, shelf, block, lines)

    phrase = shelf.phrases[step.phrase]
    line = lines[step.line]
    proof {
      lanes_give_line_costs(shelf, block, step.phrase, line)
      steps_only_grow(@slur_steps, at + 1, shelf, block, lines)
    }

    extras = u8(min(line.syllables.size - phrase.fewest_syllables, 15))
    cost = where_at_least(rows[phrase.counts_row()], extras, cost)
  }

  for at, step in @slur_steps {
    invariant has_added(cost, start, @slur_steps, at, shelf, block, lines)

    proof steps_only_grow(@slur_steps, at, shelf, block, lines)
    if lanes_within(greater(cost, @worst[block]), max_penalty) == 0 { return unsingable }
    line = lines[step.line]
    phrase = shelf.phrases[step.phrase]
    proof lanes_give_line_costs(shelf, block, step.phrase, line)
    cost = plus(cost, line_penalties(phrase, rows, line.syllables, edit @by_extras))
  }

  cost
}
