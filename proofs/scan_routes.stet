// Why scoring a shelf's listed routes gives a verse's cost.

part of scan

spec fn Term.bit(self, first_row: Int) -> Int {
  2 * (@row - first_row) + if @stress is :stressed { 1 } else { 0 }
}

spec fn Term.is_for(self, bit: Int, first_row: Int) -> Bool { @bit(first_row) == bit }

// Whether the terms from `start` on are one for each bit of a set.
spec fn are_terms_for(terms: [Term], start: Int, bits: StressBits, first_row: Int) -> Bool {
  0 <= start <= terms.size
    and (every b in 0..64 {
      terms[start..].count(term => term.is_for(b, first_row))
        == if has_bit(bits, b) { 1 } else { 0 }
    })
    and every i in start..terms.size {
      first_row <= terms[i].row < first_row + bit_positions and terms[i].stress is not :light
    }
}

spec fn Term.cost(self, rows: [Codes], lane: Int) -> Int {
  code_cost(@stress, code_at(rows, @row, lane))
}

spec fn terms_cost(terms: [Term], rows: [Codes], lane: Int) -> Int {
  claim result >= 0

  terms.sum(term => term.cost(rows, lane))
}

// The cost of the terms that are for the bits below one.
spec fn cost_below_bit(terms: [Term], rows: [Codes], lane: Int, first_row: Int, bit: Int) -> Int {
  terms.sum(term => if term.bit(first_row) < bit { term.cost(rows, lane) } else { 0 })
}

proof fn position_adds_its_terms(
  terms: [Term],
  rows: [Codes],
  lane: Int,
  first_row: Int,
  position: Int,
) {
  require every term in terms { term.stress is not :light }

  spec unstressed = terms.count(term => term.is_for(2 * position, first_row))
  spec stressed = terms.count(term => term.is_for(2 * position + 1, first_row))
  spec code = code_at(rows, first_row + position, lane)

  require unstressed <= 1, stressed <= 1

  claim cost_below_bit(terms, rows, lane, first_row, 2 * position + 2)
    == cost_below_bit(terms, rows, lane, first_row, 2 * position)
      + (if unstressed == 1 { code_cost(:unstressed, code) } else { 0 })
      + (if stressed == 1 { code_cost(:stressed, code) } else { 0 })

  decreases terms.size

  if terms.size > 0 {
    position_adds_its_terms(terms[..terms.size - 1], rows, lane, first_row, position)
  }
}

// The terms that are left out cost nothing in any lane.
proof fn terms_give_slurred_cost(
  terms: [Term],
  phrase: ShelvedPhrase,
  rows: [Codes],
  lane: Int,
  syllables: [Syllable],
  bits: StressBits,
  end: Int,
) {
  require 0 <= end <= bit_positions,
    syllables.size <= bit_positions,
    phrase.is_costly_up_to(rows, lane, syllables.size)
  require has_stresses_of(bits, syllables, 0),
    are_terms_for(terms, 0, bits & phrase.costly, phrase.first_row)
  claim cost_below_bit(terms, rows, lane, phrase.first_row, 2 * end)
    == slurred_cost(phrase, rows, lane, syllables, min(end, syllables.size))
  decreases end

  if end > 0 {
    p = end - 1
    terms_give_slurred_cost(terms, phrase, rows, lane, syllables, bits, p)
    prove has_bit(bits & phrase.costly, 2 * p)
      == (has_stress(syllables, p, :unstressed) and has_bit(phrase.costly, 2 * p))
    prove has_bit(bits & phrase.costly, 2 * p + 1)
      == (has_stress(syllables, p, :stressed) and has_bit(phrase.costly, 2 * p + 1))
    position_adds_its_terms(terms, rows, lane, phrase.first_row, p)
  }
}

// Whether the terms and the slur steps together cost what the first `count` steps do, in every
// lane.
spec fn add_up_to(
  terms: [Term],
  slur_steps: [Step],
  shelf: Shelf,
  steps: [Step],
  count: Int,
  lines: [Line],
) -> Bool {
  every block in 0..shelf.known.size {
    every k in 0..lane_count {
      add_up_in(terms, slur_steps, shelf, steps, count, lines, block, k)
    }
  }
}

spec fn add_up_in(
  terms: [Term],
  slur_steps: [Step],
  shelf: Shelf,
  steps: [Step],
  count: Int,
  lines: [Line],
  block: Int,
  lane: Int,
) -> Bool {
  tune = shelf.tune_at(block, lane) else return true
  capped(steps_cost(steps, count, lines, tune)) == capped(
    both(
      terms_cost(terms, shelf.rows_of(block), lane),
      steps_cost(slur_steps, slur_steps.size, lines, tune),
    )
  )
}

proof fn terms_add_step(
  before: [Term],
  terms: [Term],
  slur_steps: [Step],
  shelf: Shelf,
  steps: [Step],
  at: Int,
  lines: [Line],
  bits: StressBits,
) {
  require shelf.is_packed(),
    0 <= at < steps.size,
    steps[at].line < lines.size,
    steps[at].phrase < shelf.phrases.size

  spec phrase = shelf.phrases[steps[at].phrase]
  spec line = lines[steps[at].line]

  require line.syllables.size == phrase.fewest_syllables <= bit_positions,
    has_stresses_of(bits, line.syllables, 0)
  require are_terms_for(terms, before.size, bits & phrase.costly, phrase.first_row),
    terms[..before.size] == before
  require add_up_to(before, slur_steps, shelf, steps, at, lines)

  claim every block in 0..shelf.known.size {
    every k in 0..lane_count {
      add_up_in(terms, slur_steps, shelf, steps, at + 1, lines, block, k)
    }
  } by {
    if shelf.tune_at(block, k) is some(tune) {
      (rows, added) = (shelf.rows_of(block), terms[before.size..])
      lane_gives_line_cost(phrase, rows, k, phrases_of(tune)[steps[at].phrase], line)
      terms_give_slurred_cost(added, phrase, rows, k, line.syllables, bits, bit_positions)
      prove terms_cost(added, rows, k)
        == cost_below_bit(added, rows, k, phrase.first_row, 2 * bit_positions)
    }
  }
}

proof fn slur_step_adds_up(
  terms: [Term],
  slur_steps: [Step],
  shelf: Shelf,
  steps: [Step],
  at: Int,
  lines: [Line],
) {
  require 0 <= at < steps.size, add_up_to(terms, slur_steps, shelf, steps, at, lines)
  claim every block in 0..shelf.known.size {
    every k in 0..lane_count {
      add_up_in(terms, slur_steps + [steps[at]], shelf, steps, at + 1, lines, block, k)
    }
  } by {
    prove add_up_in(terms, slur_steps, shelf, steps, at, lines, block, k)
  }
}

spec fn fits_no_tune(steps: [Step], shelf: Shelf, lines: [Line]) -> Bool {
  every block in 0..shelf.known.size {
    every k in 0..lane_count {
      if shelf.tune_at(block, k) is some(tune) {
        steps_cost(steps, steps.size, lines, tune) is none
      }
    }
  }
}

proof fn steps_grow(steps: [Step], part: Int, count: Int, lines: [Line], tune: Tune) {
  require 0 <= part <= count <= steps.size
  claim is_no_worse(steps_cost(steps, part, lines, tune), steps_cost(steps, count, lines, tune))
  decreases count - part

  if part < count { steps_grow(steps, part, count - 1, lines, tune) }
}

proof fn steps_only_grow(steps: [Step], part: Int, shelf: Shelf, block: Int, lines: [Line]) {
  require 0 <= part <= steps.size
  claim every k in 0..lane_count {
    if shelf.tune_at(block, k) is some(tune) {
      is_no_worse(steps_cost(steps, part, lines, tune), steps_cost(steps, steps.size, lines, tune))
    }
  } by {
    if shelf.tune_at(block, k) is some(tune) { steps_grow(steps, part, steps.size, lines, tune) }
  }
}

spec fn may_fit(step: Step, shelf: Shelf, lines: [Line]) -> Bool {
  lines.get(step.line) is some(line)
    and shelf.phrases.get(step.phrase) is some(phrase)
    and phrase.fewest_syllables <= line.syllables.size <= phrase.most_syllables
}

proof fn step_fits_no_tune(steps: [Step], at: Int, shelf: Shelf, lines: [Line]) {
  require shelf.is_packed(), 0 <= at < steps.size, not may_fit(steps[at], shelf, lines)
  claim every block in 0..shelf.known.size {
    every k in 0..lane_count {
      if shelf.tune_at(block, k) is some(tune) {
        steps_cost(steps, steps.size, lines, tune) is none
      }
    }
  } by {
    steps_only_grow(steps, at + 1, shelf, block, lines)
    if lines.get(steps[at].line) is some(line) and steps[at].phrase < shelf.phrases.size {
      lanes_give_line_costs(shelf, block, steps[at].phrase, line)
    }
  }
}

// A shelf none of whose routes admits a verse has no tune that can carry it.
pub proof fn shelf_is_out(shelf: Shelf, routes: [Route], verse: QueryVerse) {
  require shelf.is_packed(), shelf.routes is :listed(own) and own == routes, verse.has_sizes()
  require every route in routes {
    route.line_count != verse.lines.size or not route.bounds.include(verse.sizes)
  }

  claim every tune in shelf.tunes { lines_cost(verse.lines, tune.sections) is none }

  scan = RouteScan { shelf, routes, lines: verse.lines, worst: [], limit: 0 }
  scan.finds_verse_costs()
  prove every route in routes {
    route.line_count != verse.lines.size or fits_no_tune(route.steps, shelf, verse.lines)
  } by {
    bounds_admit(shelf, route, verse)
  }

  prove every i in 0..shelf.tunes.size {
    lines_cost(verse.lines, shelf.tunes[i].sections) is none
  } by {
    prove shelf.tune_at(i / lane_count, i % lane_count) == shelf.tunes[i]
  }
}

// A route's bounds only turn away a verse that fits none of the shelf's tunes along it.
proof fn bounds_admit(shelf: Shelf, route: Route, verse: QueryVerse) {
  require shelf.is_packed(),
    route.has_bounds_from(shelf.phrases),
    are_sizes_of(verse.sizes, verse.lines)
  claim route.bounds.include(verse.sizes) or fits_no_tune(route.steps, shelf, verse.lines)

  if route.steps.find_where(step => not may_fit(step, shelf, verse.lines)) is some(at) {
    step_fits_no_tune(route.steps, at, shelf, verse.lines)
  }
}

// Whether a row has added the first `count` slur steps, or has ruled out a tune that one can't fit.
spec fn has_added(
  row: Row,
  start: Row,
  slur_steps: [Step],
  count: Int,
  shelf: Shelf,
  block: Int,
  lines: [Line],
) -> Bool {
  every k in 0..lane_count {
    if shelf.tune_at(block, k) is some(tune) {
      row[k] == capped(both(start[k], steps_cost(slur_steps, count, lines, tune)))
        or (row[k] == too_high and steps_cost(slur_steps, slur_steps.size, lines, tune) is none)
    }
  }
}

spec fn is_in(worst: [Row], block: Int, lane: Int, limit: Int) -> Bool {
  0 <= block < worst.size and 0 <= lane < lane_count and worst[block][lane] <= limit
}

spec fn adds_slur_steps(
  row: Row,
  start: Row,
  slur_steps: [Step],
  shelf: Shelf,
  block: Int,
  lines: [Line],
  worst: [Row],
  limit: Int,
) -> Bool {
  every k in 0..lane_count {
    if shelf.tune_at(block, k) is some(tune) and is_in(worst, block, k, limit) {
      agrees(row[k], both(start[k], steps_cost(slur_steps, slur_steps.size, lines, tune)), limit)
    }
  }
}

// What one call of score_routes is about.
spec data RouteScan {
  shelf: Shelf,
  routes: List<Route>,
  lines: List<Line>,
  worst: List<Row>,
  limit: Int,
}

spec fn RouteScan.is_valid(self) -> Bool {
  @shelf.is_packed()
    and @shelf.routes is :listed(own)
    and own == @routes
    and @lines.size > 0
    and 0 <= @limit < too_high
}

// The least cost along the first `count` routes, for a tune whose form has this number.
spec fn least_route_cost(
  routes: [Route],
  count: Int,
  number: Int,
  lines: [Line],
  tune: Tune,
) -> Int? {
  require 0 <= count <= routes.size, 0 <= number < max_forms
  claim is_no_worse(0, result)
    and every r in 0..count { is_no_worse(result, routes[r].cost(number, lines, tune)) }
  claim result is none or any r in 0..count { result == routes[r].cost(number, lines, tune) }
  decreases count

  if count == 0 { return none }
  either(
    least_route_cost(routes, count - 1, number, lines, tune),
    routes[count - 1].cost(number, lines, tune),
  )
}

spec fn RouteScan.cost(self, count: Int, block: Int, lane: Int, tune: Tune) -> Int? {
  number = @shelf.form_at(block, lane)
  if not (0 <= count <= @routes.size and 0 <= number < max_forms) { return none }
  least_route_cost(@routes, count, number, @lines, tune)
}

spec fn RouteScan.is_row(self, row: Row, block: Int, count: Int) -> Bool {
  every k in 0..lane_count {
    if @shelf.tune_at(block, k) is some(tune) and is_in(@worst, block, k, @limit) {
      agrees(row[k], @cost(count, block, k, tune), @limit)
    }
  }
}

spec fn RouteScan.has_no_route(self, count: Int) -> Bool {
  every block in 0..@shelf.known.size {
    every k in 0..lane_count {
      if @shelf.tune_at(block, k) is some(tune) { @cost(count, block, k, tune) is none }
    }
  }
}

proof fn RouteScan.finds_verse_costs(self) {
  require @is_valid(), @lines.size <= 1 << 48
  claim every block in 0..@shelf.known.size {
    every k in 0..lane_count {
      if @shelf.tune_at(block, k) is some(tune) {
        @cost(@routes.size, block, k, tune) == lines_cost(@lines, tune.sections)
      }
    }
  } by {
    if @shelf.tune_at(block, k) is some(tune) {
      prove serve_verse(@routes, @shelf.form_at(block, k), Verse { lines: @lines }, tune)
    }
  }
}

proof fn RouteScan.costs_nothing(self, at: Int, terms: [Term], slur_steps: [Step]) {
  require @is_valid(), 0 <= at < @routes.size, terms.is_empty(), slur_steps.is_empty()

  spec route = @routes[at]

  require route.suits_every_form,
    route.line_count == @lines.size,
    add_up_to(terms, slur_steps, @shelf, route.steps, route.steps.size, @lines)

  claim every block in 0..@shelf.known.size {
    every k in 0..lane_count {
      if @shelf.tune_at(block, k) is some(tune) { @cost(@routes.size, block, k, tune) == 0 }
    }
  }
}

proof fn RouteScan.scores_route(
  self,
  at: Int,
  block: Int,
  terms: [Term],
  slur_steps: [Step],
  start: Row,
  row: Row,
) {
  require @is_valid(), 0 <= at < @routes.size, 0 <= block < @shelf.known.size

  spec route = @routes[at]

  require route.line_count == @lines.size,
    add_up_to(terms, slur_steps, @shelf, route.steps, route.steps.size, @lines)
  require every k in 0..lane_count {
    start[k] == min(
      route.barred[@shelf.form_at(block, k)] + terms_cost(terms, @shelf.rows_of(block), k),
      too_high,
    )
  }

  require adds_slur_steps(row, start, slur_steps, @shelf, block, @lines, @worst, @limit)

  claim every k in 0..lane_count {
    if @shelf.tune_at(block, k) is some(tune) and is_in(@worst, block, k, @limit) {
      agrees(min(capped(@cost(at, block, k, tune)), row[k]), @cost(at + 1, block, k, tune), @limit)
    }
  } by {
    prove @shelf.has_lane(block, k)
      and add_up_in(terms, slur_steps, @shelf, route.steps, route.steps.size, @lines, block, k)
  }
}
