// Why going through a shelf's passes gives a verse's cost, when its routes aren't listed.

part of scan

spec fn is_verse_row(row: Row, shelf: Shelf, block: Int, lines: [Line], limit: Int) -> Bool {
  every k in 0..lane_count {
    if shelf.tune_at(block, k) is some(tune) {
      agrees(row[k], lines_cost(lines, tune.sections), limit)
    }
  }
}

// The cost of the first `count` phrases of a pass that ends at line `end`.
spec fn part_of_pass(tune: Tune, pass: ShelvedPass, lines: [Line], end: Int, count: Int) -> Int? {
  claim is_no_worse(0, result)
  decreases count

  if count <= 0 { return 0 }
  line = try lines.get(end - pass.phrase_count + count - 1)
  last = line_cost(line, try phrases_of(tune).get(pass.first_phrase + count - 1))
  both(part_of_pass(tune, pass, lines, end, count - 1), last)
}

proof fn pass_only_grows(
  tune: Tune,
  pass: ShelvedPass,
  lines: [Line],
  end: Int,
  part: Int,
  count: Int,
) {
  require part <= count
  claim is_no_worse(
    part_of_pass(tune, pass, lines, end, part),
    part_of_pass(tune, pass, lines, end, count),
  )
  decreases count - part

  if part < count { pass_only_grows(tune, pass, lines, end, part, count - 1) }
}

spec fn adds_pass(
  row: Row,
  start: Row,
  shelf: Shelf,
  block: Int,
  pass: ShelvedPass,
  lines: [Line],
  end: Int,
  count: Int,
  limit: Int,
) -> Bool {
  every k in 0..lane_count {
    if shelf.tune_at(block, k) is some(tune) {
      agrees(
        row[k],
        if end < pass.phrase_count {
          none
        } else {
          both(start[k], part_of_pass(tune, pass, lines, end, count))
        },
        limit,
      )
    }
  }
}

proof fn stays_too_high(
  row: Row,
  start: Row,
  shelf: Shelf,
  block: Int,
  pass: ShelvedPass,
  lines: [Line],
  end: Int,
  count: Int,
  limit: Int,
) {
  require count <= pass.phrase_count, every k in 0..lane_count { row[k] > limit }
  require adds_pass(row, start, shelf, block, pass, lines, end, count, limit)
  claim adds_pass(row, start, shelf, block, pass, lines, end, pass.phrase_count, limit)

  prove every k in 0..lane_count {
    if shelf.tune_at(block, k) is some(tune) {
      is_no_worse(
        part_of_pass(tune, pass, lines, end, count),
        part_of_pass(tune, pass, lines, end, pass.phrase_count),
      )
    }
  } by {
    if shelf.tune_at(block, k) is some(tune) {
      pass_only_grows(tune, pass, lines, end, count, pass.phrase_count)
    }
  }
}

// The least cost of singing `sung` lines in the first `count` passes.
spec fn cost_so_far(
  passes: [ShelvedPass],
  lines: [Line],
  tune: Tune,
  count: Int,
  sung: Int,
) -> Int? {
  cost_before(lines, tune.sections, pass_at(unshelved(passes), tune.sections, count), sung)
}

// Whether the cost after a pass comes from the costs before it, as verse_penalties works it out.
spec fn moves_on(passes: [ShelvedPass], lines: [Line], tune: Tune, at: Int, sung: Int) -> Bool {
  pass = passes.get(at) else return false
  own: Int? = if sung < pass.phrase_count {
    none
  } else {
    part_of_pass(tune, pass, lines, sung, pass.phrase_count)
  }

  same = cost_so_far(passes, lines, tune, at, sung)
  new_words = both(cost_so_far(passes, lines, tune, at, sung - pass.phrase_count), own)
  cost_so_far(passes, lines, tune, at + 1, sung) == match pass.kind {
    :plain => new_words
    :may_skip => either(new_words, same)
    :may_echo => either(new_words, both(same, own))
  }
}

proof fn cost_moves(
  passes: [ShelvedPass],
  counts: LineCounts,
  lines: [Line],
  tune: Tune,
  at: Int,
  sung: Int,
) {
  require are_passes_of(passes, counts, tune), 0 <= at < passes.size
  claim moves_on(passes, lines, tune, at, sung)

  pass = passes[at]
  cost_after_pass(lines, tune.sections, unshelved(passes)[at], sung)
  section_in_phrases(tune, pass.section, tune.sections.size)
  prove every count in 0..pass.phrase_count + 1 {
    part_of_pass(tune, pass, lines, sung, count)
      == run_cost(lines, sung - pass.phrase_count, tune.sections[pass.section].phrases, count)
  }
}

// Whether the passes from `at` on could take the lines after the first `sung`.
spec fn may_finish(passes: [ShelvedPass], lines: [Line], at: Int, sung: Int) -> Bool {
  counts_from(passes.get(at)).fewest <= lines.size - sung <= counts_from(passes.get(at)).most
}

// If every count of lines that could be finished costs at least `floor` before one pass, so does
// every such count before a later one.
proof fn stays_above(
  passes: [ShelvedPass],
  counts: LineCounts,
  lines: [Line],
  tune: Tune,
  at: Int,
  later: Int,
  sung: Int,
  floor: Int?,
) {
  require are_passes_of(passes, counts, tune),
    0 <= at <= later <= passes.size,
    may_finish(passes, lines, later, sung)
  require every n in 0..lines.size + 1 {
    if may_finish(passes, lines, at, n) {
      is_no_worse(floor, cost_so_far(passes, lines, tune, at, n))
    }
  }

  claim is_no_worse(floor, cost_so_far(passes, lines, tune, later, sung))
  decreases later

  if later > at {
    pass = passes[later - 1]
    cost_moves(passes, counts, lines, tune, later - 1, sung)
    stays_above(passes, counts, lines, tune, at, later - 1, sung - pass.phrase_count, floor)
    if pass.kind is not :plain {
      stays_above(passes, counts, lines, tune, at, later - 1, sung, floor)
    }
  }
}

proof fn passes_are_each_tunes(
  shelf: Shelf,
  passes: [ShelvedPass],
  counts: LineCounts,
  lines: [Line],
) {
  require shelf.is_packed(),
    shelf.routes is :intricate(own, own_counts) and own == passes and own_counts == counts
  claim every block in 0..shelf.known.size {
    every k in 0..lane_count {
      if shelf.tune_at(block, k) is some(tune) {
        are_passes_of(passes, counts, tune)
          and (counts.fewest <= lines.size <= counts.most
            or lines_cost(lines, tune.sections) is none)
      }
    }
  } by {
    if shelf.tune_at(block, k) is some(tune) {
      prove are_passes_of(passes, counts, tune)
      if not (counts.fewest <= lines.size <= counts.most) {
        stays_above(passes, counts, lines, tune, 0, passes.size, lines.size, none)
      }
    }
  }
}

// What one call of verse_penalties is about.
spec data PassScan {
  shelf: Shelf,
  block: Int,
  passes: List<ShelvedPass>,
  lines: List<Line>,
  limit: Int,
}

spec fn PassScan.is_valid(self) -> Bool {
  0 <= @limit < too_high
    and @passes.size > 0
    and @shelf.routes is :intricate(_, counts)
    and (every p in 0..@passes.size { @passes[p].later.are_from(@passes.get(p + 1)) })
    and every k in 0..lane_count {
      if @shelf.tune_at(@block, k) is some(tune) { are_passes_of(@passes, counts, tune) }
    }
}

spec fn PassScan.is_row(self, row: Row, at: Int, sung: Int) -> Bool {
  every k in 0..lane_count {
    if @shelf.tune_at(@block, k) is some(tune) {
      agrees(row[k], cost_so_far(@passes, @lines, tune, at, sung), @limit)
    }
  }
}

spec fn PassScan.is_out(self, at: Int, sung: Int) -> Bool {
  every k in 0..lane_count {
    if @shelf.tune_at(@block, k) is some(tune) {
      cost_so_far(@passes, @lines, tune, at, sung) is none
    }
  }
}

// Whether no count of lines outside a band can be both reached and finished.
spec fn PassScan.is_band(self, at: Int, low: Int, high: Int) -> Bool {
  low >= 0 and every n in 0..@lines.size + 1 {
    low <= n <= high or not may_finish(@passes, @lines, at, n) or @is_out(at, n)
  }
}

spec fn PassScan.has_band(self, best: [Row], at: Int, low: Int, high: Int) -> Bool {
  @is_band(at, low, high) and every n in low..high + 1 { n < best.size and @is_row(best[n], at, n) }
}

proof fn PassScan.starts(self) {
  require @shelf.is_packed(), 0 <= @block < @shelf.known.size, 0 <= @limit < too_high
  require @shelf.routes is :intricate(own, _) and own == @passes
  claim @is_valid() and @is_band(0, 0, 0) and @is_row([0; lane_count], 0, 0)

  if @shelf.routes is :intricate(_, counts) {
    if @shelf.tune_at(@block, 0) is some(tune) { prove are_passes_of(@passes, counts, tune) }
  }
}

proof fn PassScan.band_moves(
  self,
  best: [Row],
  at: Int,
  low: Int,
  high: Int,
  next_low: Int,
  next_high: Int,
) {
  require @is_valid(), 0 <= at < @passes.size, @has_band(best, at, low, high)

  spec pass = @passes[at]

  require next_low == max(
    if pass.kind is :plain { low + pass.phrase_count } else { low },
    @lines.size - pass.later.most,
  )
  require next_high == min(high + pass.phrase_count, @lines.size - pass.later.fewest)

  claim @is_band(at + 1, next_low, next_high)

  prove every n in 0..@lines.size + 1 {
    next_low <= n <= next_high or not may_finish(@passes, @lines, at + 1, n) or @is_out(at + 1, n)
  } by {
    @rows_move(at, n)
  }
}

// cost_moves, for each of the block's tunes.
proof fn PassScan.rows_move(self, at: Int, sung: Int) {
  require @is_valid(), 0 <= at < @passes.size
  claim every k in 0..lane_count {
    if @shelf.tune_at(@block, k) is some(tune) { moves_on(@passes, @lines, tune, at, sung) }
  } by {
    if @shelf.tune_at(@block, k) is some(tune) and @shelf.routes is :intricate(_, counts) {
      cost_moves(@passes, counts, @lines, tune, at, sung)
    }
  }
}

proof fn PassScan.row_moves(
  self,
  best: [Row],
  at: Int,
  low: Int,
  high: Int,
  sung: Int,
  start: Row,
  passed: Row,
  row: Row,
) {
  require @is_valid(), 0 <= at < @passes.size, @has_band(best, at, low, high)

  spec pass = @passes[at]
  spec earlier = sung - pass.phrase_count

  require low <= sung, earlier <= high, may_finish(@passes, @lines, at + 1, sung)
  require every k in 0..lane_count {
    start[k] == min(
      if low <= earlier { best[earlier][k] } else { too_high },
      if pass.kind is :may_echo and sung <= high { best[sung][k] } else { too_high },
    )
  }

  require adds_pass(passed, start, @shelf, @block, pass, @lines, sung, pass.phrase_count, @limit)
  require every k in 0..lane_count {
    row[k] == min(
      passed[k],
      if pass.kind is :may_skip and sung <= high { best[sung][k] } else { too_high },
    )
  }

  claim @is_row(row, at + 1, sung)

  @rows_move(at, sung)
}

proof fn PassScan.gives_up(self, best: [Row], at: Int, low: Int, high: Int) {
  require @is_valid(), 0 <= at <= @passes.size, @has_band(best, at, low, high)
  require every n in low..high + 1 {
    every k in 0..lane_count { best[n][k] > @limit }
  }

  claim every k in 0..lane_count {
    if @shelf.tune_at(@block, k) is some(tune) {
      is_no_worse(@limit + 1, lines_cost(@lines, tune.sections))
    }
  } by {
    if @shelf.tune_at(@block, k) is some(tune) and @shelf.routes is :intricate(_, counts) {
      stays_above(@passes, counts, @lines, tune, at, @passes.size, @lines.size, @limit + 1)
    }
  }
}
