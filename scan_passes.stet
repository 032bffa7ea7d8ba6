// Scores one verse on a shelf that has too many repeats for its routes to be listed.

part of scan

// Chooses the repeats in a verse by a dynamic program, in place of listing the routes.
inline fn Scanner.score_passes(
  edit self,
  shelf: Shelf,
  passes: [ShelvedPass],
  counts: LineCounts,
  lines: [read Line],
  live: u64,
  max_penalty: u8,
) -> Outcome {
  proved require shelf.is_packed(),
    shelf.routes is :intricate(own, own_counts) and own == passes and own_counts == counts,
    are_blocks_of(live, shelf),
    max_penalty < too_high
  claim @worst == old @worst and @best.size == (old @best).size
  claim is_outcome(result, @best, @worst, shelf, lines, live, max_penalty)

  proof passes_are_each_tunes(shelf, passes, counts, lines)
  if not (counts.fewest <= lines.size <= counts.most) { return :no_route }
  @by_lines_sung.grow_to(lines.size + 1, unsingable)
  for block in set_bits(live) {
    invariant _rest.are_from(live)
    invariant every b in 0..64 {
      if _rest.have_passed(live, b) {
        b < @best.size and is_verse_row(@best[b], shelf, b, lines, max_penalty)
      }
    }

    @best[block] = verse_penalties(
      shelf,
      block,
      passes,
      lines,
      max_penalty,
      edit @by_lines_sung,
      edit @by_extras,
    )
  }

  :scored
}

// Gives up, and returns too_high in every lane, once all of them are over max_penalty.
simd fn verse_penalties(
  shelf: Shelf,
  block: Int,
  passes: [ShelvedPass],
  lines: [read Line],
  max_penalty: u8,
  edit best: [Row],
  edit by_extras: List<Row>,
) -> Row {
  proved require shelf.is_packed(), 0 <= block < shelf.known.size, max_penalty < too_high
  proved require shelf.routes is :intricate(own, _) and own == passes
  claim is_verse_row(result, shelf, block, lines, max_penalty)

  spec scan = PassScan { shelf, block, passes, lines, limit: max_penalty }
  proof scan.starts()

  // best[n] is the least penalty for singing n lines in the passes so far. It's only kept for each
  // n from low to high, which are those that leave the later passes a count that they could take.
  rows = shelf.block(block)
  var low = 0, high = 0
  best[0] = [0; lane_count]
  for at, pass in passes {
    invariant scan.has_band(best, at, low, high)
      and (at == 0
        or (low <= high
          and low >= lines.size - counts_from(passes.get(at)).most
          and high <= lines.size))

    size = pass.phrase_count
    next_low = max(if pass.kind is :plain { low + size } else { low }, lines.size - pass.later.most)
    next_high = min(high + size, lines.size - pass.later.fewest)
    spec before = best
    proof scan.band_moves(before, at, low, high, next_low, next_high)

    // Going down lets each entry be replaced in place, as it depends on no higher one.
    var lowest = unsingable
    for sung in reverse next_low..next_high + 1 {
      invariant every n in 0..min(sung, best.size) { best[n] == before[n] }
      invariant every n in sung..next_high + 1 {
        0 <= n < best.size
          and scan.is_row(best[n], at + 1, n)
          and every k in 0..lane_count { lowest[k] <= best[n][k] }
      }

      invariant sung <= next_high or lowest == unsingable

      // New words and an echo both sing the lines that end at `sung`, and differ in what came
      // before.
      var cost = if low <= sung - size { best[sung - size] } else { unsingable }
      if pass.kind is :may_echo and sung <= high { cost = lesser(cost, best[sung]) }
      spec start = cost
      cost = plus_pass(cost, shelf, block, rows, pass, lines, sung, max_penalty, edit by_extras)
      spec passed = cost
      if pass.kind is :may_skip and sung <= high { cost = lesser(cost, best[sung]) }
      proof scan.row_moves(before, at, low, high, sung, start, passed, cost)
      best[sung] = cost
      lowest = lesser(lowest, cost)
    }

    if lanes_within(lowest, max_penalty) == 0 {
      proof scan.gives_up(best, at + 1, next_low, next_high)
      return unsingable
    }

    (low, high) = (next_low, next_high)
  }

  best[lines.size]
}

// Adds the penalties for singing the lines that come before `end` to a pass's phrases. It stops
// once every lane is over max_penalty.
inline fn plus_pass(
  start: Row,
  shelf: Shelf,
  block: Int,
  rows: [Codes],
  pass: ShelvedPass,
  lines: [read Line],
  end: Int,
  max_penalty: u8,
  edit by_extras: List<Row>,
) -> Row {
  proved require shelf.is_packed(),
    0 <= block < shelf.known.size,
    rows == shelf.rows_of(block),
    max_penalty < too_high
  claim adds_pass(result, start, shelf, block, pass, lines, end, pass.phrase_count, max_penalty)

  first_line = end - pass.phrase_count
  if first_line < 0 { return unsingable }
  var cost = start
  for p in 0..pass.phrase_count {
    if lanes_within(cost, max_penalty) == 0 {
      proof stays_too_high(cost, start, shelf, block, pass, lines, end, p, max_penalty)
      break
    }

    phrase = shelf.phrases[pass.first_phrase + p]
    line = lines[first_line + p]
    proof lanes_give_line_costs(shelf, block, pass.first_phrase + p, line)
    cost = plus(cost, line_penalties(phrase, rows, line.syllables, edit by_extras))
  }

  cost
}
