// Why keeping each lane's worst verse gives a hymn's cost.

part of scan

// What one scan of a rack is about. It leaves out the tunes that the first `rivals` ways can carry.
pub spec data Search {
  shelf: Shelf,
  hymn: Hymn,
  way: Way,
  rivals: Int,
  limit: Int,
  min_familiarity: Int,
}

// The cost of the first `count` verses, or none for a lane that has no tune that's familiar enough.
pub spec fn Search.cost(self, block: Int, lane: Int, count: Int) -> Int? {
  tune = try @shelf.tune_at(block, lane)
  if tune.familiarity < @min_familiarity or not (0 <= count <= @hymn.verses.size) { return none }
  if (@rivals > 0 and way_cost(@hymn, tune, :as_written) is not none)
      or (@rivals > 1 and way_cost(@hymn, tune, :in_pairs) is not none) {
    return none
  }

  if is_allowed(@way, @hymn, tune) { worst_cost(@hymn, tune, @way, count) } else { none }
}

pub spec fn Search.has_found(self, worst: [Row], live: u64, count: Int) -> Bool {
  are_blocks_of(live, @shelf)
    and (live == 0 or @shelf.known.size <= worst.size)
    and every block in 0..@shelf.known.size {
      every k in 0..lane_count {
        agrees(
          if has_bit(live, block) { worst[block][k] } else { too_high },
          @cost(block, k, count),
          @limit,
        )
      }
    }
}

// Whether the contested blocks, but for those that are left, have lost the other scan's tunes.
spec fn rules_out(
  worst: [Row],
  live: u64,
  before: [Row],
  was_live: u64,
  other: [Row],
  contested: u64,
  left: u64,
  limit: Int,
) -> Bool {
  worst.size == before.size and every b in 0..64 {
    if has_bit(contested, b) and not has_bit(left, b) {
      b < min(worst.size, other.size)
        and is_without(worst[b], before[b], other[b])
        and (has_bit(live, b) or every k in 0..lane_count { worst[b][k] > limit })
    } else {
      has_bit(live, b) == has_bit(was_live, b) and (b >= worst.size or worst[b] == before[b])
    }
  }
}

proof fn Search.takes_rival(
  self,
  stressless: Hymn,
  other: [Row],
  carried: u64,
  before: [Row],
  was_live: u64,
  worst: [Row],
  live: u64,
) {
  require 0 <= @rivals < 2,
    0 <= @limit < too_high,
    @shelf.known.size <= 64,
    is_stressless_copy(stressless, @hymn)

  spec rival = Search { ..self, hymn: stressless, way: Way.all[@rivals], rivals: 0, limit: 0 }

  require @has_found(before, was_live, 1), rival.has_found(other, carried, stressless.verses.size)
  require rules_out(worst, live, before, was_live, other, was_live & carried, 0, @limit)

  claim Search { ..self, rivals: @rivals + 1 }.has_found(worst, live, 1)

  prove every tune in @shelf.tunes {
    way_cost(stressless, tune, rival.way) == for_free(way_cost(@hymn, tune, rival.way))
  } by {
    stressless_hymn_is_free(stressless, @hymn, tune, rival.way)
  }
}

pub spec fn are_blocks_of(live: u64, shelf: Shelf) -> Bool {
  every block in 0..64 {
    if has_bit(live, block) { block < shelf.known.size }
  }
}

// Whether `best` is what an outcome says it is. It needn't be right for tunes that are already out.
spec fn is_outcome(
  outcome: Outcome,
  best: [Row],
  worst: [Row],
  shelf: Shelf,
  lines: [Line],
  live: u64,
  limit: Int,
) -> Bool {
  every block in 0..shelf.known.size {
    every k in 0..lane_count {
      if shelf.tune_at(block, k) is some(tune) {
        match outcome {
          :no_route => lines_cost(lines, tune.sections) is none
          :costs_nothing => lines_cost(lines, tune.sections) == 0
          :scored => if has_bit(live, block) and worst.get(block) is some(row) and row[k] <= limit {
            block < best.size and agrees(best[block][k], lines_cost(lines, tune.sections), limit)
          }
        }
      }
    }
  }
}

spec fn is_start(row: Row, known: Row, min_familiarity: Int) -> Bool {
  every k in 0..lane_count {
    row[k] == if known[k] > min_familiarity { 0 } else { too_high }
  }
}

// A block's first tune is its most familiar.
proof fn Search.starts(self, worst: [Row], live: u64) {
  require @shelf.is_packed(), worst.size >= @shelf.known.size, @min_familiarity >= 0, @rivals == 0
  require every tune in @shelf.tunes { is_allowed(@way, @hymn, tune) }
  require every b in 0..64 {
    has_bit(live, b) == (b < @shelf.known.size and @shelf.known[b][0] > @min_familiarity)
  }

  require every b in 0..@shelf.known.size { is_start(worst[b], @shelf.known[b], @min_familiarity) }
  claim @has_found(worst, live, 0)
}

spec fn keeps_worst(
  worst: [Row],
  before: [Row],
  best: [Row],
  block: Int,
  live: u64,
  limit: Int,
) -> Bool {
  0 <= block < min(worst.size, min(before.size, best.size)) and every k in 0..lane_count {
    worst[block][k] == max(before[block][k], best[block][k])
      and (has_bit(live, block) or worst[block][k] > limit)
  }
}

proof fn Search.takes_verse(
  self,
  v: Int,
  shelf: Shelf,
  outcome: Outcome,
  best: [Row],
  before: [Row],
  was_live: u64,
  worst: [Row],
  live: u64,
) {
  require 0 <= v < @hymn.verses.size,
    0 <= @limit < too_high,
    @shelf.known.size <= 64,
    @has_found(before, was_live, v)
  require shelf.is_part_of(@shelf, part_of(@way, v, @hymn.verses.size))
  require is_outcome(outcome, best, before, shelf, lines_of(@hymn, v), was_live, @limit),
    worst.size == before.size
  require if outcome is :scored {
    every b in 0..64 {
      if has_bit(was_live, b) {
        keeps_worst(worst, before, best, b, live, @limit)
      } else {
        not has_bit(live, b)
      }
    }
  } else {
    outcome is :costs_nothing and worst == before and live == was_live
  }

  claim @has_found(worst, live, v + 1)
}

// More verses and more rivals can only rule more tunes out.
proof fn Search.stays_out(self, worst: [Row], count: Int, rivals: Int, end: Int) {
  require 0 <= count <= end <= @hymn.verses.size, @rivals <= rivals
  require 0 <= @limit < too_high, @has_found(worst, 0, count)
  claim Search { ..self, rivals }.has_found(worst, 0, end)
}

spec fn has_parts_for(rack: Rack, way: Way) -> Bool {
  match way {
    :as_written => true
    :in_pairs => rack.halves is not none
    :twice_through => rack.twice is not none
  }
}
