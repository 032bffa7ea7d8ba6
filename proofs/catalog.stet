// Why the hits that are kept are the best of a whole catalog.

part of catalog

// What a search asks for.
pub spec data Wanted {
  tunes: List<Tune>,
  ranking: List<Size>,
  hymn: Hymn,
  way: Way,
  max_penalty: Int,
  min_familiarity: Int,
}

// The penalty of the tune with this rank, if it's sung in this way and meets both limits.
pub spec fn Wanted.penalty(self, rank: Int) -> Int? {
  tune = try @tunes.get(try @ranking.get(rank))
  if way_of(@hymn, tune) != @way { return none }
  cost = try way_cost(@hymn, tune, @way)
  if cost <= @max_penalty and tune.familiarity >= @min_familiarity { cost } else { none }
}

pub spec fn Wanted.is_hit(self, hit: Hit) -> Bool { @penalty(rank_of(hit)) == penalty_of(hit) }

// Whether these are the first `count` of all the hits, in order.
pub spec fn Wanted.are_best(self, hits: [Hit], count: Int) -> Bool {
  hits.size <= count
    and are_in_order(hits)
    and (every hit in hits { @is_hit(hit) })
    and every rank in 0..@ranking.size {
      if @penalty(rank) is some(penalty) {
        (any hit in hits { rank_of(hit) == rank })
          or (hits.size == count and every hit in hits {
            penalty_of(hit) < penalty or (penalty_of(hit) == penalty and rank_of(hit) < rank)
          })
      }
    }
}

pub spec fn are_in_order(hits: [Hit]) -> Bool {
  every i in 0..hits.size {
    every j in 0..i { hits[j] < hits[i] }
  }
}

spec fn are_different(numbers: [Int]) -> Bool {
  every i in 0..numbers.size {
    every j in 0..i { numbers[j] != numbers[i] }
  }
}

spec fn is_listed(racks: [Rack], part: Part, index: Int) -> Bool {
  racks.get(index) is some(rack) and rack.shelf(part) is some(shelf) and shelf.routes is :listed(_)
}

spec fn is_intricate(racks: [Rack], part: Part, index: Int) -> Bool {
  racks.get(index) is some(rack)
    and rack.shelf(part) is some(shelf)
    and shelf.routes is :intricate(_, _)
}

spec fn serve(racks: [Rack], way: Way) -> Bool {
  way is :as_written or every rack in racks { rack.is_doubled() }
}

// Whether none of a rack's tunes has a part that can carry these lines.
spec fn is_out(rack: Rack, part: Part, lines: [Line]) -> Bool {
  shelf = rack.shelf(part) else return true
  every tune in shelf.tunes { lines_cost(lines, tune.sections) is none }
}

// Whether these are the intricate racks among the first `count`.
spec fn lists_intricate(intricate: [Size], racks: [Rack], part: Part, count: Int) -> Bool {
  are_different(intricate)
    and (every index in intricate { index < count and is_intricate(racks, part, index) })
    and every index in 0..count { intricate.has(index) or not is_intricate(racks, part, index) }
}

// Whether each route of the first `count` racks has an entry.
spec fn lists_routes(by_line_count: [List<Entry>], racks: [Rack], part: Part, count: Int) -> Bool {
  are_entries(by_line_count, racks, part, count) and every index in 0..min(count, racks.size) {
    if racks[index].shelf(part) is some(shelf) and shelf.routes is :listed(routes) {
      every route in routes { lists_route(by_line_count, route, index) }
    }
  }
}

spec fn lists_route(by_line_count: [List<Entry>], route: Route, rack: Int) -> Bool {
  by_line_count.get(route.line_count) is some(entries)
    and any entry in entries { entry.bounds == route.bounds and entry.rack == rack }
}

spec fn are_entries(by_line_count: [List<Entry>], racks: [Rack], part: Part, count: Int) -> Bool {
  every entries in by_line_count {
    every i in 0..entries.size {
      entries[i].rack < count
        and is_listed(racks, part, entries[i].rack)
        and every j in 0..i { entries[j].rack <= entries[i].rack }
    }
  }
}

spec fn adds_entries(by_line_count: [List<Entry>], before: [List<Entry>]) -> Bool {
  before.size <= by_line_count.size and every n in 0..before.size {
    before[n].size <= by_line_count[n].size
      and every i in 0..before[n].size { by_line_count[n][i] == before[n][i] }
  }
}

// What's true of the hits all through a search for `count` of them.
spec fn are_kept(hits: [Hit], count: Int) -> Bool {
  if count > few { are_different(hits) } else { hits.size <= count and are_in_order(hits) }
}

// Whether a hit would have to be better than the last of these to be kept.
spec fn are_full(hits: [Hit], count: Int) -> Bool { 0 < count <= few and hits.size == count }

// Whether a hit is among these, or is too poor to be.
spec fn account_for(hits: [Hit], count: Int, hit: Int) -> Bool {
  (any kept in hits { kept == hit }) or (are_full(hits, count) and hits[count - 1] < hit)
}

spec fn improves_on(hits: [Hit], before: [Hit], count: Int) -> Bool {
  (every hit in before { account_for(hits, count, hit) })
    and if are_full(before, count) {
      are_full(hits, count) and hits[count - 1] <= before[count - 1]
    } else {
      true
    }
}

// Whether the hits are within a limit, which only leaves out others that are too poor to be kept.
spec fn is_safe_limit(limit: Int, max_penalty: Int, hits: [Hit], count: Int) -> Bool {
  (every hit in hits { penalty_of(hit) <= limit })
    and limit <= max_penalty
    and (limit == max_penalty or are_full(hits, count))
}

spec fn has_none_of(hits: [Hit], ranks: [u32], first: Int, end: Int) -> Bool {
  every hit in hits {
    every i in max(first, 0)..min(end, ranks.size) { rank_of(hit) != ranks[i] }
  }
}

spec fn is_lane_hit(hit: Hit, worst: Row, ranks: [u32], first: Int, lane: Int, limit: Int) -> Bool {
  0 <= lane < lane_count
    and worst[lane] <= limit
    and penalty_of(hit) == worst[lane]
    and ranks.get(first + lane) is some(rank)
    and rank_of(hit) == rank
}

spec fn account_for_lane(
  hits: [Hit],
  count: Int,
  worst: Row,
  ranks: [u32],
  first: Int,
  lane: Int,
  limit: Int,
) -> Bool {
  if 0 <= lane < lane_count and worst[lane] <= limit and ranks.get(first + lane) is some(rank) {
    account_for(hits, count, hit_number(worst[lane], rank))
  } else {
    true
  }
}

// Whether the hits have taken in a block's lanes, but for those that are left, and nothing else.
spec fn takes_lanes(
  hits: [Hit],
  before: [Hit],
  count: Int,
  worst: Row,
  left: u64,
  ranks: [u32],
  first: Int,
  limit: Int,
) -> Bool {
  (every hit in hits {
    before.has(hit) or any k in 0..lane_count {
      not has_bit(left, k) and is_lane_hit(hit, worst, ranks, first, k, limit)
    }
  })
    and every k in 0..lane_count {
      has_bit(left, k) or account_for_lane(hits, count, worst, ranks, first, k, limit)
    }
}

// The same for a rack's live blocks.
spec fn takes_blocks(
  hits: [Hit],
  before: [Hit],
  count: Int,
  worst: [Row],
  live: u64,
  left: u64,
  ranks: [u32],
  limit: Int,
) -> Bool {
  (every hit in hits {
    before.has(hit) or any b in 0..worst.size {
      has_bit(live, b)
        and not has_bit(left, b)
        and any k in 0..lane_count { is_lane_hit(hit, worst[b], ranks, b * lane_count, k, limit) }
    }
  })
    and every b in 0..worst.size {
      if has_bit(live, b) and not has_bit(left, b) {
        every k in 0..lane_count {
          account_for_lane(hits, count, worst[b], ranks, b * lane_count, k, limit)
        }
      }
    }
}

spec fn Wanted.accounts_for_rank(self, hits: [Hit], count: Int, rank: Int) -> Bool {
  if @penalty(rank) is some(penalty) {
    account_for(hits, count, hit_number(penalty, rank))
  } else {
    true
  }
}

// Whether the hits are from the first `done` of some racks, and account for all of their tunes.
spec fn Wanted.are_from(
  self,
  hits: [Hit],
  count: Int,
  racks: [Rack],
  indexes: [Size],
  done: Int,
) -> Bool {
  0 <= done <= indexes.size
    and (every index in indexes { index < racks.size })
    and (every hit in hits {
      @is_hit(hit) and any j in 0..done {
        any rank in racks[indexes[j]].ranks { rank == rank_of(hit) }
      }
    })
    and every j in 0..done {
      every rank in racks[indexes[j]].ranks { @accounts_for_rank(hits, count, rank) }
    }
}

proof fn Wanted.takes_shelf(
  self,
  hits: [Hit],
  before: [Hit],
  count: Int,
  racks: [Rack],
  indexes: [Size],
  at: Int,
  worst: [Row],
  live: u64,
  limit: Int,
) {
  require at < indexes.size,
    @are_from(before, count, racks, indexes, at),
    0 <= limit <= @max_penalty < 255

  spec rack = racks[indexes[at]]
  spec search = Search {
    shelf: rack.whole,
    hymn: @hymn,
    way: @way,
    rivals: Int(@way),
    limit,
    min_familiarity: @min_familiarity,
  }

  require rack.is_of(@tunes, @ranking), search.has_found(worst, live, @hymn.verses.size)
  require improves_on(hits, before, count), is_safe_limit(limit, @max_penalty, before, count)
  require takes_blocks(hits, before, count, worst, live, 0, rack.ranks, limit)

  claim @are_from(hits, count, racks, indexes, at + 1)

  prove every i in 0..rack.ranks.size { @accounts_for_rank(hits, count, rack.ranks[i]) } by {
    (b, k) = (i / lane_count, i % lane_count)
    prove if has_bit(live, b) {
      account_for_lane(hits, count, worst[b], rack.ranks, b * lane_count, k, limit)
    }
  }
}

spec fn Wanted.are_enough(self, hits: [Hit], count: Int) -> Bool {
  @ranking.size <= 1 << 32
    and (every hit in hits { @is_hit(hit) })
    and every rank in 0..@ranking.size { @accounts_for_rank(hits, count, rank) }
}

proof fn Wanted.has_all(self, hits: [Hit], count: Int, racks: [Rack], indexes: [Size]) {
  require are_racks_of(racks, @tunes, @ranking),
    serve(racks, @way),
    @are_from(hits, count, racks, indexes, indexes.size),
    are_kept(hits, count)
  require every index, rack in racks {
    indexes.has(index) or is_out(rack, opening_part(@way), lines_of(@hymn, 0))
  }

  claim @are_enough(hits, count)
  claim if count <= few { @are_best(hits, count) }
}

proof fn Wanted.first_are_best(self, hits: [Hit], unsorted: [Hit], count: Int) {
  require count > few,
    @are_enough(unsorted, count),
    are_different(unsorted),
    is_permutation(hits, unsorted)
  require every i in 1..hits.size { hits[i - 1] <= hits[i] }
  claim @are_best(hits[..min(count, hits.size)], count)

  prove every i in 0..hits.size {
    every j in 0..i { hits[j] <= hits[i] }
  }
}
