// Finds the racks that a hymn might fit, and ranks the tunes on them that suit it.

part proofs/catalog

import masks
import sorted/numbers
import ./doubling { Part, Way }
import ./query { Query, QueryVerse }
import ./rows { ExactPenalty, Row, lanes_within }
import ./rules { lines_cost, lines_of, way_cost, way_of }
import ./scan { Scanner, Search, shelf_is_out }
import ./set_bits { set_bits }
import ./shelved_routes { Route, SizeBounds }
import ./shelves { Rack, are_racks_of, are_rising, is_ranking, lane_count, shelve }
import ./stressless { stressless_lines, stressless_query }
import ./tunes { Familiarity, Tune }
import ./words { Hymn, Line }

// A tune's penalty above its rank, so that the better of two hits is the smaller number.
pub type Hit = u64

fn hit_of(penalty: u8, rank: u32) -> Hit {
  claim result == hit_number(penalty, rank)

  (u64(penalty) << 32) | u64(rank)
}

pub fn penalty_of(hit: Hit) -> Size { Size(hit >> 32) }

pub fn rank_of(hit: Hit) -> Size {
  claim hit == hit_number(penalty_of(hit), result) and result < 1 << 32

  Size(hit & 0xffff_ffff)
}

pub spec fn hit_number(penalty: Int, rank: Int) -> Int { penalty * (1 << 32) + rank }

// One of a rack's routes.
data Entry { bounds: SizeBounds, rack: Size }

// It's searched for the tunes that are sung in one way.
pub type Catalog {
  pub readonly way: Way,
  racks: Frozen<List<Rack>>,

  // Every listed route of the part that the way begins with, by its number of lines and then in the
  // racks' order.
  by_line_count: List<List<Entry>>,

  // The racks whose routes aren't listed.
  intricate: List<Size>,
  pub readonly tunes: ProofOnly<List<Tune>>,
  pub readonly ranking: ProofOnly<List<Size>>,
}
  claim are_racks_of(@racks, @tunes, @ranking) and serve(@racks, @way)
  claim lists_intricate(@intricate, @racks, opening_part(@way), @racks.size)
    and lists_routes(@by_line_count, @racks, opening_part(@way), @racks.size)

table opening_part(way: Way) -> Part {
  :as_written    => :whole
  :in_pairs      => :first_half
  :twice_through => :twice
}

// Returns one for each way. `ranking` holds the index of each tune, and a tune's position there is
// its rank.
internal fn catalogs_of(tunes: [Tune], ranking: [Size]) -> List<Catalog> {
  proved require is_ranking(ranking, tunes)
  claim are_catalogs_of(result, tunes, ranking)

  written = Frozen.of(shelve(tunes, ranking, is_doubled: false))
  doubled = Frozen.of(shelve(tunes, ranking, is_doubled: true))
  [
    Catalog.of(:as_written, written, tunes, ranking),
    Catalog.of(:in_pairs, doubled, tunes, ranking),
    Catalog.of(:twice_through, doubled, tunes, ranking),
  ]
}

pub spec fn are_catalogs_of(catalogs: [Catalog], tunes: [Tune], ranking: [Size]) -> Bool {
  catalogs.size == 3 and every at, catalog in catalogs {
    Int(catalog.way) == at and catalog.tunes == tunes and catalog.ranking == ranking
  }
}

fn Catalog.of(way: Way, take racks: Frozen<List<Rack>>, tunes: [Tune], ranking: [Size]) -> Catalog {
  proved require are_racks_of(racks, tunes, ranking), serve(racks, way)
  claim result.way == way and result.tunes == tunes and result.ranking == ranking

  part = opening_part(way)
  var by_line_count = List<List<Entry>>(), intricate = List<Size>()
  for index, rack in racks {
    invariant lists_intricate(intricate, racks, part, index)
      and lists_routes(by_line_count, racks, part, index)

    shelf = rack.shelf(part) else continue
    :listed(routes) = shelf.routes else {
      intricate.push(index)
      continue
    }

    spec before = by_line_count
    for at, route in routes {
      invariant are_entries(by_line_count, racks, part, index + 1)
        and adds_entries(by_line_count, before)
      invariant every r in 0..at { lists_route(by_line_count, routes[r], index) }

      by_line_count.grow_to(route.line_count + 1, [])
      by_line_count[route.line_count].push(Entry { bounds: route.bounds, rack: index })
    }
  }

  Catalog {
    way,
    racks,
    by_line_count,
    intricate,
    tunes: proof_only(tunes),
    ranking: proof_only(ranking),
  }
}

// Leaves out only racks on which the way can't begin with the verse.
inline fn Catalog.racks_for(self, verse: QueryVerse) -> List<Size> {
  spec part = opening_part(@way)
  proved require verse.has_sizes()
  claim are_different(result) and every index in result { index < @racks.size }
  claim every index, rack in @racks { result.has(index) or is_out(rack, part, verse.lines) } by {
    if rack.shelf(part) is some(shelf)
        and shelf.routes is :listed(routes)
        and not result.has(index) {
      shelf_is_out(shelf, routes, verse)
    }
  }

  var found = copy @intricate
  entries = @by_line_count.get(verse.lines.size) else return found
  for at, entry in entries {
    invariant every i in @intricate.size..found.size {
      at > 0
        and is_listed(@racks, part, found[i])
        and found[i] <= found[found.size - 1] <= entries[at - 1].rack
    }

    invariant every e in 0..at {
      if entries[e].bounds.include(verse.sizes) { found.has(entries[e].rack) }
    }

    if entry.bounds.admit(verse.sizes) and found.last() != entry.rack { found.push(entry.rack) }
  }

  found
}

// Up to this many of the best hits are kept in order as they're found. More are sorted at the end.
const few = 32

// Returns the best `count` tunes that are sung in its way and meet both limits, with their worst
// verses' penalties, best first.
internal simd fn Catalog.hits(
  self,
  query: Query,
  max_penalty: ExactPenalty,
  min_familiarity: Familiarity,
  count: Size,
) -> List<Hit> {
  spec wanted = Wanted {
    tunes: @tunes,
    ranking: @ranking,
    hymn: query.hymn,
    way: @way,
    max_penalty,
    min_familiarity,
  }

  proved require query.is_valid()
  claim wanted.are_best(result, count)

  var hits = List<Hit>(), scanner = Scanner.new(), limit: ExactPenalty = max_penalty
  if count == 0 { return hits }
  indexes = @racks_for(query.verses[0])
  if indexes.is_empty() {
    proof wanted.has_all(hits, count, @racks, indexes)
    return hits
  }

  hits.reserve(few)
  lines: List<Line> = if @way is :as_written { [] } else { stressless_lines(query) }
  stressless: Query? = if @way is :as_written { none } else { stressless_query(query, lines) }
  var rival_scanner = Scanner.new()
  for at, index in indexes {
    invariant wanted.are_from(hits, count, @racks, indexes, at)

    rack = @racks[index]
    live = if stressless is some(rival_query) {
      scanner.scan_doubled(
        edit rival_scanner,
        rack,
        @way,
        query,
        rival_query,
        limit,
        min_familiarity,
      )
    } else {
      scanner.scan(rack, :as_written, query, limit, min_familiarity)
    }

    spec (before, scan_limit) = (hits, limit)
    keep_shelf(edit hits, count, scanner.worst, live, rack.ranks, edit limit)
    proof wanted.takes_shelf(
      hits, before, count, @racks, indexes, at, scanner.worst, live, scan_limit,
    )
  }

  proof wanted.has_all(hits, count, @racks, indexes)
  if count > few {
    spec unsorted = hits
    numbers.sort_u64s(edit hits)
    proof wanted.first_are_best(hits, unsorted, count)
    hits.truncate(count)
  }

  hits
}

// Adds the tunes in a shelf's live blocks. Once it has `count` of a few, it lowers the limit to the
// worst of them.
inline fn keep_shelf(
  edit hits: List<Hit>,
  count: Size,
  worst: [Row],
  live: u64,
  ranks: [u32],
  edit limit: ExactPenalty,
) {
  proved require is_safe_limit(limit, limit, hits, count)
  proved require count > 0,
    are_kept(hits, count),
    are_rising(ranks),
    has_none_of(hits, ranks, 0, ranks.size)
  claim are_kept(hits, count)
    and improves_on(hits, old hits, count)
    and is_safe_limit(limit, old limit, hits, count)
  claim takes_blocks(hits, old hits, count, worst, live, 0, ranks, old limit)

  for block in set_bits(live) {
    invariant _rest.are_from(live)
      and are_kept(hits, count)
      and improves_on(hits, old hits, count)
      and is_safe_limit(limit, old limit, hits, count)
    invariant takes_blocks(hits, old hits, count, worst, live, _rest.mask, ranks, old limit)

    first = block * lane_count
    if count > few {
      keep_all(edit hits, worst[block], ranks, first, limit)
    } else {
      keep_best(edit hits, count, worst[block], ranks, first, limit)
    }

    if count <= few and hits.size == count { limit = ExactPenalty(u8(penalty_of(hits[count - 1]))) }
  }
}

// Adds each lane that's within the limit. The block's ranks begin at `first`.
inline fn keep_all(edit hits: List<Hit>, worst: Row, ranks: [u32], first: Int, limit: u8) {
  proved require are_different(hits),
    are_rising(ranks),
    has_none_of(hits, ranks, first, first + lane_count)
  claim are_different(hits)
    and (old hits).is_prefix_of(hits)
    and takes_lanes(hits, old hits, few + 1, worst, 0, ranks, first, limit)

  lanes = lanes_within(worst, limit)
  for lane in set_bits(lanes) {
    invariant _rest.are_from(lanes) and are_different(hits) and (old hits).is_prefix_of(hits)
    invariant takes_lanes(hits, old hits, few + 1, worst, _rest.mask, ranks, first, limit)

    hits.push(hit_of(worst[lane], ranks[first + lane]))
  }
}

// Merges a block's lanes into the best `count` hits.
inline fn keep_best(
  edit hits: List<Hit>,
  count: Size,
  worst: Row,
  ranks: [u32],
  first: Int,
  limit: u8,
) {
  proved require 0 < count <= few,
    are_kept(hits, count),
    are_rising(ranks),
    has_none_of(hits, ranks, first, first + lane_count)
  claim are_kept(hits, count) and improves_on(hits, old hits, count)
  claim takes_lanes(hits, old hits, count, worst, 0, ranks, first, limit)

  var lanes = lanes_within(worst, limit)
  while lanes != 0 {
    invariant are_kept(hits, count) and improves_on(hits, old hits, count)
    invariant every k in 0..lane_count {
      if has_bit(lanes, k) { worst[k] <= limit }
    }

    invariant takes_lanes(hits, old hits, count, worst, lanes, ranks, first, limit)

    lane = masks.first_set_bit(lanes)
    lanes = masks.clear_first_set_bit(lanes)
    hit = hit_of(worst[lane], ranks[first + lane])
    if hits.size == count and hit > hits[count - 1] {
      // Later lanes have later ranks, so they'd need a lower penalty than this one.
      prove every k in 0..lane_count {
        if has_bit(lanes, k) { k > lane }
      }

      lanes &= masks.bitmask_x64(k => worst[k] < worst[lane])
    } else {
      insert(edit hits, count, hit)
    }
  }
}

// Puts a hit in its place, and drops the last one if there were `count` already.
inline fn insert(edit hits: List<Hit>, count: Size, hit: Hit) {
  proved require 0 < count <= few,
    are_kept(hits, count),
    not hits.has(hit),
    hits.size < count or hit < hits[count - 1]
  claim are_kept(hits, count) and improves_on(hits, old hits, count) and hits.has(hit)
  claim every kept in hits { kept == hit or (old hits).has(kept) }

  if hits.size < count { hits.push(hit) }
  var at = hits.size - 1
  while at > 0 and hits[at - 1] > hit {
    hits[at] = hits[at - 1]
    at -= 1
  }

  hits[at] = hit
}
