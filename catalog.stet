// Finds the shelves that a hymn might fit, and ranks the tunes on them that suit it.

import masks
import sorted/numbers
import ./scan { ExactPenalty, Query, QueryVerse, Row, Scanner, for_each_bit, lanes_within }
import ./shelves { Shelf, is_ranking, lane_count, shelve }
import ./tunes { Familiarity, Tune }
import ./ways { SizeBounds }
import ./words { Hymn }

// A tune's penalty above its rank, so that the better of two hits is the smaller number.
pub type Hit = u64

fn hit_of(penalty: u8, rank: u32) -> Hit { (u64(penalty) << 32) | u64(rank) }
pub fn penalty_of(hit: Hit) -> Size { Size(hit >> 32) }
pub fn rank_of(hit: Hit) -> Size { Size(hit & 0xffff_ffff) }

// One of a shelf's routes.
data Entry { bounds: SizeBounds, shelf: Size }

pub type Catalog {
  shelves: List<Shelf>,

  // Every listed route, by its number of lines and then in the shelves' order.
  by_line_count: List<List<Entry>>,

  // The shelves whose routes aren't listed.
  intricate: List<Size>,
}

// `ranking` holds the index of each tune, and a tune's position there is its rank.
pub fn Catalog.new(tunes: [Tune], ranking: [Size]) -> Catalog {
  proved require is_ranking(ranking, tunes)

  shelves = shelve(tunes, ranking)
  var by_line_count = List<List<Entry>>(), intricate = List<Size>()
  for index, shelf in shelves {
    :listed(routes) = shelf.ways else {
      intricate.push(index)
      continue
    }

    for route in routes {
      by_line_count.grow_to(route.line_count + 1, [])
      by_line_count[route.line_count].push(Entry { bounds: route.bounds, shelf: index })
    }
  }

  Catalog { shelves, by_line_count, intricate }
}

// Leaves out only shelves that can't carry the verse.
inline fn Catalog.shelves_for(self, verse: QueryVerse) -> List<Size> {
  var found = copy @intricate
  entries = @by_line_count.get(verse.lines.size) else return found
  for entry in entries {
    if entry.bounds.admit(verse.sizes) and found.last() != entry.shelf { found.push(entry.shelf) }
  }

  found
}

// Up to this many of the best hits are kept in order as they're found. More are sorted at the end.
const few = 32

// Returns the best `count` tunes that meet both limits, with their worst verses' penalties, best
// first.
pub simd fn Catalog.hits(
  self,
  hymn: Hymn,
  max_penalty: ExactPenalty,
  min_familiarity: Familiarity,
  count: Size,
) -> List<Hit> {
  query = Query.of(hymn)
  var hits = List<Hit>(), scanner = Scanner.new(), limit = max_penalty
  if count == 0 { return hits }
  hits.reserve(few)
  for index in @shelves_for(query.verses[0]) {
    shelf = @shelves[index]
    for_each_bit(scanner.scan(shelf, query, limit, min_familiarity), block => {
      worst = scanner.worst[block]
      ranks = shelf.ranks[block * lane_count..]
      if count > few {
        for_each_bit(
          lanes_within(worst, limit),
          lane => hits.push(hit_of(worst[lane], ranks[lane])),
        )
      } else {
        keep_best(edit hits, count, worst, ranks, limit)
        if hits.size == count { limit = ExactPenalty(u8(penalty_of(hits[count - 1]))) }
      }
    })
  }

  if count > few {
    numbers.sort_u64s(edit hits)
    hits.truncate(count)
  }

  hits
}

// Merges a block's lanes into the best `count` hits.
inline fn keep_best(edit hits: List<Hit>, count: Size, worst: Row, ranks: [u32], limit: u8) {
  var lanes = lanes_within(worst, limit)
  while lanes != 0 {
    lane = masks.first_set_bit(lanes)
    lanes = masks.clear_first_set_bit(lanes)
    hit = hit_of(worst[lane], ranks[lane])
    if hits.size < count {
      hits.push(hit)
    } else if hit > hits[count - 1] {
      // Later lanes have later ranks, so they'd need a lower penalty than this one.
      lanes &= masks.bitmask_x64(k => worst[k] < worst[lane])
      continue
    }

    var at = hits.size - 1
    while at > 0 and hits[at - 1] > hit {
      hits[at] = hits[at - 1]
      at -= 1
    }

    hits[at] = hit
  }
}
