// Finds the shelves that a hymn might fit, and ranks the tunes on them that suit it.

import sorted/numbers
import ./scan { ExactPenalty, Query, QueryVerse, Scanner, for_each_bit, lanes_within }
import ./shelves { Shelf, lane_count, shelve }
import ./tunes { Familiarity, Tune }
import ./ways { SizeBounds }
import ./words { Hymn }

// A tune's penalty above its rank, so that the better of two hits is the smaller number.
pub type Hit = u64

pub fn penalty_of(hit: Hit) -> Size { Size(hit >> 32) }
pub fn rank_of(hit: Hit) -> Size { Size(hit & 0xffff_ffff) }

// One of a shelf's routes.
data Entry { bounds: SizeBounds, shelf: Size }

pub type Catalog {
  shelves: List<Shelf>,

  // Every listed route, by its number of lines and then in the shelves' order.
  by_line_count: List<List<Entry>>,

  // The shelves whose routes aren't listed.
  intricate: List<Size>,
}

// `ranking` holds the index of each tune, and a tune's position there is its rank.
pub fn Catalog.new(tunes: [Tune], ranking: [Size]) -> Catalog {
  shelves = shelve(tunes, ranking)
  var by_line_count = List<List<Entry>>(), intricate = List<Size>()
  for index, shelf in shelves {
    :listed(routes) = shelf.ways else {
      intricate.push(index)
      continue
    }

    for route in routes {
      by_line_count.grow_to(route.line_count + 1, [])
      by_line_count[route.line_count].push(Entry { bounds: route.bounds, shelf: index })
    }
  }

  Catalog { shelves, by_line_count, intricate }
}

// Leaves out only shelves that can't carry the verse.
inline fn Catalog.shelves_for(self, verse: QueryVerse) -> List<Size> {
  var found = copy @intricate
  entries = @by_line_count.get(verse.lines.size) else return found
  for entry in entries {
    if entry.bounds.admit(verse.sizes) and found.last() != entry.shelf { found.push(entry.shelf) }
  }

  found
}

// Returns the tunes that meet both limits, with their worst verses' penalties, best first.
pub simd fn Catalog.hits(
  self,
  hymn: Hymn,
  max_penalty: ExactPenalty,
  min_familiarity: Familiarity,
) -> List<Hit> {
  query = Query.of(hymn)
  var hits = List<Hit>(), scanner = Scanner.new()
  for index in @shelves_for(query.verses[0]) {
    shelf = @shelves[index]
    for_each_bit(scanner.scan(shelf, query, max_penalty, min_familiarity), block => {
      worst = scanner.worst[block]
      ranks = shelf.ranks[block * lane_count..]
      for_each_bit(lanes_within(worst, max_penalty), lane => {
        hits.push((u64(worst[lane]) << 32) | u64(ranks[lane]))
      })
    })
  }

  numbers.sort_u64s(edit hits)
  hits
}
