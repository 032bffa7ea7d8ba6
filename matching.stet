// Matches a service's hymns to melodies at the least total cost, by a flow through a network.
// service.stet checks what it proposes.

import graph { Network }
import ./shortages { are_indexes }
import ./tunebook { Pairing, Tunebook }

// The solver's costs have 32 bits, which a penalty times the number of hymns outgrows at about 40
// million.
pub data ServiceTooLarge {}

ServiceTooLarge is Shown {
  fn text(self) -> Text {
    "the service has too many hymns with penalties as high as these"
  }
}

// One of the melodies that a hymn could have, with the entry that suits the hymn best.
pub data Offer { hymn: Size, melody: Size, pairing: Pairing }

pub spec fn Offer.is_among(self, candidates: [List<Pairing>]) -> Bool {
  candidates.get(@hymn) is some(best) and best.has(@pairing)
}

// Gives each hymn as many of its melodies as there are hymns. Candidates come best first, so a
// melody's later entries would never do better than its first.
pub fn offers_from(candidates: [List<Pairing>], melodies: [Size]) -> List<Offer> {
  claim result.size <= candidates.size * candidates.size
  claim every offer in result { offer.is_among(candidates) }

  var offers = List<Offer>(), seen = Set<Size>()
  for hymn, best in candidates {
    seen.clear()
    for pairing in best {
      invariant seen.size <= candidates.size and offers.size <= hymn * candidates.size + seen.size

      melody = melodies[pairing.tune]
      if seen.size < candidates.size and seen.add(melody) {
        offers.push(Offer { hymn, melody, pairing })
      }
    }
  }

  offers
}

// One point of penalty outweighs the familiarity of all the service's tunes together.
pub fn cost_of(pairing: Pairing, book: Tunebook, hymn_count: Size) -> u32 {
  unfamiliarity = 100 - book.tunes[pairing.tune].familiarity
  cost = i128(pairing.penalty) * (100 * hymn_count + 1) + unfamiliarity
  u32.of(cost) else fail ServiceTooLarge {}
}

// Most often, every hymn can have a tune that's as good as its best. This tries for that as the
// flow would, so that ties fall the same way: the cheapest hymn first, each taking its first free
// melody. It returns the position of each hymn's offer.
pub fn without_compromise(offers: [Offer], costs: [u32], hymn_count: Size) -> List<Int>? {
  var firsts = List<Int>()
  for at, offer in offers {
    if at == 0 or offers[at - 1].hymn != offer.hymn { firsts.push(at) }
  }

  if firsts.size < hymn_count { return none }
  firsts.sort_by(first => costs[first])
  var picks = List.filled(hymn_count, 0), taken = Set<Size>()
  for first in firsts {
    hymn = offers[first].hymn
    at = first
      + try offers[first..].find_where(offer => offer.hymn != hymn or not taken.has(offer.melody))
    if offers[at].hymn != hymn or costs[at] != costs[first] { return none }
    picks[hymn] = at
    taken.add(offers[at].melody)
  }

  picks
}

// Hymns that outnumber the melodies among their offers.
pub data Crowded { hymns: List<Size> }

// Sends one unit of flow from a source through each hymn, and on through a melody to a sink. The
// offers are the first edges, and have to be in their hymns' order.
internal fn cheapest_matching(offers: [Offer], costs: [u32], hymn_count: Size) -> List<Int> {
  proved require every offer in offers { offer.hymn < hymn_count }
  claim if fails Crowded(crowded) { are_indexes(crowded.hymns, hymn_count) }
  claim if hymn_count <= 20_000 and offers.size <= 400_000_000 { never fails ServiceTooLarge }

  // Only the melodies that are among the offers get a node, in the book's order.
  var melodies = offers.map(offer => offer.melody).sorted()
  melodies.dedup()

  melody_count = melodies.size
  first_melody = hymn_count
  source = first_melody + melody_count
  sink = source + 1
  var edges = offers.map(offer => {
    (Int(offer.hymn), first_melody + melodies.partition_point(melody => melody < offer.melody))
  })

  for hymn in 0..hymn_count { edges.push((source, hymn)) }
  for melody in 0..melody_count { edges.push((first_melody + melody, sink)) }

  network = Network.from_edges(sink + 1, edges) else fail ServiceTooLarge {}
  all_costs = costs + List.filled(hymn_count + melody_count, u32(0))
  flow = network.min_cost_flow(source, sink, List.filled(edges.size, u32(1)), all_costs, hymn_count)
  if flow.total < hymn_count {
    fail Crowded { hymns: indexes_of_true(flow.is_source_side[..first_melody]) }
  }

  var picks = List<Int>()
  for edge in 0..offers.size {
    if flow.edge_flows[edge] > 0 { picks.push(edge) }
  }

  picks
}

fn indexes_of_true(flags: [Bool]) -> List<Size> {
  claim are_indexes(result, flags.size)

  var indexes = List<Size>()
  for index, flag in flags {
    if flag { indexes.push(index) }
  }

  indexes
}
