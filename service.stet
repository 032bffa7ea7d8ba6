// Picks a different melody for each hymn of a service.

part proofs/service

import graph { Network }
import ./choices { ChoiceError, are_in_book, choice_at, chosen_pairings, keeps_choices }
import ./melodies { count_melodies, is_same_melody, melodies_among }
import ./shortages { TooFewTunes, are_indexes, has_all_for, is_real, shortage_of }
import ./tunebook { Pairing, Standard, Tunebook, is_suited }
import ./tunes { Tune }
import ./words { Hymn }

// Holds a pairing for each hymn, in the hymns' order.
pub data Service { pairings: List<Pairing> }

// The solver's costs have 32 bits, which a penalty times the number of hymns outgrows at about 40
// million.
pub data ServiceTooLarge {}

ServiceTooLarge is Shown {
  fn text(self) -> Text {
    "the service has too many hymns with penalties as high as these"
  }
}

// One of the melodies that a hymn could have, with the entry that suits the hymn best.
data Offer { hymn: Size, melody: Size, pairing: Pairing }

// Returns the suitable tunes that have the least total penalty, and of those, the most familiar.
pub fn Service.plan(book: Tunebook, hymns: [Hymn], standard: Standard = Standard {}) -> Service
    fails TooFewTunes | ServiceTooLarge {
  claim if succeeds {
    result.pairings.size == hymns.size
      and result.pairings.all_distinct(pairing => book.melodies[pairing.tune])
  }

  claim if succeeds { is_service(result.pairings, book.tunes, hymns, standard) }

  // A refusal names hymns that really are short of melodies, so no service could have been planned.
  claim if fails TooFewTunes(shortage) { is_real(shortage, book, hymns, [], standard) }
  claim if fails TooFewTunes(_) {
    every other: List<Pairing> { not is_service(other, book.tunes, hymns, standard) }
  } by {
    if fails TooFewTunes(shortage) { rules_out_services(shortage, book, hymns, [], standard) }
  }

  claim if hymns.size <= 20_000 and hymns.size * standard.max_penalty <= 40_000_000 {
    never fails ServiceTooLarge
  }

  candidates = hymns.map(hymn => candidates_for(book, hymn, standard, hymns.size))
  proof shortages_are_real(candidates, book, hymns, [], standard)
  service_from(candidates, book)
}

// The same, but keeps the tunes that are already chosen. `choices` has an index into the book, or
// none, for each place in the service, and may stop short of the last.
pub fn Service.plan_around(
  book: Tunebook,
  hymns: [Hymn],
  choices: [Int?],
  standard: Standard = Standard {},
) -> Service fails ChoiceError | TooFewTunes | ServiceTooLarge {
  // A chosen tune is never swapped, and never excuses a service from the rules.
  claim if succeeds { keeps_choices(result.pairings, choices) }
  claim if succeeds { is_service(result.pairings, book.tunes, hymns, standard) }

  // A refusal names a real fault, so no service could have kept the choices.
  claim if not are_in_book(choices, choices.size, book.tunes) { fails ChoiceError(:not_in_book(_)) }
  claim if fails ChoiceError(error) { error.is_real(book.tunes, hymns, choices, standard) }
  claim if fails TooFewTunes(shortage) { is_real(shortage, book, hymns, choices, standard) }
  claim if fails ChoiceError(_) or fails TooFewTunes(_) {
    every other: List<Pairing> {
      not (is_service(other, book.tunes, hymns, standard) and keeps_choices(other, choices))
    }
  } by {
    if fails TooFewTunes(shortage) { rules_out_services(shortage, book, hymns, choices, standard) }
  }

  claim if hymns.size <= 20_000 and hymns.size * standard.max_penalty <= 40_000_000 {
    never fails ServiceTooLarge
  }

  chosen = chosen_pairings(book, hymns, choices, standard)
  var candidates = List<List<Pairing>>()
  for place, hymn in hymns {
    invariant candidates.size == place and every h, best in candidates {
      are_candidates(best, book, hymns[h], choice_at(choices, h), standard, hymns.size)
    }

    candidates.push(
      if chosen[place] is some(pairing) {
        [pairing]
      } else {
        candidates_for(book, hymn, standard, hymns.size)
      }
    )
  }

  proof shortages_are_real(candidates, book, hymns, choices, standard)
  service_from(candidates, book)
}

// Gives each hymn one of its candidates, which come best first.
fn service_from(candidates: [List<Pairing>], book: Tunebook) -> Service
    fails TooFewTunes | ServiceTooLarge {
  claim if succeeds {
    result.pairings.size == candidates.size
      and result.pairings.all_distinct(pairing => book.melodies[pairing.tune])
      and every h, pairing in result.pairings { candidates[h].has(pairing) }
  }

  claim if fails TooFewTunes(shortage) {
    are_indexes(shortage.hymns, candidates.size) and shortage.is_true_of(candidates, book.melodies)
  }

  claim if candidates.size <= 20_000 and every best in candidates {
    every pairing in best { candidates.size * pairing.penalty <= 40_000_000 }
  } {
    never fails ServiceTooLarge
  }

  hymn_count = candidates.size
  offers = offers_from(candidates, book.melodies)
  costs = offers.map(offer => cost_of(offer.pairing, book, hymn_count))
  picks = without_compromise(offers, costs, hymn_count)
    else (cheapest_matching(offers, costs, hymn_count) catch Crowded(crowded) {
      shortage = shortage_of(crowded.hymns, candidates, book.melodies)
        else panic("a flow falls short only where hymns do")
      fail shortage
    })

  pairings = picks.map(at => offers[at].pairing)
  if not (is_one_for_each_hymn(picks, offers, hymn_count)
      and has_different_melodies(pairings, book.melodies)) {
    panic("a full flow gives each hymn a melody of its own")
  }

  Service { pairings }
}

// Whether each hymn has a tune that suits it, with its true penalty and way, and no two share a
// melody.
spec fn is_service(pairings: [Pairing], tunes: [Tune], hymns: [Hymn], standard: Standard) -> Bool {
  pairings.size == hymns.size and every h, pairing in pairings {
    is_suited(pairing, tunes, hymns[h], standard) and every other in 0..h {
      not is_same_melody(tunes, pairings[other].tune, pairing.tune)
    }
  }
}

// Returns enough of a hymn's best pairings to have `count` melodies, or else all of them. The other
// hymns can't take all of those melodies, so it never needs a worse one.
fn candidates_for(book: Tunebook, hymn: Hymn, standard: Standard, count: Size) -> List<Pairing> {
  claim are_candidates(result, book, hymn, none, standard, count)

  var wanted = count
  loop {
    best = book.best_pairings(hymn, standard, wanted)
    if best.size < wanted
        or count_melodies(best.map(pairing => pairing.tune), book.melodies) >= count {
      return best
    }

    wanted *= 2
  }
}

// Gives each hymn as many of its melodies as there are hymns. Candidates come best first, so a
// melody's later entries would never do better than its first.
fn offers_from(candidates: [List<Pairing>], melodies: [Size]) -> List<Offer> {
  claim result.size <= candidates.size * candidates.size
  claim every offer in result { offer.is_among(candidates) }

  var offers = List<Offer>(), seen = Set<Size>()
  for hymn, best in candidates {
    seen.clear()
    for pairing in best {
      invariant seen.size <= candidates.size and offers.size <= hymn * candidates.size + seen.size

      melody = melodies[pairing.tune]
      if seen.size < candidates.size and seen.add(melody) {
        offers.push(Offer { hymn, melody, pairing })
      }
    }
  }

  offers
}

fn is_one_for_each_hymn(picks: [Int], offers: [Offer], hymn_count: Size) -> Bool {
  claim if result {
    picks.size == hymn_count and every h, at in picks { offers.get(at)?.hymn == h }
  }

  for hymn, at in picks {
    if offers[at].hymn != hymn { return false }
  }

  picks.size == hymn_count
}

fn has_different_melodies(pairings: [Pairing], melodies: [Size]) -> Bool {
  claim if result { pairings.all_distinct(pairing => melodies[pairing.tune]) }

  Set.of(pairings.map(pairing => melodies[pairing.tune])).size == pairings.size
}

// One point of penalty outweighs the familiarity of all the service's tunes together.
fn cost_of(pairing: Pairing, book: Tunebook, hymn_count: Size) -> u32 {
  unfamiliarity = 100 - book.tunes[pairing.tune].familiarity
  cost = i128(pairing.penalty) * (100 * hymn_count + 1) + unfamiliarity
  u32.of(cost) else fail ServiceTooLarge {}
}

// Most often, every hymn can have a tune that's as good as its best. This tries for that as the
// flow would, so that ties fall the same way: the cheapest hymn first, each taking its first free
// melody. It returns the position of each hymn's offer.
fn without_compromise(offers: [Offer], costs: [u32], hymn_count: Size) -> List<Int>? {
  var firsts = List<Int>()
  for at, offer in offers {
    if at == 0 or offers[at - 1].hymn != offer.hymn { firsts.push(at) }
  }

  if firsts.size < hymn_count { return none }
  firsts.sort_by(first => costs[first])
  var picks = List.filled(hymn_count, 0), taken = Set<Size>()
  for first in firsts {
    hymn = offers[first].hymn
    at = first
      + try offers[first..].find_where(offer => offer.hymn != hymn or not taken.has(offer.melody))
    if offers[at].hymn != hymn or costs[at] != costs[first] { return none }
    picks[hymn] = at
    taken.add(offers[at].melody)
  }

  picks
}

// Hymns that outnumber the melodies among their offers.
data Crowded { hymns: List<Size> }

// Sends one unit of flow from a source through each hymn, and on through a melody to a sink. The
// offers are the first edges, and have to be in their hymns' order.
fn cheapest_matching(offers: [Offer], costs: [u32], hymn_count: Size) -> List<Int> {
  proved require every offer in offers { offer.hymn < hymn_count }
  claim if fails Crowded(crowded) { are_indexes(crowded.hymns, hymn_count) }
  claim if hymn_count <= 20_000 and offers.size <= 400_000_000 { never fails ServiceTooLarge }

  // Only the melodies that are among the offers get a node, in the book's order.
  var melodies = offers.map(offer => offer.melody).sorted()
  melodies.dedup()

  melody_count = melodies.size
  first_melody = hymn_count
  source = first_melody + melody_count
  sink = source + 1
  var edges = offers.map(offer => {
    (Int(offer.hymn), first_melody + melodies.partition_point(melody => melody < offer.melody))
  })

  for hymn in 0..hymn_count { edges.push((source, hymn)) }
  for melody in 0..melody_count { edges.push((first_melody + melody, sink)) }

  network = Network.from_edges(sink + 1, edges) else fail ServiceTooLarge {}
  all_costs = costs + List.filled(hymn_count + melody_count, u32(0))
  flow = network.min_cost_flow(source, sink, List.filled(edges.size, u32(1)), all_costs, hymn_count)
  if flow.total < hymn_count {
    fail Crowded { hymns: indexes_of_true(flow.is_source_side[..first_melody]) }
  }

  var picks = List<Int>()
  for edge in 0..offers.size {
    if flow.edge_flows[edge] > 0 { picks.push(edge) }
  }

  picks
}

fn indexes_of_true(flags: [Bool]) -> List<Size> {
  claim are_indexes(result, flags.size)

  var indexes = List<Size>()
  for index, flag in flags {
    if flag { indexes.push(index) }
  }

  indexes
}
