// Picks a different tune for each hymn of a service.

import graph { Network }
import ./tunebook { Pairing, Standard, Tunebook, best_pairings }
import ./words { Hymn }

// Holds a pairing for each hymn, in the hymns' order.
pub data Service { pairings: List<Pairing> }

// These hymns outnumber the tunes that suit any of them, so the service needs other words or a
// looser standard. Both lists hold indexes, in rising order.
pub data TooFewTunes { hymns: List<Size>, tunes: List<Size> }

TooFewTunes is Shown {
  fn text(self) -> Text {
    "only {@tunes.size.with_noun("tune", "tunes")} would do for the hymns at indexes {@hymns}"
  }
}

// The solver's costs have 32 bits, which a penalty times the number of hymns outgrows at about 40
// million.
pub data ServiceTooLarge {}

ServiceTooLarge is Shown {
  fn text(self) -> Text {
    "the service has too many hymns with penalties as high as these"
  }
}

// One of the tunes that a hymn could have.
data Choice { hymn: Size, pairing: Pairing }

// Returns the suitable tunes that have the least total penalty, and of those, the most familiar.
pub fn Service.plan(book: Tunebook, hymns: [Hymn], standard: Standard = Standard {}) -> Service
    fails TooFewTunes | ServiceTooLarge {
  claim if succeeds {
    result.pairings.size == hymns.size and has_different_tunes(result.pairings)
  }

  // The other hymns can't take all of a hymn's best n tunes, so it never needs a worse one.
  var choices = List<Choice>()
  for index, hymn in hymns {
    for pairing in best_pairings(book, hymn, standard, hymns.size) {
      choices.push(Choice { hymn: index, pairing })
    }
  }

  costs = choices.map(choice => cost_of(choice.pairing, book, hymns.size))
  pairings = without_compromise(choices, costs, hymns.size)
    else cheapest_matching(choices, costs, hymns.size)
  if pairings.size != hymns.size or not has_different_tunes(pairings) {
    panic("a full flow gives each hymn a tune of its own")
  }

  Service { pairings }
}

fn has_different_tunes(pairings: [Pairing]) -> Bool {
  Set.of(pairings.map(pairing => pairing.tune)).size == pairings.size
}

// One point of penalty outweighs the familiarity of all the service's tunes together.
fn cost_of(pairing: Pairing, book: Tunebook, hymn_count: Size) -> u32 {
  unfamiliarity = 100 - book.tunes[pairing.tune].familiarity
  cost = i128(pairing.penalty) * (100 * hymn_count + 1) + unfamiliarity
  u32.of(cost) else fail ServiceTooLarge {}
}

// Most often, every hymn can have a tune that's as good as its best. This tries for that as the
// flow would, so that ties fall the same way: the cheapest hymn first, each taking its first free
// tune.
fn without_compromise(choices: [Choice], costs: [u32], hymn_count: Size) -> List<Pairing>? {
  var firsts = List<Int>()
  for at, choice in choices {
    if at == 0 or choices[at - 1].hymn != choice.hymn { firsts.push(at) }
  }

  if firsts.size < hymn_count { return none }
  firsts.sort_by(first => costs[first])
  var chosen = List.filled(hymn_count, Pairing { tune: 0, penalty: 0 }), taken = Set<Size>()
  for first in firsts {
    hymn = choices[first].hymn
    at = first + try choices[first..].find_where(
      choice => choice.hymn != hymn or not taken.has(choice.pairing.tune)
    )
    if choices[at].hymn != hymn or costs[at] != costs[first] { return none }
    chosen[hymn] = choices[at].pairing
    taken.add(choices[at].pairing.tune)
  }

  chosen
}

// Sends one unit of flow from a source through each hymn, and on through a tune to a sink. The
// choices are the first edges, and have to be in their hymns' order.
fn cheapest_matching(choices: [Choice], costs: [u32], hymn_count: Size) -> List<Pairing> {
  // Only the tunes that are among the choices get a node, in the book's order.
  var tunes = choices.map(choice => choice.pairing.tune).sorted()
  tunes.dedup()

  tune_count = tunes.size
  first_tune = hymn_count
  source = first_tune + tune_count
  sink = source + 1
  var edges = choices.map(choice => {
    (Int(choice.hymn), first_tune + tunes.partition_point(tune => tune < choice.pairing.tune))
  })

  for hymn in 0..hymn_count { edges.push((source, hymn)) }
  for tune in 0..tune_count { edges.push((first_tune + tune, sink)) }

  network = Network.from_edges(sink + 1, edges) else fail ServiceTooLarge {}
  all_costs = costs + List.filled(hymn_count + tune_count, u32(0))
  flow = network.min_cost_flow(source, sink, List.filled(edges.size, u32(1)), all_costs, hymn_count)
  if flow.total < hymn_count {
    fail TooFewTunes {
      hymns: indexes_of_true(flow.is_source_side[..first_tune]),
      tunes: indexes_of_true(flow.is_source_side[first_tune..source]).map(node => tunes[node]),
    }
  }

  var chosen = List<Pairing>()
  for edge, choice in choices {
    if flow.edge_flows[edge] > 0 { chosen.push(choice.pairing) }
  }

  chosen
}

fn indexes_of_true(flags: [Bool]) -> List<Size> {
  var indexes = List<Size>()
  for index, flag in flags {
    if flag { indexes.push(index) }
  }

  indexes
}
