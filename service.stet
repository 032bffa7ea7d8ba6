// Picks a different tune for each hymn of a service.

part proofs/service

import graph { Network }
import ./melodies { is_same_melody }
import ./tunebook { Pairing, Standard, Tunebook, are_best_pairings, best_pairings, suited_cost }
import ./tunes { Tune }
import ./words { Hymn }

// Holds a pairing for each hymn, in the hymns' order.
pub data Service { pairings: List<Pairing> }

// These hymns outnumber the tunes that suit any of them, so the service needs other words or a
// looser standard. Both lists hold indexes, in rising order.
pub data TooFewTunes { hymns: List<Size>, tunes: List<Size> }

TooFewTunes is Shown {
  fn text(self) -> Text {
    "only {@tunes.size.with_noun("tune", "tunes")} would do for the hymns at indexes {@hymns}"
  }
}

// The solver's costs have 32 bits, which a penalty times the number of hymns outgrows at about 40
// million.
pub data ServiceTooLarge {}

ServiceTooLarge is Shown {
  fn text(self) -> Text {
    "the service has too many hymns with penalties as high as these"
  }
}

// One of the tunes that a hymn could have.
data Choice { hymn: Size, pairing: Pairing }

// Returns the suitable tunes that have the least total penalty, and of those, the most familiar.
pub fn Service.plan(book: Tunebook, hymns: [Hymn], standard: Standard = Standard {}) -> Service
    fails TooFewTunes | ServiceTooLarge {
  claim if succeeds {
    result.pairings.size == hymns.size and has_different_tunes(result.pairings)
  }

  claim if succeeds { is_service(result.pairings, book.tunes, hymns, standard) }

  // A refusal names hymns that really are short of tunes, so no service could have been planned.
  claim if fails TooFewTunes(shortage) { is_real(shortage, book.tunes, hymns, standard) }
  claim if fails TooFewTunes(_) {
    every other: List<Pairing> { not is_service(other, book.tunes, hymns, standard) }
  } by {
    if fails TooFewTunes(shortage) { rules_out_services(shortage, book.tunes, hymns, standard) }
  }

  claim if hymns.size <= 20_000 and hymns.size * standard.max_penalty <= 40_000_000 {
    never fails ServiceTooLarge
  }

  choices = choices_for(book, hymns, standard)
  costs = choices.map(choice => cost_of(choice.pairing, book, hymns.size))
  picks = without_compromise(choices, costs, hymns.size)
    else cheapest_matching(choices, costs, hymns.size)
  pairings = picks.map(at => choices[at].pairing)
  if not (is_one_for_each_hymn(picks, choices, hymns.size) and has_different_tunes(pairings)) {
    panic("a full flow gives each hymn a tune of its own")
  }

  Service { pairings }
}

// Whether each hymn has a tune that suits it, with its true penalty, and no two share a melody.
spec fn is_service(pairings: [Pairing], tunes: [Tune], hymns: [Hymn], standard: Standard) -> Bool {
  pairings.size == hymns.size and every h, pairing in pairings {
    suited_cost(tunes, pairing.tune, hymns[h], standard) == pairing.penalty
      and every other in 0..h {
        not is_same_melody(tunes, pairings[other].tune, pairing.tune)
      }
  }
}

// Whether it lists more hymns than tunes, and every tune that suits one of those hymns.
spec fn is_real(shortage: TooFewTunes, tunes: [Tune], hymns: [Hymn], standard: Standard) -> Bool {
  shortage.tunes.size < shortage.hymns.size
    and are_indexes(shortage.hymns, hymns.size)
    and every h in shortage.hymns { has_all_suited(shortage.tunes, tunes, hymns[h], standard) }
}

spec fn are_indexes(indexes: [Size], end: Int) -> Bool {
  every i in 0..indexes.size {
    indexes[i] < end and every j in 0..i { indexes[j] < indexes[i] }
  }
}

spec fn has_all_suited(listed: [Size], tunes: [Tune], hymn: Hymn, standard: Standard) -> Bool {
  every index in 0..tunes.size {
    suited_cost(tunes, index, hymn, standard) is none or listed.has(index)
  }
}

// The other hymns can't take all of a hymn's best n tunes, so it never needs a worse one.
fn choices_for(book: Tunebook, hymns: [Hymn], standard: Standard) -> List<Choice> {
  claim result.size <= hymns.size * hymns.size
  claim every choice in result { choice.suits(book.tunes, hymns, standard) }
  claim every h, hymn in hymns {
    are_enough(result, h, book.tunes, hymn, standard, hymns.size)
  }

  var choices = List<Choice>()
  for index, hymn in hymns {
    invariant choices.size <= index * hymns.size
    invariant every choice in choices { choice.suits(book.tunes, hymns, standard) }
    invariant every h in 0..index {
      are_enough(choices, h, book.tunes, hymns[h], standard, hymns.size)
    }

    spec before = choices
    best = best_pairings(book, hymn, standard, hymns.size)
    for at, pairing in best {
      invariant choices.size == before.size + at and choices[..before.size] == before

      choices.push(Choice { hymn: index, pairing })
    }

    proof best_are_enough(choices, index, best, book.tunes, hymn, standard, hymns.size)
  }

  choices
}

fn is_one_for_each_hymn(picks: [Int], choices: [Choice], hymn_count: Size) -> Bool {
  claim if result {
    picks.size == hymn_count and every h, at in picks { choices.get(at)?.hymn == h }
  }

  for hymn, at in picks {
    if choices[at].hymn != hymn { return false }
  }

  picks.size == hymn_count
}

fn has_different_tunes(pairings: [Pairing]) -> Bool {
  claim if result { pairings.all_distinct(pairing => pairing.tune) }

  Set.of(pairings.map(pairing => pairing.tune)).size == pairings.size
}

// One point of penalty outweighs the familiarity of all the service's tunes together.
fn cost_of(pairing: Pairing, book: Tunebook, hymn_count: Size) -> u32 {
  unfamiliarity = 100 - book.tunes[pairing.tune].familiarity
  cost = i128(pairing.penalty) * (100 * hymn_count + 1) + unfamiliarity
  u32.of(cost) else fail ServiceTooLarge {}
}

// Most often, every hymn can have a tune that's as good as its best. This tries for that as the
// flow would, so that ties fall the same way: the cheapest hymn first, each taking its first free
// tune. It returns the position of each hymn's choice.
fn without_compromise(choices: [Choice], costs: [u32], hymn_count: Size) -> List<Int>? {
  var firsts = List<Int>()
  for at, choice in choices {
    if at == 0 or choices[at - 1].hymn != choice.hymn { firsts.push(at) }
  }

  if firsts.size < hymn_count { return none }
  firsts.sort_by(first => costs[first])
  var picks = List.filled(hymn_count, 0), taken = Set<Size>()
  for first in firsts {
    hymn = choices[first].hymn
    at = first + try choices[first..].find_where(
      choice => choice.hymn != hymn or not taken.has(choice.pairing.tune)
    )
    if choices[at].hymn != hymn or costs[at] != costs[first] { return none }
    picks[hymn] = at
    taken.add(choices[at].pairing.tune)
  }

  picks
}

// Sends one unit of flow from a source through each hymn, and on through a tune to a sink. The
// choices are the first edges, and have to be in their hymns' order.
fn cheapest_matching(choices: [Choice], costs: [u32], hymn_count: Size) -> List<Int> {
  proved require every choice in choices { choice.hymn < hymn_count }
  claim if fails TooFewTunes(shortage) {
    shortage.hymns.size <= hymn_count
      and are_indexes(shortage.hymns, hymn_count)
      and shortage.is_true_of(choices)
  }

  claim if hymn_count <= 20_000 and choices.size <= 400_000_000 { never fails ServiceTooLarge }

  // Only the tunes that are among the choices get a node, in the book's order.
  var tunes = choices.map(choice => choice.pairing.tune).sorted()
  tunes.dedup()

  tune_count = tunes.size
  first_tune = hymn_count
  source = first_tune + tune_count
  sink = source + 1
  var edges = choices.map(choice => {
    (Int(choice.hymn), first_tune + tunes.partition_point(tune => tune < choice.pairing.tune))
  })

  for hymn in 0..hymn_count { edges.push((source, hymn)) }
  for tune in 0..tune_count { edges.push((first_tune + tune, sink)) }

  network = Network.from_edges(sink + 1, edges) else fail ServiceTooLarge {}
  all_costs = costs + List.filled(hymn_count + tune_count, u32(0))
  flow = network.min_cost_flow(source, sink, List.filled(edges.size, u32(1)), all_costs, hymn_count)
  if flow.total < hymn_count {
    shortage = TooFewTunes {
      hymns: indexes_of_true(flow.is_source_side[..first_tune]),
      tunes: indexes_of_true(flow.is_source_side[first_tune..source]).map(node => tunes[node]),
    }

    if not shortage.is_true_of(choices) { panic("a flow falls short only where hymns do") }
    proof few_indexes(shortage.hymns, hymn_count)
    fail shortage
  }

  var picks = List<Int>()
  for edge in 0..choices.size {
    if flow.edge_flows[edge] > 0 { picks.push(edge) }
  }

  picks
}

// Whether the hymns outnumber the tunes, and have no choices but those.
fn TooFewTunes.is_true_of(self, choices: [Choice]) -> Bool {
  claim if result {
    @tunes.size < @hymns.size and every h in @hymns { has_all_choices(@tunes, choices, h) }
  }

  (hymns, tunes) = (Set.of(@hymns), Set.of(@tunes))
  @tunes.size < @hymns.size
    and choices.all(choice => not hymns.has(choice.hymn) or tunes.has(choice.pairing.tune))
}

fn indexes_of_true(flags: [Bool]) -> List<Size> {
  claim are_indexes(result, flags.size)

  var indexes = List<Size>()
  for index, flag in flags {
    if flag { indexes.push(index) }
  }

  indexes
}
