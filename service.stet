// Picks a different melody for each hymn of a service.

part proofs/service

import ./choices { ChoiceError, are_in_book, choice_at, chosen_pairings, keeps_choices }
import ./matching {
  Crowded, Offer, ServiceTooLarge, cheapest_matching, cost_of, offers_from, without_compromise,
}
import ./melodies { count_melodies, is_same_melody, melodies_among }
import ./shortages { TooFewTunes, are_indexes, has_all_for, is_real, shortage_of }
import ./tunebook { Pairing, Standard, Tunebook, is_suited }
import ./tunes { Tune }
import ./words { Hymn }

// Holds a pairing for each hymn, in the hymns' order.
pub data Service { pairings: List<Pairing> }

// Returns the suitable tunes that have the least total penalty, and of those, the most familiar.
pub fn Service.plan(book: Tunebook, hymns: [Hymn], standard: Standard = Standard {}) -> Service
    fails TooFewTunes | ServiceTooLarge {
  claim if succeeds {
    result.pairings.size == hymns.size
      and result.pairings.all_distinct(pairing => book.melodies[pairing.tune])
  }

  claim if succeeds { is_service(result.pairings, book.tunes, hymns, standard) }

  // A refusal names hymns that really are short of melodies, so no service could have been planned.
  claim if fails TooFewTunes(shortage) { is_real(shortage, book, hymns, [], standard) }
  claim if fails TooFewTunes(_) {
    every other: List<Pairing> { not is_service(other, book.tunes, hymns, standard) }
  } by {
    if fails TooFewTunes(shortage) { rules_out_services(shortage, book, hymns, [], standard) }
  }

  claim if hymns.size <= 20_000 and hymns.size * standard.max_penalty <= 40_000_000 {
    never fails ServiceTooLarge
  }

  candidates = hymns.map(hymn => candidates_for(book, hymn, standard, hymns.size))
  proof shortages_are_real(candidates, book, hymns, [], standard)
  service_from(candidates, book)
}

// The same, but keeps the tunes that are already chosen. `choices` has an index into the book, or
// none, for each place in the service, and may stop short of the last.
pub fn Service.plan_around(
  book: Tunebook,
  hymns: [Hymn],
  choices: [Int?],
  standard: Standard = Standard {},
) -> Service fails ChoiceError | TooFewTunes | ServiceTooLarge {
  // A chosen tune is never swapped, and never excuses a service from the rules.
  claim if succeeds { keeps_choices(result.pairings, choices) }
  claim if succeeds { is_service(result.pairings, book.tunes, hymns, standard) }

  // A refusal names a real fault, so no service could have kept the choices.
  claim if not are_in_book(choices, choices.size, book.tunes) { fails ChoiceError(:not_in_book(_)) }
  claim if fails ChoiceError(error) { error.is_real(book.tunes, hymns, choices, standard) }
  claim if fails TooFewTunes(shortage) { is_real(shortage, book, hymns, choices, standard) }
  claim if fails ChoiceError(_) or fails TooFewTunes(_) {
    every other: List<Pairing> {
      not (is_service(other, book.tunes, hymns, standard) and keeps_choices(other, choices))
    }
  } by {
    if fails TooFewTunes(shortage) { rules_out_services(shortage, book, hymns, choices, standard) }
  }

  claim if hymns.size <= 20_000 and hymns.size * standard.max_penalty <= 40_000_000 {
    never fails ServiceTooLarge
  }

  chosen = chosen_pairings(book, hymns, choices, standard)
  var candidates = List<List<Pairing>>()
  for place, hymn in hymns {
    invariant candidates.size == place and every h, best in candidates {
      are_candidates(best, book, hymns[h], choice_at(choices, h), standard, hymns.size)
    }

    candidates.push(
      if chosen[place] is some(pairing) {
        [pairing]
      } else {
        candidates_for(book, hymn, standard, hymns.size)
      }
    )
  }

  proof shortages_are_real(candidates, book, hymns, choices, standard)
  service_from(candidates, book)
}

// Gives each hymn one of its candidates, which come best first.
fn service_from(candidates: [List<Pairing>], book: Tunebook) -> Service
    fails TooFewTunes | ServiceTooLarge {
  claim if succeeds {
    result.pairings.size == candidates.size
      and result.pairings.all_distinct(pairing => book.melodies[pairing.tune])
      and every h, pairing in result.pairings { candidates[h].has(pairing) }
  }

  claim if fails TooFewTunes(shortage) {
    are_indexes(shortage.hymns, candidates.size) and shortage.is_true_of(candidates, book.melodies)
  }

  claim if candidates.size <= 20_000 and every best in candidates {
    every pairing in best { candidates.size * pairing.penalty <= 40_000_000 }
  } {
    never fails ServiceTooLarge
  }

  hymn_count = candidates.size
  offers = offers_from(candidates, book.melodies)
  costs = offers.map(offer => cost_of(offer.pairing, book, hymn_count))
  picks = without_compromise(offers, costs, hymn_count)
    else (cheapest_matching(offers, costs, hymn_count) catch Crowded(crowded) {
      shortage = shortage_of(crowded.hymns, candidates, book.melodies)
        else panic("a flow falls short only where hymns do")
      fail shortage
    })

  pairings = picks.map(at => offers[at].pairing)
  if not (is_one_for_each_hymn(picks, offers, hymn_count)
      and has_different_melodies(pairings, book.melodies)) {
    panic("a full flow gives each hymn a melody of its own")
  }

  Service { pairings }
}

// Whether each hymn has a tune that suits it, with its true penalty and way, and no two share a
// melody.
spec fn is_service(pairings: [Pairing], tunes: [Tune], hymns: [Hymn], standard: Standard) -> Bool {
  pairings.size == hymns.size and every h, pairing in pairings {
    is_suited(pairing, tunes, hymns[h], standard) and every other in 0..h {
      not is_same_melody(tunes, pairings[other].tune, pairing.tune)
    }
  }
}

// Returns enough of a hymn's best pairings to have `count` melodies, or else all of them. The other
// hymns can't take all of those melodies, so it never needs a worse one.
fn candidates_for(book: Tunebook, hymn: Hymn, standard: Standard, count: Size) -> List<Pairing> {
  claim are_candidates(result, book, hymn, none, standard, count)

  var wanted = count
  loop {
    best = book.best_pairings(hymn, standard, wanted)
    if best.size < wanted
        or count_melodies(best.map(pairing => pairing.tune), book.melodies) >= count {
      return best
    }

    wanted *= 2
  }
}

fn is_one_for_each_hymn(picks: [Int], offers: [Offer], hymn_count: Size) -> Bool {
  claim if result {
    picks.size == hymn_count and every h, at in picks { offers.get(at)?.hymn == h }
  }

  for hymn, at in picks {
    if offers[at].hymn != hymn { return false }
  }

  picks.size == hymn_count
}

fn has_different_melodies(pairings: [Pairing], melodies: [Size]) -> Bool {
  claim if result { pairings.all_distinct(pairing => melodies[pairing.tune]) }

  Set.of(pairings.map(pairing => melodies[pairing.tune])).size == pairings.size
}
