// Why a catalog's hits, and those that are too high for a lane, are a hymn's pairings.

part of tunebook

// Whether a ranking has every tune, in the order in which ties are settled.
spec fn ranks_all(ranking: [Size], tunes: [Tune]) -> Bool {
  ranking.size == tunes.size
    and (every index in 0..tunes.size {
      any each in ranking { each == index }
    })
    and every r in 0..ranking.size {
      ranking[r] < tunes.size and every q in 0..r { wins_tie(ranking[q], ranking[r], tunes) }
    }
}

proof fn best_are_all(found: [Pairing], tunes: [Tune], hymn: Hymn, standard: Standard) {
  require are_best_pairings(found, tunes, hymn, standard, tunes.size)
  claim are_pairings(found, tunes, hymn, standard)

  pigeonhole_in_range(found, pairing => pairing.tune, 0, tunes.size)
}

proof fn hits_are_pairings(
  found: [Pairing],
  hits: [Hit],
  tunes: [Tune],
  ranking: [Size],
  hymn: Hymn,
  way: Way,
  standard: Standard,
  count: Int,
) {
  spec wanted = Wanted {
    tunes,
    ranking,
    hymn,
    way,
    max_penalty: standard.max_penalty,
    min_familiarity: standard.min_familiarity,
  }

  require ranks_all(ranking, tunes), wanted.are_best(hits, count), found.size == hits.size
  require every i, hit in hits {
    ranking.get(rank_of(hit)) == found[i].tune and found[i].penalty == penalty_of(hit)
  }

  claim are_best_pairings(found, tunes, hymn, standard, count)
}

spec fn is_beyond(pairing: Pairing, tunes: [Tune], hymn: Hymn, standard: Standard) -> Bool {
  is_suited(pairing, tunes, hymn, standard) and pairing.penalty >= too_high
}

spec fn has_if_beyond(
  found: [Pairing],
  index: Int,
  tunes: [Tune],
  hymn: Hymn,
  standard: Standard,
) -> Bool {
  (suited_cost(tunes, index, hymn, standard) else 0) < too_high
    or any pairing in found { pairing.tune == index }
}

spec fn are_pairings_beyond(
  found: [Pairing],
  tunes: [Tune],
  hymn: Hymn,
  standard: Standard,
) -> Bool {
  are_suited_in_order(found, tunes, hymn, standard)
    and (every pairing in found { pairing.penalty >= too_high })
    and every index in 0..tunes.size { has_if_beyond(found, index, tunes, hymn, standard) }
}

// A search for a hymn without its stresses finds each tune that suits it at any penalty, in the way
// that it's sung, and in the order in which ties are settled.
proof fn finds_singable(
  found: [Pairing],
  tunes: [Tune],
  hymn: Hymn,
  light: Hymn,
  standard: Standard,
) {
  spec free = Standard { ..standard, max_penalty: 0 }

  require is_light_copy(light, hymn), are_best_pairings(found, tunes, light, free, tunes.size)

  claim every i, pairing in found {
    tunes.get(pairing.tune) is some(tune)
      and tune.familiarity >= standard.min_familiarity
      and way_of(hymn, tune) == pairing.way
      and (standard.allows_doubling or pairing.way is :as_written)
      and every j in 0..i { wins_tie(found[j].tune, pairing.tune, tunes) }
  }

  claim every index in 0..tunes.size {
    suited_cost(tunes, index, hymn, standard) is none
      or any pairing in found { pairing.tune == index }
  }

  best_are_all(found, tunes, light, free)
  prove every index in 0..tunes.size {
    way_of(light, tunes[index]) == way_of(hymn, tunes[index])
      and hymn_cost(light, tunes[index]) is none | some(0)
  } by {
    light_hymn_is_free(light, hymn, tunes[index], :as_written)
    light_hymn_is_free(light, hymn, tunes[index], :in_pairs)
    light_hymn_is_free(light, hymn, tunes[index], :twice_through)
  }
}
