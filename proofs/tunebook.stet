// Why a catalog's hits, and those that are too high for a lane, are a hymn's pairings.

part of tunebook

// Whether a ranking has every tune, in the order in which ties are settled.
spec fn ranks_all(ranking: [Size], tunes: [Tune]) -> Bool {
  ranking.size == tunes.size
    and (every index in 0..tunes.size {
      any each in ranking { each == index }
    })
    and every r in 0..ranking.size {
      ranking[r] < tunes.size and every q in 0..r { wins_tie(ranking[q], ranking[r], tunes) }
    }
}

proof fn best_are_all(found: [Pairing], tunes: [Tune], hymn: Hymn, standard: Standard) {
  require are_best_pairings(found, tunes, hymn, standard, tunes.size)
  claim are_pairings(found, tunes, hymn, standard)

  pigeonhole_in_range(found, pairing => pairing.tune, 0, tunes.size)
}

proof fn hits_are_pairings(
  found: [Pairing],
  hits: [Hit],
  tunes: [Tune],
  ranking: [Size],
  hymn: Hymn,
  standard: Standard,
  count: Int,
) {
  spec wanted = Wanted {
    tunes,
    ranking,
    hymn,
    max_penalty: standard.max_penalty,
    min_familiarity: standard.min_familiarity,
  }

  require ranks_all(ranking, tunes), wanted.are_best(hits, count), found.size == hits.size
  require every i, hit in hits {
    ranking.get(rank_of(hit)) == found[i].tune and found[i].penalty == penalty_of(hit)
  }

  claim are_best_pairings(found, tunes, hymn, standard, count)
}

spec fn is_beyond(pairing: Pairing, tunes: [Tune], hymn: Hymn, standard: Standard) -> Bool {
  suited_cost(tunes, pairing.tune, hymn, standard) == pairing.penalty
    and pairing.penalty >= too_high
}

spec fn has_if_beyond(
  found: [Pairing],
  index: Int,
  tunes: [Tune],
  hymn: Hymn,
  standard: Standard,
) -> Bool {
  (suited_cost(tunes, index, hymn, standard) else 0) < too_high
    or any pairing in found { pairing.tune == index }
}

spec fn are_pairings_beyond(
  found: [Pairing],
  tunes: [Tune],
  hymn: Hymn,
  standard: Standard,
) -> Bool {
  are_suited_in_order(found, tunes, hymn, standard)
    and (every pairing in found { pairing.penalty >= too_high })
    and every index in 0..tunes.size { has_if_beyond(found, index, tunes, hymn, standard) }
}

// A search for a hymn without its stresses finds each familiar tune that can carry it, by rank.
proof fn finds_singable(
  hits: [Hit],
  tunes: [Tune],
  ranking: [Size],
  hymn: Hymn,
  light: Hymn,
  min_familiarity: Int,
) {
  spec wanted = Wanted { tunes, ranking, hymn: light, max_penalty: 0, min_familiarity }

  require ranks_all(ranking, tunes), is_light_copy(light, hymn), wanted.are_best(hits, tunes.size)

  claim every i, hit in hits {
    rank_of(hit) < ranking.size
      and tunes[ranking[rank_of(hit)]].familiarity >= min_familiarity
      and every j in 0..i { rank_of(hits[j]) < rank_of(hit) }
  }

  claim every rank in 0..ranking.size {
    if tunes[ranking[rank]].familiarity >= min_familiarity
        and way_cost(hymn, tunes[ranking[rank]], :as_written) is not none {
      any hit in hits { rank_of(hit) == rank }
    }
  } by {
    light_hymn_is_free(light, hymn, tunes[ranking[rank]], :as_written)
  }

  pigeonhole_in_range(hits, hit => rank_of(hit), 0, ranking.size)
}
