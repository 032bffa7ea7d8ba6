// Why a catalog's hits, and those that are too high for a lane, are a hymn's pairings.

part of tunebook

// Whether a ranking has every tune, in the order in which ties are settled.
spec fn ranks_all(ranking: [Size], tunes: [Tune]) -> Bool {
  ranking.size == tunes.size
    and (every index in 0..tunes.size {
      any each in ranking { each == index }
    })
    and every r in 0..ranking.size {
      ranking[r] < tunes.size and every q in 0..r { wins_tie(ranking[q], ranking[r], tunes) }
    }
}

proof fn best_are_all(found: [Pairing], tunes: [Tune], hymn: Hymn, standard: Standard) {
  require are_best_pairings(found, tunes, hymn, standard, tunes.size)
  claim are_pairings(found, tunes, hymn, standard)

  pigeonhole_in_range(found, pairing => pairing.tune, 0, tunes.size)
}

// Whether these are the best `count` of the pairings whose ways are from `first` up to `end`.
spec fn are_best_in(
  first: Int,
  end: Int,
  found: [Pairing],
  tunes: [Tune],
  hymn: Hymn,
  standard: Standard,
  count: Int,
) -> Bool {
  found.size <= count
    and are_suited_in_order(found, tunes, hymn, standard)
    and (every pairing in found { first <= Int(pairing.way) < end })
    and every index in 0..tunes.size {
      if suited_cost(tunes, index, hymn, standard) is some(cost)
          and way_of(hymn, tunes[index]) is some(way)
          and first <= Int(way) < end {
        account_for(found, index, cost, tunes, count)
      }
    }
}

// Whether a tune is among the pairings, or is too poor to be.
spec fn account_for(found: [Pairing], index: Int, cost: Int, tunes: [Tune], count: Int) -> Bool {
  (any pairing in found { pairing.tune == index })
    or (found.size == count
      and every pairing in found { comes_before(pairing, index, cost, tunes) })
}

spec fn precedes(a: Pairing, b: Pairing, tunes: [Tune]) -> Bool {
  comes_before(a, b.tune, b.penalty, tunes)
}

spec fn are_in_order(found: [Pairing], tunes: [Tune]) -> Bool {
  every i in 0..found.size {
    found[i].tune < tunes.size and every j in 0..i { precedes(found[j], found[i], tunes) }
  }
}

// Whether a merge has a list's first `count` pairings, and is no worse than it in any of those
// places.
spec fn takes_in(all: [Pairing], part: [Pairing], count: Int, tunes: [Tune]) -> Bool {
  0 <= count <= min(part.size, all.size) and every i in 0..count {
    all.has(part[i]) and (all[i] == part[i] or precedes(all[i], part[i], tunes))
  }
}

spec fn is_merge_of(all: [Pairing], a: [Pairing], b: [Pairing], tunes: [Tune]) -> Bool {
  are_in_order(all, tunes)
    and (every pairing in all { a.has(pairing) or b.has(pairing) })
    and takes_in(all, a, a.size, tunes)
    and takes_in(all, b, b.size, tunes)
}

proof fn merged_are_best(
  all: [Pairing],
  earlier: [Pairing],
  own: [Pairing],
  way: Int,
  tunes: [Tune],
  hymn: Hymn,
  standard: Standard,
  count: Int,
) {
  require 0 <= way, is_merge_of(all, earlier, own, tunes)
  require are_best_in(0, way, earlier, tunes, hymn, standard, count)
  require are_best_in(way, way + 1, own, tunes, hymn, standard, count)

  spec best = all[..min(count, all.size)]
  claim are_best_in(0, way + 1, best, tunes, hymn, standard, count)

  prove every index in 0..tunes.size {
    if suited_cost(tunes, index, hymn, standard) is some(cost)
        and way_of(hymn, tunes[index]) is some(sung)
        and Int(sung) <= way {
      account_for(best, index, cost, tunes, count)
    }
  }
}

proof fn hits_are_pairings(
  found: [Pairing],
  hits: [Hit],
  tunes: [Tune],
  ranking: [Size],
  hymn: Hymn,
  way: Way,
  standard: Standard,
  count: Int,
) {
  spec wanted = Wanted {
    tunes,
    ranking,
    hymn,
    way,
    max_penalty: standard.max_penalty,
    min_familiarity: standard.min_familiarity,
  }

  require ranks_all(ranking, tunes), wanted.are_best(hits, count), found.size == hits.size
  require every i, hit in hits {
    ranking.get(rank_of(hit)) == found[i].tune
      and found[i].penalty == penalty_of(hit)
      and found[i].way == way
  }

  require way is :as_written or standard.allows_doubling

  claim are_best_in(Int(way), Int(way) + 1, found, tunes, hymn, standard, count)
}

spec fn is_beyond(pairing: Pairing, tunes: [Tune], hymn: Hymn, standard: Standard) -> Bool {
  is_suited(pairing, tunes, hymn, standard) and pairing.penalty >= too_high
}

spec fn has_if_beyond(
  found: [Pairing],
  index: Int,
  tunes: [Tune],
  hymn: Hymn,
  standard: Standard,
) -> Bool {
  (suited_cost(tunes, index, hymn, standard) else 0) < too_high
    or any pairing in found { pairing.tune == index }
}

spec fn are_pairings_beyond(
  found: [Pairing],
  tunes: [Tune],
  hymn: Hymn,
  standard: Standard,
) -> Bool {
  are_suited_in_order(found, tunes, hymn, standard)
    and (every pairing in found { pairing.penalty >= too_high })
    and every index in 0..tunes.size { has_if_beyond(found, index, tunes, hymn, standard) }
}

// A search for the stressless hymn finds each tune that suits the hymn at any penalty, in the way
// that it's sung, and in the order in which ties are settled.
proof fn finds_singable(
  found: [Pairing],
  tunes: [Tune],
  hymn: Hymn,
  stressless: Hymn,
  standard: Standard,
) {
  spec free = Standard { ..standard, max_penalty: 0 }

  require is_stressless_copy(stressless, hymn),
    are_best_pairings(found, tunes, stressless, free, tunes.size)

  claim every i, pairing in found {
    tunes.get(pairing.tune) is some(tune)
      and tune.familiarity >= standard.min_familiarity
      and way_of(hymn, tune) == pairing.way
      and (standard.allows_doubling or pairing.way is :as_written)
      and every j in 0..i { wins_tie(found[j].tune, pairing.tune, tunes) }
  }

  claim every index in 0..tunes.size {
    suited_cost(tunes, index, hymn, standard) is none
      or any pairing in found { pairing.tune == index }
  }

  best_are_all(found, tunes, stressless, free)
  prove every index in 0..tunes.size {
    way_of(stressless, tunes[index]) == way_of(hymn, tunes[index])
      and hymn_cost(stressless, tunes[index]) is none | some(0)
  } by {
    stressless_hymn_is_free(stressless, hymn, tunes[index], :as_written)
    stressless_hymn_is_free(stressless, hymn, tunes[index], :in_pairs)
    stressless_hymn_is_free(stressless, hymn, tunes[index], :twice_through)
  }
}
