// Finds the tunes that suit a hymn.

part proofs/tunebook

import parallel
import ./catalog { Catalog, Hit, Wanted, are_catalogs_of, catalogs_of, penalty_of, rank_of }
import ./doubling { Way }
import ./layout { Layout }
import ./melodies { are_melodies_of, melodies_of }
import ./query { Query }
import ./rows { ExactPenalty, too_high }
import ./rules { hymn_cost, way_of }
import ./stressless {
  is_stressless_copy, stressless_hymn_is_free, stressless_lines, stressless_query,
}
import ./tunes { Familiarity, Tune }
import ./words { Hymn }

// What a tune has to meet to suit a hymn. The default allows a verse one reversed pair of stresses
// and a little more, and leaves out the tunes that nobody knows. Without doubling, a tune only
// suits a hymn that it carries as written.
pub data Standard {
  max_penalty: Size = 12,
  min_familiarity: Familiarity = 1,
  allows_doubling: Bool = true,
}

// `tune` is an index into the tunebook's tunes, and `penalty` is that of the hymn's worst verse.
pub data Pairing { tune: Size, penalty: Size, way: Way = :as_written }

// A tune's rank is its position in `ranking`, which holds their indexes, most familiar first.
// `melodies` has a number for each tune, which the entries of one melody share.
pub type Tunebook {
  pub readonly tunes: List<Tune>,
  internal readonly melodies: List<Size>,
  ranking: List<Size>,
  catalogs: List<Catalog>,
}
  claim are_melodies_of(@melodies, @tunes)
  claim ranks_all(@ranking, @tunes) and are_catalogs_of(@catalogs, @tunes, @ranking)

pub fn Tunebook.new(take tunes: List<Tune>) -> Tunebook {
  claim result.tunes == tunes

  var ranking = List.filled_by(tunes.size, index => Size(index))
  ranking.sort_by_int(index => -tunes[index].familiarity)
  catalogs = catalogs_of(tunes, ranking)
  melodies = melodies_of(tunes)
  Tunebook { tunes, melodies, ranking, catalogs }
}

// Returns every tune that suits the hymn, lowest penalty first. Ties go to the more familiar tune,
// and then to the earlier one.
pub fn Tunebook.pairings(self, hymn: Hymn, standard: Standard = Standard {}) -> List<Pairing> {
  claim are_pairings(result, @tunes, hymn, standard)

  found = @best_pairings(hymn, standard, @tunes.size)
  proof best_are_all(found, @tunes, hymn, standard)
  found
}

// The penalty of a hymn's worst verse on a tune, if the tune suits it.
pub spec fn suited_cost(tunes: [Tune], index: Int, hymn: Hymn, standard: Standard) -> Int? {
  tune = try tunes.get(index)
  cost = try hymn_cost(hymn, tune)
  if not standard.allows_doubling and way_of(hymn, tune) != Way.as_written { return none }
  if cost <= standard.max_penalty and tune.familiarity >= standard.min_familiarity {
    cost
  } else {
    none
  }
}

// Whether a pairing's tune suits the hymn, with just its penalty and in just its way.
pub spec fn is_suited(pairing: Pairing, tunes: [Tune], hymn: Hymn, standard: Standard) -> Bool {
  suited_cost(tunes, pairing.tune, hymn, standard) == pairing.penalty
    and way_of(hymn, tunes[pairing.tune]) == pairing.way
}

// Whether these are just the tunes that suit a hymn, each with its penalty, in order.
pub spec fn are_pairings(found: [Pairing], tunes: [Tune], hymn: Hymn, standard: Standard) -> Bool {
  are_suited_in_order(found, tunes, hymn, standard) and every index in 0..tunes.size {
    suited_cost(tunes, index, hymn, standard) is none
      or any pairing in found { pairing.tune == index }
  }
}

// Whether they're the first `count` of those.
pub spec fn are_best_pairings(
  found: [Pairing],
  tunes: [Tune],
  hymn: Hymn,
  standard: Standard,
  count: Int,
) -> Bool {
  found.size <= count
    and are_suited_in_order(found, tunes, hymn, standard)
    and every index in 0..tunes.size {
      if suited_cost(tunes, index, hymn, standard) is some(cost) {
        (any pairing in found { pairing.tune == index })
          or (found.size == count
            and every pairing in found { comes_before(pairing, index, cost, tunes) })
      }
    }
}

spec fn are_suited_in_order(
  found: [Pairing],
  tunes: [Tune],
  hymn: Hymn,
  standard: Standard,
) -> Bool {
  every i, pairing in found {
    is_suited(pairing, tunes, hymn, standard)
      and every j in 0..i { comes_before(found[j], pairing.tune, pairing.penalty, tunes) }
  }
}

spec fn comes_before(pairing: Pairing, tune: Int, penalty: Int, tunes: [Tune]) -> Bool {
  pairing.penalty < penalty or (pairing.penalty == penalty and wins_tie(pairing.tune, tune, tunes))
}

spec fn wins_tie(a: Int, b: Int, tunes: [Tune]) -> Bool {
  tunes.get(a) is some(first)
    and tunes.get(b) is some(second)
    and (first.familiarity > second.familiarity
      or (first.familiarity == second.familiarity and a < b))
}

// Returns the first `count` of a hymn's pairings.
internal fn Tunebook.best_pairings(
  self,
  hymn: Hymn,
  standard: Standard,
  count: Size,
) -> List<Pairing> {
  claim are_best_pairings(result, @tunes, hymn, standard, count)

  within = Standard { ..standard, max_penalty: min(standard.max_penalty, too_high - 1) }
  var found = @scanned(Query.of(hymn), within, count)
  if standard.max_penalty > within.max_penalty and found.size < count {
    found.append(@pairings_beyond(found, hymn, standard))
    found.truncate(count)
  }

  found
}

// The same, for a standard whose penalties fit in a lane.
fn Tunebook.scanned(self, query: Query, standard: Standard, count: Size) -> List<Pairing> {
  spec hymn = query.hymn
  proved require query.is_valid(), standard.max_penalty < too_high
  claim are_best_pairings(result, @tunes, hymn, standard, count)

  limit = ExactPenalty(u8(standard.max_penalty))
  var found = List<Pairing>()
  for at, catalog in @catalogs {
    invariant are_best_in(0, at, found, @tunes, hymn, standard, count)

    way = catalog.way
    if way is not :as_written and not standard.allows_doubling { break }
    hits = catalog.hits(query, limit, standard.min_familiarity, count)
    more = hits.map(hit => Pairing { tune: @ranking[rank_of(hit)], penalty: penalty_of(hit), way })
    proof hits_are_pairings(more, hits, @tunes, @ranking, hymn, way, standard, count)
    spec (earlier, own) = (found, more)
    found = merged(found, more, @tunes)
    proof merged_are_best(found, earlier, own, at, @tunes, hymn, standard, count)
    found.truncate(count)
  }

  found
}

// Joins two lists of pairings that are each in order.
fn merged(take a: List<Pairing>, take b: List<Pairing>, tunes: [Tune]) -> List<Pairing> {
  proved require are_in_order(a, tunes), are_in_order(b, tunes)
  proved require every first in a {
    every second in b { first.tune != second.tune }
  }

  claim is_merge_of(result, old a, old b, tunes)

  if a.is_empty() { return b }
  if b.is_empty() { return a }

  var all = List<Pairing>(), i = 0, j = 0
  all.reserve_exact(a.size + b.size)
  while i < a.size or j < b.size {
    invariant takes_in(all, a, i, tunes) and takes_in(all, b, j, tunes)
    invariant every pairing in all {
      (i == a.size or precedes(pairing, a[i], tunes))
        and (j == b.size or precedes(pairing, b[j], tunes))
    }

    if j == b.size or (i < a.size and is_better(a[i], b[j], tunes)) {
      all.push(a[i])
      i += 1
    } else {
      all.push(b[j])
      j += 1
    }
  }

  all
}

inline fn is_better(a: Pairing, b: Pairing, tunes: [Tune]) -> Bool {
  proved require a.tune < tunes.size, b.tune < tunes.size
  claim result == precedes(a, b, tunes)

  if a.penalty != b.penalty { return a.penalty < b.penalty }
  (first, second) = (tunes[a.tune].familiarity, tunes[b.tune].familiarity)
  first > second or (first == second and a.tune < b.tune)
}

// Returns the pairings whose penalties are too high for a lane. A second scan, for the stressless
// hymn, says which tunes to score singly.
fn Tunebook.pairings_beyond(
  self,
  within: [Pairing],
  hymn: Hymn,
  standard: Standard,
) -> List<Pairing> {
  proved require are_pairings(within, @tunes, hymn, Standard {
    ..standard,
    max_penalty: too_high - 1,
  })

  claim are_pairings_beyond(result, @tunes, hymn, standard)

  scored = Set.of(within.map(pairing => pairing.tune))
  query = Query.of(hymn)
  lines = stressless_lines(query)
  stressless = stressless_query(query, lines)
  singable = @scanned(stressless, Standard { ..standard, max_penalty: 0 }, @tunes.size)
  proof finds_singable(singable, @tunes, hymn, stressless.hymn, standard)
  var found = List<Pairing>()
  for at, candidate in singable {
    spec done = singable[..at]

    invariant every i, pairing in found {
      is_beyond(pairing, @tunes, hymn, standard)
        and (any each in done { each.tune == pairing.tune })
        and every j in 0..i { wins_tie(found[j].tune, pairing.tune, @tunes) }
    }

    invariant every each in done { has_if_beyond(found, each.tune, @tunes, hymn, standard) }

    if scored.has(candidate.tune) { continue }
    layout = Layout.of(hymn, @tunes[candidate.tune]) catch _ {
      panic("the scan found that it can be sung")
    }

    penalty = layout.penalty()
    if penalty <= standard.max_penalty { found.push(Pairing { ..candidate, penalty }) }
  }

  prove every index in 0..@tunes.size { has_if_beyond(found, index, @tunes, hymn, standard) }
  found.sort_by_int(pairing => pairing.penalty)
  found
}

// Returns a hymn's pairing with one entry, if that suits it.
internal fn Tunebook.pairing_with(self, hymn: Hymn, index: Size, standard: Standard) -> Pairing? {
  proved require index < @tunes.size
  claim (result is none) == (suited_cost(@tunes, index, hymn, standard) is none)
  claim if result is some(pairing) {
    pairing.tune == index and is_suited(pairing, @tunes, hymn, standard)
  }

  tune = @tunes[index]
  if tune.familiarity < standard.min_familiarity { return none }
  layout = Layout.of(hymn, tune) catch _ { return none }
  if layout.way is not :as_written and not standard.allows_doubling { return none }
  penalty = layout.penalty()
  if penalty > standard.max_penalty { return none }
  Pairing { tune: index, penalty, way: layout.way }
}

// Returns each hymn's pairings, working on all cores.
pub fn Tunebook.all_pairings(
  self,
  hymns: [Hymn],
  standard: Standard = Standard {},
) -> List<List<Pairing>> {
  claim result.size == hymns.size
  claim every h, hymn in hymns { are_pairings(result[h], @tunes, hymn, standard) }

  parallel.map(hymns, hymn => @pairings(hymn, standard))
}
