// Finds the tunes that suit a hymn.

part proofs/tunebook

import parallel
import ./catalog { Catalog, Hit, Wanted, penalty_of, rank_of }
import ./layout { Layout }
import ./melodies { are_melodies_of, melodies_of }
import ./rules { way_cost }
import ./scan { too_high }
import ./tunes { Familiarity, Tune }
import ./words { Hymn }
import ./stressless { is_light_copy, light_hymn_is_free, without_stresses }

// What a tune has to meet to suit a hymn. The default allows a verse one reversed pair of stresses
// and a little more, and leaves out the tunes that nobody knows.
pub data Standard { max_penalty: Size = 12, min_familiarity: Familiarity = 1 }

// `tune` is an index into the tunebook's tunes, and `penalty` is that of the hymn's worst verse.
pub data Pairing { tune: Size, penalty: Size }

// A tune's rank is its position in `ranking`, which holds their indexes, most familiar first.
// `melodies` has a number for each tune, which the entries of one melody share.
pub type Tunebook {
  pub readonly tunes: List<Tune>,
  internal readonly melodies: List<Size>,
  ranking: List<Size>,
  catalog: Catalog,
}
  claim are_melodies_of(@melodies, @tunes)
  claim ranks_all(@ranking, @tunes) and @catalog.tunes == @tunes and @catalog.ranking == @ranking

pub fn Tunebook.new(take tunes: List<Tune>) -> Tunebook {
  claim result.tunes == tunes

  var ranking = List.filled_by(tunes.size, index => Size(index))
  ranking.sort_by_int(index => -tunes[index].familiarity)
  catalog = Catalog(tunes, ranking)
  melodies = melodies_of(tunes)
  Tunebook { tunes, melodies, ranking, catalog }
}

// Returns every tune that suits the hymn, lowest penalty first. Ties go to the more familiar tune,
// and then to the earlier one.
pub fn Tunebook.pairings(self, hymn: Hymn, standard: Standard = Standard {}) -> List<Pairing> {
  claim are_pairings(result, @tunes, hymn, standard)

  found = best_pairings(self, hymn, standard, @tunes.size)
  proof best_are_all(found, @tunes, hymn, standard)
  found
}

// The penalty of a hymn's worst verse on a tune, if the tune suits it.
pub spec fn suited_cost(tunes: [Tune], index: Int, hymn: Hymn, standard: Standard) -> Int? {
  tune = try tunes.get(index)
  cost = try way_cost(hymn, tune, :as_written)
  if cost <= standard.max_penalty and tune.familiarity >= standard.min_familiarity {
    cost
  } else {
    none
  }
}

// Whether these are just the tunes that suit a hymn, each with its penalty, in order.
pub spec fn are_pairings(found: [Pairing], tunes: [Tune], hymn: Hymn, standard: Standard) -> Bool {
  are_suited_in_order(found, tunes, hymn, standard) and every index in 0..tunes.size {
    suited_cost(tunes, index, hymn, standard) is none
      or any pairing in found { pairing.tune == index }
  }
}

// Whether they're the first `count` of those.
pub spec fn are_best_pairings(
  found: [Pairing],
  tunes: [Tune],
  hymn: Hymn,
  standard: Standard,
  count: Int,
) -> Bool {
  found.size <= count
    and are_suited_in_order(found, tunes, hymn, standard)
    and every index in 0..tunes.size {
      if suited_cost(tunes, index, hymn, standard) is some(cost) {
        (any pairing in found { pairing.tune == index })
          or (found.size == count
            and every pairing in found { comes_before(pairing, index, cost, tunes) })
      }
    }
}

spec fn are_suited_in_order(
  found: [Pairing],
  tunes: [Tune],
  hymn: Hymn,
  standard: Standard,
) -> Bool {
  every i, pairing in found {
    suited_cost(tunes, pairing.tune, hymn, standard) == pairing.penalty
      and every j in 0..i { comes_before(found[j], pairing.tune, pairing.penalty, tunes) }
  }
}

spec fn comes_before(pairing: Pairing, tune: Int, penalty: Int, tunes: [Tune]) -> Bool {
  pairing.penalty < penalty or (pairing.penalty == penalty and wins_tie(pairing.tune, tune, tunes))
}

spec fn wins_tie(a: Int, b: Int, tunes: [Tune]) -> Bool {
  tunes.get(a) is some(first)
    and tunes.get(b) is some(second)
    and (first.familiarity > second.familiarity
      or (first.familiarity == second.familiarity and a < b))
}

// Returns the first `count` of a hymn's pairings. It isn't a method, which callers would see.
pub fn best_pairings(book: Tunebook, hymn: Hymn, standard: Standard, count: Size) -> List<Pairing> {
  claim are_best_pairings(result, book.tunes, hymn, standard, count)

  scan_limit = u8(min(standard.max_penalty, too_high - 1))
  hits = book.catalog.hits(hymn, scan_limit, standard.min_familiarity, count)
  var found =
    hits.map(hit => Pairing { tune: book.ranking[rank_of(hit)], penalty: penalty_of(hit) })
  spec within = Standard { ..standard, max_penalty: scan_limit }
  proof hits_are_pairings(found, hits, book.tunes, book.ranking, hymn, within, count)
  if standard.max_penalty > scan_limit and found.size < count {
    found.append(book.pairings_beyond(hits, hymn, standard))
    found.truncate(count)
  }

  found
}

// Returns the pairings whose penalties are too high for a lane. A second scan, without the hymn's
// stresses, says which tunes to score singly.
fn Tunebook.pairings_beyond(self, hits: [Hit], hymn: Hymn, standard: Standard) -> List<Pairing> {
  spec wanted = Wanted {
    tunes: @tunes,
    ranking: @ranking,
    hymn,
    max_penalty: too_high - 1,
    min_familiarity: standard.min_familiarity,
  }

  proved require wanted.are_best(hits, hits.size + 1)
  claim are_pairings_beyond(result, @tunes, hymn, standard)

  scored = Set.of(hits.map(hit => rank_of(hit)))
  unmarked = without_stresses(hymn)
  singable = @catalog.hits(unmarked, 0, standard.min_familiarity, @tunes.size)
  proof finds_singable(singable, @tunes, @ranking, hymn, unmarked, standard.min_familiarity)
  prove every rank in 0..@tunes.size { scored.has(rank) == (wanted.penalty(rank) is not none) }
  var found = List<Pairing>()
  for at, hit in singable {
    spec done = singable[..at]

    invariant every i, pairing in found {
      is_beyond(pairing, @tunes, hymn, standard)
        and (any each in done { @ranking.get(rank_of(each)) == pairing.tune })
        and every j in 0..i { wins_tie(found[j].tune, pairing.tune, @tunes) }
    }

    invariant every each in done {
      @ranking.get(rank_of(each)) is some(index)
        and has_if_beyond(found, index, @tunes, hymn, standard)
    }

    if scored.has(rank_of(hit)) { continue }
    tune = @ranking[rank_of(hit)]
    layout = Layout.of(hymn, @tunes[tune]) catch _ { panic("the scan found that it can be sung") }
    penalty = layout.penalty()
    if penalty <= standard.max_penalty { found.push(Pairing { tune, penalty }) }
  }

  prove every index in 0..@tunes.size { has_if_beyond(found, index, @tunes, hymn, standard) }
  found.sort_by_int(pairing => pairing.penalty)
  found
}

// Returns each hymn's pairings, working on all cores.
pub fn Tunebook.all_pairings(
  self,
  hymns: [Hymn],
  standard: Standard = Standard {},
) -> List<List<Pairing>> {
  claim result.size == hymns.size
  claim every h, hymn in hymns { are_pairings(result[h], @tunes, hymn, standard) }

  parallel.map(hymns, hymn => @pairings(hymn, standard))
}
