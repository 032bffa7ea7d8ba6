// Finds the tunes that suit a hymn.

import parallel
import ./catalog { Catalog, Hit, penalty_of, rank_of }
import ./layout { Layout }
import ./scan { too_high }
import ./tunes { Familiarity, Tune }
import ./words { Hymn }

// What a tune has to meet to suit a hymn. The default allows a verse one reversed pair of stresses
// and a little more, and leaves out the tunes that nobody knows.
pub data Standard { max_penalty: Size = 12, min_familiarity: Familiarity = 1 }

// `tune` is an index into the tunebook's tunes, and `penalty` is that of the hymn's worst verse.
pub data Pairing { tune: Size, penalty: Size }

// A tune's rank is its position in `ranking`, which holds their indexes, most familiar first.
pub type Tunebook { pub readonly tunes: List<Tune>, ranking: List<Size>, catalog: Catalog }

pub fn Tunebook.new(take tunes: List<Tune>) -> Tunebook {
  var ranking = List.filled_by(tunes.size, index => Size(index))
  ranking.sort_by_int(index => -tunes[index].familiarity)
  catalog = Catalog(tunes, ranking)
  Tunebook { tunes, ranking, catalog }
}

// Returns every tune that suits the hymn, lowest penalty first. Ties go to the more familiar tune,
// and then to the earlier one.
pub fn Tunebook.pairings(self, hymn: Hymn, standard: Standard = Standard {}) -> List<Pairing> {
  best_pairings(self, hymn, standard, @tunes.size)
}

// Returns the first `count` of a hymn's pairings. It isn't a method, which callers would see.
pub fn best_pairings(book: Tunebook, hymn: Hymn, standard: Standard, count: Size) -> List<Pairing> {
  scan_limit = u8(min(standard.max_penalty, too_high - 1))
  hits = book.catalog.hits(hymn, scan_limit, standard.min_familiarity, count)
  var found =
    hits.map(hit => Pairing { tune: book.ranking[rank_of(hit)], penalty: penalty_of(hit) })
  if standard.max_penalty > scan_limit and found.size < count {
    found.append(book.pairings_beyond(hits, hymn, standard))
    found.truncate(count)
  }

  found
}

// Returns the pairings whose penalties are too high for a lane. With its stresses taken out, a hymn
// costs nothing on any tune that can carry it, so a second scan says which tunes to score singly.
fn Tunebook.pairings_beyond(self, hits: [Hit], hymn: Hymn, standard: Standard) -> List<Pairing> {
  scored = Set.of(hits.map(hit => rank_of(hit)))
  singable = @catalog.hits(without_stresses(hymn), 0, standard.min_familiarity, @tunes.size)
  var found = List<Pairing>()
  for rank in singable.map(hit => rank_of(hit)).filter(rank => not scored.has(rank)) {
    tune = @ranking[rank]
    layout = Layout.of(hymn, @tunes[tune]) catch _ { panic("the scan found that it can be sung") }
    penalty = layout.penalty()
    if penalty <= standard.max_penalty { found.push(Pairing { tune, penalty }) }
  }

  found.sort_by_int(pairing => pairing.penalty)
  found
}

fn without_stresses(take hymn: Hymn) -> Hymn {
  for edit verse in hymn.verses {
    for edit line in verse.lines {
      for edit syllable in line.syllables { syllable.stress = :light }
    }
  }

  hymn
}

// Returns each hymn's pairings, working on all cores.
pub fn Tunebook.all_pairings(
  self,
  hymns: [Hymn],
  standard: Standard = Standard {},
) -> List<List<Pairing>> {
  parallel.map(hymns, hymn => @pairings(hymn, standard))
}
