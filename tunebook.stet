// Finds the tunes that suit a hymn.

import parallel
import ./layout { Layout }
import ./tunes { Familiarity, Tune }
import ./words { Hymn }

// What a tune has to meet to suit a hymn. The default allows a verse one reversed pair of stresses
// and a little more, and leaves out the tunes that nobody knows.
pub data Standard { max_penalty: Size = 12, min_familiarity: Familiarity = 1 }

// `tune` is an index into the tunebook's tunes, and `penalty` is that of the hymn's worst verse.
pub data Pairing { tune: Size, penalty: Size }

pub type Tunebook { pub readonly tunes: List<Tune> }

pub fn Tunebook.new(take tunes: List<Tune>) -> Tunebook { Tunebook { tunes } }

// Returns every tune that suits the hymn, lowest penalty first. Ties go to the more familiar tune,
// and then to the earlier one.
pub fn Tunebook.pairings(self, hymn: Hymn, standard: Standard = Standard {}) -> List<Pairing> {
  var found = List<Pairing>()
  for index, tune in @tunes {
    if tune.familiarity < standard.min_familiarity { continue }
    layout = Layout.of(hymn, tune) catch _ { continue }
    penalty = layout.penalty()
    if penalty <= standard.max_penalty { found.push(Pairing { tune: index, penalty }) }
  }

  found.sort_by(pairing => (pairing.penalty, -@tunes[pairing.tune].familiarity))
  found
}

// Returns each hymn's pairings, working on all cores.
pub fn Tunebook.all_pairings(
  self,
  hymns: [Hymn],
  standard: Standard = Standard {},
) -> List<List<Pairing>> {
  parallel.map(hymns, hymn => @pairings(hymn, standard))
}
