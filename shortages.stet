// Says which of a service's hymns are short of melodies, and which tunes they have between them.

import ./choices { choice_at }
import ./melodies { count_melodies, melodies_among }
import ./tunebook { Pairing, Standard, Tunebook, suited_cost }
import ./tunes { Tune }
import ./words { Hymn }

// These hymns outnumber the melodies that suit any of them, so the service needs other words, a
// looser standard or fewer choices. Both lists hold indexes, in rising order. `tunes` has every
// entry that suits one of the hymns, and `duplicate_count` of them are the same melody as an
// earlier one. For a hymn with a choice, only that entry counts.
pub data TooFewTunes { hymns: List<Size>, tunes: List<Size>, duplicate_count: Size = 0 }

pub fn TooFewTunes.melody_count(self) -> Int { @tunes.size - @duplicate_count }

TooFewTunes is Shown {
  fn text(self) -> Text {
    "only {@melody_count().with_noun("tune", "tunes")} would do for the hymns at indexes {@hymns}"
  }
}

// Lists these hymns' candidates, or returns none if they have a melody for each hymn.
pub fn shortage_of(
  take hymns: List<Size>,
  candidates: [List<Pairing>],
  melodies: [Size],
) -> TooFewTunes? {
  claim if result is some(shortage) {
    shortage.hymns == old hymns and shortage.is_true_of(candidates, melodies)
  }

  entries = hymns.flat_map(hymn => candidates[hymn].map(pairing => pairing.tune))
  tunes = Set.of(entries).keys().sorted()

  // Without this step, the proof is too long a search for an app that relies on it.
  prove (every index in entries { tunes.has(index) })
    and every index in tunes { entries.has(index) }

  melody_count = count_melodies(tunes, melodies)
  if melody_count >= hymns.size { return none }
  TooFewTunes { hymns, duplicate_count: tunes.size - melody_count, tunes }
}

// Whether it lists just the entries that one of its hymns may have, and counts their melodies, and
// the hymns outnumber those.
pub spec fn is_real(
  shortage: TooFewTunes,
  book: Tunebook,
  hymns: [Hymn],
  choices: [Int?],
  standard: Standard,
) -> Bool {
  are_indexes(shortage.hymns, hymns.size)
    and (every h in shortage.hymns {
      has_all_for(shortage.tunes, book.tunes, hymns[h], choice_at(choices, h), standard)
    })
    and (every index in shortage.tunes {
      any h in shortage.hymns {
        may_have(book.tunes, index, hymns[h], choice_at(choices, h), standard)
      }
    })
    and shortage.melody_count() == melodies_among(shortage.tunes, book.melodies).size()
    and shortage.melody_count() < shortage.hymns.size
}

// Whether an entry suits a hymn, and is the one that's chosen for it if any is.
spec fn may_have(tunes: [Tune], index: Int, hymn: Hymn, choice: Int?, standard: Standard) -> Bool {
  suited_cost(tunes, index, hymn, standard) is not none and (choice is none or choice == index)
}

pub spec fn has_all_for(
  listed: [Size],
  tunes: [Tune],
  hymn: Hymn,
  choice: Int?,
  standard: Standard,
) -> Bool {
  every index in 0..tunes.size {
    not may_have(tunes, index, hymn, choice, standard) or listed.has(index)
  }
}

pub spec fn are_indexes(indexes: [Size], end: Int) -> Bool {
  every i in 0..indexes.size {
    indexes[i] < end and every j in 0..i { indexes[j] < indexes[i] }
  }
}

// Whether it lists just its hymns' candidates, and the hymns outnumber their melodies.
internal spec fn TooFewTunes.is_true_of(
  self,
  candidates: [List<Pairing>],
  melodies: [Size],
) -> Bool {
  (every h in @hymns {
    h < candidates.size and every pairing in candidates[h] { @tunes.has(pairing.tune) }
  })
    and (every index in @tunes {
      index < melodies.size and any h in @hymns {
        any pairing in candidates[h] { pairing.tune == index }
      }
    })
    and @melody_count() == melodies_among(@tunes, melodies).size()
    and @melody_count() < @hymns.size
}
