// Why hymns that are short of candidates are short of melodies, and then have no service.

part of service

// Whether the hymn may have each of these, and no others unless they have `count` melodies.
spec fn are_candidates(
  best: [Pairing],
  book: Tunebook,
  hymn: Hymn,
  choice: Int?,
  standard: Standard,
  count: Int,
) -> Bool {
  (every pairing in best {
    is_suited(pairing, book.tunes, hymn, standard) and (choice is none or choice == pairing.tune)
  })
    and (melodies_among(best.map(pairing => pairing.tune), book.melodies).size() >= count
      or has_all_for(best.map(pairing => pairing.tune), book.tunes, hymn, choice, standard))
}

proof fn shortages_are_real(
  candidates: [List<Pairing>],
  book: Tunebook,
  hymns: [Hymn],
  choices: [Int?],
  standard: Standard,
) {
  require candidates.size == hymns.size
  require every h, hymn in hymns {
    are_candidates(candidates[h], book, hymn, choice_at(choices, h), standard, hymns.size)
  }

  claim every shortage: TooFewTunes {
    if are_indexes(shortage.hymns, hymns.size) and shortage.is_true_of(candidates, book.melodies) {
      is_real(shortage, book, hymns, choices, standard)
    }
  } by {
    shortage_is_real(shortage, candidates, book, hymns, choices, standard)
  }
}

proof fn shortage_is_real(
  shortage: TooFewTunes,
  candidates: [List<Pairing>],
  book: Tunebook,
  hymns: [Hymn],
  choices: [Int?],
  standard: Standard,
) {
  require candidates.size == hymns.size,
    are_indexes(shortage.hymns, hymns.size),
    shortage.is_true_of(candidates, book.melodies)
  require every h, hymn in hymns {
    are_candidates(candidates[h], book, hymn, choice_at(choices, h), standard, hymns.size)
  }

  claim is_real(shortage, book, hymns, choices, standard)

  // Each hymn's candidates have fewer melodies than were asked for, so none was left out.
  pigeonhole_in_range(shortage.hymns, h => h, 0, hymns.size)
  prove every h in shortage.hymns {
    has_all_for(shortage.tunes, book.tunes, hymns[h], choice_at(choices, h), standard)
  } by {
    spec own = candidates[h].map(pairing => pairing.tune)
    fewer_melodies(own, shortage.tunes, book.melodies)
  }
}

proof fn fewer_melodies(part: [Size], whole: [Size], melodies: [Size]) {
  require every index in part { whole.has(index) }
  claim melodies_among(part, melodies).size() <= melodies_among(whole, melodies).size()

  pigeonhole(
    melodies_among(part, melodies).keys(),
    melody => melody,
    melodies_among(whole, melodies).keys(),
  )
}

proof fn rules_out_services(
  shortage: TooFewTunes,
  book: Tunebook,
  hymns: [Hymn],
  choices: [Int?],
  standard: Standard,
) {
  require is_real(shortage, book, hymns, choices, standard)
  claim every other: List<Pairing> {
    not (is_service(other, book.tunes, hymns, standard) and keeps_choices(other, choices))
  } by {
    if is_service(other, book.tunes, hymns, standard) and keeps_choices(other, choices) {
      // A service would give these hymns different melodies, all of them among those listed.
      spec sung = shortage.hymns.map(h => book.melodies[other[h].tune])
      pigeonhole(sung, melody => melody, melodies_among(shortage.tunes, book.melodies).keys())
    }
  }
}
