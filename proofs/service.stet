// Why hymns that are short of choices are short of tunes, and then have no service.

part of service

spec fn Choice.suits(self, tunes: [Tune], hymns: [Hymn], standard: Standard) -> Bool {
  hymns.get(@hymn) is some(hymn)
    and suited_cost(tunes, @pairing.tune, hymn, standard) == @pairing.penalty
}

spec fn has_all_choices(listed: [Size], choices: [Choice], hymn: Int) -> Bool {
  every choice in choices { choice.hymn != hymn or listed.has(choice.pairing.tune) }
}

// Whether a list of fewer than `count` tunes can only have all of a hymn's choices by having all
// the tunes that suit it.
spec fn are_enough(
  choices: [Choice],
  index: Int,
  tunes: [Tune],
  hymn: Hymn,
  standard: Standard,
  count: Int,
) -> Bool {
  every listed: List<Size> {
    if listed.size < count and has_all_choices(listed, choices, index) {
      has_all_suited(listed, tunes, hymn, standard)
    }
  }
}

proof fn best_are_enough(
  choices: [Choice],
  index: Size,
  best: [Pairing],
  tunes: [Tune],
  hymn: Hymn,
  standard: Standard,
  count: Int,
) {
  require are_best_pairings(best, tunes, hymn, standard, count)
  require every pairing in best { choices.has(Choice { hymn: index, pairing }) }
  claim are_enough(choices, index, tunes, hymn, standard, count)

  prove every listed: List<Size> {
    if listed.size < count and has_all_choices(listed, choices, index) {
      has_all_suited(listed, tunes, hymn, standard)
    }
  } by {
    pigeonhole(best, pairing => pairing.tune, listed)
  }
}

proof fn few_indexes(indexes: [Size], end: Int) {
  require end >= 0, are_indexes(indexes, end)
  claim indexes.size <= end

  pigeonhole_in_range(indexes, index => index, 0, end)
}

proof fn rules_out_services(
  shortage: TooFewTunes,
  tunes: [Tune],
  hymns: [Hymn],
  standard: Standard,
) {
  require is_real(shortage, tunes, hymns, standard)
  claim every other: List<Pairing> { not is_service(other, tunes, hymns, standard) } by {
    pigeonhole(shortage.hymns.map(h => other[h].tune), tune => tune, shortage.tunes)
  }
}
