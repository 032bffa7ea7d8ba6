// Why a catalog's hits, and those that are too high for a lane, are a hymn's pairings.

part of tunebook

// Whether a ranking has every tune, in the order in which ties are settled.
spec fn ranks_all(ranking: [Size], tunes: [Tune]) -> Bool {
  ranking.size == tunes.size
    and (every index in 0..tunes.size {
      any each in ranking { each == index }
    })
    and every r in 0..ranking.size {
      ranking[r] < tunes.size and every q in 0..r { wins_tie(ranking[q], ranking[r], tunes) }
    }
}

proof fn best_are_all(found: [Pairing], tunes: [Tune], hymn: Hymn, standard: Standard) {
  require are_best_pairings(found, tunes, hymn, standard, tunes.size)
  claim are_pairings(found, tunes, hymn, standard)

  pigeonhole_in_range(found, pairing => pairing.tune, 0, tunes.size)
}

proof fn hits_are_pairings(
  found: [Pairing],
  hits: [Hit],
  tunes: [Tune],
  ranking: [Size],
  hymn: Hymn,
  standard: Standard,
  count: Int,
) {
  spec wanted = Wanted {
    tunes,
    ranking,
    hymn,
    max_penalty: standard.max_penalty,
    min_familiarity: standard.min_familiarity,
  }

  require ranks_all(ranking, tunes), wanted.are_best(hits, count), found.size == hits.size
  require every i, hit in hits {
    ranking.get(rank_of(hit)) == found[i].tune and found[i].penalty == penalty_of(hit)
  }

  claim are_best_pairings(found, tunes, hymn, standard, count)
}

spec fn is_beyond(pairing: Pairing, tunes: [Tune], hymn: Hymn, standard: Standard) -> Bool {
  suited_cost(tunes, pairing.tune, hymn, standard) == pairing.penalty
    and pairing.penalty >= too_high
}

spec fn has_if_beyond(
  found: [Pairing],
  index: Int,
  tunes: [Tune],
  hymn: Hymn,
  standard: Standard,
) -> Bool {
  (suited_cost(tunes, index, hymn, standard) else 0) < too_high
    or any pairing in found { pairing.tune == index }
}

spec fn are_pairings_beyond(
  found: [Pairing],
  tunes: [Tune],
  hymn: Hymn,
  standard: Standard,
) -> Bool {
  are_suited_in_order(found, tunes, hymn, standard)
    and (every pairing in found { pairing.penalty >= too_high })
    and every index in 0..tunes.size { has_if_beyond(found, index, tunes, hymn, standard) }
}

spec fn is_light_copy(light: Hymn, hymn: Hymn) -> Bool {
  light.verses.size == hymn.verses.size
    and are_light_lines(light.refrain, hymn.refrain)
    and every v, verse in hymn.verses { are_light_lines(light.verses[v].lines, verse.lines) }
}

spec fn are_light_lines(light: [Line], lines: [Line]) -> Bool {
  light.size == lines.size
    and every i, line in lines { are_light_syllables(light[i].syllables, line.syllables) }
}

spec fn are_light_syllables(light: [Syllable], syllables: [Syllable]) -> Bool {
  light.size == syllables.size and every syllable in light { syllable.stress is :light }
}

spec fn for_free(cost: Int?) -> Int? {
  if cost is none { none } else { 0 }
}

proof fn light_line_is_free(
  light: [Syllable],
  syllables: [Syllable],
  notes: [Note],
  begun: Int,
  played: Int,
) {
  require are_light_syllables(light, syllables)
  claim rest_of_line(light, notes, begun, played)
    == for_free(rest_of_line(syllables, notes, begun, played))
  decreases notes.size - played

  if 0 <= played < notes.size {
    light_line_is_free(light, syllables, notes, begun, played + 1)
    light_line_is_free(light, syllables, notes, begun + 1, played + 1)
  }
}

proof fn light_run_is_free(
  light: [Line],
  lines: [Line],
  first: Int,
  phrases: [Phrase],
  count: Int,
) {
  require are_light_lines(light, lines)
  claim run_cost(light, first, phrases, count) == for_free(run_cost(lines, first, phrases, count))
  decreases count

  last = first + count - 1
  if 0 < count <= phrases.size and 0 <= last < lines.size {
    light_run_is_free(light, lines, first, phrases, count - 1)
    light_line_is_free(light[last].syllables, lines[last].syllables, phrases[count - 1].notes, 0, 0)
  }
}

proof fn light_sections_are_free(light: [Line], lines: [Line], tune: Tune, count: Int, sung: Int) {
  require are_light_lines(light, lines)
  claim sections_cost(light, tune.sections, count, sung)
    == for_free(sections_cost(lines, tune.sections, count, sung))
  decreases count

  if tune.sections.get(count - 1) is some(section) {
    size = section.phrases.size
    light_run_is_free(light, lines, sung - size, section.phrases, size)
    light_sections_are_free(light, lines, tune, count - 1, sung)
    light_sections_are_free(light, lines, tune, count - 1, sung - size)
    light_sections_are_free(light, lines, tune, count - 1, sung - 2 * size)
  }
}

proof fn light_hymn_is_free(light: Hymn, hymn: Hymn, tune: Tune) {
  require is_light_copy(light, hymn)
  claim way_cost(light, tune, :as_written) == for_free(way_cost(hymn, tune, :as_written))

  prove every v in 0..hymn.verses.size {
    verse_cost(light, v, tune, :as_written) == for_free(verse_cost(hymn, v, tune, :as_written))
  } by {
    lines = lines_of(hymn, v)
    light_sections_are_free(lines_of(light, v), lines, tune, tune.sections.size, lines.size)
  }
}

// A search for a hymn without its stresses finds each familiar tune that can carry it, by rank.
proof fn finds_singable(
  hits: [Hit],
  tunes: [Tune],
  ranking: [Size],
  hymn: Hymn,
  light: Hymn,
  min_familiarity: Int,
) {
  spec wanted = Wanted { tunes, ranking, hymn: light, max_penalty: 0, min_familiarity }

  require ranks_all(ranking, tunes), is_light_copy(light, hymn), wanted.are_best(hits, tunes.size)

  claim every i, hit in hits {
    rank_of(hit) < ranking.size
      and tunes[ranking[rank_of(hit)]].familiarity >= min_familiarity
      and every j in 0..i { rank_of(hits[j]) < rank_of(hit) }
  }

  claim every rank in 0..ranking.size {
    if tunes[ranking[rank]].familiarity >= min_familiarity
        and way_cost(hymn, tunes[ranking[rank]], :as_written) is not none {
      any hit in hits { rank_of(hit) == rank }
    }
  } by {
    light_hymn_is_free(light, hymn, tunes[ranking[rank]])
  }

  pigeonhole_in_range(hits, hit => rank_of(hit), 0, ranking.size)
}
