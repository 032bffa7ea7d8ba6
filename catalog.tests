// Takes the search past each of the sizes at which it changes its method.

import random { Rng }
import ./plain
import ./samples { one_of }
import ./shelved_routes { max_forms }
import ./shelves { max_blocks }
import ./tunebook { Standard, Tunebook }
import ./tunes { Beat, Note, Phrase, Repeat, Section }

// A tune in the given meter, with any beats, slurs, sections and repeats.
fn tune_in(edit rng: Rng, meter: [Int], slur_chance: F64) -> Tune {
  var sections = List<Section>()
  for size in meter {
    var notes = List<Note>()
    for _ in 0..size {
      notes.push(Note { name: "A", beat: one_of(edit rng, Beat.all) })
      while rng.chance(slur_chance) {
        notes.push(Note { name: "B", beat: one_of(edit rng, Beat.all), slur: :optional })
      }
    }

    if not sections.is_empty() and rng.chance(0.2) {
      sections[sections.size - 1].phrases.push(Phrase { notes })
    } else {
      sections.push(Section { phrases: [Phrase { notes }], repeat: one_of(edit rng, Repeat.all) })
    }
  }

  Tune {
    name: "Tune",
    familiarity: 25 * rng.below(5),
    second_half: samples.any_half(edit rng, sections.size),
    sections,
  }
}

fn agrees_with_plain(edit rng: Rng, tunes: [Tune], max_penalty: Size) -> Bool {
  hymn = samples.hymn_for(edit rng, one_of(edit rng, tunes))
  standard = Standard { max_penalty, min_familiarity: 25 * rng.below(2) }
  Tunebook(tunes).pairings(hymn, standard) == plain.pairings(hymn, tunes, standard)
}

test "one meter may have more forms than a shelf holds" (seed: Int) {
  var rng = random.new(seed), tunes = List<Tune>()
  for _ in 0..3 * max_forms { tunes.push(tune_in(edit rng, [1, 2, 1, 2], 0.2)) }
  expect agrees_with_plain(edit rng, tunes, each(6, 100))
}

test "tunes may have many lines, and too many repeats to list" (seed: Int) {
  var rng = random.new(seed), tunes = List<Tune>()
  meter = List.filled_by(6 + rng.below(4), _ => 1)
  for _ in 0..3 {
    tune = tune_in(edit rng, meter, 0.2)
    tunes.extend([tune, samples.tune_like(edit rng, tune)])
  }

  expect agrees_with_plain(edit rng, tunes, each(9, 100))
}

test "a line may be longer than a set of stresses or a size has room for" (seed: Int) {
  var rng = random.new(seed), tunes = List<Tune>()
  size = each(31, 32, 33, 127, 128)
  for _ in 0..4 {
    tunes.push(tune_in(edit rng, [size - rng.below(2)], 1.0 / F64(size)))
  }

  expect agrees_with_plain(edit rng, tunes, 254)
}

test "one meter may have more tunes than a shelf holds" {
  var rng = random.new(1), tunes = List<Tune>()
  for _ in 0..max_blocks * lane_count + 70 { tunes.push(tune_in(edit rng, [3], 0.1)) }
  for max_penalty in [0, 4, 12] { expect agrees_with_plain(edit rng, tunes, max_penalty) }
}

test "a phrase may have more slurs than its row can count" {
  tunes = [14, 15, 16, 17].map(slurs => Tune.parse("", 50, "A" + "~*B".repeat(slurs)))
  extras = each(14..19)
  hymn = Hymn.parse("", "a " + "*b ".repeat(extras))
  expect Tunebook(tunes).pairings(hymn).size == 18 - extras
}
