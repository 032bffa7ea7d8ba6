import random
import ./examples { book_of }
import ./plain
import ./samples

fn found_in(book: Tunebook, marked: Str, standard: Standard) -> List<(Int, Int)> {
  book.pairings(Hymn.parse("", marked), standard)
    .map(pairing => (Int(pairing.tune), Int(pairing.penalty)))
}

test "pairings are ranked by penalty, then familiarity, then their place in the book" {
  book = book_of([(99, "*A B"), (10, "A *B"), (50, "A +B"), (10, "A *B"), (99, "A *B C")])
  expect found_in(book, "a *b", Standard {}) == [(2, 0), (1, 0), (3, 0), (0, 7)]
}

test "both limits of a standard are inclusive" {
  book = book_of([(40, "*A B")])
  expect found_in(book, "a *b", Standard { max_penalty: 7, min_familiarity: 40 }) == [(0, 7)]
  expect found_in(book, "a *b", Standard { max_penalty: 6 }) == []
  expect found_in(book, "a *b", Standard { min_familiarity: 41 }) == []
}

expect Standard {} == Standard { max_penalty: 12, min_familiarity: 1, allows_doubling: true }

test "a tune that nobody knows is only offered on request" {
  book = book_of([(0, "A")])
  expect found_in(book, "a", Standard {}) == []
  expect found_in(book, "a", Standard { min_familiarity: 0 }) == [(0, 0)]
}

test "one verse that can't be sung rules a tune out, however much is tolerated" {
  verses = each("a b c\n\na b\n\na b", "a b\n\na b\n\na", "a b\n\na b\na b")
  max_penalty = each(0, 254, 255, 1 << 56)
  expect found_in(book_of([(50, "A B")]), verses, Standard { max_penalty }) == []
}

test "every verse of a long hymn counts, wherever it is" {
  count = each(8, 9, 17, 33, 65, 300)
  max_penalty = each(12, 1000)

  // The second tune has too many repeats for its routes to be listed.
  book = book_of([(50, "A *B"), (50, "A *B" + "\nrepeat words: +A +B".repeat(5))])
  for index in 0..count {
    unsingable = samples.hymn_with_odd_verse(count, index, "a *b c")
    expect book.pairings(unsingable, Standard { max_penalty }) == []

    awkward = samples.hymn_with_odd_verse(count, index, "*a b")
    expect book.pairings(awkward, Standard { max_penalty })
      == [Pairing { tune: 0, penalty: 7 }, Pairing { tune: 1, penalty: 17 }].filter(
        pairing => pairing.penalty <= max_penalty
      )
  }
}

test "every line of a long verse counts, wherever it is" {
  count = each(9, 17, 70)
  book = book_of([(50, "A *B\n".repeat(count))])
  for index in 0..count {
    (before, after) = ("a *b\n".repeat(index), "\na *b".repeat(count - index - 1))
    expect found_in(book, "{before}a *b c{after}", Standard {}) == []
    expect found_in(book, "{before}*a b{after}", Standard {}) == [(0, 7)]
  }
}

test "a very large penalty is still exact" {
  count = each(63, 64, 65, 20_000)
  book = book_of([(50, "A ".repeat(count) + "*B")])
  marked = "*a ".repeat(count) + "b"
  penalty = 4 * count + 3
  expect found_in(book, marked, Standard { max_penalty: penalty }) == [(0, penalty)]
  expect found_in(book, marked, Standard { max_penalty: penalty - 1 }) == []
}

test "a refrain counts toward every verse, however high its penalty" {
  count = each(1, 100)
  book = book_of([(50, "*A | " + "A ".repeat(count))])
  refrain = Hymn.parse("", "*a ".repeat(count)).verses[0].lines
  hymn = Hymn { ..Hymn.parse("", "*a\n\na"), refrain }
  expect book.pairings(hymn, Standard { max_penalty: 1000 })
    == [Pairing { tune: 0, penalty: 4 * count + 3 }]
}

test "a tune that can carry a hymn as written isn't offered in pairs, however much it costs" {
  // In pairs it costs nothing. As written, each syllable falls once on a weak beat.
  count = each(1, 4, 63, 64, 100)
  book =
    book_of([(50, "*A ".repeat(count) + "\nsecond half:\nrepeat words: " + "A ".repeat(count))])
  hymn = Hymn.parse("", "*a ".repeat(count) + "\n\n" + "+a ".repeat(count))
  expect book.pairings(hymn, Standard { max_penalty: 4 * count - 1 }) == []
  expect book.pairings(hymn, Standard { max_penalty: 4 * count })
    == [Pairing { tune: 0, penalty: 4 * count }]
}

test "nor is one that can carry it in pairs offered twice through" {
  // A half takes 4, 7, 10, 13 or 16 lines, so the whole tune can't take 16. Twice through costs
  // nothing, but in pairs three stressed lines fall on weak beats.
  count = each(1, 30)
  (weak, strong) = ("A ".repeat(count), "*A ".repeat(count))
  half = "{strong}|{weak}|{weak}|{weak}\n" + "repeat words: {weak}|{weak}|{weak}\n".repeat(4)
  verse = ("*a ".repeat(count) + "\n" + ("+a ".repeat(count) + "\n").repeat(3)).repeat(4)
  hymn = Hymn.parse("", "{verse}\n{verse}")
  book = book_of([(50, "{half}second half:\n{half}"), (50, half + half)])
  twice = Pairing { tune: 1, penalty: 0, way: :twice_through }
  expect book.pairings(hymn, Standard { max_penalty: 12 * count - 1 }) == [twice]
  expect book.pairings(hymn, Standard { max_penalty: 12 * count })
    == [twice, Pairing { tune: 0, penalty: 12 * count, way: :in_pairs }]
  expect Layout.of(hymn, book.tunes[0]).way is :in_pairs
}

test "doubled pairings are ranked among the rest, on both sides of what a lane can hold" {
  (weak, strong) = ("A ".repeat(40), "*A ".repeat(40))
  music = [
    weak,
    "{weak}\n{weak}",
    "{strong}\n{strong}",
    strong,
    "{weak}|{weak}\nsecond half:\n{weak}|{strong}",
  ]
  book = book_of(music.map(each => (50, each[..])))
  verse = ("*a ".repeat(40) + "\n").repeat(2)
  hymn = Hymn.parse("", "{verse}\n{verse}")
  expected = [
    Pairing { tune: 2, penalty: 0 },
    Pairing { tune: 3, penalty: 0, way: :twice_through },
    Pairing { tune: 0, penalty: 320, way: :twice_through },
    Pairing { tune: 1, penalty: 320 },
    Pairing { tune: 4, penalty: 320, way: :in_pairs },
  ]

  for count in 0..7 {
    expect book.best_pairings(hymn, Standard { max_penalty: 320 }, count)
      == expected.first_items(count)
  }

  expect book.pairings(hymn, Standard { max_penalty: 320, allows_doubling: false })
    == expected.filter(pairing => pairing.way is :as_written)
}

test "a tune may have more variants than could ever be listed" {
  book = book_of([(50, "repeat music: *A~B\n".repeat(70))])
  expect found_in(book, "*a\n".repeat(99) + "a b", Standard {}) == [(0, 3)]
}

expect found_in(book_of([]), "a", Standard {}) == []

test "pairings equal the plain version's" (seed: Int) {
  var rng = random.new(seed)
  model = samples.any_tune(edit rng)
  var tunes = List<Tune>()
  for _ in 0..rng.below(120) {
    tunes.push(
      if rng.chance(0.7) { samples.tune_like(edit rng, model) } else { samples.any_tune(edit rng) }
    )
  }

  book = Tunebook(tunes)
  for max_penalty in [rng.below(8), rng.below(40), 1000] {
    hymn = samples.hymn_for(edit rng, rng.choice(tunes) else model)
    standard = Standard {
      max_penalty,
      min_familiarity: 25 * rng.below(3),
      allows_doubling: rng.chance(0.8),
    }

    expected = plain.pairings(hymn, tunes, standard)
    expect book.pairings(hymn, standard) == expected
    for count in [0, 1, 5, 32, 33] {
      expect book.best_pairings(hymn, standard, count) == expected.first_items(count)
    }

    for index in 0..tunes.size {
      expect book.pairing_with(hymn, index, standard)
        == expected.first_where(pairing => pairing.tune == index)
    }
  }
}

test "many hymns at once get the pairings that each would alone" {
  var rng = random.new(1), tunes = List<Tune>(), hymns = List<Hymn>()
  for _ in 0..40 { tunes.push(samples.any_tune(edit rng)) }
  for tune in tunes { hymns.push(samples.hymn_for(edit rng, tune)) }

  standard = Standard { max_penalty: 9, min_familiarity: 50 }
  expect Tunebook(tunes).all_pairings(hymns, standard)
    == hymns.map(hymn => plain.pairings(hymn, tunes, standard))
}

test "penalties on both sides of what a lane can hold are ranked together" {
  // A hundred stressed syllables cost 4 on each weak beat, and the last one costs 0, 2 or 3.
  shapes = [
    (9, 80, ""),
    (9, 63, "*"),
    (9, 63, "+"),
    (50, 63, "*"),
    (0, 70, ""),
    (9, 0, ""),
    (9, 64, ""),
  ]
  var tunes = shapes.map(((familiarity, weak, last)) => {
    Tune.parse("", familiarity, "A ".repeat(weak) + "*A ".repeat(100 - weak) + "{last}B")
  })

  // This one ties with two others and ranks after them, though its slur gives it an earlier lane.
  tunes.push(Tune.parse("", 1, "A ".repeat(63) + "*A ".repeat(36) + "*A~*B"))
  tunes.push(Tune.parse("", 99, "A"))
  hymn = Hymn.parse("", "*a ".repeat(100) + "b")
  standard = Standard { max_penalty: each(253, 254, 255, 256, 1000) }
  book = Tunebook(tunes)
  expected = plain.pairings(hymn, tunes, standard)
  expect book.pairings(hymn, standard) == expected
  for count in 0..8 {
    expect book.best_pairings(hymn, standard, count) == expected.first_items(count)
  }
}
