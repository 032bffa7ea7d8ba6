import graph { Network }
import random
import ./examples { book_of, planned }
import ./plain
import ./samples { one_of }
import ./tunes { Tune }

fn tunes_for(hymns: [Str], tunes: [(Int, Str)]) -> List<Size> {
  planned(book_of(tunes), hymns).map(pairing => pairing.tune)
}

test "a hymn gives up its best tune to one that has no other" {
  expect tunes_for(["a b", "a"], [(99, "A~B"), (1, "*A *B")]) == [1, 0]
}

test "familiarity settles a tie, but never outweighs a penalty" {
  expect tunes_for(["a"], [(10, "A"), (20, "A")]) == [1]
  expect tunes_for(["a", "+a"], [(1, "A"), (100, "+A"), (100, "+A")]) is [0, _]
}

test "hymns that have too few tunes between them are named" {
  expect tunes_for(["a", "a b", "a"], [(50, "A B"), (50, "A")]) fails TooFewTunes {
    hymns: [0, 2],
    tunes: [1],
    duplicate_count: 0,
  }

  expect tunes_for(["a", "a b"], [(50, "A")]) fails TooFewTunes {
    hymns: [1],
    tunes: [],
    duplicate_count: 0,
  }

  expect tunes_for(["a"], []) fails TooFewTunes { hymns: [0], tunes: [], duplicate_count: 0 }
  expect "{TooFewTunes { hymns: [0, 2], tunes: [1] }}"
    == "only 1 tune would do for the hymns at indexes [0, 2]"
}

test "a long service reaches as far down each hymn's tunes as it has to" {
  count = each(31, 32, 33, 40, 65, 130)
  hymns = List.filled_by(count, _ => Hymn.parse("", "a *b"))
  tunes = List.filled_by(count, _ => Tune.parse("", 50, "A *B"))
  indexes = List.filled_by(count, index => Size(index))
  expect Service.plan(Tunebook(tunes), hymns).pairings.map(pairing => pairing.tune).sorted()
    == indexes

  shortage = TooFewTunes { hymns: indexes, tunes: indexes[..count - 1] }
  expect Service.plan(Tunebook(tunes[1..]), hymns) fails TooFewTunes(found) and found == shortage
}

test "hymns that compete for the same tunes get the best of them" {
  count = each(5, 33, 70)

  // The tunes' penalties are 0, 2 and 3 in turn, and no two with the same one are equally familiar.
  tunes = List.filled_by(2 * count, i => Tune.parse("", 1 + i / 3, ["A", "+A", "*A"][i % 3]))
  hymns = List.filled_by(count, _ => Hymn.parse("", "a"))
  best = plain.pairings(hymns[0], tunes, Standard {}).first_items(count)
  expect Set.of(Service.plan(Tunebook(tunes), hymns).pairings) == Set.of(best)
}

test "a hymn reaches past any number of entries of the melodies that others take" {
  (count, copies) = (each(2, 5, 33), each(2, 3, 70))

  // Each melody is less familiar than the one before it, and its last entry is its best known.
  tunes = List.filled_by(count * copies, i => {
    Tune.parse("Tune {i / copies}", 99 - 2 * (i / copies) + Int((i + 1) % copies == 0), "A")
  })

  book = Tunebook(tunes)
  hymns = List.filled_by(count + 1, _ => Hymn.parse("", "a"))
  expect Service.plan(book, hymns[..count]).pairings.map(pairing => pairing.tune).sorted()
    == List.filled_by(count, melody => Size((melody + 1) * copies - 1))
  expect Service.plan(book, hymns) fails TooFewTunes(shortage)
    and shortage.hymns.size == count + 1
    and shortage.tunes == List.filled_by(tunes.size, index => Size(index))
    and shortage.melody_count() == count
}

expect tunes_for([], []) == []

fn total(pairings: [Pairing], tunes: [Tune]) -> (Int, Int) {
  (
    pairings.sum(pairing => pairing.penalty),
    -pairings.sum(pairing => tunes[pairing.tune].familiarity),
  )
}

// What a service is planned from. `melodies` says which one each tune is.
data Request { tunes: List<Tune>, melodies: List<Int>, hymns: List<Hymn>, standard: Standard }

// The tunes are much alike, so that the hymns compete for them.
fn any_request(
  edit rng: random.Rng,
  most_tunes: Int,
  penalty_end: Int,
  may_share_names: Bool,
) -> Request {
  model = samples.any_tune(edit rng)
  var tunes = List<Tune>(), hymns = List<Hymn>()
  for _ in 0..1 + rng.below(most_tunes) { tunes.push(samples.tune_like(edit rng, model)) }
  for _ in 0..1 + rng.below(4) {
    hymns.push(samples.hymn_for(edit rng, one_of(edit rng, tunes)))
  }

  var melodies = List.filled_by(tunes.size, index => index)
  for index, edit tune in tunes { tune.name = "Tune {index}" }
  if may_share_names { melodies = samples.name_melodies(edit rng, edit tunes) }

  standard = Standard {
    max_penalty: rng.below(penalty_end),
    min_familiarity: 25 * rng.below(2),
    allows_doubling: rng.chance(0.8),
  }

  Request { tunes, melodies, hymns, standard }
}

test "a service is the best of all that are possible, and is refused only if none is" (seed: Int) {
  var rng = random.new(seed)
  for round in 0..10 {
    // In half of the books, no two names match.
    Request { tunes, melodies, hymns, standard } =
      any_request(edit rng, most_tunes: 8, penalty_end: 40, may_share_names: round % 2 == 1)
    possible = plain.services(hymns, tunes, melodies, standard)
    service = Service.plan(Tunebook(tunes), hymns, standard) catch TooFewTunes(shortage) {
      melody_count = Set.of(shortage.tunes.map(tune => melodies[tune])).size
      expect possible.is_empty() and melody_count < shortage.hymns.size
      expect "{shortage}".starts_with("only {melody_count} tune")
      suitable = shortage.hymns.flat_map(hymn => plain.pairings(hymns[hymn], tunes, standard))
      expect Set.of(suitable.map(pairing => pairing.tune)).keys().sorted() == shortage.tunes
      continue
    }

    expect possible.has(service.pairings)
    expect possible.all(other => total(service.pairings, tunes) <= total(other, tunes))
  }
}

// Most are tunes that suit their hymns, but some are any entry at all.
fn any_choices(edit rng: random.Rng, suitable: [List<Pairing>], tune_count: Int) -> List<Int?> {
  var chosen = List<Int?>()
  for pairings in suitable {
    chosen.push(
      if rng.chance(0.5) {
        none
      } else if rng.chance(0.1) {
        rng.below(tune_count)
      } else {
        rng.choice(pairings).map(pairing => Int(pairing.tune))
      }
    )
  }

  chosen
}

test "a service is the best that keeps its choices, and is refused only if none does" (seed: Int) {
  var rng = random.new(seed)
  for _ in 0..10 {
    Request { tunes, melodies, hymns, standard } =
      any_request(edit rng, most_tunes: 10, penalty_end: 60, may_share_names: true)
    suitable = hymns.map(hymn => plain.pairings(hymn, tunes, standard))
    chosen = any_choices(edit rng, suitable, tunes.size)
    open = List.filled_by(hymns.size, h => {
      suitable[h].filter(pairing => chosen[h] is none or chosen[h] == Int(pairing.tune))
    })

    possible = plain.keeping(chosen, plain.services(hymns, tunes, melodies, standard))
    service = Service.plan_around(Tunebook(tunes), hymns, chosen, standard) catch refusal {
      expect possible.is_empty()
      match refusal {
        ChoiceError(:unsuitable(h)) => expect chosen[h] is not none and open[h].is_empty()
        ChoiceError(:same_melody(a, b)) => {
          expect a < b and melodies[open[a][0].tune] == melodies[open[b][0].tune]
          expect chosen[a] is not none and chosen[b] is not none
        }
        TooFewTunes(shortage) => {
          entries = shortage.hymns.flat_map(h => open[h].map(pairing => pairing.tune))
          expect shortage.tunes == Set.of(entries).keys().sorted()
          expect shortage.melody_count() == Set.of(entries.map(tune => melodies[tune])).size
          expect shortage.melody_count() < shortage.hymns.size
        }
        else => panic("nothing else is wrong, but {refusal}")
      }

      continue
    }

    expect possible.has(service.pairings)
    expect possible.all(other => total(service.pairings, tunes) <= total(other, tunes))
  }
}

test "a hymn reaches past all the melodies that are chosen for others" {
  (count, copies) = (each(2, 33, 70), each(1, 3))
  tunes = List.filled_by(count * copies, i => Tune.parse("Tune {i / copies}", 99 - i / copies, "A"))
  hymns = List.filled_by(count, _ => Hymn.parse("", "a"))

  // The first hymn is free. The rest have the last entries of all but the least known melody.
  chosen = List<Int?>.filled_by(count, h => if h == 0 { none } else { h * copies - 1 })
  expect Service.plan_around(Tunebook(tunes), hymns, chosen).pairings
      .map(pairing => Int(pairing.tune))
    == List.filled_by(count, h => chosen[h] else (count - 1) * copies)
}

// Plans a service from every hymn's whole list of pairings, with a node for every tune in the book.
// Of equally good services, this is the one that callers have always been given.
fn plan_in_whole_book(book: Tunebook, hymns: [Hymn], standard: Standard) -> List<Pairing> {
  source = hymns.size + book.tunes.size
  var pairings = List<Pairing>(), edges = List<(Int, Int)>(), costs = List<u32>()
  for index, hymn in hymns {
    for pairing in book.pairings(hymn, standard).first_items(hymns.size) {
      pairings.push(pairing)
      edges.push((index, hymns.size + pairing.tune))
      costs.push(
        u32(pairing.penalty * (100 * hymns.size + 1) + 100 - book.tunes[pairing.tune].familiarity)
      )
    }
  }

  for hymn in 0..hymns.size { edges.push((source, hymn)) }
  for tune in hymns.size..source { edges.push((tune, source + 1)) }
  costs.grow_to(edges.size, 0)
  network = Network.from_edges(source + 2, edges) else panic("the network is small")
  flow =
    network.min_cost_flow(source, source + 1, List.filled(edges.size, u32(1)), costs, hymns.size)

  var chosen = List<Pairing>()
  for edge, pairing in pairings {
    if flow.edge_flows[edge] > 0 { chosen.push(pairing) }
  }

  chosen
}

test "ties between services fall as they do in a search of the whole book" (seed: Int) {
  var rng = random.new(seed), tunes = List<Tune>()
  for _ in 0..1 + rng.below(150) {
    music = List.filled_by(1 + rng.below(3), _ => one_of(edit rng, ["A ", "*A ", "+A ", "A~*B "]))
    tunes.push(Tune.parse("", 1 + rng.below(3), music.join("")))
  }

  book = Tunebook(tunes)
  for most_hymns in [3, 5, 5, 5, 8, 40] {
    hymns = List.filled_by(1 + rng.below(most_hymns), _ => {
      Hymn.parse(
        "",
        List.filled_by(1 + rng.below(4), _ => one_of(edit rng, ["a ", "*a ", "+a "])).join(""),
      )
    })

    expected = plan_in_whole_book(book, hymns, Standard {})
    nothing = List<Int?>.filled(rng.below(hymns.size + 1), none)
    service = Service.plan(book, hymns) catch TooFewTunes(shortage) {
      expect expected.size < hymns.size
      expect Service.plan_around(book, hymns, nothing) fails TooFewTunes(same) and same == shortage
      continue
    }

    expect service.pairings == expected
    expect Service.plan_around(book, hymns, nothing) == service
  }
}

test "the last check notices a melody that's used twice" {
  melodies: List<Size> = [0, 1, 2, 3, 1]
  expect has_different_melodies([3, 1, 2].map(tune => Pairing { tune, penalty: 0 }), melodies)
  expect not has_different_melodies([3, 1, 3].map(tune => Pairing { tune, penalty: 0 }), melodies)
  expect not has_different_melodies([3, 1, 4].map(tune => Pairing { tune, penalty: 0 }), melodies)
}

test "the other checks notice a wrong pick or a false shortage" {
  (first, second) = (Pairing { tune: 0, penalty: 0 }, Pairing { tune: 1, penalty: 0 })
  candidates: List<List<Pairing>> = [[first], [first, second]]
  offers = offers_from(candidates, [0, 1])
  expect is_one_for_each_hymn([0, 2], offers, 2)
  expect not is_one_for_each_hymn([1, 2], offers, 2) and not is_one_for_each_hymn([0], offers, 2)
  expect shortage_of([0, 1], [[first], [first]], [0, 1])
    == TooFewTunes { hymns: [0, 1], tunes: [0] }
  expect shortage_of([0, 1], candidates, [0, 1]) is none
  expect shortage_of([0, 1], candidates, [0, 0])
    == TooFewTunes { hymns: [0, 1], tunes: [0, 1], duplicate_count: 1 }
}

test "a service is only too large once its costs outgrow the solver" {
  hymn = Hymn.parse("", "*a ".repeat(10_800))
  hymns = [hymn] + List.filled_by(999, _ => Hymn.parse("", "a"))
  book = Tunebook([Tune.parse("", 50, "A ".repeat(10_800))])
  expect Service.plan(book, hymns, Standard { max_penalty: 43_200 }) fails ServiceTooLarge {}
  expect Service.plan(book, hymns[..990], Standard { max_penalty: 43_200 }) fails TooFewTunes { .. }
}
