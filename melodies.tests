// A book may hold one melody several times, under names that match.

import ./examples { grace, help, planned }
import ./shortages { TooFewTunes }
import ./tunebook { Pairing, Tunebook }
import ./tunes { Tune }
import ./words { Hymn }

const new_britain = "D *G B~G *B A *G E *D | D *G B~G *B A *D"
const st_anne = "G *E A +G C *C B +C | G *C G +A F# *G"
const st_anne_in_d = "A *F# B +A D *D C# +D | A *D A +B G# *A"

fn joined_hymnals() -> Tunebook {
  Tunebook([
    Tune.parse("New Britain", 100, new_britain),
    Tune.parse("St Anne", 80, st_anne),
    Tune.parse("New Britain", 100, new_britain),
  ])
}

fn entries_used(book: Tunebook, hymns: [Str]) -> List<Size> {
  planned(book, hymns).map(pairing => pairing.tune).sorted()
}

test "a melody that's in the book twice is sung once" {
  expect entries_used(joined_hymnals(), [grace, help]) is [0, 1] | [1, 2]
}

test "the search still lists every entry of a melody" {
  expect joined_hymnals().pairings(Hymn.parse("", grace)).map(pairing => pairing.tune) == [0, 2, 1]
}

test "a refusal lists entries, and counts melodies" {
  expect planned(joined_hymnals(), [grace, help, grace]) fails TooFewTunes(shortage)
    and shortage.hymns == [0, 1, 2]
    and shortage.tunes == [0, 1, 2]
    and "{shortage}" == "only 2 tunes would do for the hymns at indexes [0, 1, 2]"
}

test "the entries of one melody don't crowd out a less familiar one" {
  book = Tunebook([
    Tune.parse("St Anne", 80, st_anne),
    Tune.parse("ST. ANNE", 80, st_anne_in_d),
    Tune.parse("st anne", 80, st_anne),
    Tune.parse("New Britain", 10, new_britain),
  ])

  expect entries_used(book, [grace, help]) is [0..=2, 3]
}

test "any entry of a melody may be the one to use" {
  book = Tunebook([
    Tune.parse("Alpha", 100, "G *A B *C"),
    Tune.parse("ALPHA", 20, "*G A *B C"),
    Tune.parse("Beta", 50, "G +A B +C"),
  ])
  expect planned(book, ["a-*bide with *me", "*ho-ly, *ho-ly"])
    == [Pairing { tune: 2, penalty: 0 }, Pairing { tune: 1, penalty: 0 }]
}

fn entries_used_of(first: Str, second: Str) -> List<Size> {
  entries_used(
    Tunebook([Tune.parse(first, 50, new_britain), Tune.parse(second, 50, new_britain)]),
    [grace, help],
  )
}

test "names that differ, or have nothing in them, are different melodies" {
  (first, second) = each(("", ""), ("?", "?"), ("Old 100th", "Old 104th"))
  expect entries_used_of(first, second) == [0, 1]
}

test "capitals are ignored in any alphabet" {
  expect entries_used_of("Württemberg", "WÜRTTEMBERG") fails TooFewTunes { .. }
}
