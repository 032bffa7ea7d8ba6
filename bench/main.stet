// Times a search of every hymn against every tune, with and without doubling, on a made-up
// collection in the usual meters and their doubles. It then checks a few hymns by laying each under
// every tune, and plans a very long service: from the book, from several copies of it, and around
// chosen tunes.
import hymnfit { Hymn, Layout, Pairing, Service, Standard, Tune, Tunebook, Verse, Way }
import random
import ./hymnals

const checked_hymn_count = 200
const service_size = 100
const copy_count = 3

fn pairings_by_layout(hymn: Hymn, tunes: [Tune], standard: Standard) -> List<Pairing> {
  var found = List<Pairing>()
  for index, tune in tunes {
    if tune.familiarity < standard.min_familiarity { continue }
    layout = Layout.of(hymn, tune) catch _ { continue }
    penalty = layout.penalty()
    if penalty <= standard.max_penalty {
      found.push(Pairing { tune: index, penalty, way: layout.way })
    }
  }

  found.sorted_by(pairing => (pairing.penalty, -tunes[pairing.tune].familiarity))
}

// A quarter of the hymns have verses of twice the usual length, and a third have a refrain.
fn any_hymn(edit rng: random.Rng) -> Hymn {
  var hymn = Hymn.parse("Hymn", hymnals.any_words(edit rng))
  if rng.chance(0.25) {
    hymn.verses = hymn.verses.map(verse => Verse { lines: verse.lines + verse.lines })
  }

  if rng.chance(1.0 / 3.0) {
    hymn.refrain = hymn.verses[0].lines.last_items(2)
    for edit verse in hymn.verses { verse.lines.truncate(verse.lines.size - 2) }
  }

  hymn
}

// A quarter of the tunes have two halves of the usual length.
fn any_tune(edit rng: random.Rng, name: Str) -> Tune {
  music = hymnals.any_music(edit rng)
  Tune.parse(
    name,
    rng.below(101),
    if rng.chance(0.25) { "{music}\nsecond half:{music}" } else { music },
  )
}

fn main() -> u8 {
  [hymn_count, tune_count] = Env.args().map(arg => arg.to_int()) else return usage()
  run(try_size(hymn_count) else return usage(), try_size(tune_count) else return usage())
}

fn try_size(number: Int?) -> Size? { Size.of(try number) }

fn usage() -> u8 {
  Log.line("usage: bench HYMNS TUNES")
  2
}

fn run(hymn_count: Size, tune_count: Size) -> u8 {
  var rng = random.new(1), hymns = List<Hymn>(), tunes = List<Tune>()
  for _ in 0..hymn_count { hymns.push(any_hymn(edit rng)) }
  for index in 0..tune_count { tunes.push(any_tune(edit rng, "Tune {index}")) }

  start = Clock.monotonic()
  book = Tunebook(tunes)
  built = Clock.monotonic()
  Console.print("packed {tune_count} tunes in {built - start}")

  undoubled = timed_pairings(book, hymns, Standard { allows_doubling: false })
  found = timed_pairings(book, hymns, Standard {})
  if undoubled != found.map(pairings => pairings.filter(pairing => pairing.way is :as_written)) {
    Log.line("doubling changed the pairings as written")
    return 1
  }

  searched = Clock.monotonic()
  checked = hymns.first_items(checked_hymn_count)
  for index, hymn in checked {
    if found[index] != pairings_by_layout(hymn, book.tunes, Standard {}) {
      Log.line("the search and the layouts disagree on hymn {index}")
      return 1
    }
  }

  Console.print("checked {checked.size} hymns, a tune at a time, in {Clock.monotonic() - searched}")
  time_service(book, hymns, found)
}

fn timed_pairings(book: Tunebook, hymns: [Hymn], standard: Standard) -> List<List<Pairing>> {
  start = Clock.monotonic()
  found = book.all_pairings(hymns, standard)
  time = Clock.monotonic() - start
  counts = Way.all.map(way => "{found.sum(list => list.count(each => each.way == way))} {way.name}")
  Console.print("found pairings for {hymns.size} hymns in {time}: {counts.join(", ")}")
  found
}

// Hymns with few tunes are left out, so that the service is possible.
fn time_service(book: Tunebook, hymns: [Hymn], found: [List<Pairing>]) -> u8 {
  var sung = List<Hymn>()
  for index, hymn in hymns {
    if sung.size < service_size and found[index].size >= service_size { sung.push(hymn) }
  }

  alone = timed_totals(book, sung)
  joined = Tunebook(List.filled(copy_count, book.tunes).flat_map(tunes => tunes))
  if timed_totals(joined, sung) != alone {
    Log.line("more copies of the same melodies changed how good a service is")
    return 1
  }

  time_choices(joined, sung)
}

// Chooses tunes from the best service, as their last copies, so the totals can't change.
fn time_choices(joined: Tunebook, hymns: [Hymn]) -> u8 {
  best = Service.plan(joined, hymns) catch e { panic("it's been planned once, but {e}") }
  last_copy = joined.tunes.size - joined.tunes.size / copy_count
  for step in [10, 2, 1] {
    var choices = List<Int?>.filled(hymns.size, none)
    for place in 0..hymns.size by step { choices[place] = last_copy + best.pairings[place].tune }

    start = Clock.monotonic()
    service = Service.plan_around(joined, hymns, choices) catch e {
      panic("the best service keeps them, but {e}")
    }

    count = choices.count(choice => choice is not none)
    Console.print("planned them around {count} choices in {Clock.monotonic() - start}")
    for place, pairing in service.pairings {
      if choices[place] is some(index) and pairing.tune != index {
        Log.line("the tune chosen for hymn {place} was swapped")
        return 1
      }
    }

    if totals_of(service, joined) != totals_of(best, joined) {
      Log.line("choosing the best service's own melodies changed how good it is")
      return 1
    }
  }

  0
}

// Plans a service, and returns its total penalty and familiarity.
fn timed_totals(book: Tunebook, hymns: [Hymn]) -> (Int, Int) {
  start = Clock.monotonic()
  service = Service.plan(book, hymns) catch e { panic("each hymn has enough tunes, but {e}") }
  Console.print(
    "planned {hymns.size} hymns from {book.tunes.size} tunes in {Clock.monotonic() - start}"
  )
  totals_of(service, book)
}

fn totals_of(service: Service, book: Tunebook) -> (Int, Int) {
  (
    service.pairings.sum(pairing => pairing.penalty),
    service.pairings.sum(pairing => book.tunes[pairing.tune].familiarity),
  )
}
