// Times a search of every hymn against every tune, on a made-up collection in the usual meters. It
// then checks a few hymns by laying each under every tune, and plans a very long service.
import hymnfit { Hymn, Layout, Pairing, Service, Standard, Tune, Tunebook }
import random { Rng }

const checked_hymn_count = 20
const service_size = 100

// `foot` is the distance between stresses, and `first_stress` the position of the first in a line.
data Meter { lines: List<Int>, foot: Int, first_stress: Int }

// Most hymns are in a few meters, and the rest are spread over very many.
fn any_meter(edit rng: Rng) -> Meter {
  match rng.below(20) {
    0..=4 => Meter { lines: [8, 6, 8, 6], foot: 2, first_stress: 1 }
    5..=8 => Meter { lines: [8, 8, 8, 8], foot: 2, first_stress: 1 }
    9 => Meter { lines: [6, 6, 8, 6], foot: 2, first_stress: 1 }
    10 | 11 => Meter { lines: [8, 7, 8, 7, 8, 7, 8, 7], foot: 2, first_stress: 0 }
    12 => Meter { lines: [8, 7, 8, 7, 8, 7], foot: 2, first_stress: 0 }
    13 => Meter { lines: [7, 7, 7, 7], foot: 2, first_stress: 0 }
    14 => Meter { lines: [7, 6, 7, 6, 7, 6, 7, 6], foot: 2, first_stress: 1 }
    15 => Meter { lines: [11, 11, 11, 11], foot: 3, first_stress: 1 }
    else => {
      couplet = [4 + rng.below(8), 4 + rng.below(8)]
      lines = List.filled_by(4 + rng.below(5), line => couplet[line % 2])
      Meter { lines, foot: 2 + rng.below(2), first_stress: rng.below(2) }
    }
  }
}

fn Meter.is_stressed(self, position: Int) -> Bool { position % @foot == @first_stress }

fn any_hymn(edit rng: Rng) -> Hymn {
  meter = any_meter(edit rng)
  var marked = ""
  for _ in 0..3 + rng.below(5) {
    for size in meter.lines {
      extra = Int(rng.chance(0.01))
      for position in 0..size + extra {
        is_stressed = meter.is_stressed(position) != rng.chance(0.05)
        marked.add(if rng.chance(0.25) { "+la " } else if is_stressed { "*la " } else { "la " })
      }

      marked.add("\n")
    }

    marked.add("\n")
  }

  Hymn.parse("Hymn", marked)
}

fn any_tune(edit rng: Rng) -> Tune {
  meter = any_meter(edit rng)
  var marked = ""
  for line, size in meter.lines {
    if line % 2 == 1 {
      marked.add("| ")
    } else if rng.chance(0.1) {
      marked.add(if line == 0 { "\nrepeat music: " } else { "\nrepeat words: " })
    } else {
      marked.add("\n")
    }

    for position in 0..size {
      beat = if not meter.is_stressed(position) { "" } else if position % 4 < 2 { "*" } else { "+" }
      slur = if rng.chance(0.08) { "~A" } else if rng.chance(0.05) { "_A" } else { "" }
      marked.add("{beat}G{slur} ")
    }
  }

  Tune.parse("Tune", rng.below(101), marked)
}

fn pairings_by_layout(hymn: Hymn, tunes: [Tune], standard: Standard) -> List<Pairing> {
  var found = List<Pairing>()
  for index, tune in tunes {
    if tune.familiarity < standard.min_familiarity { continue }
    layout = Layout.of(hymn, tune) catch _ { continue }
    penalty = layout.penalty()
    if penalty <= standard.max_penalty { found.push(Pairing { tune: index, penalty }) }
  }

  found.sorted_by(pairing => (pairing.penalty, -tunes[pairing.tune].familiarity))
}

fn main() -> u8 {
  [hymn_count, tune_count] = Env.args().map(arg => arg.to_int()) else return usage()
  run(try_size(hymn_count) else return usage(), try_size(tune_count) else return usage())
}

fn try_size(number: Int?) -> Size? { Size.of(try number) }

fn usage() -> u8 {
  Log.line("usage: bench HYMNS TUNES")
  2
}

fn run(hymn_count: Size, tune_count: Size) -> u8 {
  var rng = random.new(1), hymns = List<Hymn>(), tunes = List<Tune>()
  for _ in 0..hymn_count { hymns.push(any_hymn(edit rng)) }
  for _ in 0..tune_count { tunes.push(any_tune(edit rng)) }

  start = Clock.monotonic()
  book = Tunebook(tunes)
  built = Clock.monotonic()
  Console.print("packed {tune_count} tunes in {built - start}")

  found = book.all_pairings(hymns)
  searched = Clock.monotonic()
  Console.print(
    "found {found.sum(list => list.size)} pairings for {hymn_count} hymns in {searched - built}"
  )

  checked = hymns.first_items(checked_hymn_count)
  for index, hymn in checked {
    if found[index] != pairings_by_layout(hymn, book.tunes, Standard {}) {
      Log.line("the search and the layouts disagree on hymn {index}")
      return 1
    }
  }

  Console.print("checked {checked.size} hymns, a tune at a time, in {Clock.monotonic() - searched}")
  time_service(book, hymns, found)
  0
}

// Hymns with few tunes are left out, so that the service is possible.
fn time_service(book: Tunebook, hymns: [Hymn], found: [List<Pairing>]) {
  var chosen = List<Hymn>()
  for index, hymn in hymns {
    if chosen.size < service_size and found[index].size >= service_size { chosen.push(hymn) }
  }

  start = Clock.monotonic()
  service = Service.plan(book, chosen) catch e { panic("each hymn has enough tunes, but {e}") }
  Console.print("planned {service.pairings.size} hymns in {Clock.monotonic() - start}")
}
