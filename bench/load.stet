// Times an app's whole pass over the joined hymnals of many churches, written as a plain caller
// would. With `answers` it makes one pass and prints every result, to compare two builds by. With
// `undoubled` it turns doubling off.
import hymnfit { Hymn, Layout, Pairing, Service, Standard, TooFewTunes, Tune, Tunebook }
import random
import ./hymnals

const hymn_count = 10_000
const tune_count = 5000
const layouts_per_hymn = 3
const service_count = 2000
const service_size = 5
const pass_count = 10

// `services` holds the indexes of each service's hymns.
data Input { words: List<Text>, music: List<(Text, Int, Text)>, services: List<List<Int>> }

type Stage = parse | pack | search | lay_out | plan | free

type Tally {
  prints_answers: Bool,
  last_lap: MonotonicTime,
  times: [Duration; 6] = [0s; 6],
  pairings: Int = 0,
  awkward: Int = 0,
  printed_bytes: Int = 0,
  filled: Int = 0,
}

fn Tally.lap(edit self, stage: Stage) {
  now = Clock.monotonic()
  @times[Int(stage)] += now - @last_lap
  @last_lap = now
}

fn made_up_input() -> Input {
  var rng = random.new(1), input = Input { words: [], music: [], services: [] }
  for _ in 0..hymn_count { input.words.push(hymnals.any_words(edit rng)) }
  for index in 0..tune_count {
    input.music.push(("Tune {index}", rng.below(101), hymnals.any_music(edit rng)))
  }

  for _ in 0..service_count {
    input.services.push(List.filled_by(service_size, _ => rng.below(hymn_count)))
  }

  input
}

fn make_pass(input: Input, standard: Standard, edit tally: Tally) {
  hymns = input.words.map(marked => Hymn.parse("Hymn", marked))
  tunes = input.music.map(((name, familiarity, marked)) => Tune.parse(name, familiarity, marked))
  tally.lap(:parse)

  book = Tunebook(tunes)
  tally.lap(:pack)

  found = book.all_pairings(hymns, standard)
  tally.pairings += found.sum(pairings => pairings.size)
  tally.lap(:search)

  for index, hymn in hymns { lay_out(hymn, book, found[index], edit tally) }
  tally.lap(:lay_out)

  for chosen in input.services {
    plan(book, chosen.map(index => hymns[index]), standard, edit tally)
  }

  tally.lap(:plan)
}

fn lay_out(hymn: Hymn, book: Tunebook, pairings: [Pairing], edit tally: Tally) {
  if tally.prints_answers {
    Console.print("{pairings.map(each => (each.tune, each.penalty))}")
  }

  for place, pairing in pairings.first_items(layouts_per_hymn) {
    layout = Layout.of(hymn, book.tunes[pairing.tune])
    awkward = layout.awkward()
    tally.awkward += awkward.size
    if place == 0 { tally.printed_bytes += "{layout}".size }
    if tally.prints_answers { Console.print("{layout}{awkward}") }
  }
}

fn plan(book: Tunebook, hymns: [Hymn], standard: Standard, edit tally: Tally) {
  service = Service.plan(book, hymns, standard) catch TooFewTunes(shortage) {
    if tally.prints_answers { Console.print("{shortage.hymns} {shortage.tunes}") }
    return
  }

  tally.filled += 1
  if tally.prints_answers { Console.print("{service}") }
}

fn main() {
  input = made_up_input()
  standard = Standard { allows_doubling: not Env.args().has("undoubled") }
  start = Clock.monotonic()
  var tally = Tally { prints_answers: Env.args().has("answers"), last_lap: start }
  for _ in 0..if tally.prints_answers { 1 } else { pass_count } {
    make_pass(input, standard, edit tally)
    tally.lap(:free)
  }

  Console.print("{tally.pairings} pairings, {tally.awkward} awkward syllables")
  Console.print("{tally.printed_bytes} bytes printed, {tally.filled} services filled")
  times = Stage.all.map(stage => "{stage.name} {tally.times[Int(stage)].ms()}")
  Log.line("{(tally.last_lap - start).ms()} ms: {times.join(", ")}")
}
