// Times a tiny collection, and collections that miss the package's shortcuts.
import hymnfit { Hymn, Layout, Service, Standard, Tune, Tunebook }
import random { Rng }

// Every line has from `shortest` to `longest` syllables, and every beat and stress is random.
data Kind {
  name: Text,
  rounds: Int = 1,
  hymn_count: Int = 1000,
  tune_count: Int = 2000,
  line_count: Int = 4,
  shortest: Int = 8,
  longest: Int = 8,
  slur_chance: F64 = 0.1,
  repeat_chance: F64 = 0.05,
  syllable: Text = "la",
  max_penalty: Size = 40,
}

const kinds: List<Kind> = [
  Kind { name: "tiny, once", hymn_count: 1, tune_count: 3 },
  Kind { name: "tiny, 10,000 times", rounds: 10_000, hymn_count: 1, tune_count: 3 },
  Kind { name: "irregular beats" },
  Kind { name: "no two meters alike", line_count: 6, shortest: 4, longest: 11 },
  Kind { name: "slurs everywhere", shortest: 4, longest: 11, slur_chance: 0.9 },
  Kind { name: "chants", shortest: 8, longest: 14, slur_chance: 0.95 },
  Kind { name: "repeats everywhere", line_count: 8, repeat_chance: 0.8, max_penalty: 80 },
  Kind {
    name: "all three",
    line_count: 6,
    shortest: 4,
    longest: 11,
    slur_chance: 0.9,
    repeat_chance: 0.8,
  },
  Kind { name: "long lines", shortest: 40, longest: 41, max_penalty: 200 },
  Kind { name: "not ASCII", syllable: "schö" },
  Kind {
    name: "past a lane",
    hymn_count: 20,
    tune_count: 200,
    shortest: 90,
    longest: 90,
    max_penalty: 1000,
  },
]

fn any_line(edit rng: Rng, size: Int, piece: Str, slur_chance: F64) -> Text {
  var line = ""
  for _ in 0..size {
    line.add(["", "+", "*"][rng.below(3)])
    line.add(piece)
    line.add(if rng.chance(slur_chance) { "~A " } else { " " })
  }

  line + "\n"
}

fn any_meter(edit rng: Rng, kind: Kind) -> List<Int> {
  List.filled_by(kind.line_count, _ => kind.shortest + rng.below(kind.longest - kind.shortest + 1))
}

fn any_words(edit rng: Rng, kind: Kind) -> Text {
  meter = any_meter(edit rng, kind)
  var marked = ""
  for _ in 0..4 {
    for size in meter { marked.add(any_line(edit rng, size, kind.syllable, 0.0)) }
    marked.add("\n")
  }

  marked
}

fn any_music(edit rng: Rng, kind: Kind) -> Text {
  var marked = ""
  for size in any_meter(edit rng, kind) {
    if rng.chance(kind.repeat_chance) {
      marked.add(["repeat music: ", "repeat words: "][rng.below(2)])
    }

    marked.add(any_line(edit rng, size, "G", kind.slur_chance))
  }

  marked
}

// Returns a number that depends on all of the answers.
fn make_pass(words: [Text], music: [Text], standard: Standard) -> Int {
  hymns = words.map(marked => Hymn.parse("Hymn", marked))
  book = Tunebook(List.filled_by(music.size, index => {
    Tune.parse("Tune {index}", 1 + music[index].size % 100, music[index])
  }))

  var total = 0
  for hymn in hymns {
    pairings = book.pairings(hymn, standard)
    for place, pairing in pairings { total += place * pairing.tune + pairing.penalty }
    if pairings.first() is some(best) { total += "{Layout.of(hymn, book.tunes[best.tune])}".size }
  }

  for chosen in hymns.chunks(5) {
    service = Service.plan(book, chosen, standard) catch _ { continue }
    total += service.pairings.sum(pairing => pairing.tune)
  }

  total
}

fn main() {
  for kind in kinds {
    var rng = random.new(1), total = 0
    words = List.filled_by(kind.hymn_count, _ => any_words(edit rng, kind))
    music = List.filled_by(kind.tune_count, _ => any_music(edit rng, kind))
    start = Clock.monotonic()
    for _ in 0..kind.rounds {
      total += make_pass(words, music, Standard { max_penalty: kind.max_penalty })
    }

    Console.print("{kind.name}: {total} in {Clock.monotonic() - start}")
  }
}
