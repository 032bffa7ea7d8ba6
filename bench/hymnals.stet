// Makes up the marked text of hymns and tunes in the usual meters.
import random { Rng }

// `foot` is the distance between stresses, and `first_stress` the position of the first in a line.
data Meter { lines: List<Int>, foot: Int, first_stress: Int }

const rare_meter_count = 60

// Most hymns are in a few meters, and the rest are spread over many.
fn any_meter(edit rng: Rng) -> Meter {
  match rng.below(20) {
    0..=4 => Meter { lines: [8, 6, 8, 6], foot: 2, first_stress: 1 }
    5..=8 => Meter { lines: [8, 8, 8, 8], foot: 2, first_stress: 1 }
    9 => Meter { lines: [6, 6, 8, 6], foot: 2, first_stress: 1 }
    10 | 11 => Meter { lines: [8, 7, 8, 7, 8, 7, 8, 7], foot: 2, first_stress: 0 }
    12 => Meter { lines: [8, 7, 8, 7, 8, 7], foot: 2, first_stress: 0 }
    13 => Meter { lines: [7, 7, 7, 7], foot: 2, first_stress: 0 }
    14 => Meter { lines: [7, 6, 7, 6, 7, 6, 7, 6], foot: 2, first_stress: 1 }
    15 => Meter { lines: [11, 11, 11, 11], foot: 3, first_stress: 1 }
    else => rare_meter(rng.below(rare_meter_count))
  }
}

fn rare_meter(number: Int) -> Meter {
  var rng = random.new(number)
  couplet = [4 + rng.below(8), 4 + rng.below(8)]
  lines = List.filled_by(4 + rng.below(5), line => couplet[line % 2])
  Meter { lines, foot: 2 + rng.below(2), first_stress: rng.below(2) }
}

fn Meter.is_stressed(self, position: Int) -> Bool { position % @foot == @first_stress }

const syllables: List<Text> = [
  "a", "O", "the", "and", "of", "to", "in", "our", "thy", "us", "be", "ev", "er", "ing", "ly",
  "God", "Lord", "love", "grace", "light", "praise", "throne", "heav'n", "joy", "sing", "glo", "ry",
  "might", "peace,", "strength", "name;", "shall",
]

const pitches: List<Text> = ["C", "D", "E", "F", "F#", "G", "A", "Bb", "B"]

pub fn any_words(edit rng: Rng) -> Text {
  meter = any_meter(edit rng)
  var marked = ""
  for _ in 0..3 + rng.below(5) {
    for usual_size in meter.lines {
      size = usual_size + Int(usual_size < 11 and rng.chance(0.01))
      for position in 0..size {
        is_stressed = meter.is_stressed(position) != rng.chance(0.02)
        marked.add(if rng.chance(0.25) { "+" } else if is_stressed { "*" } else { "" })
        marked.add(syllables[rng.below(syllables.size)])
        marked.add(if position == size - 1 { "\n" } else if rng.chance(0.25) { "-" } else { " " })
      }
    }

    marked.add("\n")
  }

  marked
}

pub fn any_music(edit rng: Rng) -> Text {
  meter = any_meter(edit rng)
  var marked = ""
  for line, size in meter.lines {
    if line % 2 == 1 {
      marked.add("| ")
    } else if rng.chance(0.1) {
      marked.add(if line == 0 { "\nrepeat music: " } else { "\nrepeat words: " })
    } else {
      marked.add("\n")
    }

    for position in 0..size {
      beat = if not meter.is_stressed(position) { "" } else if position % 4 < 2 { "*" } else { "+" }
      slur = if rng.chance(0.08) { "~A" } else if rng.chance(0.05) { "_A" } else { "" }
      marked.add("{beat}{pitches[rng.below(pitches.size)]}{slur} ")
    }
  }

  marked
}
