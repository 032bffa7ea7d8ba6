import random
import ./plain
import ./samples
import ./tunes { Tune }
import ./words { Hymn, Verse }

fn best_for(verse: Verse, tune: Tune) -> List<Placement>? {
  best_route(verse.lines.map(line => line), tune.sections.map(section => section))
}

fn forced_for(line_count: Size, tune: Tune) -> List<Placement>? {
  forced_route(line_count, tune.sections.map(section => section))
}

// Writes each line's number and its section's, as in "0>0 1>0(music)".
fn route_text(marked: Str, music: Str) -> Text? {
  route = try best_for(Hymn.parse("", marked).verses[0], Tune.parse("", 0, music))
  route
    .map(placed => {
      "{placed.line}>{placed.section}{if placed.repeated is :no_repeat { "" } else { "({placed.repeated.name})" }}"
    })
    .join(" ")
}

test "music is played again to carry more lines" {
  music = "repeat music: A | B\nC"
  expect route_text("a\nb\nc", music) == "0>0 1>0 2>1"
  expect route_text("a\nb\nc\nd\ne", music) == "0>0 1>0 2>0(music) 3>0(music) 4>1"
  expect route_text("a\nb\nc\nd", music) is none
  expect route_text("a\nb\nc\nd\ne\nf\ng", music) is none
}

test "words are sung again to fill the tune" {
  music = "A | B\nrepeat words: C | D"
  expect route_text("a\nb", music) == "0>0 1>0 0>1(words) 1>1(words)"
  expect route_text("a\nb\nc\nd", music) == "0>0 1>0 2>1 3>1"
  expect route_text("a\nb\nc", music) is none
}

test "nothing is repeated unless the tune allows it" {
  expect route_text("a", "A\nB") is none
  expect route_text("a\nb", "A") is none
}

test "words can't be repeated before they've been sung" {
  expect route_text("a", "repeat words: A\nB") is none
}

test "the repeat that's taken is the one that suits the stresses" {
  music = "repeat music: *A\nrepeat music: B"
  expect route_text("*a\n*b\nc", music) == "0>0 1>0(music) 2>1"
  expect route_text("*a\nb\nc", music) == "0>0 1>1 2>1(music)"
}

test "in a tie, the later repeat is taken" {
  expect route_text("a\nb\nc", "repeat music: A\nrepeat music: B") == "0>0 1>1 2>1(music)"
  expect route_text("a\nb", "A\nrepeat words: B\nrepeat words: C") == "0>0 1>1 1>2(words)"
  expect route_text("a\nb", "repeat music: A\nrepeat words: B") == "0>0 1>1"
}

test "a route is one of the tune's variants, and has the least penalty of them" (seed: Int) {
  var rng = random.new(seed)
  for round in 0..20 {
    tune = samples.any_tune(edit rng)
    verse = if round % 2 == 0 {
      samples.verse_for(edit rng, tune)
    } else {
      samples.any_verse(edit rng)
    }

    expected = plain.verse_penalty(verse, tune)
    route = best_for(verse, tune) else {
      expect expected is none and round % 2 == 1
      continue
    }

    phrases = route.map(placed => tune.sections[placed.section].phrases[placed.phrase])
    lines = route.map(placed => Int(placed.line))
    expect plain.variants(verse, tune)
      .any(variant => variant.phrases == phrases and variant.lines == lines)

    var total = 0
    for i, phrase in phrases {
      total += plain.line_penalty(verse.lines[lines[i]], phrase) else panic("a line doesn't fit")
    }

    expect total == expected
  }
}

test "a number of lines settles the repeats, unless two of them could take the same lines" {
  tune = Tune.parse("", 0, "repeat music: A\nrepeat words: B")
  expect [0, 1, 2, 3, 4].map(count => forced_for(count, tune)?.size) == [none, 2, none, 3, none]
}

test "a forced route is the one that weighing the repeats finds" (seed: Int) {
  var rng = random.new(seed)
  for _ in 0..20 {
    tune = samples.any_tune(edit rng)
    verse = samples.verse_for(edit rng, tune)
    route = forced_for(verse.lines.size, tune) else continue
    expect best_for(verse, tune) == route
  }
}
