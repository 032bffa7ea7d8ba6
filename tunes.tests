import random { Rng }
import unicode
import ./examples { outcome_of }
import ./plain
import ./samples { chars_in, one_of }

test "marks give beats and slurs" {
  tune = Tune.parse("Tune", 50, "D *G~F#_+E~D C")
  expect tune.sections[0].phrases[0].notes == [
    Note { name: "D", beat: :weak },
    Note { name: "G", beat: :strong },
    Note { name: "F#", beat: :weak, slur: :optional },
    Note { name: "E", beat: :medium, slur: :required },
    Note { name: "D", beat: :weak, slur: :optional },
    Note { name: "C", beat: :weak },
  ]
}

test "each line is a section of phrases, which may allow a repeat" {
  tune = Tune.parse("Tune", 50, "  repeat music: A B | C\n\nD\nrepeat words: E")
  expect tune.sections.map(section => section.repeat) == [:music, :no_repeat, :words]
  expect tune.sections.map(section => section.phrases.size) == [2, 1, 1]
}

expect Tune.parse("", 0, "repeat  words: A") == Tune.parse("", 0, "repeat words: A")

test "pasted music keeps its notes and sections" {
  pasted = each("A\u{a0}B\nC", "A B \u{200b}\nC", "A B\rC", "A B\u{2028}C")
  expect Tune.parse("", 0, pasted) == Tune.parse("", 0, "A B\nC")
}

test "a slur to nothing, a stray mark or a misspelled repeat is refused" {
  notes = each("~A", "A_", "A~_B", "*", "A*B", "*+A", "musik:")
  expect Tune.parse("", 0, "A\nB {notes}") fails :bad_note(2, found) and found == notes
}

test "a repeat that lacks its colon isn't played as notes" {
  (music, line, notes) =
    each(("repeat music G *A B *C", 1, "repeat"), ("G *A B *C\nD *E Repeat", 2, "Repeat"))
  expect Tune.parse("", 0, music) fails error and "{error}".starts_with("line {line}: {notes} ")
}

test "a repeat with its colon, and notes named by digits, are read as written" {
  (music, repeat) = each(("repeat music: G *A B *C", Repeat.music), ("*1 2 +3 4", Repeat.no_repeat))
  expect Tune.parse("", 0, music).sections is [section]
    and section.repeat == repeat
    and section.phrases.map(phrase => phrase.notes.size) == [4]
}

const name_advice = "a note's name needs a letter or a digit"

test "a bar line or another sign isn't played as a note" {
  (music, line, notes) = each(
    ("G *A ‖", 1, "‖"),
    ("G *A B *C\nD *E / F *G", 2, "/"),
    ("G *A~-", 1, "*A~-"),
    ("G *♩", 1, "*♩"),
  )

  expect Tune.parse("", 0, music) fails error
    and "{error}" == "line {line}: {notes} has a sign for a note, and {name_advice}"
}

test "a name may have signs beside its letter or digit" {
  (music, count) = each(("*1 2 +3 4", 4), ("F# *B♭ ド", 3), ("G *A‖", 2))
  expect Tune.parse("", 0, music).sections[0].phrases[0].notes.size == count
}

test "any other fault in the music is reported before a sign that's written as a note" {
  (music, line, notes) =
    each(("G ‖:", 1, "‖:"), ("G -~", 1, "-~"), ("‖ *", 1, "*"), ("‖\nA_", 2, "A_"))
  expect Tune.parse("", 0, music) fails error
    and "{error}" == "line {line}: {notes} has an unnamed note or a misplaced mark"

  expect Tune.parse("", 0, "‖~repeat") fails :stray_repeat(1, "‖~repeat")
  expect Tune.parse("", 0, "‖ | | A") fails :empty_phrase(1)
}

test "a sign for a note is reported after a faulty half mark, and before a later sign" {
  expect Tune.parse("", 50, "G ‖\nsecond half:") fails :stray_half(2)
  expect Tune.parse("", 50, "G ‖\nsecond half\nA") fails error
    and error is :bad_note(2, _)
    and "{error}" == `line 2: second half lacks its colon, so write "second half:"`
  expect Tune.parse("", 50, "G ‖\nA /") fails :bad_note(1, "‖")
}

test "a line may mark where the second half begins" {
  mark = each("second half:", "\n  second\u{a0} half: \r\n")
  expect Tune.parse("", 0, "A | B\nC\n{mark}\nD")
    == Tune { ..Tune.parse("", 0, "A | B\nC\nD"), second_half: 2 }
}

test "the second half is marked once, between two sections, on a line of its own" {
  expect Tune.parse("", 0, "second half:\nG *A") fails :stray_half(1)
  expect Tune.parse("", 0, "second half:") fails :stray_half(1)
  expect Tune.parse("", 0, "G *A\nsecond half:" + each("", "\n\n")) fails :stray_half(2)
  expect Tune.parse("", 0, "G\nsecond half:\nA\nsecond half:\nB") fails :stray_half(4)
  expect Tune.parse("", 0, "G\nsecond half: A") fails :bad_note(2, "half:")
  expect Tune.parse("", 0, "G\nSecond half:\nA") fails :bad_note(2, "half:")
}

test "a half mark that lacks its colon isn't played as notes" {
  mark = each("second half", "Second Half", "SECOND HALF", "sec\u{ad}ond\u{200b} half")
  expect Tune.parse("", 0, "G *A\n{mark}\nB *C") fails :bad_note(2, found) and found == mark

  pasted = "G *A\r\n\r\n\t{mark.replace(" ", " \u{a0} ")} \r\n"
  expect Tune.parse("", 0, pasted) fails :bad_note(3, found) and found == mark
  expect Tune.parse("", 0, mark) fails error
    and "{error}" == "line 1: {mark} lacks its colon, so write " + `"second half:"`
}

test "notes named second and half are read as written, with anything else on their line" {
  (music, count) = each(
    ("second half G", 3),
    ("G second half", 3),
    ("*second half", 2),
    ("second~half", 2),
    ("second halfway", 2),
    ("repeat music: second half", 2),
    ("second", 1),
  )

  expect Tune.parse("", 0, music).sections is [section]
    and section.phrases.map(phrase => phrase.notes.size) == [count]
}

expect "{TuneError.stray_half(4)}"
  == "line 4: the second half can be marked once, between two sections"

expect Tune.parse("", 0, "A").second_half is none
expect Tune.parse("", 0, "A | | B") fails :empty_phrase(1)
expect Tune.parse("", 0, "repeat words:") fails :empty_phrase(1)
expect Tune.parse("", 0, "\n") fails :no_notes
expect "{TuneError.empty_phrase(2)}" == "line 2: a phrase has no notes"

expect "{TuneError.stray_repeat(1, "A~Repeat")}"
  == "line 1: A~Repeat has a note named repeat, so rename it or "
    + `begin a line with "repeat music:" or "repeat words:"`

// Each of these can follow any other, and be followed by a note.
const openings: List<Text> = [
  "A ", "*G~B♭ ", "+1 | ", "D|", "E_F\n", "G\n\n", "G\nrepeat music: ", "G\n repeat words:",
  "re-peat ",
]

test "no note is named repeat, wherever it is and however it's written" (seed: Int) {
  var rng = random.new(seed), name = ""
  for letter in "repeat".chars {
    name.add(one_of(edit rng, ["{letter}", "{letter}".upper_ascii()]))
    if rng.chance(0.05) { name.add(one_of(edit rng, ["\u{ad}", "\u{200b}"])) }
  }

  before = List.filled_by(rng.below(30), _ => one_of(edit rng, openings)).join("")
  lead = one_of(edit rng, ["", "", "A~", "*A_"]) + one_of(edit rng, ["", "+", "*"])
  tail = one_of(edit rng, ["", "", "~B", "_+B"])
  after = one_of(edit rng, ["", " music A", " words A", "|A", "\nA"])
  marked = "{before}{lead}{name}{tail}{after}"
  trace(marked)
  expect Tune.parse("", 0, marked) fails error
    and "{error}".starts_with("line {before.count("\n") + 1}: {lead}{name}{tail} ")

  // A longer name is only a name.
  longer = one_of(edit rng, ["{name}s", "un{name}"])
  _ = Tune.parse("", 0, "{before}{lead}{longer}{tail}{after}")
}

// A category's characters that can be seen, and that music doesn't use as marks. They're in runs of
// neighbors, and a run is drawn first, so that the few huge scripts don't crowd out the rest.
type Runs = List<List<Char>>

fn runs_in(category: Str) -> Runs {
  var runs = Runs()
  for char in chars_in([category]) {
    if not plain.is_visible(char) or char is '*' | '+' | '~' | '_' | '|' | ':' { continue }
    if runs.last()?.last().map(last => Int(last) + 1) != Int(char) { runs.push([]) }
    runs[runs.size - 1].push(char)
  }

  runs
}

const sign_chars: List<Runs> = ["P", "S", "M", "Co"].map(category => runs_in(category))
const letters_and_digits: List<Runs> = ["L", "Nd", "No"].map(category => runs_in(category))

fn any_char(edit rng: Rng, categories: [Runs]) -> Char {
  one_of(edit rng, one_of(edit rng, one_of(edit rng, categories)))
}

test "a note's name needs a letter or a digit, wherever it is and in any script" (seed: Int) {
  var rng = random.new(seed)
  var name = List.filled_by(1 + rng.below(3), _ => any_char(edit rng, sign_chars))
  before = List.filled_by(rng.below(30), _ => one_of(edit rng, openings)).join("")
  lead = one_of(edit rng, ["", "", "A~", "*A_"]) + one_of(edit rng, ["", "+", "*"])
  tail = one_of(edit rng, ["", "", "~B", "_+B"])
  after = one_of(edit rng, ["", " A", "|A", "\nA", " / A", "\n‖"])
  notes = "{lead}{Text.from_chars(name)}{tail}"
  trace("{before}{notes}{after}")
  expect Tune.parse("", 0, "{before}{notes}{after}") fails error
    and "{error}".starts_with("line {before.count("\n") + 1}: {notes} ")
    and "{error}".ends_with(name_advice)

  name.insert(rng.below(name.size + 1), any_char(edit rng, letters_and_digits))
  _ = Tune.parse("", 0, "{before}{lead}{Text.from_chars(name)}{tail}")
}

// The plain parser, which Tune.parse is tested against.
fn plain_parse(take name: Text, familiarity: Familiarity, marked: Str) -> Tune fails TuneError {
  var sections = List<Section>(), marks = List<(Int, Size)>(), signs = List<TuneError>()
  for index, line in plain.lines_of(marked) {
    if line.is_blank() { continue }
    if line == "second half:" {
      marks.push((index + 1, sections.size))
      if sections.is_empty() or marks.size > 1 { fail :stray_half(index + 1) }
      continue
    }

    seen = Text.from_chars(line.char_list().filter(char => plain.is_visible(char)))
    if seen.lower_ascii() == "second half" { fail :bad_note(index + 1, line) }

    (repeat, music) = plain_split_repeat(line.trim())
    phrases = music.split('|').map(text => parse_phrase(text, index + 1))
    for group in music.replace("|", " ").words() {
      for marked_note in group.replace("_", "~").split('~') {
        visible = split_mark(marked_note).1.char_list().filter(char => plain.is_visible(char))
        if Text.from_chars(visible).lower_ascii() == "repeat" {
          fail :stray_repeat(index + 1, group)
        }

        labels = visible.map(char => unicode.category(char).label)
        if not labels.any(label => label.starts_with("L") or label is "Nd" | "No") {
          signs.push(:bad_note(index + 1, group))
        }
      }
    }

    sections.push(Section { phrases, repeat })
  }

  if sections.is_empty() { fail :no_notes }
  if marks is [(line_number, half)] and half == sections.size { fail :stray_half(line_number) }
  if signs.first() is some(error) { fail error }
  Tune { name, familiarity, sections, second_half: marks.first().map(mark => mark.1) }
}

fn plain_split_repeat(line: Str) -> (Repeat, Str) {
  if line.strip_prefix("repeat music:") is some(music) { return (:music, music) }
  if line.strip_prefix("repeat words:") is some(music) { return (:words, music) }
  (:no_repeat, line)
}

fn parse_phrase(text: Str, line_number: Int) -> Phrase fails TuneError {
  var notes = List<Note>()
  for group in text.words() {
    var slur = Slur.unslurred
    for syllable_group in group.split('~') {
      for marked in syllable_group.split('_') {
        notes.push(parse_note(marked, slur) else fail :bad_note(line_number, group))
        slur = :required
      }

      slur = :optional
    }
  }

  if notes.is_empty() { fail :empty_phrase(line_number) }
  Phrase { notes }
}

fn parse_note(marked: Str, slur: Slur) -> Note? {
  (beat, name) = split_mark(marked)

  // Refusing a colon keeps a misspelled "repeat music:" from being read as two notes.
  if name.is_empty() or name.has('*') or name.has('+') or name.has(':') { return none }
  Note { name, beat, slur }
}

fn split_mark(marked: Str) -> (Beat, Str) {
  if marked.strip_prefix("*") is some(name) { return (:strong, name) }
  if marked.strip_prefix("+") is some(name) { return (:medium, name) }
  (:weak, marked)
}

const good_pieces: List<Text> = [
  "A ",
  "*G ",
  "+F#\n",
  "B~*C ",
  "D_E~+F ",
  "B♭ | C",
  "a-b|c ",
  "主主主主主主 ",
  "\nrepeat music: A",
  "\n repeat words:B ",
  "\nsecond half:\n",
  "\n\n",
  "\r\n",
  "\t",
  "\r",
  "\u{c}",
  "\u{b}",
  "\n\u{a0}\n",
  "\u{feff}",
  "w".repeat(70),
  " ".repeat(63),
]

const bad_pieces: List<Text> = [
  "~", "_", "*", "+", ":", "|", "~ ", " _", "* ", "repeat music:", "\nrepeat words:\n",
  "\nrepeat music ", "REPEAT", "second half:", "\nsecond half\n", "\nSecond Half", "‖ ", "/", "*♩",
  "~-",
]

test "music is read as the plain parser reads it, mistakes and all" (seed: Int) {
  var rng = random.new(seed)
  for round in 0..30 {
    var marked = ""
    for _ in 0..rng.below(3 + round) {
      pieces = if rng.chance(0.05) { bad_pieces[..] } else { good_pieces[..] }
      marked.add(one_of(edit rng, pieces))
    }

    trace(marked)
    expect outcome_of(() => Tune.parse("", 0, marked))
      == outcome_of(() => plain_parse("", 0, marked))
  }
}

test "any text at all is read as the plain parser reads it" (marked: Text) {
  expect outcome_of(() => Tune.parse("", 0, marked)) == outcome_of(() => plain_parse("", 0, marked))
}
