// Tunes, with their beat strengths, slurs and repeats.

part proofs/tunes

import ./marked {
  Syntax, first_bad_group, has_letter, is_digit, is_malformed, padded, read_pieces, window,
  without_invisibles,
}

pub type Beat = weak | medium | strong

// Whether a note carries on the syllable of the note before it.
pub type Slur = unslurred | optional | required

// The name is only for display, so it can be a pitch, a sol-fa name or an id of the app's.
pub data Note { name: Text, beat: Beat, slur: Slur = :unslurred }

// The music for one line of words.
pub data Phrase { notes: List<Note> } where not notes.is_empty() and notes[0].slur is :unslurred

// What a section of n phrases allows. With :music it may be played a second time, to the next n
// lines of words. With :words it may take the last n lines of words again, in place of new ones.
pub type Repeat = no_repeat | music | words

pub data Section { phrases: List<Phrase>, repeat: Repeat = :no_repeat } where not phrases.is_empty()

// How well the congregation knows a tune, where 0 is not at all.
pub type Familiarity = Int where 0 <= it <= 100

// `second_half` is the index of the section that begins that half, if the tune marks its halves.
pub data Tune {
  name: Text,
  familiarity: Familiarity,
  sections: List<Section>,
  second_half: Size? = none,
}
  where not sections.is_empty()
    and if second_half is some(half) { 0 < half < sections.size } else { true }

// Line numbers count from 1, as an editor's do.
pub type TuneError =
  | no_notes
  | empty_phrase(Int)
  | bad_note(Int, Text)
  | stray_repeat(Int, Text)
  | stray_half(Int)

TuneError is Shown {
  fn text(self) -> Text {
    match self {
      :no_notes => "the tune has no notes"
      :empty_phrase(line) => "line {line}: a phrase has no notes"
      :bad_note(line, notes) => "line {line}: {notes} {fault_in(notes).complaint}"
      :stray_repeat(line, notes) => {
        advice = `begin a line with "repeat music:" or "repeat words:"`
        "line {line}: {notes} has a note named repeat, so rename it or {advice}"
      }
      :stray_half(line) => "line {line}: the second half can be marked once, between two sections"
    }
  }
}

// The three faults that a bad_note stands for.
table NoteFault  | complaint: Str {
  bare_half_mark | `lacks its colon, so write "second half:"`
  malformed      | "has an unnamed note or a misplaced mark"
  sign           | "has a sign for a note, and a note's name needs a letter or a digit"
}

// Apps match on TuneError, so a case or a field that told these apart would break them. The notes
// that a bad_note quotes are enough to tell which it is.
fn fault_in(notes: Str) -> NoteFault {
  if is_bare_half_mark(notes) { return :bare_half_mark }
  if is_malformed(notes, syntax) { :malformed } else { :sign }
}

// Reads music such as "D *G B_G *B A *G~F# E *D". A * marks a strong beat and a + a medium one. A ~
// is an optional slur and a _ a required one. Each line is a section, whose phrases are divided by
// a |. It may begin with "repeat music:" or "repeat words:". A line that says only "second half:"
// marks where that half begins.
pub fn Tune.parse(take name: Text, familiarity: Familiarity, marked: Str) -> Tune fails TuneError {
  Draft { sections, half_mark, first_sign } = take read_lines(padded(marked))

  // These faults are only reported if no line has another.
  if sections.is_empty() { fail :no_notes }
  if half_mark is some(mark) and mark.section == sections.size {
    fail :stray_half(mark.line_number)
  }

  if first_sign is some(error) { fail error }
  Tune { name, familiarity, sections, second_half: half_mark?.section }
}

// What's been read of a tune. `first_sign` is the error for the first sign that's written as a
// note.
data Draft {
  sections: List<Section> = [],
  half_mark: HalfMark? = none,
  first_sign: TuneError? = none,
}

// `section` is the index of the one that's to come below the mark.
data HalfMark { line_number: Int, section: Size }

simd fn read_lines(text: Str) -> Draft fails TuneError {
  var draft = Draft {}, at = 0, line_number = 0
  while at < text.size - window {
    line_number += 1
    line = text[at..].cut('\n').0
    match kind_of(line) {
      :blank => {}
      :section => draft.add_section(text[at..], line, line_number)
      :half_mark => draft.mark_half(line_number)
      :bare_half_mark => fail :bad_note(line_number, line.words().list().join(" "))
    }

    at += line.size + 1
  }

  draft
}

fn Draft.mark_half(edit self, line_number: Int) fails TuneError {
  if @sections.is_empty() or @half_mark is not none { fail :stray_half(line_number) }
  @half_mark = HalfMark { line_number, section: @sections.size }
}

// `text` is the padded text from the line's start.
inline fn Draft.add_section(edit self, text: Str, line: Str, line_number: Int) fails TuneError {
  (repeat, music) = split_repeat(line.trim_start())
  phrases = parse_phrases(text, line.size - music.size, line.size, line_number)
  if first_group_with(phrases, music, name => reads_as(name, "repeat")) is some(group) {
    fail :stray_repeat(line_number, group)
  }

  if @first_sign is none and first_group_with(phrases, music, is_sign) is some(group) {
    @first_sign = :bad_note(line_number, group)
  }

  @sections.push(Section { phrases, repeat })
}

inline fn parse_phrases(text: Str, start: Int, end: Int, line_number: Int) -> List<Phrase>
    fails TuneError {
  var phrases = List<Phrase>(), at = start
  while at <= end {
    (notes, next) =
      parse_notes(text, at) else fail :bad_note(line_number, first_bad_group(text[at..], syntax))
    if notes.is_empty() { fail :empty_phrase(line_number) }
    phrases.push(Phrase { notes })
    at = next
  }

  phrases
}

type LineKind = blank | section | half_mark | bare_half_mark

inline fn kind_of(line: Str) -> LineKind {
  if is_half_mark(line) { return :half_mark }
  if is_bare_half_mark(line) { return :bare_half_mark }
  if line.is_blank() { :blank } else { :section }
}

fn is_half_mark(line: Str) -> Bool {
  line.trim_start().strip_prefix("second ") is some(rest) and rest.trim() == "half:"
}

// Whether a line holds only "second half", which is surely a slip, and not two notes.
fn is_bare_half_mark(line: Str) -> Bool {
  (first, rest) = line.trim_start().cut(' ')
  reads_as(first, "second") and rest is some(last) and reads_as(last.trim(), "half")
}

fn split_repeat(line: Str) -> (Repeat, Str) {
  rest = (line.strip_prefix("repeat ") else "").trim_start()
  if rest.strip_prefix("music:") is some(music) { return (:music, music) }
  if rest.strip_prefix("words:") is some(music) { return (:words, music) }
  (:no_repeat, line)
}

// Whether a note's name reads as a word that's given in small letters. Its size and first letter
// rule most names out quickly.
inline fn reads_as(name: Str, word: Str) -> Bool {
  if name.size < word.size or name[0].lower_ascii() != word[0] { return false }
  without_invisibles(name).equals_no_case_ascii(word)
}

// A name with no letter and no digit is most likely a bar line. Its first byte rules most names out
// quickly.
inline fn is_sign(name: Str) -> Bool {
  if name[0].is_letter() | name[0].is_digit() { return false }
  not has_letter(name) and not name.chars.any(is_digit)
}

// Returns the first group of notes, as it's written, in which a note's name is at fault. The
// phrases that were read from the music are the quicker way to tell that there's none.
inline fn first_group_with(phrases: [Phrase], music: Str, is_at_fault: fn(Str) -> Bool) -> Str? {
  from music

  if not phrases.any(phrase => phrase.notes.any(note => is_at_fault(note.name))) { return none }
  music.split_in(between_groups).first_where(group => {
    group.split_in(between_names).any(name => not name.is_empty() and is_at_fault(name))
  }) else panic("one of its notes has such a name")
}

const between_groups = ascii_set(" |")
const between_names = ascii_set("~_*+")

// Refusing a colon keeps a misspelled "repeat music:" from being read as two notes.
const syntax = Syntax { stop: '|', joiners: ['~', '_'], reserved: ':' }

// Also returns where the next phrase starts, or returns none if this one has a bad note.
inline fn parse_notes(text: Str, start: Int) -> (List<Note>, Int)? {
  read_pieces(text, start, syntax, (take name, around) => {
    slur: Slur = if around.before == '~' {
      :optional
    } else if around.before == '_' {
      :required
    } else {
      :unslurred
    }

    Note { name, beat: beat_marks[Int(around.first)], slur }
  })
}

// The beat of a note that begins with each byte.
const beat_marks: List<Beat> = List.filled_by(256, byte => if byte == '*' {
  Beat.strong
} else if byte == '+' {
  Beat.medium
} else {
  Beat.weak
})
