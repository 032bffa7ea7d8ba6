// Tunes, with their beat strengths, slurs and repeats.

pub type Beat = weak | medium | strong

// Whether a note carries on the syllable of the note before it.
pub type Slur = unslurred | optional | required

// The name is only for display, so it can be a pitch, a sol-fa name or an id of the app's.
pub data Note { name: Text, beat: Beat, slur: Slur = :unslurred }

// The music for one line of words.
pub data Phrase { notes: List<Note> } where not notes.is_empty() and notes[0].slur is :unslurred

// What a section of n phrases allows. With :music it may be played a second time, to the next n
// lines of words. With :words it may take the last n lines of words again, in place of new ones.
pub type Repeat = no_repeat | music | words

pub data Section { phrases: List<Phrase>, repeat: Repeat = :no_repeat } where not phrases.is_empty()

// How well the congregation knows a tune, where 0 is not at all.
pub type Familiarity = Int where 0 <= it <= 100

pub data Tune { name: Text, familiarity: Familiarity, sections: List<Section> }
  where not sections.is_empty()

// Line numbers count from 1, as an editor's do.
pub type TuneError = no_notes | empty_phrase(Int) | bad_note(Int, Text)

TuneError is Shown {
  fn text(self) -> Text {
    match self {
      :no_notes => "the tune has no notes"
      :empty_phrase(line) => "line {line}: a phrase has no notes"
      :bad_note(line, notes) => "line {line}: {notes} has an unnamed note or a misplaced mark"
    }
  }
}

// Reads music such as "D *G B_G *B A *G~F# E *D". A * marks a strong beat and a + a medium one. A ~
// is an optional slur and a _ a required one. Each line is a section, whose phrases are divided by
// a |. It may begin with "repeat music:" or "repeat words:".
pub fn Tune.parse(take name: Text, familiarity: Familiarity, marked: Str) -> Tune fails TuneError {
  var sections = List<Section>()
  for index, line in marked.lines() {
    if line.is_blank() { continue }
    (repeat, music) = split_repeat(line.trim())
    phrases = music.split('|').map(text => parse_phrase(text, index + 1))
    sections.push(Section { phrases, repeat })
  }

  if sections.is_empty() { fail :no_notes }
  Tune { name, familiarity, sections }
}

fn split_repeat(line: Str) -> (Repeat, Str) {
  if line.strip_prefix("repeat music:") is some(music) { return (:music, music) }
  if line.strip_prefix("repeat words:") is some(music) { return (:words, music) }
  (:no_repeat, line)
}

fn parse_phrase(text: Str, line_number: Int) -> Phrase fails TuneError {
  var notes = List<Note>()
  for group in text.words() {
    var slur = Slur.unslurred
    for syllable_group in group.split('~') {
      for marked in syllable_group.split('_') {
        notes.push(parse_note(marked, slur) else fail :bad_note(line_number, group))
        slur = :required
      }

      slur = :optional
    }
  }

  if notes.is_empty() { fail :empty_phrase(line_number) }
  Phrase { notes }
}

fn parse_note(marked: Str, slur: Slur) -> Note? {
  (beat, name) = split_mark(marked)

  // Refusing a colon keeps a misspelled "repeat music:" from being read as two notes.
  if name.is_empty() or name.has('*') or name.has('+') or name.has(':') { return none }
  Note { name, beat, slur }
}

fn split_mark(marked: Str) -> (Beat, Str) {
  if marked.strip_prefix("*") is some(name) { return (:strong, name) }
  if marked.strip_prefix("+") is some(name) { return (:medium, name) }
  (:weak, marked)
}

// One time through a section. A tune is sung by making its passes in order.
pub data Pass { section: Size, kind: PassKind }

// A pass has to take new lines of words, unless it may be skipped or may echo the last ones.
pub type PassKind = plain | may_skip | may_echo

pub fn passes_of(tune: Tune) -> List<Pass> {
  var passes = List<Pass>()
  for index, section in tune.sections {
    passes.push(Pass {
      section: index,
      kind: if section.repeat is :words { :may_echo } else { :plain },
    })

    if section.repeat is :music { passes.push(Pass { section: index, kind: :may_skip }) }
  }

  passes
}
