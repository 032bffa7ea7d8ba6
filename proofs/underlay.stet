// Lemmas about lines.

part of underlay

// Each unslurred note takes a syllable.
pub proof fn needs_unslurred(syllables: [Syllable], notes: [Note], begun: Int, played: Int) {
  require 0 <= played <= notes.size
  claim if rest_of_line(syllables, notes, begun, played) is not none {
    syllables.size - begun >= unslurred_count(notes) - unslurred_count(notes[..played])
  }

  decreases notes.size - played

  if played < notes.size {
    needs_unslurred(syllables, notes, begun, played + 1)
    needs_unslurred(syllables, notes, begun + 1, played + 1)
  }
}

// However a line is laid under a phrase, it costs no less than the rules' least.
pub proof fn no_slurs_are_better(sung: [SungSyllable], line: Line, phrase: Phrase) {
  require is_underlay(sung, line, phrase)
  claim is_no_worse(line_cost(line, phrase), total_cost(sung))

  costs_no_less(sung, line, phrase, sung.size)
}

proof fn costs_no_less(sung: [SungSyllable], line: Line, phrase: Phrase, begun: Int) {
  require is_underlay(sung, line, phrase), 0 <= begun <= sung.size

  spec played = sung[..begun].flat_map(each => each.notes).size
  claim is_no_worse(
    line_cost(line, phrase),
    both(total_cost(sung[..begun]), rest_of_line(line.syllables, phrase.notes, begun, played)),
  )

  decreases begun

  if begun > 0 {
    costs_no_less(sung, line, phrase, begun - 1)
    before = sung[..begun - 1].flat_map(each => each.notes)
    may_hold(line.syllables, phrase.notes, begun, before.size + 1, played)
  }
}

proof fn may_hold(syllables: [Syllable], notes: [Note], begun: Int, from: Int, to: Int) {
  require 0 <= from <= to <= notes.size, every at in from..to { notes[at].slur is not :unslurred }
  claim is_no_worse(
    rest_of_line(syllables, notes, begun, from),
    rest_of_line(syllables, notes, begun, to),
  )
  decreases to - from

  if from < to { may_hold(syllables, notes, begun, from + 1, to) }
}
