test "marks give beats and slurs" {
  tune = Tune.parse("Tune", 50, "D *G~F#_+E~D C")
  expect tune.sections[0].phrases[0].notes == [
    Note { name: "D", beat: :weak },
    Note { name: "G", beat: :strong },
    Note { name: "F#", beat: :weak, slur: :optional },
    Note { name: "E", beat: :medium, slur: :required },
    Note { name: "D", beat: :weak, slur: :optional },
    Note { name: "C", beat: :weak },
  ]
}

test "each line is a section of phrases, which may allow a repeat" {
  tune = Tune.parse("Tune", 50, "  repeat music: A B | C\n\nD\nrepeat words: E")
  expect tune.sections.map(section => section.repeat) == [:music, :no_repeat, :words]
  expect tune.sections.map(section => section.phrases.size) == [2, 1, 1]
}

test "a slur to nothing, a stray mark or a misspelled repeat is refused" {
  notes = each("~A", "A_", "A~_B", "*", "A*B", "*+A", "musik:")
  expect Tune.parse("", 0, "A\nB {notes}") fails :bad_note(2, found) and found == notes
}

expect Tune.parse("", 0, "A | | B") fails :empty_phrase(1)
expect Tune.parse("", 0, "repeat words:") fails :empty_phrase(1)
expect Tune.parse("", 0, "\n") fails :no_notes
expect "{TuneError.empty_phrase(2)}" == "line 2: a phrase has no notes"
