// A tune's phrases as one list, which is how a shelf holds them.

part of tunes

// The phrases of the tune's first `count` sections, in order.
pub spec fn phrases_in(tune: Tune, count: Int) -> [Phrase] {
  decreases count

  section = tune.sections.get(count - 1) else return []
  phrases_in(tune, count - 1) + section.phrases
}

pub spec fn phrases_of(tune: Tune) -> [Phrase] { phrases_in(tune, tune.sections.size) }

// Where a section's phrases are among all of the tune's.
pub proof fn section_in_phrases(tune: Tune, index: Int, count: Int) {
  require 0 <= index < count <= tune.sections.size

  spec first = phrases_in(tune, index).size
  claim first + tune.sections[index].phrases.size <= phrases_in(tune, count).size
  claim every p, phrase in tune.sections[index].phrases {
    phrases_in(tune, count)[first + p] == phrase
  }

  decreases count

  if index < count - 1 { section_in_phrases(tune, index, count - 1) }
}
