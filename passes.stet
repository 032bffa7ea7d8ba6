// Goes through a tune one pass at a time, which is how a layout and the search weigh its repeats.

import ./tunes { Repeat, Section }

// One time through a section. A tune is sung by making its passes in order.
pub data Pass { section: Size, kind: PassKind }

// A pass has to take new lines of words, unless it may be skipped or may echo the last ones.
pub type PassKind = plain | may_skip | may_echo

pub fn passes_of(sections: [read Section]) -> List<Pass> {
  claim are_passes(result, sections)

  var passes = List<Pass>()
  for index, section in sections {
    invariant leads_to(passes, sections, first_pass(sections, index))

    passes.push(Pass {
      section: index,
      kind: if section.repeat is :words { :may_echo } else { :plain },
    })

    if section.repeat is :music { passes.push(Pass { section: index, kind: :may_skip }) }
  }

  passes
}

// Whether these are all of the sections' passes, in order.
pub spec fn are_passes(passes: [Pass], sections: [Section]) -> Bool {
  leads_to(passes, sections, first_pass(sections, sections.size))
}

// Whether these are all the passes that come before `next`.
spec fn leads_to(passes: [Pass], sections: [Section], next: Pass) -> Bool {
  (passes.get(0) else next) == first_pass(sections, 0) and every p in 0..passes.size {
    is_pass(passes[p], sections)
      and (passes.get(p + 1) else next) == pass_after(passes[p], sections)
  }
}

pub spec fn is_pass(pass: Pass, sections: [Section]) -> Bool {
  sections.size <= Size.max_items()
    and sections.get(pass.section) is some(section)
    and match pass.kind {
      :plain => section.repeat is not :words
      :may_skip => section.repeat is :music
      :may_echo => section.repeat is :words
    }
}

// The end of the tune counts as a plain pass through the section after its last.
pub spec fn first_pass(sections: [Section], section: Size) -> Pass {
  Pass {
    section,
    kind: if sections.get(section)?.repeat == Repeat.words { :may_echo } else { :plain },
  }
}

pub spec fn pass_after(pass: Pass, sections: [Section]) -> Pass {
  require is_pass(pass, sections)

  if pass.kind is :plain and sections[pass.section].repeat is :music {
    Pass { ..pass, kind: :may_skip }
  } else {
    first_pass(sections, pass.section + 1)
  }
}

pub spec fn pass_at(passes: [Pass], sections: [Section], index: Int) -> Pass {
  passes.get(index) else first_pass(sections, sections.size)
}
