// Lemmas about routes, and what the loops that choose one keep true.

part of route

// No route that the tune allows costs less than the rules' least.
pub proof fn no_route_is_better(
  route: [Placement],
  lines: [Line],
  sections: [Section],
  count: Int,
  sung: Int,
) {
  require is_route(route, sections, count, sung)
  claim is_no_worse(sections_cost(lines, sections, count, sung), route_cost(route, lines, sections))
  decreases count

  if sections.get(count - 1) is some(section) {
    (index, size) = (count - 1, section.phrases.size)
    before = route[..route.size - size]
    if ends_with_pass(route, index, size, sung, :no_repeat) {
      cost_of_last_pass(route, lines, sections, index, sung, :no_repeat)
      no_route_is_better(before, lines, sections, index, sung - size)
    } else {
      cost_of_last_pass(route, lines, sections, index, sung, section.repeat)
      if section.repeat is :words {
        no_route_is_better(before, lines, sections, index, sung)
      } else {
        cost_of_last_pass(before, lines, sections, index, sung - size, :no_repeat)
        no_route_is_better(before[..before.size - size], lines, sections, index, sung - 2 * size)
      }
    }
  }
}

pub proof fn stays_in_sections(route: [Placement], sections: [Section], count: Int, sung: Int) {
  require is_route(route, sections, count, sung)
  claim every placed in route { placed.section < count }
  decreases count

  if sections.get(count - 1) is some(section) {
    (index, size) = (count - 1, section.phrases.size)
    before = route[..route.size - size]
    if ends_with_pass(route, index, size, sung, :no_repeat) {
      stays_in_sections(before, sections, index, sung - size)
    } else if section.repeat is :words {
      stays_in_sections(before, sections, index, sung)
    } else {
      stays_in_sections(before[..before.size - size], sections, index, sung - 2 * size)
    }
  }
}

proof fn cost_of_last_pass(
  route: [Placement],
  lines: [Line],
  sections: [Section],
  index: Int,
  end: Int,
  repeated: Repeat,
) {
  require 0 <= index < sections.size

  spec section = sections[index]
  spec start = route.size - section.phrases.size

  require ends_with_pass(route, index, section.phrases.size, end, repeated)

  claim route_cost(route, lines, sections)
    == both(route_cost(route[..start], lines, sections), pass_cost(lines, section, end))

  prove every at in start..route.size + 1 {
    route_cost(route[..at], lines, sections) == both(
      route_cost(route[..start], lines, sections),
      run_cost(lines, end - section.phrases.size, section.phrases, at - start),
    )
  }
}

proof fn run_needs_each_line(
  lines: [Line],
  first: Int,
  phrases: [Phrase],
  some_count: Int,
  count: Int,
) {
  require some_count <= count
  claim is_no_worse(
    run_cost(lines, first, phrases, some_count),
    run_cost(lines, first, phrases, count),
  )
  decreases count - some_count

  if some_count < count {
    run_needs_each_line(lines, first, phrases, some_count, count - 1)
  }
}

pub proof fn route_needs_each_line(
  route: [Placement],
  lines: [Line],
  sections: [Section],
  count: Int,
) {
  require 0 <= count <= route.size
  claim if route_cost(route[..count], lines, sections) is none {
    route_cost(route, lines, sections) is none
  }

  decreases route.size - count

  if count < route.size { route_needs_each_line(route, lines, sections, count + 1) }
}

// How many new lines the sections from `index` on have to take.
spec fn required_from(sections: [Section], index: Int) -> Int {
  claim result >= 0
  decreases sections.size - index

  section = sections.get(index) else return 0
  required_from(sections, index + 1)
    + if section.repeat is :words { 0 } else { section.phrases.size }
}

// How many more they may take.
spec fn optional_from(sections: [Section], index: Int) -> Int {
  claim result >= 0
  decreases sections.size - index

  section = sections.get(index) else return 0
  optional_from(sections, index + 1)
    + if section.repeat is :no_repeat { 0 } else { section.phrases.size }
}

proof fn needs_line_count(lines: [Line], sections: [Section], count: Int, sung: Int) {
  require 0 <= count <= sections.size

  spec required = required_from(sections, 0) - required_from(sections, count)
  spec optional = optional_from(sections, 0) - optional_from(sections, count)
  claim sections_cost(lines, sections, count, sung) is none
    or required <= sung <= required + optional

  decreases count

  if count > 0 {
    size = sections[count - 1].phrases.size
    needs_line_count(lines, sections, count - 1, sung)
    needs_line_count(lines, sections, count - 1, sung - size)
    needs_line_count(lines, sections, count - 1, sung - 2 * size)
  }
}

// Whether no other route through the first `count` sections leaves a number of lines that the later
// ones could take.
spec fn is_only_route(
  route: [Placement],
  lines: [Line],
  sections: [Section],
  count: Int,
  sung: Int,
  line_count: Int,
) -> Bool {
  most = line_count - required_from(sections, count)
  every n in most - optional_from(sections, count)..most + 1 {
    sections_cost(lines, sections, count, n)
      == if n == sung { route_cost(route, lines, sections) } else { none }
  }
}

// A section keeps that so if its other choice would leave too many lines or too few.
proof fn stays_only_route(
  before: [Placement],
  route: [Placement],
  sections: [Section],
  index: Int,
  sung_before: Int,
  sung: Int,
  line_count: Int,
) {
  require 0 <= index < sections.size

  spec section = sections[index]
  spec size = section.phrases.size
  spec is_twice = sung == sung_before + 2 * size
  spec most = line_count - required_from(sections, index + 1)
  spec other = if sung == sung_before + size {
    if section.repeat is :music { sung + size } else { sung_before }
  } else {
    sung_before + size
  }

  require section.repeat is :no_repeat
    or not (most - optional_from(sections, index + 1) <= other <= most)
  require route.size == before.size + if is_twice { 2 * size } else { size }
  require route[..before.size] == before
  require if sung == sung_before + size {
    ends_with_pass(route, index, size, sung, :no_repeat)
  } else if is_twice {
    section.repeat is :music
      and ends_with_pass(route, index, size, sung, :music)
      and ends_with_pass(route[..route.size - size], index, size, sung - size, :no_repeat)
  } else {
    section.repeat is :words
      and sung == sung_before
      and ends_with_pass(route, index, size, sung, :words)
  }

  require every lines: [Line] {
    is_only_route(before, lines, sections, index, sung_before, line_count)
  }

  claim every lines: [Line] {
    is_only_route(route, lines, sections, index + 1, sung, line_count)
  } by {
    cost_of_last_pass(
      route,
      lines,
      sections,
      index,
      sung,
      if sung == sung_before + size { Repeat.no_repeat } else { section.repeat },
    )
    if is_twice {
      cost_of_last_pass(route[..route.size - size], lines, sections, index, sung - size, :no_repeat)
    }
  }
}

// The least cost of singing the first `sung` lines in the passes before this one.
pub spec fn cost_before(lines: [Line], sections: [Section], pass: Pass, sung: Int) -> Int? {
  claim if result is some(cost) { cost >= 0 and sung >= 0 }

  if pass.kind is not :may_skip { return sections_cost(lines, sections, pass.section, sung) }
  section = try sections.get(pass.section)
  both(
    sections_cost(lines, sections, pass.section, sung - section.phrases.size),
    pass_cost(lines, section, sung),
  )
}

// The rules for sections, restated for one pass at a time.
pub proof fn cost_after_pass(lines: [Line], sections: [Section], pass: Pass, sung: Int) {
  require is_pass(pass, sections)

  spec section = sections[pass.section]
  spec new_words = both(
    cost_before(lines, sections, pass, sung - section.phrases.size),
    pass_cost(lines, section, sung),
  )
  claim cost_before(lines, sections, pass_after(pass, sections), sung) == match pass.kind {
    :plain => new_words
    :may_skip => either(new_words, cost_before(lines, sections, pass, sung))
    :may_echo => either(
      new_words,
      both(cost_before(lines, sections, pass, sung), pass_cost(lines, section, sung)),
    )
  }
}

spec fn is_route_before(route: [Placement], sections: [Section], pass: Pass, sung: Int) -> Bool {
  if pass.kind is not :may_skip { return is_route(route, sections, pass.section, sung) }
  section = sections.get(pass.section) else return false
  size = section.phrases.size
  ends_with_pass(route, pass.section, size, sung, :no_repeat)
    and is_route(route[..route.size - size], sections, pass.section, sung - size)
}

// The least cost of the lines after the first `sung`, in the passes from `index` on.
spec fn rest_of_verse(
  lines: [Line],
  sections: [Section],
  passes: [Pass],
  index: Int,
  sung: Int,
) -> Int? {
  decreases passes.size - index

  pass = passes.get(index) else return if sung == lines.size { 0 } else { none }
  section = try sections.get(pass.section)
  end = sung + section.phrases.size
  new_words =
    both(pass_cost(lines, section, end), rest_of_verse(lines, sections, passes, index + 1, end))
  later = rest_of_verse(lines, sections, passes, index + 1, sung)
  match pass.kind {
    :plain => new_words
    :may_skip => either(new_words, later)
    :may_echo => either(new_words, both(pass_cost(lines, section, sung), later))
  }
}

spec fn is_row(
  row: [Int?],
  lines: [Line],
  sections: [Section],
  passes: [Pass],
  index: Int,
) -> Bool {
  row.size == lines.size + 1 and every sung in 0..row.size {
    row[sung] == rest_of_verse(lines, sections, passes, index, sung)
  }
}

// Working back from the end finds a cost as low as working forward from the start does.
proof fn rest_is_a_bound(
  lines: [Line],
  sections: [Section],
  passes: [Pass],
  index: Int,
  sung: Int,
) {
  require sections.size <= Size.max_items(), are_passes(passes, sections), 0 <= index <= passes.size
  claim is_no_worse(
    rest_of_verse(lines, sections, passes, 0, 0),
    both(
      cost_before(lines, sections, pass_at(passes, sections, index), sung),
      rest_of_verse(lines, sections, passes, index, sung),
    ),
  )
  decreases index

  if index > 0 {
    pass = passes[index - 1]
    cost_after_pass(lines, sections, pass, sung)
    rest_is_a_bound(lines, sections, passes, index - 1, sung)
    rest_is_a_bound(lines, sections, passes, index - 1, sung - sections[pass.section].phrases.size)
  }
}
