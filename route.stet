// Chooses which of a tune's repeats a verse takes, and so which phrase each line is sung to.

part proofs/route

import ./passes { Pass, are_passes, is_pass, pass_after, pass_at, passes_of }
import ./rules {
  both, either, ends_with_pass, is_no_worse, is_route, lines_cost, pass_cost, route_cost, run_cost,
  sections_cost,
}
import ./tunes { Phrase, Repeat, Section }
import ./underlay { least, line_penalty }
import ./words { Line }

// Says that a line of the verse is sung to a phrase of one of the tune's sections. `repeated` says
// which of the two, if either, has been heard already.
pub data Placement { line: Size, section: Size, phrase: Size, repeated: Repeat }

type Move = skip | new_words | echo

// In a tie, the first of these is made, so that a repeat is put off for as long as it can be.
const moves: [Move; 3] = [:skip, :new_words, :echo]

// Most often, a verse's number of lines settles every repeat. This returns that route, without
// looking at whether the lines fit, or none if the repeats have to be weighed or there's no route.
pub fn forced_route(line_count: Size, sections: [read Section]) -> List<Placement>? {
  claim if result is some(route) { is_route(route, sections, sections.size, line_count) }
  claim if result is some(route) {
    every lines: [Line] {
      if lines.size == line_count {
        route_cost(route, lines, sections) == lines_cost(lines, sections)
      }
    }
  }

  (required, all_optional) = line_counts(sections)

  // `spare` is how many lines are left for the repeatable sections to take.
  var route = List<Placement>(), sung = 0, spare = line_count - required, optional = all_optional
  route.reserve_exact(required + optional)
  for index, section in sections {
    invariant optional == optional_from(sections, index)
    invariant spare == line_count - sung - required_from(sections, index)
    invariant is_route(route, sections, index, sung)

    // Any other route this far would leave too many lines for the rest, or too few.
    invariant every lines: [Line] {
      is_only_route(route, lines, sections, index, sung, line_count)
    }

    size = section.phrases.size
    spec (before, sung_before) = (route, sung)
    if section.repeat is not :words {
      sung += size
      add_pass(edit route, index, size, sung, :no_repeat)
      if section.repeat is :no_repeat {
        proof stays_only_route(before, route, sections, index, sung_before, sung, line_count)
        continue
      }
    }

    optional -= size
    takes_lines = spare >= size
    if takes_lines and spare <= optional { return none }
    if takes_lines {
      (sung, spare) = (sung + size, spare - size)
      add_pass(
        edit route,
        index,
        size,
        sung,
        if section.repeat is :music { :music } else { :no_repeat },
      )
    } else if section.repeat is :words {
      if sung < size { return none }
      add_pass(edit route, index, size, sung, :words)
    }

    proof stays_only_route(before, route, sections, index, sung_before, sung, line_count)
  }

  if spare == 0 { route } else { none }
}

// How many new lines the sections have to take, and how many more they may.
fn line_counts(sections: [read Section]) -> (Int, Int) {
  claim result.0 == required_from(sections, 0) and result.1 == optional_from(sections, 0)

  var required = 0, optional = 0
  for index, section in sections {
    // What's been counted and what's left add up to the whole tune's.
    invariant required + required_from(sections, index) == required_from(sections, 0)

    // The same goes for the lines that the repeats may take.
    invariant optional + optional_from(sections, index) == optional_from(sections, 0)

    if section.repeat is not :words { required += section.phrases.size }
    if section.repeat is not :no_repeat { optional += section.phrases.size }
  }

  (required, optional)
}

// Sings the lines that come before `end` to a section's phrases.
fn add_pass(edit route: List<Placement>, section: Size, size: Size, end: Int, repeated: Repeat) {
  claim route.size == (old route).size + size and route[..route.size - size] == old route
  claim ends_with_pass(route, section, size, end, repeated)

  for phrase in 0..size {
    route.push(Placement { line: end - size + phrase, section, phrase, repeated })
  }
}

// Returns the route that has the least penalty, or none if the verse can't be sung to the tune.
pub fn best_route(lines: [read Line], sections: [read Section]) -> List<Placement>? {
  claim if result is some(route) { is_route(route, sections, sections.size, lines.size) }
  claim lines_cost(lines, sections)
    == if result is some(route) { route_cost(route, lines, sections) } else { none }

  // A way that doesn't suit a verse most often has the wrong number of lines, and weighing the
  // repeats would take time and room for each line at each section.
  (required, optional) = line_counts(sections)
  proof needs_line_count(lines, sections, sections.size, lines.size)
  if not (required <= lines.size <= required + optional) { return none }

  passes = passes_of(sections)
  proof rest_is_a_bound(lines, sections, passes, passes.size, lines.size)
  costs = costs_from_each_pass(lines, sections, passes)
  if costs[0][0] is none { return none }

  var route = List<Placement>(), sung = 0
  for index, pass in passes {
    invariant 0 <= sung <= lines.size and costs[index][sung] is not none
    invariant is_route_before(route, sections, pass_at(passes, sections, index), sung)
    invariant costs[0][0] == both(route_cost(route, lines, sections), costs[index][sung])

    move = moves.first_where(move => {
      cost_of(move, lines, sections, pass, sung, costs[index + 1]) == costs[index][sung]
    }) else panic("each cost came from one of the moves")

    if move is :skip { continue }
    size = sections[pass.section].phrases.size
    if move is :new_words { sung += size }
    repeated: Repeat = if move is :echo {
      :words
    } else if pass.kind is :may_skip {
      :music
    } else {
      :no_repeat
    }

    add_pass(edit route, pass.section, size, sung, repeated)
    proof cost_of_last_pass(route, lines, sections, pass.section, sung, repeated)
  }

  proof no_route_is_better(route, lines, sections, sections.size, sung)
  route
}

// Item [p][n] is the least penalty for the rest of the verse, if n lines were sung before pass p.
fn costs_from_each_pass(
  lines: [read Line],
  sections: [read Section],
  passes: [Pass],
) -> List<List<Int?>> {
  proved require are_passes(passes, sections)
  claim result.size == passes.size + 1
  claim every p in 0..result.size { is_row(result[p], lines, sections, passes, p) }

  line_count = lines.size
  var costs = List.filled(passes.size + 1, List<Int?>.filled(line_count + 1, none))
  costs[passes.size][line_count] = 0
  for index, pass in reverse passes {
    invariant every p in index..costs.size { is_row(costs[p], lines, sections, passes, p) }

    for sung in 0..line_count + 1 {
      invariant every n in 0..sung {
        costs[index][n] == rest_of_verse(lines, sections, passes, index, n)
      }

      var best: Int? = none
      for move in moves {
        best = least(best, cost_of(move, lines, sections, pass, sung, costs[index + 1]))
      }

      costs[index][sung] = best
    }
  }

  costs
}

// The least penalty for the rest of the verse if this move is made, or none if it can't be.
fn cost_of(
  move: Move,
  lines: [read Line],
  sections: [read Section],
  pass: Pass,
  sung: Int,
  later: [Int?],
) -> Int? {
  proved require pass.section < sections.size, 0 <= sung < later.size, later.size == lines.size + 1
  spec section = sections[pass.section]
  spec next = sung + section.phrases.size
  claim result == match move {
    :skip => if pass.kind is :may_skip { later[sung] } else { none }
    :new_words => if next < later.size {
      both(pass_cost(lines, section, next), later[next])
    } else {
      none
    }
    :echo => if pass.kind is :may_echo {
      both(pass_cost(lines, section, sung), later[sung])
    } else {
      none
    }
  }

  if move is :skip {
    return if pass.kind is :may_skip { later[sung] } else { none }
  }

  if move is :echo and pass.kind is not :may_echo { return none }

  phrases = sections[pass.section].phrases
  end = if move is :new_words { sung + phrases.size } else { sung }
  if not (phrases.size <= end <= lines.size) { return none }

  var cost = try later[end]
  for index, phrase in phrases {
    invariant cost == both(later[end], run_cost(lines, end - phrases.size, phrases, index))

    proof run_needs_each_line(lines, end - phrases.size, phrases, index + 1, phrases.size)
    cost += try line_penalty(lines[end - phrases.size + index], phrase)
  }

  cost
}
