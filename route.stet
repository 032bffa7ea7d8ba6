// Chooses which of a tune's repeats a verse takes, and so which phrase each line is sung to.

import ./tunes { Pass, Repeat, Tune, passes_of }
import ./underlay { least, line_penalty }
import ./words { Verse }

// Says that a line of the verse is sung to a phrase of one of the tune's sections. `repeated` says
// which of the two, if either, has been heard already.
pub data Placement { line: Size, section: Size, phrase: Size, repeated: Repeat }

type Move = skip | new_words | echo

// In a tie, the first of these is made, so that a repeat is put off for as long as it can be.
const moves: [Move; 3] = [:skip, :new_words, :echo]

// Most often, a verse's number of lines settles every repeat. This returns that route, without
// looking at whether the lines fit, or none if the repeats have to be weighed or there's no route.
pub fn forced_route(line_count: Size, tune: Tune) -> List<Placement>? {
  var required = 0, optional = 0
  for section in tune.sections {
    if section.repeat is not :words { required += section.phrases.size }
    if section.repeat is not :no_repeat { optional += section.phrases.size }
  }

  // `spare` is how many lines are left for the repeatable sections to take.
  var route = List<Placement>(), sung = 0, spare = line_count - required
  route.reserve_exact(required + optional)
  for index, section in tune.sections {
    size = section.phrases.size
    if section.repeat is not :words {
      sung += size
      add_pass(edit route, index, size, sung, :no_repeat)
      if section.repeat is :no_repeat { continue }
    }

    optional -= size
    takes_lines = spare >= size
    if takes_lines and spare <= optional { return none }
    if takes_lines {
      (sung, spare) = (sung + size, spare - size)
      add_pass(
        edit route,
        index,
        size,
        sung,
        if section.repeat is :music { :music } else { :no_repeat },
      )
    } else if section.repeat is :words {
      if sung < size { return none }
      add_pass(edit route, index, size, sung, :words)
    }
  }

  if spare == 0 { route } else { none }
}

// Sings the lines that come before `end` to a section's phrases.
fn add_pass(edit route: List<Placement>, section: Size, size: Size, end: Int, repeated: Repeat) {
  for phrase in 0..size {
    route.push(Placement { line: end - size + phrase, section, phrase, repeated })
  }
}

// Returns the route that has the least penalty, or none if the verse can't be sung to the tune.
pub fn best_route(verse: Verse, tune: Tune) -> List<Placement>? {
  passes = passes_of(tune)
  costs = costs_from_each_pass(verse, tune, passes)
  if costs[0][0] is none { return none }

  var route = List<Placement>(), sung = 0
  for index, pass in passes {
    move = moves.first_where(move => {
      cost_of(move, verse, tune, pass, sung, costs[index + 1]) == costs[index][sung]
    }) else panic("each cost came from one of the moves")

    if move is :skip { continue }
    size = tune.sections[pass.section].phrases.size
    if move is :new_words { sung += size }
    repeated: Repeat = if move is :echo {
      :words
    } else if pass.kind is :may_skip {
      :music
    } else {
      :no_repeat
    }

    add_pass(edit route, pass.section, size, sung, repeated)
  }

  route
}

// Item [p][n] is the least penalty for the rest of the verse, if n lines were sung before pass p.
fn costs_from_each_pass(verse: Verse, tune: Tune, passes: [Pass]) -> List<List<Int?>> {
  line_count = verse.lines.size
  var costs = List.filled(passes.size + 1, List<Int?>.filled(line_count + 1, none))
  costs[passes.size][line_count] = 0
  for index, pass in reverse passes {
    for sung in 0..=line_count {
      for move in moves {
        cost = cost_of(move, verse, tune, pass, sung, costs[index + 1])
        costs[index][sung] = least(costs[index][sung], cost)
      }
    }
  }

  costs
}

// The least penalty for the rest of the verse if this move is made, or none if it can't be.
fn cost_of(move: Move, verse: Verse, tune: Tune, pass: Pass, sung: Int, later: [Int?]) -> Int? {
  if move is :skip {
    return if pass.kind is :may_skip { later[sung] } else { none }
  }

  if move is :echo and pass.kind is not :may_echo { return none }

  phrases = tune.sections[pass.section].phrases
  end = if move is :new_words { sung + phrases.size } else { sung }
  if not (phrases.size <= end <= verse.lines.size) { return none }

  var cost = try later[end]
  for index, phrase in phrases {
    cost += try line_penalty(verse.lines[end - phrases.size + index], phrase)
  }

  cost
}
