// What it means for a shelf's routes, or its passes, to be those of a tune.

part of shelved_routes

// Whether these are the routes through every tune of a form, which has this number on its shelf.
pub spec fn ShelvedRoutes.serve(self, number: Int, form: Form) -> Bool {
  0 <= number < max_forms and match self {
    :listed(routes) => serve_form(routes, number, form) and every route in routes {
      if route.suits_every_form { route.barred[number] == 0 }
    }
    :intricate(passes, counts) => are_passes_in(passes, counts, form)
  }
}

// The same for one tune.
pub spec fn ShelvedRoutes.serve_tune(self, number: Int, tune: Tune) -> Bool {
  opaque

  0 <= number < max_forms and match self {
    :listed(routes) => (every verse: Verse { serve_verse(routes, number, verse, tune) })
      and every route in routes {
        route.barred[number] == 0 or (route.barred[number] == 255 and not route.suits_every_form)
      }
    :intricate(passes, counts) => are_passes_of(passes, counts, tune)
  }
}

pub proof fn ShelvedRoutes.serve_each_tune(self, number: Int, form: Form, tune: Tune) {
  require @serve(number, form), is_form_of(form, tune)
  claim @serve_tune(number, tune)

  if self is :intricate(passes, counts) { passes_of_form(passes, counts, form, tune) }
}

spec fn serve_form(routes: [Route], number: Int, form: Form) -> Bool {
  require 0 <= number < max_forms

  (every route in routes { route.barred[number] is 0 | 255 }) and every tune: Tune {
    if is_form_of(form, tune) {
      every verse: Verse { serve_verse(routes, number, verse, tune) }
    }
  }
}

// Whether the best of the routes that are open to a form has the verse's cost.
pub spec fn serve_verse(routes: [Route], number: Int, verse: Verse, tune: Tune) -> Bool {
  require 0 <= number < max_forms

  cost = lines_cost(verse.lines, tune.sections)
  (every route in routes { is_no_worse(cost, route.cost(number, verse.lines, tune)) })
    and (cost is none or any route in routes { route.cost(number, verse.lines, tune) == cost })
}

pub spec fn Route.cost(self, number: Int, lines: [Line], tune: Tune) -> Int? {
  require 0 <= number < max_forms

  if @barred[number] != 0 or @line_count != lines.size { return none }
  steps_cost(@steps, @steps.size, lines, tune)
}

// The cost of the first `count` steps.
pub spec fn steps_cost(steps: [Step], count: Int, lines: [Line], tune: Tune) -> Int? {
  claim is_no_worse(0, result)
  decreases count

  step = steps.get(count - 1) else return 0
  both(steps_cost(steps, count - 1, lines, tune), step.cost(lines, tune))
}

pub spec fn Step.cost(self, lines: [Line], tune: Tune) -> Int? {
  line_cost(try lines.get(@line), try phrases_of(tune).get(@phrase))
}

spec fn phrases_before(form: Form, section: Int) -> Int {
  require 0 <= section <= form.size

  form[..section].sum(((size, _)) => size)
}

pub spec data Counts { fewest: Int, most: Int }

// How many new lines a pass and those after it can take.
pub spec fn counts_from(pass: ShelvedPass?) -> Counts {
  first = pass else return Counts { fewest: 0, most: 0 }
  Counts {
    fewest: first.later.fewest + if first.kind is :plain { first.phrase_count } else { 0 },
    most: first.later.most + first.phrase_count,
  }
}

pub spec fn LineCounts.are_from(self, pass: ShelvedPass?) -> Bool {
  @fewest == counts_from(pass).fewest and @most == counts_from(pass).most
}

// Whether a pass is the first through a section, or is none and the sections have run out.
spec fn begins(pass: ShelvedPass?, form: Form, section: Int) -> Bool {
  first = pass else return section == form.size
  first.section == section and first.kind is not :may_skip
}

spec fn ShelvedPass.precedes(self, next: ShelvedPass?, form: Form) -> Bool {
  (size, repeat) = form.get(@section) else return false
  @phrase_count == size
    and @first_phrase == phrases_before(form, @section)
    and @later.are_from(next)
    and (@kind is :may_echo) == (repeat is :words)
    and (@kind is not :may_skip or repeat is :music)
    and if @kind is :plain and repeat is :music {
      next is some(again) and again.section == @section and again.kind is :may_skip
    } else {
      begins(next, form, @section + 1)
    }
}

pub spec fn are_passes_in(passes: [ShelvedPass], counts: LineCounts, form: Form) -> Bool {
  begins(passes.first(), form, 0)
    and counts.are_from(passes.first())
    and every p in 0..passes.size { passes[p].precedes(passes.get(p + 1), form) }
}

pub spec fn unshelved(passes: [ShelvedPass]) -> [Pass] {
  passes.map(pass => Pass { section: pass.section, kind: pass.kind })
}

pub spec fn are_passes_of(passes: [ShelvedPass], counts: LineCounts, tune: Tune) -> Bool {
  are_passes(unshelved(passes), tune.sections)
    and counts.are_from(passes.first())
    and every p, pass in passes {
      tune.sections.get(pass.section) is some(section)
        and pass.phrase_count == section.phrases.size
        and pass.first_phrase == phrases_in(tune, pass.section).size
        and pass.later.are_from(passes.get(p + 1))
    }
}

pub proof fn passes_of_form(passes: [ShelvedPass], counts: LineCounts, form: Form, tune: Tune) {
  require are_passes_in(passes, counts, form), is_form_of(form, tune)
  claim are_passes_of(passes, counts, tune)

  prove every s in 0..form.size + 1 { phrases_before(form, s) == phrases_in(tune, s).size }
}

spec fn Walk.cost(self, lines: [Line], tune: Tune) -> Int? {
  steps_cost(@steps, @steps.size, lines, tune)
}

// Whether, for any verse and any count of its lines, the best walk has the least cost before a
// pass.
spec fn are_walks_before(walks: [Walk], tune: Tune, pass: Pass) -> Bool {
  every verse: Verse { are_walks_for(walks, verse.lines, tune, pass) }
}

spec fn are_walks_for(walks: [Walk], lines: [Line], tune: Tune, pass: Pass) -> Bool {
  (every walk in walks {
    is_no_worse(cost_before(lines, tune.sections, pass, walk.line_count), walk.cost(lines, tune))
  }) and every sung in 0..lines.size + 1 { has_best_walk(walks, lines, tune, pass, sung) }
}

spec fn has_best_walk(walks: [Walk], lines: [Line], tune: Tune, pass: Pass, sung: Int) -> Bool {
  cost = cost_before(lines, tune.sections, pass, sung)
  cost is none or any walk in walks { walk.line_count == sung and walk.cost(lines, tune) == cost }
}

// Whether a walk is these steps and then a pass, which is sung to its last lines.
spec fn Walk.adds_pass_to(self, before: [Step], pass: ShelvedPass) -> Bool {
  @steps.size == before.size + pass.phrase_count
    and @steps[..before.size] == before
    and every at in before.size..@steps.size {
      @steps[at].line == @line_count - (@steps.size - at)
        and @steps[at].phrase == pass.first_phrase + at - before.size
    }
}

spec fn Walk.adds_new_words(self, before: Walk, pass: ShelvedPass) -> Bool {
  @line_count == before.line_count + pass.phrase_count and @adds_pass_to(before.steps, pass)
}

spec fn Walk.has_option(self, pass: ShelvedPass) -> Bool {
  pass.kind is :may_skip or (pass.kind is :may_echo and @line_count >= pass.phrase_count)
}

// Whether a walk skips a pass or echoes it, whichever the pass allows.
spec fn Walk.is_other_option(self, before: Walk, pass: ShelvedPass) -> Bool {
  before.has_option(pass)
    and @line_count == before.line_count
    and if pass.kind is :may_skip {
      @steps == before.steps
    } else {
      @adds_pass_to(before.steps, pass)
    }
}

// Whether the first `count` walks have been taken through a pass, with their other options at the
// end.
spec fn go_on_from(walks: [Walk], before: [Walk], pass: ShelvedPass, count: Int) -> Bool {
  0 <= count <= before.size <= walks.size
    and (every i in 0..count { walks[i].adds_new_words(before[i], pass) })
    and (every j in before.size..walks.size {
      any i in 0..count { walks[j].is_other_option(before[i], pass) }
    })
    and every i in 0..count {
      if before[i].has_option(pass) {
        any j in before.size..walks.size { walks[j].is_other_option(before[i], pass) }
      }
    }
}

proof fn same_steps_cost(a: [Step], b: [Step], count: Int, lines: [Line], tune: Tune) {
  require 0 <= count <= min(a.size, b.size), every i in 0..count { a[i] == b[i] }
  claim steps_cost(a, count, lines, tune) == steps_cost(b, count, lines, tune)
}

proof fn cost_of_added_pass(
  walk: Walk,
  before: Walk,
  pass: ShelvedPass,
  lines: [Line],
  tune: Tune,
) {
  require walk.adds_pass_to(before.steps, pass), pass.section < tune.sections.size

  spec section = tune.sections[pass.section]

  require pass.phrase_count == section.phrases.size,
    pass.first_phrase == phrases_in(tune, pass.section).size

  claim walk.cost(lines, tune)
    == both(before.cost(lines, tune), pass_cost(lines, section, walk.line_count))

  section_in_phrases(tune, pass.section, tune.sections.size)
  same_steps_cost(walk.steps, before.steps, before.steps.size, lines, tune)
  prove every at in before.steps.size..walk.steps.size + 1 {
    steps_cost(walk.steps, at, lines, tune) == both(
      before.cost(lines, tune),
      run_cost(lines, walk.line_count - pass.phrase_count, section.phrases, at - before.steps.size),
    )
  }
}

proof fn walks_go_on(
  before: [Walk],
  walks: [Walk],
  passes: [ShelvedPass],
  counts: LineCounts,
  at: Int,
  tune: Tune,
) {
  require are_passes_of(passes, counts, tune),
    0 <= at < passes.size,
    go_on_from(walks, before, passes[at], before.size)
  require are_walks_before(before, tune, pass_at(unshelved(passes), tune.sections, at))
  claim are_walks_before(walks, tune, pass_at(unshelved(passes), tune.sections, at + 1))

  prove every verse: Verse {
    are_walks_for(walks, verse.lines, tune, pass_at(unshelved(passes), tune.sections, at + 1))
  } by {
    walks_go_on_for(before, walks, passes[at], unshelved(passes)[at], verse.lines, tune)
  }
}

proof fn walks_go_on_for(
  before: [Walk],
  walks: [Walk],
  shelved: ShelvedPass,
  pass: Pass,
  lines: [Line],
  tune: Tune,
) {
  require is_pass(pass, tune.sections), pass.section == shelved.section, pass.kind == shelved.kind
  require shelved.phrase_count == tune.sections[pass.section].phrases.size,
    shelved.first_phrase == phrases_in(tune, pass.section).size
  require go_on_from(walks, before, shelved, before.size), are_walks_for(before, lines, tune, pass)

  spec next = pass_after(pass, tune.sections)
  claim are_walks_for(walks, lines, tune, next)

  prove every j in 0..walks.size {
    is_no_worse(
      cost_before(lines, tune.sections, next, walks[j].line_count),
      walks[j].cost(lines, tune),
    )
  } by {
    if before.first_where(walk => walks[j].is_other_option(walk, shelved)) is some(walk) {
      if pass.kind is :may_echo { cost_of_added_pass(walks[j], walk, shelved, lines, tune) }
    }
  }

  prove every sung in 0..lines.size + 1 { has_best_walk(walks, lines, tune, next, sung) }
}

// Whether the routes that are open to a form are just those of the first `count` walks.
spec fn are_open_to(routes: [Route], number: Int, walks: [Walk], count: Int) -> Bool {
  require 0 <= number < max_forms, 0 <= count <= walks.size

  (every route in routes {
    route.barred[number] == 255
      or (route.barred[number] == 0 and any w in 0..count { route.follows(walks[w]) })
  })
    and every w in 0..count {
      any route in routes { route.barred[number] == 0 and route.follows(walks[w]) }
    }
}

spec fn Route.is_like(self, other: Route) -> Bool {
  @line_count == other.line_count and @steps == other.steps and @bounds == other.bounds
}

// Whether every other form has the routes that it had.
spec fn change_only(routes: [Route], before: [Route], number: Int) -> Bool {
  before.size <= routes.size
    and (every i in 0..before.size { routes[i].is_like(before[i]) })
    and every i in 0..routes.size {
      every n in 0..max_forms {
        n == number
          or routes[i].barred[n] == if i < before.size { before[i].barred[n] } else { 255 }
      }
    }
}

proof fn walks_serve(routes: [Route], number: Int, form: Form, walks: [Walk]) {
  require 0 <= number < max_forms, are_open_to(routes, number, walks, walks.size)
  require every tune: Tune {
    if is_form_of(form, tune) { are_walks_before(walks, tune, pass_at([], tune.sections, 0)) }
  }

  claim serve_form(routes, number, form)

  prove every tune: Tune {
    if is_form_of(form, tune) {
      every verse: Verse { serve_verse(routes, number, verse, tune) }
    }
  }
}

pub spec fn size_at(sizes: Sizes, line: Int) -> Int {
  require 0 <= line < sized_lines

  (sizes >> (8 * line)) & 255
}

pub spec fn are_sizes_of(sizes: Sizes, lines: [Line]) -> Bool {
  every i in 0..sized_lines {
    size_at(sizes, i) == if i < lines.size { min(lines[i].syllables.size, 127) } else { 0 }
  }
}

pub spec fn SizeBounds.include(self, sizes: Sizes) -> Bool {
  every i in 0..8 {
    size_at(@fewest, i) <= size_at(sizes, i) <= size_at(@most, i) <= 127
  }
}

// Whether each of a line's two bounds is no tighter than one of its steps' phrases makes it.
spec fn is_bound_from(
  steps: [Step],
  phrases: [ShelvedPhrase],
  line: Int,
  fewest: Int,
  most: Int,
) -> Bool {
  (fewest == 0 or any step in steps {
    step.line == line
      and phrases.get(step.phrase) is some(phrase)
      and fewest <= phrase.fewest_syllables
  })
    and (most >= 127 or any step in steps {
      step.line == line
        and phrases.get(step.phrase) is some(phrase)
        and most >= phrase.most_syllables
    })
}

pub spec fn Route.has_bounds_from(self, phrases: [ShelvedPhrase]) -> Bool {
  every i in 0..sized_lines {
    size_at(@bounds.fewest, i) <= 127
      and size_at(@bounds.most, i) <= 127
      and is_bound_from(@steps, phrases, i, size_at(@bounds.fewest, i), size_at(@bounds.most, i))
  }
}

pub spec fn ShelvedRoutes.have_bounds_from(self, phrases: [ShelvedPhrase]) -> Bool {
  if self is :listed(routes) {
    every route in routes { route.has_bounds_from(phrases) }
  } else {
    true
  }
}
