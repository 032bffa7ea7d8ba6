// Works out, once for each shelf, the routes that a verse can take through its tunes' repeats.

part proofs/shelved_routes

import ./passes { Pass, PassKind, are_passes, is_pass, pass_after, pass_at }
import ./route { cost_before }
import ./rules { both, is_no_worse, line_cost, lines_cost, pass_cost, run_cost }
import ./shelves { ShelvedPhrase }
import ./tunes { Repeat, Tune, phrases_in, phrases_of, section_in_phrases }
import ./words { Line, Verse }

// The number of phrases in each of a tune's sections, and the repeat that it allows.
pub type Form = List<(Int, Repeat)>

pub fn form_of(tune: Tune) -> Form {
  claim is_form_of(result, tune)

  tune.sections.map(section => (Int(section.phrases.size), section.repeat))
}

pub spec fn is_form_of(form: [(Int, Repeat)], tune: Tune) -> Bool {
  form.size == tune.sections.size and every s, section in tune.sections {
    form[s].0 == section.phrases.size and form[s].1 == section.repeat
  }
}

// A shelf has no more forms than one shuffle can look up.
pub const max_forms = 16

// Each repeat doubles a tune's routes, so with more than this many they aren't listed.
const max_listed_repeats = 4

pub fn is_intricate(form: Form) -> Bool { repeat_count(form) > max_listed_repeats }

// Whether the form is intricate when it's written out twice.
pub fn is_intricate_twice(form: Form) -> Bool { 2 * repeat_count(form) > max_listed_repeats }

pub fn repeat_count(form: Form) -> Int { form.count(((_, repeat)) => repeat is not :no_repeat) }

// An intricate form has a shelf to itself, whose passes the search chooses among.
pub type ShelvedRoutes = listed(List<Route>) | intricate(List<ShelvedPass>, LineCounts)

// Says that a line of the verse is sung to one of the shelf's phrases.
pub data Step { line: Size, phrase: Size }

pub data Route {
  line_count: Size,
  steps: List<Step>,
  bounds: SizeBounds,

  // For each form, 0 if it allows this route, and otherwise 255.
  barred: [u8; max_forms],
  suits_every_form: Bool,
}

// A range of counts of lines, which includes both ends.
pub data LineCounts { fewest: Size, most: Size }

// `later` is how many new lines of words the passes after this one can take.
pub data ShelvedPass {
  section: Size,
  kind: PassKind,
  first_phrase: Size,
  phrase_count: Size,
  later: LineCounts,
}

internal fn ShelvedRoutes.of(forms: [Form], phrases: [ShelvedPhrase]) -> ShelvedRoutes {
  proved require 1 <= forms.size <= max_forms, forms.size == 1 or not is_intricate(forms[0])
  claim every number, form in forms { result.serve(number, form) }
  claim result.have_bounds_from(phrases)

  if is_intricate(forms[0]) {
    (passes, line_counts) = passes_in(forms[0])
    return :intricate(passes, line_counts)
  }

  var routes = List<Route>()
  for number, form in forms {
    invariant every route in routes {
      route.has_bounds_from(phrases) and every n in number..max_forms { route.barred[n] == 255 }
    }

    invariant every n in 0..number { serve_form(routes, n, forms[n]) }

    walks = walks_through(form)
    allow_walks(edit routes, number, walks, phrases)
    proof walks_serve(routes, number, form, walks)
  }

  for edit route in routes {
    route.suits_every_form = route.barred[..forms.size].all(penalty => penalty == 0)
  }

  :listed(routes)
}

// Opens each walk's route to the form with this number, and adds the routes that are new.
fn allow_walks(edit routes: List<Route>, number: Int, walks: [Walk], phrases: [ShelvedPhrase]) {
  proved require 0 <= number < max_forms
  proved require every route in routes {
    route.barred[number] == 255 and route.has_bounds_from(phrases)
  }

  claim are_open_to(routes, number, walks, walks.size) and change_only(routes, old routes, number)
  claim every route in routes { route.has_bounds_from(phrases) }

  for walk in walks {
    index = routes.find_where(route => route.follows(walk)) else routes.size
    if index == routes.size { routes.push(route_of(walk, phrases)) }
    routes[index].barred[number] = 0
  }
}

fn Route.follows(self, walk: Walk) -> Bool {
  @line_count == walk.line_count and @steps == walk.steps
}

// Also returns how many lines a whole verse can have.
fn passes_in(form: Form) -> (List<ShelvedPass>, LineCounts) {
  claim are_passes_in(result.0, result.1, form)

  var passes = List<ShelvedPass>(), later = LineCounts { fewest: 0, most: 0 }
  var first_phrase = form.sum(((size, _)) => size)
  for section, (phrase_count, repeat) in reverse form {
    invariant first_phrase == phrases_before(form, section) and later.are_from(passes.last())
    invariant begins(passes.last(), form, section)
    invariant every i in 0..passes.size { passes[i].precedes(passes.get(i - 1), form) }

    first_phrase -= phrase_count
    if repeat is :music {
      passes.push(ShelvedPass { section, kind: :may_skip, first_phrase, phrase_count, later })
      later.most += phrase_count
    }

    kind: PassKind = if repeat is :words { :may_echo } else { :plain }
    passes.push(ShelvedPass { section, kind, first_phrase, phrase_count, later })
    later.most += phrase_count
    if kind is :plain { later.fewest += phrase_count }
  }

  passes.reverse()
  (passes, later)
}

data Walk { steps: List<Step> = [], line_count: Size = 0 }

fn walks_through(form: Form) -> List<Walk> {
  claim every tune: Tune {
    if is_form_of(form, tune) {
      are_walks_before(result, tune, pass_at([], tune.sections, 0))
    }
  }

  (passes, _counts) = passes_in(form)
  prove every tune: Tune {
    if is_form_of(form, tune) { are_passes_of(passes, _counts, tune) }
  } by {
    passes_of_form(passes, _counts, form, tune)
  }

  var walks: List<Walk> = [Walk {}]
  for at, pass in passes {
    invariant every tune: Tune {
      if is_form_of(form, tune) {
        are_walks_before(walks, tune, pass_at(unshelved(passes), tune.sections, at))
      }
    }

    spec before = walks
    make_pass(edit walks, pass)
    prove every tune: Tune {
      if is_form_of(form, tune) {
        are_walks_before(walks, tune, pass_at(unshelved(passes), tune.sections, at + 1))
      }
    } by {
      walks_go_on(before, walks, passes, _counts, at, tune)
    }
  }

  walks
}

// Takes each walk through a pass, with each option that the pass allows.
fn make_pass(edit walks: List<Walk>, pass: ShelvedPass) {
  claim go_on_from(walks, old walks, pass, (old walks).size)

  for index in 0..walks.size {
    invariant every i in index..(old walks).size { walks[i] == (old walks)[i] }

    if pass.kind is :may_skip { walks.push(walks[index]) }
    if pass.kind is :may_echo and walks[index].line_count >= pass.phrase_count {
      var echo = copy walks[index]
      echo.sing_last_lines(pass)
      walks.push(echo)
    }

    walks[index].line_count += pass.phrase_count
    walks[index].sing_last_lines(pass)
  }
}

fn Walk.sing_last_lines(edit self, pass: ShelvedPass) {
  claim @line_count == old @line_count and @adds_pass_to(old @steps, pass)

  for p in 0..pass.phrase_count {
    @steps.push(Step { line: @line_count - pass.phrase_count + p, phrase: pass.first_phrase + p })
  }
}

fn route_of(walk: Walk, phrases: [ShelvedPhrase]) -> Route {
  claim result.follows(walk) and result.has_bounds_from(phrases)
  claim every n in 0..max_forms { result.barred[n] == 255 }

  var fewest = [0; sized_lines], most = [Int.max_value(); sized_lines]
  for step in walk.steps {
    invariant every i in 0..sized_lines {
      is_bound_from(walk.steps, phrases, i, fewest[i], most[i])
    }

    if step.line >= sized_lines { continue }
    fewest[step.line] = max(fewest[step.line], phrases[step.phrase].fewest_syllables)
    most[step.line] = min(most[step.line], phrases[step.phrase].most_syllables)
  }

  Route {
    line_count: walk.line_count,
    steps: walk.steps,
    bounds: SizeBounds {
      fewest: sizes_of(fewest, size => size),
      most: sizes_of(most, size => size),
    },
    barred: [255; max_forms],
    suits_every_form: false,
  }
}

// The sizes of a verse's first lines, a byte each. One over 127 counts as 127, so sizes can show
// that a verse doesn't fit a route, but not that it does.
pub type Sizes = u64

const sized_lines = 8
const top_bits: u64 = 0x8080_8080_8080_8080

pub inline fn sizes_of<T: Any>(lines: [T], size_of: fn(T) -> Int) -> Sizes {
  claim every i in 0..sized_lines {
    size_at(result, i) == if i < lines.size { min(size_of(lines[i]), 127) } else { 0 }
  }

  var sizes: Sizes = 0
  for index, line in lines.first_items(sized_lines) {
    sizes |= u64(min(size_of(line), 127)) << (8 * index)
  }

  sizes
}

pub data SizeBounds { fewest: Sizes, most: Sizes }

// Each byte keeps its top bit unless a larger size is taken from it.
pub inline fn SizeBounds.admit(self, sizes: Sizes) -> Bool {
  claim if @include(sizes) { result }

  (((sizes | top_bits) -% @fewest) & ((@most | top_bits) -% sizes) & top_bits) == top_bits
}
