// Works out, once for each shelf, the ways that a verse can go through its tunes' repeats.

import ./shelves { ShelvedPhrase }
import ./tunes { PassKind, Repeat, Tune }

// The number of phrases in each of a tune's sections, and the repeat that it allows.
pub type Form = List<(Int, Repeat)>

pub fn form_of(tune: Tune) -> Form {
  claim is_form_of(result, tune)

  tune.sections.map(section => (Int(section.phrases.size), section.repeat))
}

pub spec fn is_form_of(form: [(Int, Repeat)], tune: Tune) -> Bool {
  form.size == tune.sections.size and every s, section in tune.sections {
    form[s].0 == section.phrases.size and form[s].1 == section.repeat
  }
}

// A shelf has no more forms than one shuffle can look up.
pub const max_forms = 16

// Each repeat doubles a tune's routes, so with more than this many they aren't listed.
const max_listed_repeats = 4

pub fn is_intricate(form: Form) -> Bool {
  form.count(((_, repeat)) => repeat is not :no_repeat) > max_listed_repeats
}

// An intricate form has a shelf to itself, whose passes the search chooses among.
pub type Ways = listed(List<Route>) | intricate(List<ShelvedPass>, LineCounts)

// Says that a line of the verse is sung to one of the shelf's phrases.
pub data Step { line: Size, phrase: Size }

pub data Route {
  line_count: Size,
  steps: List<Step>,
  bounds: SizeBounds,

  // For each form, 0 if it allows this route, and otherwise 255.
  barred: [u8; max_forms],
  suits_every_form: Bool,
}

// A range of counts of lines, which includes both ends.
pub data LineCounts { fewest: Size, most: Size }

// `later` is how many new lines of words the passes after this one can take.
pub data ShelvedPass { kind: PassKind, first_phrase: Size, phrase_count: Size, later: LineCounts }

pub fn Ways.of(forms: [Form], phrases: [ShelvedPhrase]) -> Ways {
  if is_intricate(forms[0]) {
    (passes, line_counts) = passes_in(forms[0])
    return :intricate(passes, line_counts)
  }

  var routes = List<Route>()
  for number, form in forms {
    for walk in walks_through(form) {
      index = routes.find_where(route => route.steps == walk.steps) else routes.size
      if index == routes.size { routes.push(route_of(walk, phrases)) }
      routes[index].barred[number] = 0
    }
  }

  for edit route in routes {
    route.suits_every_form = route.barred[..forms.size].all(penalty => penalty == 0)
  }

  :listed(routes)
}

// Also returns how many lines a whole verse can have.
fn passes_in(form: Form) -> (List<ShelvedPass>, LineCounts) {
  var passes = List<ShelvedPass>(), later = LineCounts { fewest: 0, most: 0 }
  var first_phrase = form.sum(((size, _)) => size)
  for (phrase_count, repeat) in reverse form {
    first_phrase -= phrase_count
    if repeat is :music {
      passes.push(ShelvedPass { kind: :may_skip, first_phrase, phrase_count, later })
      later.most += phrase_count
    }

    kind: PassKind = if repeat is :words { :may_echo } else { :plain }
    passes.push(ShelvedPass { kind, first_phrase, phrase_count, later })
    later.most += phrase_count
    if kind is :plain { later.fewest += phrase_count }
  }

  passes.reverse()
  (passes, later)
}

data Walk { steps: List<Step> = [], line_count: Size = 0 }

fn walks_through(form: Form) -> List<Walk> {
  var walks: List<Walk> = [Walk {}]
  for pass in passes_in(form).0 {
    for index in 0..walks.size {
      if pass.kind is :may_skip { walks.push(walks[index]) }
      if pass.kind is :may_echo and walks[index].line_count >= pass.phrase_count {
        var echo = copy walks[index]
        echo.sing_last_lines(pass)
        walks.push(echo)
      }

      walks[index].line_count += pass.phrase_count
      walks[index].sing_last_lines(pass)
    }
  }

  walks
}

fn Walk.sing_last_lines(edit self, pass: ShelvedPass) {
  for p in 0..pass.phrase_count {
    @steps.push(Step { line: @line_count - pass.phrase_count + p, phrase: pass.first_phrase + p })
  }
}

fn route_of(walk: Walk, phrases: [ShelvedPhrase]) -> Route {
  var fewest = [0; sized_lines], most = [Int.max_value(); sized_lines]
  for step in walk.steps {
    if step.line >= sized_lines { continue }
    fewest[step.line] = max(fewest[step.line], phrases[step.phrase].fewest_syllables)
    most[step.line] = min(most[step.line], phrases[step.phrase].most_syllables)
  }

  Route {
    line_count: walk.line_count,
    steps: walk.steps,
    bounds: SizeBounds {
      fewest: sizes_of(fewest, size => size),
      most: sizes_of(most, size => size),
    },
    barred: [255; max_forms],
    suits_every_form: false,
  }
}

// The sizes of a verse's first lines, a byte each. One over 127 counts as 127, so sizes can show
// that a verse doesn't fit a route, but not that it does.
pub type Sizes = u64

const sized_lines = 8
const top_bits: u64 = 0x8080_8080_8080_8080

pub inline fn sizes_of<T: Any>(lines: [T], size_of: fn(T) -> Int) -> Sizes {
  var sizes: Sizes = 0
  for index, line in lines.first_items(sized_lines) {
    sizes |= u64(min(size_of(line), 127)) << (8 * index)
  }

  sizes
}

pub data SizeBounds { fewest: Sizes, most: Sizes }

// Each byte keeps its top bit unless a larger size is taken from it.
pub inline fn SizeBounds.admit(self, sizes: Sizes) -> Bool {
  (((sizes | top_bits) -% @fewest) & ((@most | top_bits) -% sizes) & top_bits) == top_bits
}
