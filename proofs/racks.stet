// What it means for a rack's other shelves to hold parts of its tunes.

part of shelves

pub spec fn Rack.is_doubled(self) -> Bool { @twice is not none }

pub spec fn Rack.is_packed(self) -> Bool {
  twice = @twice else return @whole.is_packed() and @halves is none
  @whole.is_packed()
    and twice.is_part_of(@whole, :twice)
    and if @halves is some(halves) {
      halves.first.is_part_of(@whole, :first_half)
        and halves.second.is_part_of(@whole, :second_half)
        and every tune in @whole.tunes { tune.second_half is not none }
    } else {
      every tune in @whole.tunes { tune.second_half is none }
    }
}

pub spec fn Shelf.is_part_of(self, whole: Shelf, part: Part) -> Bool {
  @is_packed()
    and @known.size == whole.known.size
    and @tunes.size == whole.tunes.size
    and every i in 0..@tunes.size { @tunes[i].sections == sections_of(whole.tunes[i], part) }
}

// A part of a tune as a tune of its own, if it has that part and a list can hold it.
spec fn as_tune(tune: Tune, part: Part) -> Tune {
  sections = sections_of(tune, part)
  if 0 < sections.size <= Size.max_items() {
    Tune { ..tune, sections, second_half: none }
  } else {
    tune
  }
}

spec fn is_split_of(split: Split?, tune: Tune) -> Bool {
  half = tune.second_half else return split is none
  split is some(own) and own.sections == half and own.phrases == phrases_in(tune, half).size
}

// Whether each lane has the number of its tune's form in the pile, and the tune has the pile's
// split.
spec fn Shelf.has_forms_of(self, pile: Pile) -> Bool {
  1 <= pile.forms.size <= max_forms
    and (pile.forms.size == 1 or not is_intricate_twice(pile.forms[0]))
    and every block in 0..@known.size {
      every k in 0..lane_count {
        if @tune_at(block, k) is some(tune) {
          is_split_of(pile.split, tune)
            and pile.forms.get(@form_at(block, k)) is some(form)
            and is_form_of(form, tune)
        }
      }
    }
}

spec fn is_cut<T: Exact>(own: [T], all: [T], part: Part, half: Size?) -> Bool {
  match part {
    :whole => own == all
    :first_half => half is some(count) and count <= all.size and own == all[..count]
    :second_half => half is some(count) and count <= all.size and own == all[count..]
    :twice => own == all + all
  }
}

spec fn repeats_in(form: Form) -> Int { form.count(((_, repeat)) => repeat is not :no_repeat) }

proof fn repeats_of_part(form: Form, cut_form: Form, part: Part, half: Size?) {
  require is_cut(cut_form, form, part, half)
  claim repeats_in(cut_form) <= 2 * repeats_in(form)
}

// A tune's first sections have its first phrases, and so on.
proof fn phrases_of_run(own: Tune, all: Tune, first: Int, start: Int, count: Int) {
  require 0 <= first,
    0 <= start,
    0 <= count,
    first + count <= own.sections.size,
    start + count <= all.sections.size
  require every s in 0..count { own.sections[first + s] == all.sections[start + s] }

  spec (a, b) = (phrases_in(own, first + count), phrases_in(all, start + count))
  spec (a_start, b_start) = (phrases_in(own, first), phrases_in(all, start))
  claim b_start.size <= b.size and b[..b_start.size] == b_start and a == a_start + b[b_start.size..]

  decreases count

  if count > 0 { phrases_of_run(own, all, first, start, count - 1) }
}

proof fn phrases_of_part(own: Tune, tune: Tune, part: Part, split: Split?) {
  require own.sections == sections_of(tune, part), is_split_of(split, tune)
  claim is_cut(phrases_of(own), phrases_of(tune), part, split?.phrases)

  count = tune.sections.size
  if part is :whole | :twice { phrases_of_run(own, tune, 0, 0, count) }
  if part is :twice { phrases_of_run(own, tune, count, 0, count) }
  if tune.second_half is some(half) {
    phrases_of_run(tune, tune, half, half, count - half)
    if part is :first_half { phrases_of_run(own, tune, 0, 0, half) }
    if part is :second_half { phrases_of_run(own, tune, 0, half, count - half) }
  }
}

proof fn form_of_part(own_form: Form, form: Form, tune: Tune, part: Part, split: Split?) {
  require is_form_of(form, tune),
    is_split_of(split, tune),
    is_cut(own_form, form, part, split?.sections)
  require own_form.size <= Size.max_items()
  claim as_tune(tune, part).sections == sections_of(tune, part)
  claim is_form_of(own_form, as_tune(tune, part))
}

proof fn Shelf.holds_part(self, whole: Shelf, part: Part, pile: Pile, forms: [Form]) {
  require whole.is_packed(), whole.has_forms_of(pile)
  require @known == whole.known, @rows_per_block == whole.rows_per_block, @rows == whole.rows
  require @tunes == whole.tunes.map(tune => as_tune(tune, part))
  require is_cut(@phrases, whole.phrases, part, pile.split?.phrases),
    @routes.have_bounds_from(@phrases)
  require forms.size == pile.forms.size,
    every number, form in forms {
      is_cut(form, pile.forms[number], part, pile.split?.sections)
        and form.size <= Size.max_items()
        and @routes.serve(number, form)
    }

  claim @is_part_of(whole, part)

  prove every b in 0..@known.size {
    every k in 0..lane_count {
      @has_lane(b, k)
        and if whole.tune_at(b, k) is some(tune) {
          as_tune(tune, part).sections == sections_of(tune, part)
        } else {
          true
        }
    }
  } by {
    if whole.tune_at(b, k) is some(tune) {
      (own, number) = (as_tune(tune, part), whole.form_at(b, k))
      form_of_part(forms[number], pile.forms[number], tune, part, pile.split)
      phrases_of_part(own, tune, part, pile.split)
      @routes.serve_each_tune(number, forms[number], own)
    }
  }

  prove every i in 0..@tunes.size { @tunes[i].sections == sections_of(whole.tunes[i], part) } by {
    prove whole.tune_at(i / lane_count, i % lane_count) == whole.tunes[i]
  }
}
