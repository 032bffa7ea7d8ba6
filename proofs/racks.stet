// What it means for a rack's other shelves to hold parts of its tunes.

part of shelves

pub spec fn Rack.is_doubled(self) -> Bool { @twice is not none }

pub spec fn Rack.is_packed(self) -> Bool {
  twice = @twice else return @whole.is_packed() and @halves is none
  @whole.is_packed()
    and twice.is_part_of(@whole, :twice)
    and if @halves is some(halves) {
      halves.first.is_part_of(@whole, :first_half)
        and halves.second.is_part_of(@whole, :second_half)
        and every tune in @whole.tunes { tune.second_half is not none }
    } else {
      every tune in @whole.tunes { tune.second_half is none }
    }
}

pub spec fn Shelf.is_part_of(self, whole: Shelf, part: Part) -> Bool {
  @is_packed()
    and @known.size == whole.known.size
    and @tunes.size == whole.tunes.size
    and every i in 0..@tunes.size { @tunes[i].sections == sections_of(whole.tunes[i], part) }
}

// A part of a tune as a tune of its own, if it has that part and a list can hold it.
spec fn as_tune(tune: Tune, part: Part) -> Tune {
  sections = sections_of(tune, part)
  if 0 < sections.size <= Size.max_items() {
    Tune { ..tune, sections, second_half: none }
  } else {
    tune
  }
}

spec fn is_split_of(split: Split?, tune: Tune) -> Bool {
  half = tune.second_half else return split is none
  split is some(own) and own.sections == half and own.phrases == phrases_in(tune, half).size
}

// Whether each lane has the number of its tune's form in the pile, and the tune has the pile's
// split.
spec fn Shelf.has_forms_of(self, pile: Pile) -> Bool {
  1 <= pile.forms.size <= max_forms
    and (pile.forms.size == 1 or not is_intricate_twice(pile.forms[0]))
    and every block in 0..@known.size {
      every k in 0..lane_count {
        if @tune_at(block, k) is some(tune) {
          is_split_of(pile.split, tune)
            and pile.forms.get(@form_at(block, k)) is some(form)
            and is_form_of(form, tune)
        }
      }
    }
}
