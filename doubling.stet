// The three ways to sing a hymn to a tune, and the part of the tune that each gives a verse.

import ./rules { is_allowed, part_of, sections_of }
import ./tunes { Section, Tune }
import ./words { Hymn }

// A hymn is sung in the first of these that can carry every verse, whatever its penalty.
pub type Way = as_written | in_pairs | twice_through

// What one verse is sung to.
pub type Part = whole | first_half | second_half | twice

pub inline fn can_try(way: Way, hymn: Hymn, tune: Tune) -> Bool {
  claim result == is_allowed(way, hymn, tune)

  way is not :in_pairs or (hymn.verses.size > 1 and tune.second_half is not none)
}

pub inline fn part_for(way: Way, verse: Int, verse_count: Size) -> Part {
  claim result == part_of(way, verse, verse_count)

  match way {
    :as_written => :whole
    :in_pairs => if verse % 2 == 0 and verse != verse_count - 1 {
      :first_half
    } else {
      :second_half
    }
    :twice_through => :twice
  }
}

// A part's sections, in order. A tune that doesn't mark its halves has none in either.
pub fn sections_for(tune: Tune, part: Part) -> List<read Section> {
  claim result == sections_of(tune, part)

  count = tune.sections.size
  size = match part {
    :whole => count
    :first_half => tune.second_half else 0
    :second_half => count - (tune.second_half else count)
    :twice => 2 * count
  }

  List.filled_by(size, index => tune.sections[index_in_tune(tune, part, index)])
}

// Where one of a part's sections is in the tune as given.
pub inline fn index_in_tune(tune: Tune, part: Part, index: Size) -> Size {
  claim if sections_of(tune, part).get(index) is some(section) {
    tune.sections.get(result) == section
  }

  match part {
    :whole | :first_half => index
    :second_half => (tune.second_half else panic("the half has this section")) + index
    :twice => if index < tune.sections.size { index } else { index - tune.sections.size }
  }
}
