// Checks the tunes that an app has already chosen for a service. Its choices are indexes into the
// book, listed by their places in the service.

import ./melodies { is_same_melody }
import ./tunebook { Pairing, Standard, Tunebook, is_suited, suited_cost }
import ./tunes { Tune }
import ./words { Hymn }

// Why a choice can't be kept. Each number is a place in the service.
pub type ChoiceError =
  | not_in_book(Size)
  | no_hymn(Size)
  | unsuitable(Size)
  | same_melody(Size, Size)

ChoiceError is Shown {
  fn text(self) -> Text {
    match self {
      :not_in_book(hymn) => "the tune chosen for the hymn at index {hymn} isn't in the book"
      :no_hymn(place) => "a tune is chosen for index {place}, where the service has no hymn"
      :unsuitable(hymn) => "the tune chosen for the hymn at index {hymn} doesn't suit it"
      :same_melody(first, second) => {
        "one melody is chosen for the hymns at indexes {first} and {second}"
      }
    }
  }
}

pub spec fn choice_at(choices: [Int?], place: Int) -> Int? {
  if 0 <= place < choices.size { choices[place] } else { none }
}

// Whether each place that has a choice has that very entry.
pub spec fn keeps_choices(pairings: [Pairing], choices: [Int?]) -> Bool {
  every place, choice in choices {
    if choice is some(index) { place < pairings.size and pairings[place].tune == index }
  }
}

// Whether the first `count` places have no choice that isn't an index of the book.
pub spec fn are_in_book(choices: [Int?], count: Int, tunes: [Tune]) -> Bool {
  every place in 0..count {
    if choice_at(choices, place) is some(index) { 0 <= index < tunes.size }
  }
}

// Whether the choices really have this fault.
pub spec fn ChoiceError.is_real(
  self,
  tunes: [Tune],
  hymns: [Hymn],
  choices: [Int?],
  standard: Standard,
) -> Bool {
  match self {
    :not_in_book(place) => are_in_book(choices, place, tunes)
      and choice_at(choices, place) is some(index)
      and not (0 <= index < tunes.size)
    :no_hymn(place) => place >= hymns.size and choice_at(choices, place) is not none
    :unsuitable(place) => place < hymns.size
      and choice_at(choices, place) is some(index)
      and suited_cost(tunes, index, hymns[place], standard) is none
    :same_melody(first, second) => first < second
      and choice_at(choices, first) is some(a)
      and choice_at(choices, second) is some(b)
      and is_same_melody(tunes, a, b)
  }
}

// Returns each hymn's pairing with its chosen tune, or none for a hymn that has no choice.
pub fn chosen_pairings(
  book: Tunebook,
  hymns: [Hymn],
  choices: [Int?],
  standard: Standard,
) -> List<Pairing?> fails ChoiceError {
  claim if succeeds {
    result.size == hymns.size
      and are_paired(result, choices.size, book.tunes, hymns, choices, standard)
  }

  claim if fails ChoiceError(error) { error.is_real(book.tunes, hymns, choices, standard) }
  claim if not are_in_book(choices, choices.size, book.tunes) { fails ChoiceError(:not_in_book(_)) }

  for place, choice in choices {
    invariant are_in_book(choices, place, book.tunes)

    if choice is some(index) and not (0 <= index < book.tunes.size) { fail :not_in_book(place) }
  }

  var pairings = List<Pairing?>.filled(hymns.size, none), places = Map<Size, Size>()
  for place, choice in choices {
    invariant pairings.size == hymns.size
      and are_paired(pairings, place, book.tunes, hymns, choices, standard)
    invariant every melody, earlier in places {
      earlier < place
        and choice_at(choices, earlier) is some(index)
        and book.melodies.get(index) == melody
    }

    index = choice else continue
    hymn = hymns.get(place) else fail :no_hymn(place)
    pairing = book.pairing_with(hymn, index, standard) else fail :unsuitable(place)
    melody = book.melodies[index]
    if places.get(melody) is some(earlier) { fail :same_melody(earlier, place) }
    places[melody] = place
    pairings[place] = pairing
  }

  pairings
}

// Whether just the choices among the first `count` places have pairings, each a true one.
pub spec fn are_paired(
  pairings: [Pairing?],
  count: Int,
  tunes: [Tune],
  hymns: [Hymn],
  choices: [Int?],
  standard: Standard,
) -> Bool {
  (every place in 0..count { place < hymns.size or choice_at(choices, place) is none })
    and every place, paired in pairings {
      if paired is some(pairing) {
        choice_at(choices, place) == pairing.tune
          and place < hymns.size
          and is_suited(pairing, tunes, hymns[place], standard)
      } else {
        place >= count or choice_at(choices, place) is none
      }
    }
}
