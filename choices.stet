// Checks the tunes that an app has already chosen for a service. Its choices are indexes into the
// book, listed by their places in the service.

import ./tunebook { Pairing, Standard, Tunebook, pairing_with }
import ./words { Hymn }

// Why a choice can't be kept. Each number is a place in the service.
pub type ChoiceError =
  | not_in_book(Size)
  | no_hymn(Size)
  | unsuitable(Size)
  | same_melody(Size, Size)

ChoiceError is Shown {
  fn text(self) -> Text {
    match self {
      :not_in_book(hymn) => "the tune chosen for the hymn at index {hymn} isn't in the book"
      :no_hymn(place) => "a tune is chosen for index {place}, where the service has no hymn"
      :unsuitable(hymn) => "the tune chosen for the hymn at index {hymn} doesn't suit it"
      :same_melody(first, second) => {
        "one melody is chosen for the hymns at indexes {first} and {second}"
      }
    }
  }
}

// Returns each hymn's pairing with its chosen tune, or none for a hymn that has no choice.
pub fn chosen_pairings(
  book: Tunebook,
  hymns: [Hymn],
  choices: [Int?],
  standard: Standard,
) -> List<Pairing?> fails ChoiceError {
  for place, choice in choices {
    if choice is some(index) and not (0 <= index < book.tunes.size) { fail :not_in_book(place) }
  }

  var pairings = List<Pairing?>.filled(hymns.size, none), places = Map<Size, Size>()
  for place, choice in choices {
    index = choice else continue
    hymn = hymns.get(place) else fail :no_hymn(place)
    pairing = pairing_with(book, hymn, index, standard) else fail :unsuitable(place)
    melody = book.melodies[index]
    if places.get(melody) is some(earlier) { fail :same_melody(earlier, place) }
    places[melody] = place
    pairings[place] = pairing
  }

  pairings
}
