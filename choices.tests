import ./tunes { Tune }

// Pairs three hymns, each of them "a *b", with what's chosen.
fn chosen(choices: [Int?], standard: Standard = Standard {}) -> List<Pairing?> {
  book = Tunebook([
    Tune.parse("Ash", 50, "A *B"),
    Tune.parse("Birch", 50, "*A B"),
    Tune.parse("ASH.", 10, "A +B"),
    Tune.parse("Cedar", 50, "A *B C"),
  ])

  chosen_pairings(book, List.filled(3, Hymn.parse("", "a *b")), choices, standard)
}

test "each choice is paired at its own place, and a short list leaves the last hymns free" {
  expect chosen([]) == [none, none, none]
  expect chosen([none, 1]) == [none, Pairing { tune: 1, penalty: 7 }, none]
  expect chosen([2, none, 1, none])
    == [Pairing { tune: 2, penalty: 0 }, none, Pairing { tune: 1, penalty: 7 }]
}

test "the first choice that isn't an index of the book is refused, before any other fault" {
  index = each(4, -1, Int.max_value(), Int.min_value())
  expect chosen([0, index, 9]) fails :not_in_book(1)
  expect chosen([3, none, index]) fails :not_in_book(2)
  expect chosen([0, 0, index]) fails :not_in_book(2)
}

test "a choice beyond the last hymn isn't ignored" {
  expect chosen([none, none, none, 0]) fails :no_hymn(3)
}

test "a chosen tune has to carry its hymn, and meet the standard" {
  expect chosen([none, 3], Standard { max_penalty: 1000 }) fails :unsuitable(1)
  expect chosen([1], Standard { max_penalty: 6 }) fails :unsuitable(0)
  expect chosen([2], Standard { min_familiarity: 11 }) fails :unsuitable(0)
  expect chosen([1, 2], Standard { max_penalty: 7, min_familiarity: 10 }) is [some(_), some(_), _]
}

test "one melody can't be chosen twice, by one entry or by two" {
  expect chosen([0, 1, each(0, 2)]) fails :same_melody(0, 2)
}

test "a refusal says what's wrong, and where" {
  expect "{ChoiceError.not_in_book(1)}"
    == "the tune chosen for the hymn at index 1 isn't in the book"
  expect "{ChoiceError.no_hymn(3)}" == "a tune is chosen for index 3, where the service has no hymn"
  expect "{ChoiceError.unsuitable(0)}" == "the tune chosen for the hymn at index 0 doesn't suit it"
  expect "{ChoiceError.same_melody(0, 2)}"
    == "one melody is chosen for the hymns at indexes 0 and 2"
}
