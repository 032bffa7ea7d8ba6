import ./tunes { Tune }

test "a cost that the solver can't hold is refused" {
  book = Tunebook([Tune.parse("", 50, "A")])
  expect cost_of(Pairing { tune: 0, penalty: 40_000 }, book, 1000) == 4_000_040_050
  expect cost_of(Pairing { tune: 0, penalty: 50_000 }, book, 1000) fails ServiceTooLarge {}
}
