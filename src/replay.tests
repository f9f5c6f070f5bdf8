import ./helpers { credit }

test "a player can score only between coming in and going out" {
  plays: List<Play> = [
    :starts(0),
    credit(1, :two),
    :substitution(1, 0),
    credit(1, :three),
    credit(0, :foul),
    :leaves(1),
    credit(1, :free_throw),
  ]

  expect conflicts(plays, 2) == [(1, :on_bench(1)), (4, :on_bench(0)), (6, :on_bench(1))]
  expect tally(plays, 2) == [Row { fouls: 1 }, Row { points: 6 }]
}

test "a substitution takes one player from the bench and one from the court" {
  expect conflicts([:starts(0), :starts(1), :substitution(1, 0)], 3) == [(2, :already_playing(1))]
  expect conflicts([:starts(0), :substitution(1, 2)], 3) == [(1, :on_bench(2))]
  expect conflicts([:starts(0), :substitution(0, 0)], 3) == [(1, :already_playing(0))]
  expect conflicts([:starts(0), :starts(0), :leaves(1)], 3)
    == [(1, :already_playing(0)), (2, :on_bench(1))]
}
