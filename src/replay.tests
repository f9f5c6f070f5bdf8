import ./helpers { credit, read_records }

// Players 0 to 6 are in one team, and 7 is in the other.
fn squads() -> Roster {
  read_records(
    "team A\n0 -\n1 -\n2 -\n3 -\n4 -\n5 -\n6 -\nteam B\n7 -",
    "Q1\nA starts 0\nB starts 7",
  ).roster
}

test "a player can score only between coming in and going out" {
  plays: List<Play> = [
    :starts(0),
    credit(1, :two),
    :substitution(1, 0),
    credit(1, :three),
    credit(0, :foul),
    :leaves(1),
    credit(1, :free_throw),
  ]

  expect conflicts(squads(), plays) == [(1, :on_bench(1)), (4, :on_bench(0)), (6, :on_bench(1))]
  expect tally(plays, 2) == [Row { fouls: 1 }, Row { points: 6 }]
}

test "a substitution takes one player from the bench and one from the court" {
  expect conflicts(squads(), [:starts(0), :starts(1), :substitution(1, 0)])
    == [(2, :already_playing(1))]
  expect conflicts(squads(), [:starts(0), :substitution(1, 2)]) == [(1, :on_bench(2))]
  expect conflicts(squads(), [:starts(0), :substitution(0, 0)]) == [(1, :already_playing(0))]
  expect conflicts(squads(), [:starts(0), :starts(0), :leaves(1)])
    == [(1, :already_playing(0)), (2, :on_bench(1))]
}

test "an in takes a player from the bench, while that team has room" {
  four = List.filled_by(4, player => Play.starts(player))
  five = four + [Play.enters(4)]
  expect conflicts(squads(), four + [:enters(7), :enters(4), credit(4, :two)]) == []
  expect conflicts(squads(), five + [:enters(7), :leaves(0), :enters(5)]) == []
  expect conflicts(squads(), five + [:enters(0)]) == [(5, :already_playing(0))]
  expect conflicts(squads(), five + [:enters(5), :substitution(6, 0), :enters(0)])
    == [(5, :no_room_for(5)), (7, :no_room_for(0))]
}

test "no play of any kind can put a sixth player on" {
  lineups = List.filled_by(5, player => Play.starts(player)) + [Play.starts(7)]
  sixth: Play = each(:starts(5), :enters(5), :substitution(5, 7))
  expect conflicts(squads(), lineups + [sixth]) == [(6, :no_room_for(5))]
}

test "only a credit to the bench or a sixth player is a breach, and the first is named" {
  five = List.filled_by(5, player => Play.starts(player))
  muddled = five + [:substitution(5, 0), :substitution(5, 0), :leaves(6), :enters(1), :starts(7)]
  expect conflicts(squads(), muddled).size == 3
  expect first_breach(squads(), muddled + [credit(5, :two)]) is none
  expect first_breach(squads(), muddled + [credit(0, each(Stat.all)), :enters(6)])
    == (10, :on_bench(0))

  // Replacing someone who's on the bench takes nobody off.
  sixth: Play = each(:enters(6), :substitution(6, 0), :substitution(6, 6))
  expect first_breach(squads(), muddled + [sixth, :leaves(1)]) == (10, :no_room_for(6))
}
