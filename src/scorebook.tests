import ./helpers { problem }

test "reads names, figures and written totals" {
  book = parse("team Purok 3\n#4 Jun Peña 6/1 -\n07 -/2 3\ntotal 8 3\nTEAM Agila\n4 Bong 2 5/1")
  expect book.roster.team_names == ["Purok 3", "Agila"]
  expect book.roster.members == [
    Member { team: :home, jersey: "4", name: "Jun Peña" },
    Member { team: :home, jersey: "7", name: "" },
    Member { team: :away, jersey: "4", name: "Bong" },
  ]

  expect book.sheets[0].rows == [Row { points: 6, fouls: 1 }, Row { fouls: 2 }, Row { points: 2 }]
  expect book.sheets[1].rows == [Row {}, Row { points: 3 }, Row { points: 5, fouls: 1 }]

  // Purok 3's written total stands, though its players have 9. Agila has none, so it's added up.
  expect book.sheets.map(sheet => sheet.totals)
    == [Score { home: 8, away: 2 }, Score { home: 3, away: 5 }]
}

test "says what's wrong with a scorebook, and where" {
  expect problem("") == "0: expected two teams, each with its players"
  expect problem("team A\n4 2\nteam B") == "0: expected two teams, each with its players"
  expect problem("4 2") == "1: expected \"team\" and the team's name first"
  expect problem("team") == "1: the team needs a name"
  expect problem("team A\nteam a") == "2: both teams have the same name"
  expect problem("team A\nteam B\nteam C") == "3: a game has only two teams"
  expect problem("team A\nJun 2") == "2: expected \"team\", \"total\" or a jersey number"
  expect problem("team A\n4 2\n04 2") == "3: #4 is listed twice"
  expect problem("team A\n4 Jun") == "2: expected a figure for each quarter"
  expect problem("team A\n4 2 2\n5 2")
    == "3: expected figures for 2 quarters, like the lines above, but found 1"
  expect problem("team A\ntotal 2\ntotal 2") == "3: this team already has its totals"
  expect problem("team A\ntotal 2/1") == "2: expected the team's points, but found \"2/1\""

  figure = each("-2", "2/", "/1", "2/1/1", "2x", "4294967296")
  expect problem("team A\n4 {figure}")
    == "2: expected points/fouls such as 6/1, 6 or -, but found \"{figure}\""
}
