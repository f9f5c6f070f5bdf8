import random
import ./drawn
import ./helpers { problem }

const book = "team Purok 3\n4 2 2\n5 - -\nteam Agila\n4 3 -"
const opening = "Q1\nPurok 3 starts 4\nAgila starts 4\n"

fn read_log(log: Str) -> Records { parse(log, scorebook.parse(book)) }

test "reads each kind of play, and adds a jersey that the scorebook lacks" {
  both = read_log("""
    {opening}purok 3 #4 +2
    Purok 3 5 in for 4  # a comment
    Agila 9 FOUL
    Agila 4 out
    q2
    Agila starts 4 9
    Purok 3 starts 5
    """)

  expect both.quarters[0].plays == [
    :starts(0),
    :starts(2),
    :credit(Credit { player: 0, stat: :two }),
    :substitution(1, 0),
    :credit(Credit { player: 3, stat: :foul }),
    :leaves(2),
  ]

  expect both.quarters[1].plays == [:starts(2), :starts(3), :starts(1)]
  expect both.quarters[1].line_numbers == [9, 9, 10]
  expect both.roster.members[3]
    == Member { team: :away, jersey: "9", name: "(not in the scorebook)" }
  expect both.quarters[0].sheet.rows == [Row { points: 2 }, Row {}, Row { points: 3 }, Row {}]
  expect both.official_result() == game.Score { home: 4, away: 3 }
}

test "a team's name may have the word starts in it" {
  plays = ["starts 4", "4 +2", "5 in for 4", "5 out", "4 in"]
    .map(play => "Fresh Starts {play}\n")
    .join("")
  both =
    parse("Q1\nB starts 4\n{plays}", scorebook.parse("team Fresh Starts\n4 2\n5 -\nteam B\n4 -"))
  expect both.quarters[0].plays == [
    :starts(2),
    :starts(0),
    :credit(Credit { player: 0, stat: :two }),
    :substitution(1, 0),
    :leaves(1),
    :enters(0),
  ]
}

test "the quarters have to be in order, and to match the scorebook's" {
  expect problem(book, "") == "0: the scorebook has Q1, but the log doesn't"
  expect problem(book, "Agila 4 +2") == "1: expected Q1 first"
  expect problem(book, "Q2") == "1: expected Q1 or a play"
  expect problem(book, opening) == "0: the scorebook has Q2, but the log doesn't"
  expect problem(book, "{opening}Q2\nQ3") == "5: the scorebook has no Q3"
}

test "each quarter has to begin with both teams' starters" {
  missing = "has to begin with \"Purok 3 starts\" and their jerseys"
  expect problem(book, "Q1\nAgila starts 4\nAgila 4 +2") == "3: Q1 {missing}"
  expect problem(book, "Q1\nQ2") == "2: Q1 {missing}"
  expect problem(book, "{opening}Q2") == "0: Q2 {missing}"
  expect problem(book, "{opening}Agila starts 5")
    == "4: this team already has its starters for the quarter"
  expect problem(book, "Q1\nAgila starts {each("", "4 4", "1 2 3 4 5 6")}")
    == "2: expected up to five different jerseys after \"starts\""
}

test "says what's wrong with a play" {
  expect problem(book, "{opening}Agilla 4 +2")
    == "4: expected Purok 3 or Agila, but found \"Agilla\""
  expect problem(book, "{opening}Agila Bong +2")
    == "4: expected a jersey number, but found \"Bong\""
  expect problem(
    book,
    "{opening}{each("Agila 4 +4", "4 +2", "in for 4", "4 in", "Agila 4 in for")}",
  ) == "4: {expected_play}"
}

test "a drawn game reads back as it was written" (seed: u32) {
  var rng = random.new(seed)
  written = drawn.records(edit rng, 2 + Size(seed % 7), max_mistakes: 4)
  found = parse(drawn.log(written), scorebook.parse(drawn.scorebook(written)))
  expect found.quarters == written.quarters
  expect found.roster.members.map(member => Member { ..member, name: "" }) == written.roster.members
}
