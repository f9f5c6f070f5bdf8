import ./helpers { problem, read_records }
import ./play_log
import ./scorebook

// The players are 0 (Purok 3 #4), 1 (Purok 3 #5), 2 (Agila #4) and 3 (Agila #9, only in the log).
const book = "team Purok 3\n4 2 2\n5 - -\nteam Agila\n4 3 -"
const log = """
  Q1
  Purok 3 starts 4
  Agila starts 4 9
  # a timeout
  Agila 4 +3
  Q2
  Purok 3 starts 4
  Agila starts 4 9
  Purok 3 4 +2
  """

fn read_rulings(text: Str) -> List<List<Ruling>> {
  read_records(book, log, text).quarters.map(quarter => quarter.rulings)
}

test "reads each kind of ruling, under headings in any order, and a repeated one once" {
  expect read_rulings("""
    # From the referee
    q2
    purok 3 #4 HAS 1 Point  # a free throw
    LINE 9 STANDS

    Q1
    Agila 9 has 2 fouls
    line 2 stands
    Q2
    Purok 3 total 7
    Purok 3 04 has 1 points
    Purok 3 5 has 0 foul
    line 9 stands
    """)
    == [
      [:figure(:fouls(3), 2), :stands(2)],
      [:figure(:points(0), 1), :stands(9), :figure(:total(:home), 7), :figure(:fouls(1), 0)],
    ]

  unruled = play_log.parse(log, scorebook.parse(book))
  expect parse(each("", "# nothing yet\nQ2"), unruled) == unruled
}

test "a team's name may have the rulings' words in it" {
  name = each("Line", "Total", "Grand Total 2", "Who Has")
  records = read_records("team {name}\n4 -\nteam B\n4 -", "Q1\n{name} starts 4\nB starts 4")
  expect parse("Q1\n{name} total 2\n{name} 4 has 2 points", records).quarters[0].rulings
    == [:figure(:total(:home), 2), :figure(:points(0), 2)]
}

test "refuses any other line, and a ruling before the first heading" {
  other = each("Agila 4 +2", "total 7", "4 has 2 points", "Agila 4 has 2", "Agila line 5 stands")
  expect problem(book, log, "Q1\n{other}\nQ9") == "2: {expected_ruling}"
  expect problem(book, log, "\nAgila total 3\nQ1") == "2: expected a quarter, such as Q1, first"
}

test "refuses what isn't a count" {
  word = each("-", "-1", "+2", "#5", "two", "2.0", "4294967296", "99999999999999999999")
  ruling = each("Agila total {word}", "Agila 4 has {word} fouls", "line {word} stands")
  expect problem(book, log, "Q1\n{ruling}") == "2: expected a number, but found \"{word}\""
}

test "refuses a quarter, a team or a player that neither record has" {
  expect problem(book, log, "Q1\n{each("Q3", "OT1", "stands")}")
    == "2: expected a ruling, or one of this game's quarters: Q1, Q2"
  expect problem(book, log, "Q1\nPurok total 3")
    == "2: expected Purok 3 or Agila, but found \"Purok\""
  expect problem(book, log, "Q1\nAgila 5 has 0 points") == "2: neither record has Agila #5"
  expect problem(book, log, "Q1\nAgila Jun has 0 points")
    == "2: expected a jersey number, but found \"Jun\""
}

test "only a play or starters in that quarter can stand" {
  line = each(0..=10)
  refusal = "2: in Q1, log line {line} isn't a play or starters"
  expect problem(book, log, "Q1\nline {line} stands")
    == if line is 2 | 3 | 5 { "accepted" } else { refusal }
}

test "a figure has one value in each quarter" {
  ruling = each("Agila total N", "Agila 4 has N points", "Agila 4 has N fouls")
  (first, second) = (ruling.replace("N", "2"), ruling.replace("N", "3"))
  expect problem(book, log, "Q1\n{first}\nQ2\n{second}\nQ1\n{second}")
    == "6: in Q1, that figure is already ruled to be 2"
}

test "a team's ruled points can't exceed its ruled total, whichever line comes last" {
  var lines = ["Agila total 3", "Agila 4 has 2 points", "Agila 9 has 2 points"]
  lines.swap(each(0..3), 2)
  expect problem(book, log, "Q1\n{lines.join("\n")}\nnot a ruling")
    == "4: in Q1, the points ruled for Agila come to 4, which is more than its ruled total of 3"
}

test "they can fall short only while a player is left, even one who's only in the log" {
  start = "Q1\nAgila total 3\nAgila 4 has 2 points\nAgila 4 has 2 points"
  expect problem(book, log, "{start}\nAgila 9 has 4 fouls\nPurok 3 4 has 9 points") == "accepted"
  expect problem(book, log, "{start}\nAgila 9 has 1 point") == "accepted"
  expect problem(book, log, "{start}\nAgila 9 has 0 points")
    == "5: in Q1, the points ruled for all of Agila come to 2, which is short of its ruled total of 3"
}

test "going by the log is read like any other ruling, and only in just those words" {
  expect read_rulings("q2\nline 9 stands\nGO By the LOG  # away\nAgila total 0\nQ2\ngo by the log")
    == [[], [:stands(9), :go_by_log, :figure(:total(:away), 0)]]
  expect problem(book, log, "go by the log\nQ1") == "1: expected a quarter, such as Q1, first"
  other = each("go by log", "go by the scorebook", "Agila go by the log", "go by the log now")
  expect problem(book, log, "Q1\n{other}") == "2: {expected_ruling}"
}

test "of going by the log and a figure that isn't the log's, the later line is refused" {
  (figure, worded, logged) = each(
    ("Agila 4 has N points", "Agila #4 has 2 points", 3),
    ("Purok 3 5 has N fouls", "Purok 3 #5 has 2 fouls", 0),
    ("Purok 3 total N", "the total for Purok 3 is 2", 0),
  )

  var pair = ["go by the log", figure]
  pair.swap(0, each(0, 1))
  file = "Q1\n{pair[0]}\nQ2\nAgila total 9\nQ1\n{pair[1]}\n{pair[0]}"
  expect problem(book, log, file.replace("N", "{logged}")) == "accepted"
  expect problem(book, log, file.replace("N", "2"))
    == "6: in Q1, it's ruled that {worded}, but going by the log gives {logged}"
}

test "a log that credits the bench or has six on can't decide its quarter, but can decide another" {
  (play, reason) = each(
    ("A 6 +2", "A #6 is on the bench"),
    ("A 6 foul", "A #6 is on the bench"),
    ("A 6 in", "A already has five on the court"),
    ("A 6 in for 7", "A already has five on the court"),
  )

  starters = "A starts 1 2 3 4 5\nB starts 1"
  plays = "Q1\n{starters}\n{play}\nQ2\n{starters}"
  expect problem("team A\n6 2 -\nteam B\n1 - -", plays, "Q2\ngo by the log\nQ1\ngo by the log\nQ9")
    == "4: in Q1, the log can't decide, since at log line 4, {reason}"
}
