// The ruling to go by the log, from the three files to the report.
import ./helpers { game_report, report_on }
import ./source { InputError }

// The scorebook has only the first of these plays.
const lost_quarter = [
  "Agila 4 +2",
  "Purok 3 1 +3",
  "Agila 5 +3",
  "Agila 9 in for 4",
  "Purok 3 2 foul",
  "Agila 9 +1",
  "Agila 9 +2",
  "Purok 3 3 +2",
]

fn lost_track(ruled: [Str]) -> Text {
  game_report("4 2, 5 -, 9 -", "1 -, 2 -", lost_quarter, ruled)
}

test "one line settles a quarter in which the scorebook's keeper lost track" {
  expect lost_track([]).contains("- Q1 is unexplained")
  printed = lost_track(["go by the log"])
  expect printed.contains("or the foul limit.\nThe records support Agila ahead by 3.")
  expect printed.contains("#9        3       3      0\n")
    and printed.contains("Total     8       8\n")
  expect printed.ends_with("""
    Q1: the records differ, and the log decides.
      Ruled: go by the log.
      Agila #5 has 0 points in the scorebook and 3 in the log.
      Agila #9 has 0 points in the scorebook and 3 in the log.
      Purok 3 #1 has 0 points in the scorebook and 3 in the log.
      Purok 3 #2 has 0 fouls in the scorebook and 1 in the log.
      Purok 3 #3 has 0 points in the scorebook and 2 in the log.

      Version 1: Agila 8, Purok 3 5
        Agila #5 has 3 points, not 0.
        Agila #9 has 3 points, not 0.
        Purok 3 #1 has 3 points, not 0.
        Purok 3 #2 has 1 foul, not 0.
        Purok 3 #3 has 2 points, not 0.
        The total for Agila is 8, not 2.
        The total for Purok 3 is 5, not 0.
    """)
}

test "the scorebook's figure can't be ruled in a quarter that goes by the log" {
  expect lost_track([
    "go by the log",
    "Agila 5 has 3 points",
    "Purok 3 2 has 0 fouls",
  ]) fails InputError { line: some(4), .. }
  expect lost_track(["Agila total 2", "go by the log", "line 4 stands"]) fails InputError {
    line: some(3),
    ..,
  }
}

test "the log's version counts toward the disputes, along with the other quarters' versions" {
  first = "Agila 4 +3{"\nPurok 3 2 foul".repeat(4)}"
  second = "Purok 3 1 +3\nPurok 3 1 +2\nPurok 3 2 foul"
  (plays, ruled) = ([first, "Q2", second], ["Q2", "go by the log"])
  printed = game_report("4 2 -, 5 - -", "1 - 1, 2 0/4 -, 3 - 0/1", plays, ruled)
  expect printed.starts_with("Official result, as the scorebook has it: Agila 2, Purok 3 1\n")
  expect printed.contains("""
    DISPUTES
    - Winner: the records support anything from Purok 3 ahead by 2 to Purok 3 ahead by 3.
    - Foul limit of 5: Purok 3 #2 has 4 fouls in the scorebook, and 5 after corrections.

    STATISTICS
    """)
  expect printed.contains("Q1: the records differ. 1 slip can explain it, in 2 ways, giving 2")
  expect printed.ends_with("""
    in the log.

      Version 1: Agila 0, Purok 3 5
        Purok 3 #1 has 5 points, not 1.
        Purok 3 #2 has 1 foul, not 0.
        Purok 3 #3 has 0 fouls, not 1.
        The total for Purok 3 is 5, not 1.
    """)
}

test "going by the log needs no slips, and may share its quarter with other rulings" {
  ruled = """
    q2
    Agila total 3
    GO By the LOG  # the keeper was away
    line 8 stands
    Q1
    go by the log
    Q2
    go by the log
    """
  plays = ["Agila 4 +2", "Q2", "Agila 5 +3", "Purok 3 1 +1"]
  expect game_report("4 2 -, 5 - 2", "1 - 1", plays, [ruled], max_slips: 0).ends_with("""
    Q1: the records agree on Agila 2, Purok 3 0.
      Ruled: go by the log.

    Q2: the records differ, and the log decides.
      Ruled: the total for Agila is 3.
      Ruled: go by the log.
      Ruled: log line 8 stands: "Agila 5 +3".
      Agila #5 has 2 points in the scorebook and 3 in the log.

      Version 1: Agila 3, Purok 3 1
        Agila #5 has 3 points, not 2.
        The total for Agila is 3, not 2.
    """)
}

test "the log's totals are its players' sums, with those who aren't in the scorebook" {
  book = "team Agila\n4 3\n5 2\ntotal 6\nteam Purok 3\n1 -\ntotal 0"
  plays = "Agila 4 +3\nAgila 5 +2\nPurok 3 33 in for 1\nPurok 3 33 +2\nPurok 3 33 foul"
  log = "Q1\nAgila starts 4 5 6 7 8\nPurok 3 starts 1 2 3 20 21\n{plays}"
  expect report_on(book, log, "Q1\ngo by the log").ends_with("""
    The scorebook's total for Agila is 6, but its players add up to 5.

      Version 1: Agila 5, Purok 3 2
        Purok 3 #33 (not in the scorebook) has 2 points, not 0.
        Purok 3 #33 (not in the scorebook) has 1 foul, not 0.
        The total for Agila is 5, not 6.
        The total for Purok 3 is 2, not 0.
    """)
}

test "playing on is still reported in a quarter that goes by the log" {
  plays = ["Agila 5 foul", "Agila 5 foul", "Purok 3 1 +1", "Agila 5 +2"]
  expect game_report("4 -, 5 2/1", "1 1, 2 -", plays, ["go by the log"], foul_limit: 2).contains("""
    - Foul limit of 2: Agila #5 has 1 foul in the scorebook, and 2 after corrections.
    - Foul limit of 2: Agila #5 may have played in Q1 after reaching it.
    """)
}

// A quarter in which only team A has any plays, at the lowest and the highest --max-slips.
fn report_by_log(team_a: Str, plays: Str) -> Text {
  log = "Q1\nA starts 4\nB starts 4\n{plays}"
  report_on("team A\n{team_a}\nteam B\n4 -", log, "Q1\ngo by the log", max_slips: each(0, 4))
}

test "if the log decides, no slips are listed or counted, though one would do" {
  expect report_by_log("4 2", "A 4 +3").ends_with("""
    Q1: the records differ, and the log decides.
      Ruled: go by the log.
      A #4 has 2 points in the scorebook and 3 in the log.

      Version 1: A 3, B 0
        A #4 has 3 points, not 2.
        The total for A is 3, not 2.
    """)
}

test "the log has nothing to decide if the records agree" {
  expect report_by_log("4 2", "A 4 +2")
    .ends_with("Q1: the records agree on A 2, B 0.\n  Ruled: go by the log.")
}

test "the log decides even if only a total or a lineup is off" {
  expect report_by_log("4 2\ntotal 3", "A 4 +2").ends_with("""
    Q1: the records differ, and the log decides.
      Ruled: go by the log.
      The scorebook's total for A is 3, but its players add up to 2.

      Version 1: A 2, B 0
        The total for A is 2, not 3.
    """)
  expect report_by_log("4 2", "A 4 in\nA 4 +2").ends_with("""
    Q1: the records differ, and the log decides.
      Ruled: go by the log.
      At log line 4, A #4 is already on the court.

      Version 1: A 2, B 0
        The scorebook's figures stand.
    """)
}
