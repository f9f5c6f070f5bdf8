// Rulings on figures and on lines of the log, from the three files to the report.
import ./helpers { game_report, report_on }

// In Q2, a basket could tie the game, and a foul could be a player's fifth.
fn close_game(ruled: Str) -> Text {
  game_report(
    "4 3 0, 5 - -, 6 - -, 7 - -, 8 Jun Reyes - -, 9 - -, total 3 0",
    "1 0 2, 2 0/4 -, 3 - 0/1, total 0 2",
    ["Agila 4 +3{"\nPurok 3 2 foul".repeat(4)}", "Q2", "Purok 3 1 +3", "Purok 3 2 foul"],
    [ruled],
  )
}

test "rulings for the scorebook leave nothing to dispute" {
  printed = close_game("q2\nPurok 3 1 has 2 points\npurok 3 #3 HAS 1 foul\nPurok 3 01 has 2 points")
  expect printed.contains("None over the winner or the foul limit.")
  expect printed.ends_with("""
    Q2: the records differ. 2 slips can explain it, in 1 way, giving 1 version.
      Ruled: Purok 3 #1 has 2 points.
      Ruled: Purok 3 #3 has 1 foul.
      Purok 3 #1 has 2 points in the scorebook and 3 in the log.
      Purok 3 #2 has 0 fouls in the scorebook and 1 in the log.
      Purok 3 #3 has 1 foul in the scorebook and 0 in the log.

      Version 1: Agila 0, Purok 3 2
        The scorebook's figures stand.
        Slip 1: log line 12, wrong value: "Purok 3 1 +3" should be "Purok 3 1 +2"
        Slip 2: log line 13, wrong jersey: "Purok 3 2 foul" should be "Purok 3 3 foul"
    """)
}

test "rulings against the scorebook leave the official result, and so the disputes" {
  printed =
    close_game("Q2\nline 13 stands\nPurok 3 total 3\nQ1\nAgila total 3\nAgila 8 has 0 fouls")
  expect printed.starts_with("Official result, as the scorebook has it: Agila 3, Purok 3 2\n")
  expect printed.contains("""
    - Winner: the records support a tie.
    - Foul limit of 5: Purok 3 #2 has 4 fouls in the scorebook, and 5 after corrections.
    """)
  expect printed.contains("""
    Q1: the records agree on Agila 3, Purok 3 0.
      Ruled: the total for Agila is 3.
      Ruled: Agila #8 Jun Reyes has 0 fouls.

    Q2: the records differ. 2 slips can explain it, in 1 way, giving 1 version.
      Ruled: log line 13 stands: "Purok 3 2 foul".
      Ruled: the total for Purok 3 is 3.
      Purok 3 #1 has 2 points
    """)
}

test "both volunteers can be wrong" {
  (agila, purok) = ("4 2/1, 5 -, 9 -", "1 -, 2 -")
  plays = ["Agila 4 foul", "Agila 9 in for 5", "Agila 4 +2"]
  ruled = ["Agila 4 has 0 fouls", "Agila 5 has 1 foul"]
  printed = game_report(agila, purok, plays, ruled, foul_limit: 1)
  expect not printed.contains("may have played")
  expect printed.ends_with("""
    Q1: the records differ from the rulings. 2 slips can explain it, in 1 way, giving 1 version.
      Ruled: Agila #4 has 0 fouls.
      Ruled: Agila #5 has 1 foul.

      Version 1: Agila 2, Purok 3 0
        Agila #4 has 0 fouls, not 1.
        Agila #5 has 1 foul, not 0.
        Slip 1: log line 4, wrong jersey: "Agila 4 foul" should be "Agila 5 foul"
        Slip 2: scorebook, wrong jersey: a foul by Agila #5 was entered for Agila #4
    """)
  expect game_report(agila, purok, plays, ruled, max_slips: 1).ends_with("""
    Q1: the records differ from the rulings, and it takes more than 1 slip to explain.
      Ruled: Agila #4 has 0 fouls.
      Ruled: Agila #5 has 1 foul.
    """)
}

test "a ruled basket can belong to someone whom the log never brings on" {
  ruled = ["Agila 9 has 2 points", "line 2 stands"]
  expect game_report("4 -, 5 -, 9 2", "1 1, 2 -", ["Purok 3 1 +1"], ruled).ends_with("""
    Q1: the records differ. 2 slips can explain it, in 5 ways, giving 1 version.
      Ruled: Agila #9 has 2 points.
      Ruled: log line 2 stands: "Agila starts 4 5 6 7 8".
      Without the rulings, 1 slip would do.
      Agila #9 has 2 points in the scorebook and 0 in the log.

      Version 1: Agila 2, Purok 3 1
        The scorebook's figures stand.
        Slip 1: log, missed substitution: "Agila 9 in for 4" came at the end
            or: log, missed substitution: "Agila 9 in for 5" came at the end
            or: log, missed substitution: "Agila 9 in for 6" came at the end
            or: log, missed substitution: "Agila 9 in for 7" came at the end
            or: log, missed substitution: "Agila 9 in for 8" came at the end
        Slip 2: log, missed play: "Agila 9 +2"
    """)
}

test "lines that stand may still be out of order" {
  plays = ["Purok 3 1 +1", "Agila 9 +2", "Agila 9 in for 4"]
  printed = game_report("4 2, 5 -, 9 -", "1 1, 2 -", plays, ["line 5 stands", "line 6 stands"])
  expect printed.contains("2 slips can explain it, in 1 way, giving 1 version.")
  expect printed.contains("""
    Ruled: log line 6 stands: "Agila 9 in for 4".
      Without the rulings, 1 slip would do.
    """)
  expect printed.contains(`Slip 1: log line 5, wrong order: "Agila 9 +2" came after line 6`)
}

test "a line that stands is quoted as a slip would quote it, and starters whole and as logged" {
  book = "team Agila\n4 -\n5 -\n6 -\n7 -\n8 -\n9 3\nteam Purok 3\n1 -\n2 0/1\n3 -\n20 -\n21 -"
  log = """
    Q1
    agila STARTS 8 #4 05 6 7
    Purok 3 starts 1 2 3 20 21
    # after the timeout
    AGILA #9 In For 04
    Agila 9 +3  # from the corner
    purok 3 2 FOUL
    Purok 3 21 out
    Purok 3 21 in
    """
  ruled = [7, 2, 5, 6, 8, 9, 7].map(line => "line {line} stands").join("\n")
  expect report_on(book, log, "Q1\n{ruled}").ends_with("""
    Q1: the records agree on Agila 3, Purok 3 0.
      Ruled: log line 7 stands: "Purok 3 2 foul".
      Ruled: log line 2 stands: "Agila starts 8 4 5 6 7".
      Ruled: log line 5 stands: "Agila 9 in for 4".
      Ruled: log line 6 stands: "Agila 9 +3".
      Ruled: log line 8 stands: "Purok 3 21 out".
      Ruled: log line 9 stands: "Purok 3 21 in".
    """)
}

test "an unexplained quarter is put down to the rulings only if it would have been explained" {
  (max_slips, blame) = each((1, ""), (2, "  Without the rulings, 2 slips would do.\n"))
  printed = game_report(
    "4 6, 5 -",
    "1 -, 2 -",
    ["Agila 4 +2"],
    ["Agila 4 has 20 points"],
    max_slips: max_slips,
  )
  expect printed.contains("DISPUTES\n- Q1 is unexplained")
  expect printed.contains("Q1: the records differ, and it takes more than {max_slips} slip")
  expect printed.contains("  Ruled: Agila #4 has 20 points.\n{blame}  Agila #4 has 6 points")
}

test "nobody comes on at the end without a ruling, even where that would take no more slips" {
  book = "team A\n4 -\n9 2\ntotal 6\nteam B\n4 3\ntotal 0"
  log = "Q1\nA starts 4\nB starts 4\nA 4 +3"
  ruled = each("", "Q1\nA 9 has 3 points\nA 4 has 3 points")
  printed = report_on(book, log, ruled, max_slips: 4)
  expect printed.contains("4 slips can explain it")
  expect printed.contains("came at the end") == (ruled != "")
  expect printed.contains("Without the rulings, 4 slips would do.") == (ruled != "")
}

test "a dispute over a foul that's moved to another quarter names both quarters" {
  plays = [
    "Agila 5 +2\nAgila 4 foul\nAgila 4 foul",
    "Q2",
    "Purok 3 1 +3\nAgila 4 foul",
    "Q3",
    "Agila 4 foul\nAgila 4 foul\nAgila 4 out",
  ]

  ruled = ["Q3", "Agila 4 has 2 fouls", "Q1", "Agila 4 has 2 fouls"]
  counts = "Agila #4 has 5 fouls in the scorebook, and 5 after corrections"
  expect game_report("4 0/3 0/1 0/1, 5 2 - -", "1 - 3 -", plays, ruled).lines()[3..6]
    == ["DISPUTES", "- Foul limit of 5: {counts}, but not in the same quarters: see Q1, Q3.", ""]
}
