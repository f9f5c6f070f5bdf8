import ./helpers { report_on }

test "lists every way in which the records differ" {
  book = "team A\n4 Jun 2/1\n5 -\ntotal 4\nteam B\n4 -\n6 -"
  log = "Q1\nA starts 4\nB starts 4 6\nA 5 +2\nB 6 in for 4"
  expect report_on(book, log, max_slips: 2).contains("""
    Q1: the records differ, and it takes more than 2 slips to explain.
      A #4 Jun has 2 points in the scorebook and 0 in the log.
      A #4 Jun has 1 foul in the scorebook and 0 in the log.
      A #5 has 0 points in the scorebook and 2 in the log.
      The scorebook's total for A is 4, but its players add up to 2.
      At log line 4, A #5 is on the bench.
      At log line 5, B #6 is already on the court.
    """)
}

test "a total is questioned whether it's too high or too low" {
  total = each(1, 3)
  expect report_on("team A\n4 2\ntotal {total}\nteam B\n4 -", "Q1\nA starts 4\nB starts 4\nA 4 +2")
    .contains("The scorebook's total for A is {total}, but its players add up to 2.")
}

test "an undisputed result includes overtime" {
  log = ["Q1", "Q2", "Q3", "Q4", "OT1"].map(name => "{name}\nA starts 4\nB starts 4\n").join("")
  expect report_on("team A\n4 - - - - -\nteam B\n4 - - - - 3", "{log}B 4 +3")
    .contains("None over the winner or the foul limit.\nThe records support B ahead by 3.")
}

test "shows each version, with what it changes and the slips that lead to it" {
  log = "Q1\nA starts 4 5\nB starts 4\nA 4 +2"
  expect report_on("team A\n4 -\n5 -\nteam B\n4 2", log).contains("""
    Q1: the records differ. 1 slip can explain it, in 2 ways, giving 2 versions.
      A #4 has 0 points in the scorebook and 2 in the log.
      B #4 has 2 points in the scorebook and 0 in the log.

      Version 1: A 0, B 2
        The scorebook's figures stand.
        Slip 1: log line 4, wrong team: "A 4 +2" should be "B 4 +2"

      Version 2: A 2, B 0
        A #4 has 2 points, not 0.
        B #4 has 0 points, not 2.
        The total for A is 2, not 0.
        The total for B is 0, not 2.
        Slip 1: scorebook, wrong team: a two-pointer by A #4 was entered for B #4
    """)
}

test "lists a slip's alternatives together" {
  log = "Q1\nA starts 4\nB starts 4\nA 4 +2\nA 4 +2"
  expect report_on("team A\n4 5\nteam B\n4 0/1", log).contains("""
    Slip 1: log line 4, wrong value: "A 4 +2" should be "A 4 +3"
            or: log line 5, wrong value: "A 4 +2" should be "A 4 +3"
            or: log, missed play: "A 4 +1"
        Slip 2: log, missed play: "B 4 foul"
    """)
}

test "a team with no total line has its players' sum, even if the other team's total stands" {
  book = "team A\n4 -\ntotal 2\nteam B\n4 2"
  printed = report_on(book, "Q1\nA starts 4\nB starts 4\nA 4 +2")
  expect printed.contains("1 slip can explain it, in 1 way, giving 1 version.")
  expect printed.contains("Version 1: A 2, B 0")
}
