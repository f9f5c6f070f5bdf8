// All that the command prints for a few games, down to the order of the versions and the slips.
import server/scenarios { CommandResult, run_command }
import ./main { with_files }

// Each team's rows are separated by commas.
fn expect_result(agila: Str, purok: Str, log: Str, expected: CommandResult) {
  book = "team Agila, {agila}, team Purok 3, {purok}".replace(", ", "\n")
  with_files(book, log, () => { expect run_command("book log") == expected })
}

test "overtime is disputed if a slip could have decided the game before it" with scenarios {
  (agila, purok) = (
    "4 2 - - - 3, 5 - - - - -, 6 - - - - -, 7 - - - - -, 8 - - - - -",
    "1 - - - 2 -, 2 - - - - -, 3 - - - - -, 20 - - - - -, 21 - - - - -",
  )
  log = """
    Q1
    Agila starts 4 5 6 7 8
    Purok 3 starts 1 2 3 20 21
    Agila 4 +2
    Q2
    Agila starts 4 5 6 7 8
    Purok 3 starts 1 2 3 20 21
    Q3
    Agila starts 4 5 6 7 8
    Purok 3 starts 1 2 3 20 21
    Q4
    Agila starts 4 5 6 7 8
    Purok 3 starts 1 2 3 20 21
    Purok 3 1 +3
    OT1
    Agila starts 4 5 6 7 8
    Purok 3 starts 1 2 3 20 21
    Agila 4 +3
    """
  stdout = """
    Official result, as the scorebook has it: Agila 5, Purok 3 2
    Nothing below changes it. That's for the commissioner to decide.

    DISPUTES
    - Winner: OT1 was played, but before it the records support anything from a tie to Purok 3 ahead by 1.

    STATISTICS
    A single number is agreed. A range is still in question.

    Agila    Q1  Q2  Q3      Q4  OT1  Points  Fouls
    #4        2   0   0       0    3       5      0
    #5        0   0   0       0    0       0      0
    #6        0   0   0       0    0       0      0
    #7        0   0   0       0    0       0      0
    #8        0   0   0       0    0       0      0
    Total     2   0   0       0    3       5

    Purok 3  Q1  Q2  Q3      Q4  OT1  Points  Fouls
    #1        0   0   0  2 to 3    0  2 to 3      0
    #2        0   0   0       0    0       0      0
    #3        0   0   0       0    0       0      0
    #20       0   0   0       0    0       0      0
    #21       0   0   0       0    0       0      0
    Total     0   0   0  2 to 3    0  2 to 3

    QUARTERS

    Q1: the records agree on Agila 2, Purok 3 0.

    Q2: the records agree on Agila 0, Purok 3 0.

    Q3: the records agree on Agila 0, Purok 3 0.

    Q4: the records differ. 1 slip can explain it, in 2 ways, giving 2 versions.
      Purok 3 #1 has 2 points in the scorebook and 3 in the log.

      Version 1: Agila 0, Purok 3 2
        The scorebook's figures stand.
        Slip 1: log line 14, wrong value: "Purok 3 1 +3" should be "Purok 3 1 +2"

      Version 2: Agila 0, Purok 3 3
        Purok 3 #1 has 3 points, not 2.
        The total for Purok 3 is 3, not 2.
        Slip 1: scorebook, wrong value: a three-pointer by Purok 3 #1 was entered as a two-pointer

    OT1: the records agree on Agila 3, Purok 3 0.

    """
  expect_result(agila, purok, log, CommandResult { exit_code: 1, stdout })
}

test "a basket put down to the wrong team is no dispute if the winner is the same" with scenarios {
  (agila, purok) = ("4 3, 5 -, 6 -, 7 -, 8 -", "1 -, 2 -, 3 -, 4 2, 21 -")
  log = """
    Q1
    Agila starts 4 5 6 7 8
    Purok 3 starts 1 2 3 4 21
    Agila 4 +3
    Agila 4 +2
    """
  stdout = """
    Official result, as the scorebook has it: Agila 3, Purok 3 2
    Nothing below changes it. That's for the commissioner to decide.

    DISPUTES
    None over the winner or the foul limit.
    The records support anything from Agila ahead by 5 to Agila ahead by 1.

    STATISTICS
    A single number is agreed. A range is still in question.

    Agila        Q1  Points  Fouls
    #4       3 to 5  3 to 5      0
    #5            0       0      0
    #6            0       0      0
    #7            0       0      0
    #8            0       0      0
    Total    3 to 5  3 to 5

    Purok 3      Q1  Points  Fouls
    #1            0       0      0
    #2            0       0      0
    #3            0       0      0
    #4       0 to 2  0 to 2      0
    #21           0       0      0
    Total    0 to 2  0 to 2

    QUARTERS

    Q1: the records differ. 1 slip can explain it, in 2 ways, giving 2 versions.
      Agila #4 has 3 points in the scorebook and 5 in the log.
      Purok 3 #4 has 2 points in the scorebook and 0 in the log.

      Version 1: Agila 3, Purok 3 2
        The scorebook's figures stand.
        Slip 1: log line 5, wrong team: "Agila 4 +2" should be "Purok 3 4 +2"

      Version 2: Agila 5, Purok 3 0
        Agila #4 has 5 points, not 3.
        Purok 3 #4 has 0 points, not 2.
        The total for Agila is 5, not 3.
        The total for Purok 3 is 0, not 2.
        Slip 1: scorebook, wrong team: a two-pointer by Agila #4 was entered for Purok 3 #4

    """
  expect_result(agila, purok, log, CommandResult { exit_code: 0, stdout })
}

test "a total may be added up wrongly, or be right where a row is wrong" with scenarios {
  (agila, purok) = (
    "4 2 3, 5 3 -, 6 - -, 7 - -, 8 - -, total 6 5",
    "1 2 -, 2 - -, 3 - -, 20 - -, 21 - -, total 2 0",
  )
  log = """
    Q1
    Agila starts 4 5 6 7 8
    Purok 3 starts 1 2 3 20 21
    Agila 4 +2
    Agila 5 +3
    Purok 3 1 +2
    Q2
    Agila starts 4 5 6 7 8
    Purok 3 starts 1 2 3 20 21
    Agila 4 +3
    Agila 5 +2
    """
  stdout = """
    Official result, as the scorebook has it: Agila 11, Purok 3 2
    Nothing below changes it. That's for the commissioner to decide.

    DISPUTES
    None over the winner or the foul limit.
    The records support Agila ahead by 8.

    STATISTICS
    A single number is agreed. A range is still in question.

    Agila    Q1  Q2  Points  Fouls
    #4        2   3       5      0
    #5        3   2       5      0
    #6        0   0       0      0
    #7        0   0       0      0
    #8        0   0       0      0
    Total     5   5      10

    Purok 3  Q1  Q2  Points  Fouls
    #1        2   0       2      0
    #2        0   0       0      0
    #3        0   0       0      0
    #20       0   0       0      0
    #21       0   0       0      0
    Total     2   0       2

    QUARTERS

    Q1: the records differ. 1 slip can explain it, in 1 way, giving 1 version.
      The scorebook's total for Agila is 6, but its players add up to 5.

      Version 1: Agila 5, Purok 3 2
        The total for Agila is 5, not 6.
        Slip 1: scorebook, wrong total: Agila was added up wrongly

    Q2: the records differ. 1 slip can explain it, in 1 way, giving 1 version.
      Agila #5 has 0 points in the scorebook and 2 in the log.
      The scorebook's total for Agila is 5, but its players add up to 3.

      Version 1: Agila 5, Purok 3 0
        Agila #5 has 2 points, not 0.
        Slip 1: scorebook, missed play: a two-pointer by Agila #5 wasn't entered (the total wasn't affected)

    """
  expect_result(agila, purok, log, CommandResult { exit_code: 0, stdout })
}

test "0 and 00 are two players, whose substitution may be the wrong way round" with scenarios {
  (agila, purok) = ("0 2, 00 3, 5 -, 6 -, 07 1, 8 -", "1 2, 2 -, 3 -, 20 -, 21 -")
  log = """
    Q1
    Agila starts 0 5 6 7 8
    Purok 3 starts 1 2 3 20 21
    Agila 0 +2
    Agila #7 +1
    Agila 0 in for 00
    Agila 00 +3
    Purok 3 1 +2
    """
  stdout = """
    Official result, as the scorebook has it: Agila 6, Purok 3 2
    Nothing below changes it. That's for the commissioner to decide.

    DISPUTES
    None over the winner or the foul limit.
    The records support Agila ahead by 4.

    STATISTICS
    A single number is agreed. A range is still in question.

    Agila    Q1  Points  Fouls
    #0        2       2      0
    #00       3       3      0
    #5        0       0      0
    #6        0       0      0
    #7        1       1      0
    #8        0       0      0
    Total     6       6

    Purok 3  Q1  Points  Fouls
    #1        2       2      0
    #2        0       0      0
    #3        0       0      0
    #20       0       0      0
    #21       0       0      0
    Total     2       2

    QUARTERS

    Q1: the records differ. 1 slip can explain it, in 1 way, giving 1 version.
      At log line 6, Agila #00 is on the bench.
      At log line 7, Agila #00 is on the bench.

      Version 1: Agila 6, Purok 3 2
        The scorebook's figures stand.
        Slip 1: log line 6, wrong way round: "Agila 0 in for 00" should be "Agila 00 in for 0"

    """
  expect_result(agila, purok, log, CommandResult { exit_code: 0, stdout })
}

test "three slips give many versions, which come in a fixed order" with scenarios {
  (agila, purok) = ("4 1, 5 2, 6 -, 7 -, 8 -", "1 2/1, 2 -, 3 -, 20 -, 21 -")
  log = """
    Q1
    Agila starts 4 5 6 7 8
    Purok 3 starts 1 2 3 20 21
    Agila 4 +3
    Purok 3 1 +2
    Purok 3 1 foul
    """
  stdout = """
    Official result, as the scorebook has it: Agila 3, Purok 3 2
    Nothing below changes it. That's for the commissioner to decide.

    DISPUTES
    - Winner: the records support anything from Agila ahead by 4 to Purok 3 ahead by 2.

    STATISTICS
    A single number is agreed. A range is still in question.

    Agila        Q1  Points  Fouls
    #4       0 to 4  0 to 4      0
    #5       0 to 3  0 to 3      0
    #6            0       0      0
    #7            0       0      0
    #8            0       0      0
    Total    0 to 6  0 to 6

    Purok 3      Q1  Points  Fouls
    #1            2       2      1
    #2            0       0      0
    #3            0       0      0
    #20           0       0      0
    #21           0       0      0
    Total         2       2

    QUARTERS

    Q1: the records differ. 3 slips can explain it, in 12 ways, giving 11 versions.
      Agila #4 has 1 point in the scorebook and 3 in the log.
      Agila #5 has 2 points in the scorebook and 0 in the log.

      Version 1: Agila 3, Purok 3 2
        Agila #4 has 0 points, not 1.
        Agila #5 has 3 points, not 2.
        Slip 1: log line 4, wrong jersey: "Agila 4 +3" should be "Agila 5 +3"
        Slip 2: scorebook, extra play: a free throw by Agila #4 was entered but didn't happen
        Slip 3: scorebook, wrong value: a three-pointer by Agila #5 was entered as a two-pointer

      Version 2: Agila 4, Purok 3 2
        Agila #5 has 3 points, not 2.
        The total for Agila is 4, not 3.
        Slip 1: log line 4, wrong jersey: "Agila 4 +3" should be "Agila 5 +3"
        Slip 2: log, missed play: "Agila 4 +1"
        Slip 3: scorebook, wrong value: a three-pointer by Agila #5 was entered as a two-pointer

      Version 3: Agila 2, Purok 3 2
        Agila #4 has 2 points, not 1.
        Agila #5 has 0 points, not 2.
        The total for Agila is 2, not 3.
        Slip 1: log line 4, wrong value: "Agila 4 +3" should be "Agila 4 +2"
        Slip 2: scorebook, extra play: a free throw by Agila #4 was entered but didn't happen
        Slip 3: scorebook, wrong jersey: a two-pointer by Agila #4 was entered for Agila #5

      Version 4: Agila 3, Purok 3 2
        Agila #4 has 3 points, not 1.
        Agila #5 has 0 points, not 2.
        Slip 1: log line 4, wrong value: "Agila 4 +3" should be "Agila 4 +2"
        Slip 2: log, missed play: "Agila 4 +1"
        Slip 3: scorebook, wrong jersey: a two-pointer by Agila #4 was entered for Agila #5
        Or instead:
        Slip 1: scorebook, extra play: a free throw by Agila #4 was entered but didn't happen
        Slip 2: scorebook, missed play: a three-pointer by Agila #4 wasn't entered
        Slip 3: scorebook, extra play: a two-pointer by Agila #5 was entered but didn't happen

      Version 5: Agila 0, Purok 3 2
        Agila #4 has 0 points, not 1.
        Agila #5 has 0 points, not 2.
        The total for Agila is 0, not 3.
        Slip 1: log line 4, extra play: "Agila 4 +3" didn't happen
        Slip 2: scorebook, extra play: a free throw by Agila #4 was entered but didn't happen
        Slip 3: scorebook, extra play: a two-pointer by Agila #5 was entered but didn't happen

      Version 6: Agila 1, Purok 3 2
        Agila #5 has 0 points, not 2.
        The total for Agila is 1, not 3.
        Slip 1: log line 4, extra play: "Agila 4 +3" didn't happen
        Slip 2: log, missed play: "Agila 4 +1"
        Slip 3: scorebook, extra play: a two-pointer by Agila #5 was entered but didn't happen

      Version 7: Agila 3, Purok 3 2
        The scorebook's figures stand.
        Slip 1: log line 4, extra play: "Agila 4 +3" didn't happen
        Slip 2: log, missed play: "Agila 4 +1"
        Slip 3: log, missed play: "Agila 5 +2"

      Version 8: Agila 2, Purok 3 2
        Agila #4 has 0 points, not 1.
        The total for Agila is 2, not 3.
        Slip 1: log line 4, extra play: "Agila 4 +3" didn't happen
        Slip 2: scorebook, extra play: a free throw by Agila #4 was entered but didn't happen
        Slip 3: log, missed play: "Agila 5 +2"

      Version 9: Agila 4, Purok 3 2
        Agila #4 has 4 points, not 1.
        Agila #5 has 0 points, not 2.
        The total for Agila is 4, not 3.
        Slip 1: log, missed play: "Agila 4 +1"
        Slip 2: scorebook, missed play: a three-pointer by Agila #4 wasn't entered
        Slip 3: scorebook, extra play: a two-pointer by Agila #5 was entered but didn't happen

      Version 10: Agila 6, Purok 3 2
        Agila #4 has 4 points, not 1.
        The total for Agila is 6, not 3.
        Slip 1: log, missed play: "Agila 4 +1"
        Slip 2: scorebook, missed play: a three-pointer by Agila #4 wasn't entered
        Slip 3: log, missed play: "Agila 5 +2"

      Version 11: Agila 5, Purok 3 2
        Agila #4 has 3 points, not 1.
        The total for Agila is 5, not 3.
        Slip 1: scorebook, extra play: a free throw by Agila #4 was entered but didn't happen
        Slip 2: scorebook, missed play: a three-pointer by Agila #4 wasn't entered
        Slip 3: log, missed play: "Agila 5 +2"

    """
  expect_result(agila, purok, log, CommandResult { exit_code: 1, stdout })
}

test "two lines that cross may have been logged eleven plays apart" with scenarios {
  (agila, purok) = ("4 2, 5 2, 6 2, 7 3, 8 2, 9 2", "1 3, 2 2/1, 3 0/1, 20 -, 21 -")
  log = """
    Q1
    Agila starts 4 5 6 7 8
    Purok 3 starts 1 2 3 20 21
    Agila 8 in for 6
    Purok 3 1 +2
    Agila 5 +2
    Purok 3 2 foul
    Purok 3 1 +1
    Agila 6 +2
    Agila 9 +2
    Purok 3 2 +2
    Agila 7 +3
    Purok 3 3 foul
    Agila 4 +2
    Agila 9 in for 8
    Agila 8 +2
    """
  stdout = """
    Official result, as the scorebook has it: Agila 13, Purok 3 5
    Nothing below changes it. That's for the commissioner to decide.

    DISPUTES
    None over the winner or the foul limit.
    The records support Agila ahead by 8.

    STATISTICS
    A single number is agreed. A range is still in question.

    Agila    Q1  Points  Fouls
    #4        2       2      0
    #5        2       2      0
    #6        2       2      0
    #7        3       3      0
    #8        2       2      0
    #9        2       2      0
    Total    13      13

    Purok 3  Q1  Points  Fouls
    #1        3       3      0
    #2        2       2      1
    #3        0       0      1
    #20       0       0      0
    #21       0       0      0
    Total     5       5

    QUARTERS

    Q1: the records differ. 2 slips can explain it, in 1 way, giving 1 version.
      At log line 4, Agila #8 is already on the court.
      At log line 9, Agila #6 is on the bench.
      At log line 10, Agila #9 is on the bench.
      At log line 16, Agila #8 is on the bench.

      Version 1: Agila 13, Purok 3 5
        The scorebook's figures stand.
        Slip 1: log line 4, wrong order: "Agila 8 in for 6" came after line 9
        Slip 2: log line 15, wrong order: "Agila 9 in for 8" came before line 4

    """
  expect_result(agila, purok, log, CommandResult { exit_code: 0, stdout })
}

test "a jersey that's listed twice is refused, however it's spelled" with scenarios {
  (agila, purok) = ("4 2, 5 -, 6 -, 7 -, 07 -", "1 2, 2 -, 3 -, 20 -, 21 -")
  log = """
    Q1
    Agila starts 4 5 6 7 8
    Purok 3 starts 1 2 3 20 21
    Agila 4 +2
    """
  stderr = "reconcile: book, line 6: #7 is listed twice\n"
  expect_result(agila, purok, log, CommandResult { exit_code: 2, stderr })
}

test "a log with fewer quarters than the scorebook is refused" with scenarios {
  (agila, purok) = ("4 2 -, 5 - -, 6 - -, 7 - -, 8 - -", "1 - 3, 2 - -, 3 - -, 20 - -, 21 - -")
  log = """
    Q1
    Agila starts 4 5 6 7 8
    Purok 3 starts 1 2 3 20 21
    Agila 4 +2
    """
  stderr = "reconcile: log: the scorebook has Q2, but the log doesn't\n"
  expect_result(agila, purok, log, CommandResult { exit_code: 2, stderr })
}
