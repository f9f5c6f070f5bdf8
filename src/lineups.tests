// Late substitutions and late arrivals, from the two files to the report.
import ./helpers { game_report, report_on }

test "a late arrival can score, and a player who has fouled out can't come back" {
  plays = [
    "Agila 4 +2", "Agila 8 in", "Agila 8 +3", "Agila 5 foul", "Agila 5 foul", "Agila 5 out",
    "Purok 3 1 +2", "Agila 5 in",
  ]

  printed =
    game_report("4 2, 5 0/2, 6 -, 7 -, 8 3", "1 2, 2 -", plays, starters: "4 5 6 7", foul_limit: 2)
  expect printed.contains(
    "DISPUTES\n- Foul limit of 2: Agila #5 may have played in Q1 after reaching it.\n\n"
  )
  expect printed.ends_with("Q1: the records agree on Agila 5, Purok 3 2.")
}

test "an in that can't have happened is a difference to explain" {
  plays = ["Agila 8 in", "Agila 9 in"]
  printed = game_report("4 -, 5 -, 6 -, 7 -, 8 -, 9 -", "1 -, 2 -", plays, max_slips: 0)
  expect printed.ends_with("""
    Q1: the records differ, and it takes more than 0 slips to explain.
      At log line 4, Agila #8 is already on the court.
      At log line 5, Agila already has five on the court.
    """)
}

test "an in can have the wrong jersey or the wrong team, or be extra" {
  (play, slip) = each(
    ("Agila 7 in", `wrong jersey: "Agila 7 in" should be "Agila 1 in"`),
    ("Purok 3 1 in", `wrong team: "Purok 3 1 in" should be "Agila 1 in"`),
    ("Agila 7 in", `extra play: "Agila 7 in" didn't happen`),
  )

  expect game_report("1 -, 4 -, 5 -, 6 -, 7 -", "1 -, 2 -", [play], starters: "4 5 6 7")
    .contains("log line 4, {slip}")
}

// The quarter has this one difference and this one slip, and there's nothing to rule on.
fn expect_one_slip(printed: Str, difference: Str, score: Str, slip: Str) {
  expect printed.contains("None over the winner or the foul limit.")
  expect printed.ends_with("""
    Q1: the records differ. 1 slip can explain it, in 1 way, giving 1 version.
      {difference}

      Version 1: {score}
        The scorebook's figures stand.
        Slip 1: {slip}
    """)
}

test "a forgotten fifth starter is a missed in" {
  plays = ["Purok 3 1 +3", "Agila 8 +2", "Agila 4 +2", "Agila 5 foul", "Agila 6 +1", "Agila 7 foul"]
  expect_one_slip(
    game_report("4 2, 5 0/1, 6 1, 7 0/1, 8 2", "1 3, 2 -", plays, starters: "4 5 6 7"),
    "At log line 5, Agila #8 is on the bench.",
    "Agila 5, Purok 3 3",
    `log, missed substitution: "Agila 8 in" came before line 5`,
  )
}

test "an in that would make six can follow a missed out" {
  plays = [
    "Agila 4 +2", "Agila 9 in", "Agila 9 +2", "Agila 5 foul", "Agila 6 +1", "Agila 7 foul",
    "Agila 8 +2", "Purok 3 1 +3",
  ]

  expect_one_slip(
    game_report("4 2, 5 0/1, 6 1, 7 0/1, 8 2, 9 2", "1 3, 2 -", plays),
    "At log line 5, Agila already has five on the court.",
    "Agila 7, Purok 3 3",
    `log, missed substitution: "Agila 4 out" came before line 5`,
  )
}

test "no in is missed with five on, and no out is missed unless it makes room" {
  squad = "4 -, 5 -, 6 -, 7 -, 8 -, 9 2"
  expect not game_report(squad, "1 -, 2 -", ["Agila 9 +2"]).contains(`"Agila 9 in"`)
  expect not game_report(squad, "1 -, 2 -", ["Agila 9 in", "Agila 9 +2"], starters: "5 6 7 8 9")
    .contains(` out" came`)
}

test "a missed in that brings back a player who has fouled out is reported" {
  plays = ["Agila 4 foul", "Agila 4 out", "Agila 5 +2", "Agila 4 out", "Agila 5 +2"]
  printed = game_report("4 0/1, 5 4", "1 -, 2 -", plays, starters: "4 5", foul_limit: 1)
  expect printed.contains(`log, missed substitution: "Agila 4 in" came before line 7`)
  expect printed.contains("Agila #4 may have played in Q1 after reaching it.")
}

test "two substitutions logged after the basket take one slip" {
  plays = ["Purok 3 1 +1", "Agila 9 +2", "Agila 10 in for 5", "Agila 9 in for 4"]
  expect_one_slip(
    game_report("4 -, 5 -, 6 -, 7 -, 8 -, 9 2, 10 -", "1 1, 2 -", plays),
    "At log line 5, Agila #9 is on the bench.",
    "Agila 2, Purok 3 1",
    `log line 7, wrong order: "Agila 9 in for 4" came before line 5`,
  )
}

test "an early substitution moves to just after its player's basket" {
  plays = [
    "Agila 9 in for 4", "Purok 3 1 +3", "Purok 3 2 foul", "Agila 4 +2", "Agila 5 +2",
    "Agila 6 foul", "Agila 7 +1", "Agila 8 foul", "Agila 9 +2",
  ]

  expect_one_slip(
    game_report("4 2, 5 2, 6 0/1, 7 1, 8 0/1, 9 2", "1 3, 2 0/1", plays),
    "At log line 7, Agila #4 is on the bench.",
    "Agila 7, Purok 3 3",
    `log line 4, wrong order: "Agila 9 in for 4" came after line 7`,
  )
}

test "five plays late is one slip, and six isn't" {
  squad = "4 -, 5 -, 6 -, 7 -, 8 -, 9 3, 10 -, 11 -, 12 -"
  plays = "Agila 9 +3\nPurok 3 1 +2\nAgila 10 in for 5\nAgila 11 in for 6\nAgila 12 in for 7"
  expect_one_slip(
    game_report(squad, "1 2, 2 -", [plays, "Agila 9 in for 4"], max_slips: 1),
    "At log line 4, Agila #9 is on the bench.",
    "Agila 3, Purok 3 2",
    `log line 9, wrong order: "Agila 9 in for 4" came before line 4`,
  )

  later = [plays, "Purok 3 2 foul", "Agila 9 in for 4"]
  printed = game_report(squad, "1 2, 2 0/1", later, max_slips: 1)
  expect printed.contains("- Q1 is unexplained, so even the figures given for it may be wrong.")
  expect printed.ends_with(
    "more than 1 slip to explain.\n  At log line 4, Agila #9 is on the bench."
  )
}

test "five plays early is one slip and six isn't, not counting comments and blank lines" {
  between = each(4, 5)
  plays = ["Agila 4 out", "# a timeout\n", "Purok 3 1 +1\n".repeat(between), "Agila 4 +2"]
  printed = game_report("4 2, 5 -", "1 {between}, 2 -", plays, starters: "4 5")
  expect printed.contains(`wrong order: "Agila 4 out" came after line`) == (between == 4)
}

test "an early in moves to just after a teammate's out" {
  plays = [
    "Agila 9 in", "Agila 4 out", "Agila 9 +2", "Purok 3 1 +3", "Agila 5 foul", "Agila 6 +2",
    "Agila 7 +1", "Agila 8 foul",
  ]

  expect_one_slip(
    game_report("4 -, 5 0/1, 6 2, 7 1, 8 0/1, 9 2", "1 3, 2 -", plays),
    "At log line 4, Agila already has five on the court.",
    "Agila 5, Purok 3 3",
    `log line 4, wrong order: "Agila 9 in" came after line 5`,
  )
}

test "an out and an in that are both early take a slip each, whichever was logged first" {
  (first, second, first_passes) =
    each(("Agila 4 out", "Agila 9 in", 6), ("Agila 9 in", "Agila 4 out", 5))
  baskets = [4, 5, 6, 7, 8, 9].map(jersey => "Agila {jersey} +2").join("\n")
  printed = game_report("4 2, 5 2, 6 2, 7 2, 8 2, 9 2", "1 -, 2 -", [first, second, baskets])
  expect printed.contains("2 slips can explain it")
  expect printed.contains("log line 4, wrong order: \"{first}\" came after line {first_passes}")
  expect printed.contains("log line 5, wrong order: \"{second}\" came after line 6")
}

test "two substitutions that change places are shown once" {
  plays = ["Agila 10 in for 9", "Agila 9 in for 4"]
  expect game_report("4 -, 9 -, 10 -", "1 -, 2 -", plays, starters: "4").count("wrong order") == 1
}

test "two that change places around a foul are shown twice only where that foul happened" {
  book = "team Agila\n4 -\n5 -\n6 -\n7 -\n8 -\n9 -\n10 -\nteam Purok 3\n20 2"
  plays = "Agila 10 in for 9\nPurok 3 20 foul\nAgila 9 in for 4\nPurok 3 20 +2"
  log = "Q1\nAgila starts 4 5 6 7 8\nPurok 3 starts 20\n{plays}"
  printed = report_on(book, log)
  early = `log line 4, wrong order: "Agila 10 in for 9" came after line 6`
  late = `log line 6, wrong order: "Agila 9 in for 4" came before line 4`
  (without_foul, some(with_foul)) = printed.cut_text("Version 2") else panic("it has two versions")
  expect without_foul.contains("2 slips can explain it, in 29 ways, giving 2 versions.")
  expect without_foul.contains(early) and not without_foul.contains(late)
  expect with_foul.contains(early) and with_foul.contains(late)
}

// #9 came in for #8, who then came straight back in for #6. Those two lines were logged the other
// way round, with these plays between them.
fn crossed(between: [Str], last: Str, max_slips: Int = 3) -> Text {
  later = "Agila 4 +2\nAgila 8 +2\nAgila 6 in for 4\n{last}"
  plays = ["Agila 8 in for 6", between.join("\n"), "Agila 9 in for 8", later]
  game_report("4 2, 5 -, 6 2, 7 -, 8 2, 9 2", "1 5, 2 2", plays, max_slips: max_slips)
}

fn expect_crossing(printed: Str, last_passed: Int, late_line: Int) {
  expect printed.contains("None over the winner or the foul limit.")
  expect printed.contains("2 slips can explain it, in 1 way, giving 1 version.")
  expect printed.ends_with("""
    The scorebook's figures stand.
        Slip 1: log line 4, wrong order: "Agila 8 in for 6" came after line {last_passed}
        Slip 2: log line {late_line}, wrong order: "Agila 9 in for 8" came before line 4
    """)
}

test "an early and a late substitution that cross take two slips" {
  printed = crossed(["Agila 6 +2", "Agila 9 +2"], "Purok 3 1 +2\nPurok 3 2 +2\nPurok 3 1 +3")
  expect_crossing(printed, last_passed: 5, late_line: 7)
}

test "the early line is said to come after the last play that it passes, apart from the late one" {
  printed = crossed(["Purok 3 1 +2", "Agila 6 +2", "Agila 9 +2", "Purok 3 2 +2"], "Purok 3 1 +3", 2)
  expect_crossing(printed, last_passed: 6, late_line: 9)
}

test "each of two lines that cross may be five plays from its place, and not six" {
  (early, late) = (each(5, 6), each(5, 6))
  (shots, fouls) = ("Purok 3 1 +1\n".repeat(early - 1), "Purok 3 2 foul\n".repeat(late - 1))
  printed = game_report("4 -, 5 -, 6 2, 7 -, 8 -, 9 2", "1 {early - 1}, 2 0/{late - 1}", [
    "Agila 8 in for 6",
    shots,
    "Agila 6 +2",
    "Agila 9 +2",
    fouls,
    "Agila 9 in for 8",
  ])

  is_offered = printed.contains(`wrong order: "Agila 9 in for 8" came before line 4`)
  expect is_offered == (early == 5 and late == 5)
}

test "lines that cross are offered beside other explanations that are just as small" {
  plays = ["Agila 4 in for 5", "Agila 5 +2", "Agila 9 +2", "Agila 9 in for 4", "Purok 3 1 +3"]
  printed = game_report("4 -, 5 2, 6 -, 7 -, 8 -, 9 2", "1 3, 2 -", plays)
  expect printed.contains("2 slips can explain it, in 9 ways")
  expect printed.contains(`log line 4, wrong order: "Agila 4 in for 5" came after line 5`)
  expect printed.contains(`log line 7, wrong order: "Agila 9 in for 4" came before line 4`)
}

test "a play that didn't happen isn't counted toward how late a line that crosses is" {
  fouls = "Purok 3 2 foul\n".repeat(4)
  plays = [
    "Agila 8 in for 6",
    "Agila 6 +2",
    "Purok 3 1 foul",
    "Agila 9 +2",
    fouls,
    "Agila 9 in for 8",
  ]
  printed = game_report("4 -, 5 -, 6 2, 7 -, 8 -, 9 2", "1 -, 2 0/4", plays)
  expect printed.contains("""
    Slip 1: log line 4, wrong order: "Agila 8 in for 6" came after line 5
        Slip 2: log line 13, wrong order: "Agila 9 in for 8" came before line 4
        Slip 3: log line 6, extra play: "Purok 3 1 foul" didn't happen
    """)
}

test "lines that cross are worded so, though two early lines would give the same order" {
  plays = ["Agila 8 in for 6", "Agila 6 +2", "Agila 6 in for 8", "Agila 9 in for 8", "Agila 9 +2"]
  printed = game_report("4 -, 5 -, 6 2, 7 -, 8 -, 9 2", "1 -, 2 -", plays)
  expect printed.contains(`log line 7, wrong order: "Agila 9 in for 8" came before line 4`)
  expect not printed.contains(`"Agila 6 in for 8" came after line 7`)
}

test "but they're worded as two early lines if the play before them is misread" {
  plays = ["Agila 8 in for 6", "Agila 6 +3", "Agila 6 in for 8", "Agila 9 in for 8", "Agila 9 +2"]
  printed = game_report("4 -, 5 -, 6 2, 7 -, 8 -, 9 2", "1 -, 2 -", plays)
  (misread, _) = printed.cut_text("Version 2")
  expect misread.contains(`log line 6, wrong order: "Agila 6 in for 8" came after line 7`)
  expect not misread.contains(`"Agila 8 in for 6" came after line 5`)
}

test "a line that's passed by two late ones and an extra play is said to come after the first" {
  plays = [
    "Agila 8 in for 9", "Purok 3 1 foul", "Agila 9 in for 6", "Agila 1 +2", "Agila 1 in for 8",
  ]
  printed = game_report("1 2, 4 -, 5 -, 6 -, 7 -, 8 -, 9 -", "1 -, 2 -", plays)
  (without_foul, _) = printed.cut_text("Version 2")
  expect without_foul.contains(`log line 4, wrong order: "Agila 8 in for 9" came after line 6`)
  expect not without_foul.contains(`wrong order: "Agila 9 in for 6" came before line 4`)
}
