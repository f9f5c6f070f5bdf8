// Late substitutions and late arrivals, from the two files to the report.
import ./helpers { read_records }
import ./report

// Each of the figures is a jersey and what the scorebook has for it. The plays begin at log line 4.
fn report_on(
  agila: Str,
  bayan: Str,
  starters: Str,
  plays: [Str],
  max_slips: Int = 3,
  foul_limit: Int = 5,
) -> Text {
  book = "team Agila, {agila}, team Bayan, {bayan}, 3 -, 20 -, 21 -".replace(", ", "\n")
  log = "Q1\nAgila starts {starters}\nBayan starts 1 2 3 20 21\n{plays.join("\n")}"
  report.write(read_records(book, log), max_slips, foul_limit).lines.join("\n")
}

test "a late arrival can score, and a player who has fouled out can't come back" {
  plays = [
    "Agila 4 +2", "Agila 8 in", "Agila 8 +3", "Agila 5 foul", "Agila 5 foul", "Agila 5 out",
    "Bayan 1 +2", "Agila 5 in",
  ]

  printed = report_on("4 2, 5 0/2, 6 -, 7 -, 8 3", "1 2, 2 -", "4 5 6 7", plays, foul_limit: 2)
  expect printed.contains(
    "DISPUTES\n- Foul limit of 2: Agila #5 may have played in Q1 after reaching it.\n\n"
  )
  expect printed.ends_with("Q1: the records agree on Agila 5, Bayan 2.")
}

test "an in that can't have happened is a difference to explain" {
  plays = ["Agila 8 in", "Agila 9 in"]
  printed = report_on("4 -, 5 -, 6 -, 7 -, 8 -, 9 -", "1 -, 2 -", "4 5 6 7 8", plays, max_slips: 0)
  expect printed.ends_with("""
    Q1: the records differ, and it takes more than 0 slips to explain.
      At log line 4, Agila #8 is already on the court.
      At log line 5, Agila already has five on the court.
    """)
}

test "an in can have the wrong jersey or the wrong team, or be extra" {
  (play, slip) = each(
    ("Agila 7 in", `wrong jersey: "Agila 7 in" should be "Agila 1 in"`),
    ("Bayan 1 in", `wrong team: "Bayan 1 in" should be "Agila 1 in"`),
    ("Agila 7 in", `extra play: "Agila 7 in" didn't happen`),
  )

  expect report_on("1 -, 4 -, 5 -, 6 -, 7 -", "1 -, 2 -", "4 5 6 7", [play])
    .contains("log line 4, {slip}")
}

// The quarter has this one difference and this one slip, and there's nothing to rule on.
fn expect_one_slip(printed: Str, difference: Str, score: Str, slip: Str) {
  expect printed.contains("None over the winner or the foul limit.")
  expect printed.ends_with("""
    Q1: the records differ. 1 slip can explain it, in 1 way, giving 1 version.
      {difference}

      Version 1: {score}
        The scorebook's figures stand.
        Slip 1: {slip}
    """)
}

test "a forgotten fifth starter is a missed in" {
  plays = ["Bayan 1 +3", "Agila 8 +2", "Agila 4 +2", "Agila 5 foul", "Agila 6 +1", "Agila 7 foul"]
  expect_one_slip(
    report_on("4 2, 5 0/1, 6 1, 7 0/1, 8 2", "1 3, 2 -", "4 5 6 7", plays),
    "At log line 5, Agila #8 is on the bench.",
    "Agila 5, Bayan 3",
    `log, missed substitution: "Agila 8 in" came before line 5`,
  )
}

test "an in that would make six can follow a missed out" {
  plays = [
    "Agila 4 +2", "Agila 9 in", "Agila 9 +2", "Agila 5 foul", "Agila 6 +1", "Agila 7 foul",
    "Agila 8 +2", "Bayan 1 +3",
  ]

  expect_one_slip(
    report_on("4 2, 5 0/1, 6 1, 7 0/1, 8 2, 9 2", "1 3, 2 -", "4 5 6 7 8", plays),
    "At log line 5, Agila already has five on the court.",
    "Agila 7, Bayan 3",
    `log, missed substitution: "Agila 4 out" came before line 5`,
  )
}

test "no in is missed with five on, and no out is missed unless it makes room" {
  squad = "4 -, 5 -, 6 -, 7 -, 8 -, 9 2"
  expect not report_on(squad, "1 -, 2 -", "4 5 6 7 8", ["Agila 9 +2"]).contains(`"Agila 9 in"`)
  expect not report_on(squad, "1 -, 2 -", "5 6 7 8 9", ["Agila 9 in", "Agila 9 +2"])
    .contains(` out" came`)
}

test "a missed in that brings back a player who has fouled out is reported" {
  plays = ["Agila 4 foul", "Agila 4 out", "Agila 5 +2", "Agila 4 out", "Agila 5 +2"]
  printed = report_on("4 0/1, 5 4", "1 -, 2 -", "4 5", plays, foul_limit: 1)
  expect printed.contains(`log, missed substitution: "Agila 4 in" came before line 7`)
  expect printed.contains("Agila #4 may have played in Q1 after reaching it.")
}
