// Late substitutions and late arrivals, from the two files to the report.
import ./helpers { read_records }
import ./report

// Each of the figures is a jersey and what the scorebook has for it. The plays begin at log line 4.
fn report_on(
  agila: Str,
  bayan: Str,
  starters: Str,
  plays: [Str],
  max_slips: Int = 3,
  foul_limit: Int = 5,
) -> Text {
  book = "team Agila, {agila}, team Bayan, {bayan}, 3 -, 20 -, 21 -".replace(", ", "\n")
  log = "Q1\nAgila starts {starters}\nBayan starts 1 2 3 20 21\n{plays.join("\n")}"
  report.write(read_records(book, log), max_slips, foul_limit).lines.join("\n")
}

test "a late arrival can score, and a player who has fouled out can't come back" {
  plays = [
    "Agila 4 +2", "Agila 8 in", "Agila 8 +3", "Agila 5 foul", "Agila 5 foul", "Agila 5 out",
    "Bayan 1 +2", "Agila 5 in",
  ]

  printed = report_on("4 2, 5 0/2, 6 -, 7 -, 8 3", "1 2, 2 -", "4 5 6 7", plays, foul_limit: 2)
  expect printed.contains(
    "DISPUTES\n- Foul limit of 2: Agila #5 may have played in Q1 after reaching it.\n\n"
  )
  expect printed.ends_with("Q1: the records agree on Agila 5, Bayan 2.")
}

test "an in that can't have happened is a difference to explain" {
  plays = ["Agila 8 in", "Agila 9 in"]
  printed = report_on("4 -, 5 -, 6 -, 7 -, 8 -, 9 -", "1 -, 2 -", "4 5 6 7 8", plays, max_slips: 0)
  expect printed.ends_with("""
    Q1: the records differ, and it takes more than 0 slips to explain.
      At log line 4, Agila #8 is already on the court.
      At log line 5, Agila already has five on the court.
    """)
}

test "an in can have the wrong jersey or the wrong team, or be extra" {
  (play, slip) = each(
    ("Agila 7 in", `wrong jersey: "Agila 7 in" should be "Agila 1 in"`),
    ("Bayan 1 in", `wrong team: "Bayan 1 in" should be "Agila 1 in"`),
    ("Agila 7 in", `extra play: "Agila 7 in" didn't happen`),
  )

  expect report_on("1 -, 4 -, 5 -, 6 -, 7 -", "1 -, 2 -", "4 5 6 7", [play])
    .contains("log line 4, {slip}")
}
