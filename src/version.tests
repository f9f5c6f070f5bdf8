import ./game { Row, Score }
import ./helpers { credit, misplaced, read_records }

// The players are 0 (A #4), 1 (A #5), 2 (A #6) and 3 (B #4). Plays 0 to 2 are the starters.
fn corrected(team_a: Str, plays: Str, explanation: [Slip], ruled: Str = "") -> Version? {
  log = "Q1\nA starts 4 5\nB starts 4\n{plays}"
  records = read_records("team A\n{team_a}\nteam B\n4 -", log, "Q1\n{ruled}")
  correct(records.roster, records.quarters[0], explanation)
}

fn two_by(player: Size) -> Credit { Credit { player, stat: :two } }

test "either record can be corrected, and each gives its own figures" {
  book = "4 2\n5 -\n6 -"
  expect corrected(book, "A 5 +2", []) is none
  expect corrected(book, "A 5 +2", [:misread(3, credit(0, :two))])?.sheet.rows
    == [Row { points: 2 }, Row {}, Row {}, Row {}]
  expect corrected(book, "A 5 +2", [
    :book(BookSlip { actual: two_by(1), written: two_by(0) }),
  ])?.sheet.rows == [Row {}, Row { points: 2 }, Row {}, Row {}]
}

test "a correction that credits the bench is refused, though the figures would agree" {
  book = "4 -\n5 -\n6 2"
  expect corrected(book, "A 5 +2", [:misread(3, credit(2, :two))]) is none
  expect corrected(book, "", [:missed_credit(two_by(2))]) is none
  expect corrected(book, "A 6 +2", []) is none
  expect corrected(book, "A 6 +2", [:missed_lineup_change(3, :substitution(2, 0))]) is not none
  expect corrected(book, "A 6 +2\nA 6 in for 4", [misplaced(3, 4)]) is not none
  expect corrected(book, "A 6 in for 4\nA 4 in for 6", [:missed_credit(two_by(2))]) is not none
}

test "a correction that leaves the total out of step is refused" {
  book = "4 -\n5 -\n6 -\ntotal 2"
  missed = BookSlip { actual: two_by(0), written: none }
  expect corrected(book, "A 4 +2", [:extra_play(3)]) is none
  expect corrected(book, "A 4 +2", [:book(missed)]) is none
  expect corrected(book, "A 4 +2", [:extra_play(3), :wrong_total(:home)])?.sheet.totals == Score {}
  expect corrected(book, "A 4 +2", [:book(BookSlip { ..missed, is_in_total: false })])?.sheet.totals
    == Score { home: 2 }
}

test "the scorebook can't have missed a play that didn't happen" {
  missed: Slip = :book(BookSlip { actual: two_by(0), written: none })
  expect corrected("4 -\n5 -\n6 -", "A 4 +1\nA 4 +1", [missed]) is none
  expect corrected("4 -\n5 -\n6 -", "A 4 +2\nA 4 +1\nA 4 +1", [missed, missed]) is none
  expect corrected("4 -\n5 -\n6 -", "A 4 +2\nA 4 +2", [missed, missed]) is not none
}

test "one slip can't hide or undo another" {
  book = "4 2\n5 -\n6 -"
  moved: Slip = :misread(3, credit(0, :two))
  expect corrected(book, "A 5 +2", [:extra_play(3), moved]) is none
  expect corrected(book, "A 5 +2", [:misread(3, credit(2, :three)), moved]) is none
  expect corrected(book, "A 4 +2\nA 4 out", [misplaced(3, 4), misplaced(3, 4)]) is none
  expect corrected(book, "A 4 +2\nA 4 out", [misplaced(3, 4), :extra_play(4)]) is none
}

test "a line can be moved past several plays, and one of those may be extra" {
  book = "4 -\n5 1\n6 2"
  plays = "A 6 +2\nA 5 +1\nA 5 +1\nA 6 in for 4"
  expect corrected(book, plays, [:extra_play(4), misplaced(6, 4)]) is none
  expect corrected(book, plays, [:extra_play(4), misplaced(6, 3)]) is some(proposed)
    and proposed.plays[3..] == [:substitution(2, 0), credit(2, :two), credit(1, :free_throw)]
}

test "a play that changes places can still be misread" {
  expect corrected("4 -\n5 -\n6 2", "A 6 +3\nA 6 in for 4", [
    misplaced(3, 4),
    :misread(3, credit(2, :two)),
  ]) is some(proposed) and proposed.plays[3..] == [:substitution(2, 0), credit(2, :two)]
}

test "a correction that goes against a ruling is refused, though the records would agree" {
  book = "4 2\n5 -\n6 -"
  moved: Slip = :misread(3, credit(0, :two))
  against =
    each("A 5 has 2 points", "A 4 has 1 foul", "A total 3", "line 4 stands", "go by the log")
  expect corrected(book, "A 5 +2", [moved], against) is none
  expect corrected(book, "A 5 +2", [moved], "A 4 has 2 points\nline 2 stands") is not none
  expect corrected(book, "A 4 +2\nA 4 +2", [:extra_play(3)], "line 4 stands") is none
  expect corrected(book, "A 4 +2\nA 4 +2", [:extra_play(3)], "line 5 stands") is not none
}

test "the log is no version if it credits the bench or goes against a ruling" {
  (scorer, total) = (each(4, 5), each(2, 3))
  log = "Q1\nA starts 4\nB starts 4\nA {scorer} +3"
  records = read_records("team A\n4 2\n5 -\nteam B\n4 -", log, "Q1\nA total {total}")
  expect from_log(records.roster, records.quarters[0])?.sheet.totals
    == if scorer == 4 and total == 3 { Score { home: 3 } } else { none }
}
