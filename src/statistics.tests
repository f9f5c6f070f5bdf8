import ./helpers { read_records }

fn box_score(book: Str, log: Str, max_slips: Int, ruled: Str = "") -> Text {
  records = read_records(book, log, ruled)
  lines(records.roster, findings.examine_all(records, max_slips)).join("\n")
}

const starters = "A starts 4 5\nB starts 4"

test "a figure is agreed if every version has it, even where a record was wrong" {
  book = "team A\n4 Jun 2 3/1\n5 - -\n6 - 2\nteam B\n4 2 -"
  log = "Q1\n{starters}\nA 5 +2\nB 4 +2\nQ2\n{starters}\nA 4 +3\nA 5 +2"
  expect box_score(book, log, 3) == """
    A           Q1  Q2  Points   Fouls
    #4 Jun  0 to 2   3  3 to 5  0 to 1
    #5      0 to 2   2  2 to 4       0
    #6           0   0       0       0
    Total        2   5       7

    B           Q1  Q2  Points   Fouls
    #4           2   0       2       0
    Total        2   0       2
    """
}

test "in an unexplained quarter, either record may be right about each player" {
  expect box_score("team A\n4 2\n5 -\nteam B\n4 3/1", "Q1\n{starters}\nA 5 +2\nB 4 +3", 0) == """
    A          Q1  Points   Fouls
    #4     0 to 2  0 to 2       0
    #5     0 to 2  0 to 2       0
    Total  0 to 4  0 to 4

    B          Q1  Points   Fouls
    #4          3       3  0 to 1
    Total       3       3
    """
}

test "in an unexplained quarter, a ruled figure has just its ruled value" {
  book = "team A\n4 6\n5 2\nteam B\n4 2/2"
  log = "Q1\n{starters}\nA 4 +2\nA 5 +3\nB 4 +3\nB 4 +3\nB 4 foul"
  expect box_score(book, log, 3, "Q1\nA 4 has 4 points\nB total 5\nB 4 has 3 fouls") == """
    A          Q1  Points  Fouls
    #4          4       4      0
    #5     2 to 3  2 to 3      0
    Total  6 to 7  6 to 7

    B          Q1  Points  Fouls
    #4     2 to 6  2 to 6      3
    Total       5       5
    """
}

test "an unexplained total stretches to the written one only if that column doesn't add up" {
  (written, cell) = each((8, "6 to 7"), (9, "6 to 9"), (6, "6 to 7"), (1, "1 to 7"))
  book = "team A\n4 6\n5 2\ntotal {written}\nteam B\n4 -\ntotal 1"
  expect box_score(book, "Q1\n{starters}\nA 4 +2\nA 5 +3", 0, "Q1\nA 4 has 4 points")
    .contains("Total  {cell}  {cell}\n")
}
