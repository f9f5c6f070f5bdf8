import ./helpers { credit, read_records }
import ./slips { BookSlip }

// The players are 0 (A #4), 1 (A #5), 2 (A #6, on the bench), 3 (B #4) and 4 (B #6).
// Plays 0 to 2 are the starters.
fn explanations(figures: [Str], plays: Str, max_slips: Int = 3) -> List<List<Slip>> {
  book = "team A\n4 {figures[0]}\n5 {figures[1]}\n6 {figures[2]}\nteam B\n4 -\n6 -"
  records = read_records(book, "Q1\nA starts 4 5\nB starts 4\n{plays}")
  smallest_explanations(records.roster, records.quarters[0], max_slips)
}

test "records that agree need no slips" { expect explanations(["2", "-", "-"], "A 4 +2") == [[]] }

test "either basket may have the wrong jersey, or the scorebook may" {
  moved = BookSlip {
    actual: Credit { player: 0, stat: :two },
    written: Credit { player: 1, stat: :two },
  }

  expect explanations(["2", "2", "-"], "A 4 +2\nA 4 +2")
    == [[:misread(3, credit(1, :two))], [:misread(4, credit(1, :two))], [:book(moved)]]
}

test "a basket isn't moved to the bench, even though the scorebook has it there" {
  expect explanations(["-", "-", "2"], "A 4 +2") is [[:book(_)]]
}

test "a basket from the bench is moved off it, and the scorebook isn't blamed" {
  expect explanations(["2", "-", "-"], "A 6 +2") == [[:misread(3, credit(0, :two))]]
}

test "if both records credit the bench, the lineup is wrong" {
  expect explanations(["2", "-", "2"], "A 4 +2\nA 6 +2")
    == [[:misread(1, :starts(2))], [:missed_substitution(4, 2, 0)], [:missed_substitution(4, 2, 1)]]
}

test "a substitution can be late, backwards, twice or for the wrong team" {
  figures = ["2", "2", "2"]
  expect explanations(figures, "A 4 +2\nA 5 +2\nA 6 +2\nA 6 in for 4") == [[:swapped_plays(5)]]
  expect explanations(figures, "A 4 +2\nA 5 +2\nA 4 in for 6\nA 6 +2")
    == [[:misread(5, :substitution(2, 0))]]
  expect explanations(["2", "-", "-"], "A 4 +2\nB 6 in for 4\nB 6 in for 4").has([:extra_play(5)])
  expect explanations(figures, "A 4 +2\nA 5 +2\nB 6 in for 4\nA 6 +2\nB 6 in for 4")
    .has([:misread(5, :substitution(2, 0))])
}

test "gives up beyond the limit" {
  expect explanations(["0/3", "-", "-"], "", max_slips: 2) == []
  expect explanations(["0/3", "-", "-"], "", max_slips: 3).map(way => way.size) == [3, 3, 3, 3]
}
