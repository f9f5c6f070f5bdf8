import ./game { Stat }
import ./helpers { read_records }

// The players are 0 (A #4), 1 (A #5) and 2 (B #4).
fn ways(figures: Str, plays: Str, budget: Int) -> List<List<Slip>> {
  records = read_records("team A\n{figures}", "Q1\nA starts 4 5\nB starts 4\n{plays}")
  var balance = Balance(records.roster, records.quarters[0])
  var chosen = List<Slip>(), found = List<List<Slip>>()
  search = BookSearch(records.roster, balance, records.quarters[0].summed_teams)
  search.settle(edit balance, edit chosen, budget, edit found)
  expect balance == Balance(records.roster, records.quarters[0]) and chosen.is_empty()
  found
}

fn by(player: Size, stat: Stat) -> Credit { Credit { player, stat } }
fn wrote(written: Credit?, actual: Credit?) -> Slip { :book(BookSlip { actual, written }) }

test "finds a wrong jersey, a wrong team and a three entered as two" {
  expect ways("4 -\n5 2\nteam B\n4 -", "A 4 +2", 1) == [[wrote(by(1, :two), by(0, :two))]]
  expect ways("4 -\n5 -\nteam B\n4 0/1", "A 4 foul", 1) == [[wrote(by(2, :foul), by(0, :foul))]]
  expect ways("4 2\n5 -\nteam B\n4 -", "A 4 +3", 1) == [[wrote(by(0, :two), by(0, :three))]]
}

test "the same slip can be made twice, and a set is found in only one order" {
  missed = wrote(none, by(0, :three))
  expect ways("4 -\n5 -\nteam B\n4 -", "A 4 +3\nA 4 +3", 1) == []
  expect ways("4 -\n5 -\nteam B\n4 -", "A 4 +3\nA 4 +3", 2) == [[missed, missed]]
  expect ways("4 -\n5 -\nteam B\n4 -", "A 4 +3\nA 4 +2", 2) == [[wrote(none, by(0, :two)), missed]]
}

test "a total can be wrong by itself, or right where a row is wrong" {
  expect ways("4 2\n5 -\ntotal 12\nteam B\n4 -", "A 4 +2", 1) == [[:wrong_total(:home)]]
  expect ways("4 -\n5 -\ntotal 2\nteam B\n4 -", "A 4 +2", 1)
    == [[:book(BookSlip { actual: by(0, :two), written: none, is_in_total: false })]]
}
