import ./helpers { credit, misplaced, read_records }

// The players are 0 (A #4 Jun), 1 (A #5) and 2 (B #4).
fn said(mistake: Slip) -> Text {
  log = "Q1\nA starts 4\nB starts 4\nA 4 +2\nA 5 in for 4\nB 4 out"
  records = read_records("team A\n4 Jun -\n5 -\nteam B\n4 -", log)
  slip(records.roster, records.quarters[0], mistake)
}

test "a slip in the log is shown in the log's own words" {
  expect said(:misread(0, :starts(1)))
    == `log line 2, wrong jersey: "A starts 4" should be "A starts 5"`
  expect said(:misread(2, credit(2, :two))) == `log line 4, wrong team: "A 4 +2" should be "B 4 +2"`
  expect said(:misread(2, credit(0, :three)))
    == `log line 4, wrong value: "A 4 +2" should be "A 4 +3"`
  expect said(:misread(3, :substitution(0, 1)))
    == `log line 5, wrong way round: "A 5 in for 4" should be "A 4 in for 5"`
  expect said(:extra_play(4)) == `log line 6, extra play: "B 4 out" didn't happen`
  expect said(misplaced(2, 3)) == `log line 4, wrong order: "A 4 +2" came after line 5`
  expect said(misplaced(4, 2)) == `log line 6, wrong order: "B 4 out" came before line 4`
  expect said(:missed_lineup_change(2, :substitution(1, 0)))
    == `log, missed substitution: "A 5 in for 4" came before line 4`
  expect said(:missed_lineup_change(5, :enters(2)))
    == `log, missed substitution: "B 4 in" came at the end`
  expect said(:missed_credit(Credit { player: 1, stat: :foul })) == `log, missed play: "A 5 foul"`
}

test "a slip in the scorebook says what happened and what was entered" {
  three = Credit { player: 0, stat: :three }
  expect said(:book(BookSlip { actual: three, written: Credit { ..three, stat: :two } }))
    == "scorebook, wrong value: a three-pointer by A #4 Jun was entered as a two-pointer"
  expect said(:book(BookSlip { actual: three, written: Credit { ..three, player: 1 } }))
    == "scorebook, wrong jersey: a three-pointer by A #4 Jun was entered for A #5"
  expect said(:book(BookSlip { actual: three, written: none, is_in_total: false }))
    == "scorebook, missed play: a three-pointer by A #4 Jun wasn't entered (the total wasn't affected)"
  expect said(:book(BookSlip { actual: none, written: three }))
    == "scorebook, extra play: a three-pointer by A #4 Jun was entered but didn't happen"
  expect said(:wrong_total(:away)) == "scorebook, wrong total: B was added up wrongly"
}

test "a dispute says who it's about and what's in question" {
  roster = read_records("team A\n4 Jun -\nteam B\n4 -", "Q1\nA starts 4\nB starts 4").roster
  expect dispute(roster, :winner(Range { low: -2, high: 1 }), 5)
    == "Winner: the records support anything from A ahead by 1 to B ahead by 2."
  expect dispute(roster, :winner(Range { low: 0, high: 0 }), 5)
    == "Winner: the records support a tie."
  expect dispute(roster, :overtime(4, Range { low: 1, high: 1 }), 5)
    == "Winner: OT1 was played, but before it the records support A ahead by 1."
  expect dispute(roster, :foul_limit(0, 4, Range { low: 4, high: 5 }, [1]), 5)
    == "Foul limit of 5: A #4 Jun has 4 fouls in the scorebook, and 4 to 5 after corrections."
  expect dispute(roster, :played_on(1, 3), 6)
    == "Foul limit of 6: B #4 may have played in Q4 after reaching it."
  expect dispute(roster, :unexplained(1), 5)
    == "Q2 is unexplained, so even the figures given for it may be wrong."
}
