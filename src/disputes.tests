import random
import ./game { Quarter, Stat }
import ./helpers { credit, read_records }

// The players are 0 (A #4), 1 (A #5) and 2 (B #4), and two fouls are the limit.
fn disputes_in(rows: [Str], quarters: [Str], max_slips: Int = 3, ruled: Str = "") -> List<Dispute> {
  var log = ""
  for index, plays in quarters {
    log.add("{game.quarter_name(index)}\nA starts 4\nB starts 4\n{plays}\n")
  }

  records = read_records("team A\n4 {rows[0]}\n5 {rows[1]}\nteam B\n4 {rows[2]}", log, ruled)
  find(records, findings.examine_all(records, max_slips), 2)
}

test "a doubtful basket is a dispute only if it could change the winner" {
  expect disputes_in(["6", "-", "2"], ["A 4 +3\nA 4 +3\nB 4 +3"]) == []
  expect disputes_in(["3", "-", "2"], ["A 4 +3\nB 4 +3"]) == [:winner(Range { low: 0, high: 1 })]
}

test "slips in two quarters can change the winner together" {
  expect disputes_in(["3 3", "- -", "2 2"], ["A 4 +3\nB 4 +3", "A 4 +3\nB 4 +3"])
    == [:winner(Range { low: 0, high: 2 })]
}

test "it's a dispute if the only version goes against the official result" {
  expect disputes_in(["2\ntotal 12", "-", "3"], ["A 4 +2\nB 4 +3"])
    == [:winner(Range { low: -1, high: -1 })]
}

test "overtime is disputed if the score before it may not have been level" {
  rows = ["2 - - - 3", "- - - - -", "2 - - - -"]
  expect disputes_in(rows, ["A 4 +2\nB 4 +2", "", "", "", "A 4 +3"]) == []
  expect disputes_in(rows, ["A 4 +2\nB 4 +3", "", "", "", "A 4 +3"])
    == [:overtime(4, Range { low: -1, high: 0 })]
}

test "a doubtful foul is a dispute only if it could put the player at the limit" {
  expect disputes_in(["- -", "- -", "- -"], ["", "B 4 foul"]) == []
  expect disputes_in(["- -", "- -", "0/1 -"], ["B 4 foul", "B 4 foul"])
    == [:foul_limit(2, 1, Range { low: 1, high: 2 }, [1])]
}

test "it's a dispute if the scorebook fouled a player out by mistake" {
  expect disputes_in(["0/1", "0/2", "-"], ["A 4 foul"])
    == [:foul_limit(1, 2, Range { low: 0, high: 0 }, [0])]
}

test "playing on past the limit is reported, even if the records agree" {
  expect disputes_in(["2/2", "-", "-"], ["A 4 +2\nA 4 foul\nA 4 foul\nA 5 in for 4"]) == []
  expect disputes_in(["2/2", "-", "-"], ["A 4 foul\nA 4 foul\nA 4 +2"]) == [:played_on(0, 0)]
  expect disputes_in(["0/2 - -", "- - -", "- - -"], ["A 4 foul\nA 4 foul", "", ""])
    == [:played_on(0, 1)]
}

test "a player who stays on past the limit is reported, even without scoring or fouling" {
  book = "team A\n4 0/5\n5 6\n9 -\nteam B\n4 2"
  fouls = "A 4 foul\n".repeat(5)
  log = "Q1\nA starts 4 5\nB starts 4\n{fouls}A 5 +2\nB 4 +2\nA 5 +2\nA 5 +2\nA 9 in for 4"
  records = read_records(book, log)
  expect find(records, findings.examine_all(records, 3), 5) == [:played_on(0, 0)]
}

test "a player at the limit has to be off before any basket or foul, by either team" {
  (figure, play) = each(("2", "B 4 +2"), ("3", "B 4 +3"), ("0/1", "B 4 foul"))
  rows = ["0/2", "-", figure]
  expect disputes_in(rows, ["A 4 foul\nA 4 foul\n{play}"]) == [:played_on(0, 0)]
  expect disputes_in(rows, ["A 4 foul\nA 4 foul\n{each("A 5 in for 4", "A 4 out")}\n{play}"]) == []
  expect disputes_in(rows, ["A 4 foul\n{play}\nA 4 foul"]) == []
}

test "the free throws for the last foul may be logged before the substitution" {
  fouled_out = "A 4 foul\nA 4 foul"
  expect disputes_in(["0/2", "-", "2"], ["{fouled_out}\nB 4 +1\nB 4 +1\nA 5 in for 4"]) == []
  expect disputes_in(["0/2", "-", "3"], ["{fouled_out}\nB 4 +1\nB 4 +2\nA 5 in for 4"])
    == [:played_on(0, 0)]

  // A teammate's free throw can't be for that foul.
  records = read_records(
    "team A\n4 0/2\n5 1\nteam B\n4 -",
    "Q1\nA starts 4 5\nB starts 4\n{fouled_out}\nA 5 +1\nA 4 out",
  )
  expect find(records, findings.examine_all(records, 3), 2) == [:played_on(0, 0)]
}

test "a missed last foul is taken to be early, so the player may have played on" {
  expect disputes_in(["0/2", "-", "2"], ["A 4 foul\nB 4 +2"])
    == [:foul_limit(0, 2, Range { low: 1, high: 2 }, [0]), :played_on(0, 0)]
}

test "a missed basket by a substitute isn't held against a player who fouled out in that stoppage" {
  records = read_records(
    "team A\n4 3/2\n9 -\nteam B\n4 -\n7 2",
    "Q1\nA starts 4\nB starts 4\nA 4 +3\nA 4 foul\nA 4 foul\nB 7 in for 4\nA 9 in for 4",
  )
  expect find(records, findings.examine_all(records, 3), 2) == []
}

test "an unexplained quarter is always reported, and counts toward the winner" {
  expect disputes_in(["9", "-", "-"], ["A 4 +2"], max_slips: 1) == [:unexplained(0)]
  expect disputes_in(["9", "-", "3"], ["A 4 +2\nB 4 +3"], max_slips: 1)
    == [:winner(Range { low: -1, high: 6 }), :unexplained(0)]
}

test "in an unexplained quarter, one team's written total may go with the other's logged points" {
  expect disputes_in(["6\ntotal 3", "-", "2"], ["A 4 +3\nA 4 +3\nB 4 +2\nB 4 +2"], max_slips: 1)
    == [:winner(Range { low: -1, high: 4 }), :unexplained(0)]
}

test "a ruling for the scorebook ends a dispute, and one against it leaves the dispute" {
  (rows, plays) = (["3", "-", "2"], ["A 4 +3\nB 4 +3"])
  expect disputes_in(rows, plays, ruled: "Q1\nB total 2") == []
  expect disputes_in(rows, plays, ruled: "Q1\nB total 3") == [:winner(Range { low: 0, high: 0 })]
  expect disputes_in(rows, plays, 0, "Q1\nB total 2") == [:unexplained(0)]
}

test "playing on goes by the log in an unexplained quarter, and by its ruled fouls after it" {
  fouled_out = ["A 4 foul\nA 4 foul\nA 4 +2"]
  expect disputes_in(["2/2", "-", "-"], fouled_out, 0, "Q1\nA 4 has 0 fouls")
    == [:foul_limit(0, 2, Range { low: 0, high: 0 }, [0]), :played_on(0, 0), :unexplained(0)]
  expect disputes_in(["2 -", "- -", "- -"], ["A 4 +2", ""], 0, "Q1\nA 4 has 2 fouls")
    == [:foul_limit(0, 0, Range { low: 2, high: 2 }, [0]), :played_on(0, 1), :unexplained(0)]
}

// Two on two, with squads of 12. Anyone may be replaced after a foul, in any order and among the
// free throws, and a player with two fouls always is. Nobody comes back.
fn lawful_quarter(edit rng: random.Rng) -> List<Play> {
  var playing: List<Player> = [0, 1, 12, 13], next_in: List<Player> = [2, 14]
  var plays = playing.map(player => Play.starts(player))
  for _ in 0..5 {
    at = rng.below(4)
    if rng.chance(0.3) {
      plays.push(credit(playing[at], if rng.chance(0.5) { :two } else { :three }))
      continue
    }

    is_out = plays.has(credit(playing[at], :foul))
    plays.push(credit(playing[at], :foul))
    for spot in rng.sample([0, 1, 2, 3], 4) {
      if spot / 2 != at / 2 and rng.chance(0.3) { plays.push(credit(playing[spot], :free_throw)) }
      if (spot == at and is_out) or rng.chance(0.4) {
        plays.push(:substitution(next_in[spot / 2], playing[spot]))
        playing[spot] = next_in[spot / 2]
        next_in[spot / 2] += 1
      }
    }
  }

  plays
}

test "nobody who went off in time is said to have played on, whoever else the log overlooked" {
  squad = List.filled_by(12, jersey => "{jersey} -\n").join("")
  roster = read_records("team A\n{squad}team B\n{squad}", "Q1\nA starts 0\nB starts 0").roster
  var rng = random.new(1), foul_outs = 0
  for _ in 0..300 {
    plays = lawful_quarter(edit rng)
    overlooked = rng.sample(plays.filter_map(play => play.entering()), 1 + rng.below(2))
    rows = replay.tally(plays + overlooked.map(who => credit(who, Stat.all[rng.below(4)])), 24)
    sheet = Sheet { rows, totals: replay.add_up(roster, rows) }
    records = Records { roster, quarters: [Quarter { plays, line_numbers: [], sheet }] }
    for dispute in find(records, findings.examine_all(records, 2), 2) {
      if dispute is :played_on(player, _) { expect overlooked.has(player) }
    }

    foul_outs += replay.tally(plays, 24).count(row => row.fouls == 2)
  }

  expect foul_outs >= 100
}
