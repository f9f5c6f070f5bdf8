// Lays out the commissioner's report.
import ./game { Quarter, Records, Roster, Team }
import ./replay
import ./wording

pub fn lines(records: Records) -> List<Text> {
  roster = records.roster
  official = wording.score(roster, records.official_result())
  var report: List<Text> = ["Official result, as the scorebook has it: {official}"]
  for index, quarter in records.quarters {
    name = game.quarter_name(index)
    found = differences(roster, quarter)
    report.push("")
    if found.is_empty() {
      report.push("{name}: the records agree on {wording.score(roster, quarter.sheet.totals)}.")
    } else {
      report.push("{name}: the records differ.")
      report.append(indented(found))
    }
  }

  report
}

fn indented(block: [Text]) -> List<Text> { block.map(line => "  {line}") }

// What's wrong with the two records as they were written.
fn differences(roster: Roster, quarter: Quarter) -> List<Text> {
  var found = List<Text>()
  for player, logged in replay.tally(quarter.plays, roster.members.size) {
    written = quarter.sheet.rows[player]
    who = wording.player(roster, player)
    if logged.points != written.points {
      points = wording.points(written.points)
      found.push("{who} has {points} in the scorebook and {logged.points} in the log.")
    }

    if logged.fouls != written.fouls {
      fouls = wording.fouls(written.fouls)
      found.push("{who} has {fouls} in the scorebook and {logged.fouls} in the log.")
    }
  }

  sums = replay.add_up(roster, quarter.sheet.rows)
  for team in Team.all {
    (total, sum) = (quarter.sheet.totals.of_team(team), sums.of_team(team))
    if total != sum {
      name = roster.team_name(team)
      found.push("The scorebook's total for {name} is {total}, but its players add up to {sum}.")
    }
  }

  for (at, conflict) in replay.conflicts(quarter.plays, roster.members.size) {
    problem = match conflict {
      :on_bench(player) => "{wording.player(roster, player)} is on the bench"
      :already_playing(player) => "{wording.player(roster, player)} is already on the court"
    }

    found.push("At log line {quarter.line_numbers[at]}, {problem}.")
  }

  found
}
