// Lays out the commissioner's report.
import ./disputes { Dispute }
import ./families
import ./findings { Finding, Outcome, Overruled, examine_all }
import ./game { Quarter, Records, Roster, Sheet, Team }
import ./ranges
import ./replay
import ./slips { Slip }
import ./statistics
import ./wording

pub data Report { lines: List<Text>, needs_ruling: Bool }

spec fn official_line(records: Records) -> [u8] {
  names = records.roster.team_names
  home = "{names.get(0) else ""} ".bytes + signed_decimal(game.written_total(records, :home))
  away = "{names.get(1) else ""} ".bytes + signed_decimal(game.written_total(records, :away))
  "Official result, as the scorebook has it: ".bytes + home + ", ".bytes + away
}

pub fn write(records: Records, max_slips: Int, foul_limit: Int) -> Report {
  // The report begins with the scorebook's written totals, whatever the log and the options say.
  claim result.lines.size > 0 and result.lines[0].bytes == official_line(records)

  // Each dispute over the versions has its line, and a ruling is needed just when there is one.
  claim if examine_all(records, max_slips) returns findings
      and disputes.find(records, findings, foul_limit) returns disputes {
    result.needs_ruling == (disputes.size > 0) and every at, dispute in disputes {
      result.lines.get(4 + at) == dispute_line(records.roster, dispute, foul_limit)
    }
  }

  roster = records.roster
  findings = examine_all(records, max_slips)
  disputes = disputes.find(records, findings, foul_limit)
  var lines: List<Text> = [
    "Official result, as the scorebook has it: {wording.score(roster, records.official_result())}",
    "Nothing below changes it. That's for the commissioner to decide.",
    "",
    "DISPUTES",
  ]

  for dispute in disputes { lines.push(dispute_line(roster, dispute, foul_limit)) }
  if disputes.is_empty() {
    margins = ranges.range(findings, :margin)
    lines.push("None over the winner or the foul limit.")
    lines.push("The records support {wording.outcomes(roster, margins)}.")
  }

  lines.append(["", "STATISTICS", "A single number is agreed. A range is still in question.", ""])
  lines.append(statistics.lines(roster, findings))
  lines.append(["", "QUARTERS"])
  for index, finding in findings {
    lines.push("")
    lines.append(quarter_section(roster, game.quarter_name(index), finding, max_slips))
  }

  Report { lines, needs_ruling: not disputes.is_empty() }
}

fn dispute_line(roster: Roster, dispute: Dispute, foul_limit: Int) -> Text {
  "- {wording.dispute(roster, dispute, foul_limit)}"
}

fn quarter_section(roster: Roster, name: Str, finding: Finding, max_slips: Int) -> List<Text> {
  quarter = finding.quarter
  ruled =
    indented(quarter.rulings.map(ruling => "Ruled: {wording.ruling(roster, quarter, ruling)}."))
  differences = list_differences(roster, quarter)
  has_nothing_to_settle = match finding.outcome {
    :explained(slip_count, _) => slip_count == 0
    :decided_by_log(_) => differences.is_empty()
    :unexplained => false
  }

  if has_nothing_to_settle {
    score = wording.score(roster, quarter.sheet.totals)
    return ["{name}: the records agree on {score}."].list() + ruled
  }

  overruled = finding.overruled(roster, max_slips)
  var section = ["{name}: {summary(finding.outcome, overruled, max_slips)}"].list() + ruled
  if overruled is :explanations(slip_count) {
    section.push("  Without the rulings, {wording.slip_count(slip_count)} would do.")
  }

  section.append(indented(differences))
  match finding.outcome {
    :explained(_, proposals) => for index, proposal in proposals {
      sheet = proposal.version.sheet
      section.append(version_section(roster, quarter, index + 1, sheet, proposal.explanations))
    }
    :decided_by_log(logged) => section.append(version_section(roster, quarter, 1, logged.sheet, []))
    :unexplained => {}
  }

  section
}

fn summary(outcome: Outcome, overruled: Overruled, max_slips: Int) -> Text {
  problem = match overruled {
    :agreement => "the records differ from the rulings"
    :nothing | :explanations(_) => "the records differ"
  }

  match outcome {
    :explained(slip_count, proposals) => {
      ways = proposals.sum(proposal => proposal.explanations.size).with_noun("way", "ways")
      versions = proposals.size.with_noun("version", "versions")
      "{problem}. {wording.slip_count(slip_count)} can explain it, in {ways}, giving {versions}."
    }
    :decided_by_log(_) => "{problem}, and the log decides."
    :unexplained => "{problem}, and it takes more than {wording.slip_count(max_slips)} to explain."
  }
}

fn version_section(
  roster: Roster,
  quarter: Quarter,
  number: Int,
  sheet: Sheet,
  explanations: [List<Slip>],
) -> List<Text> {
  var body = changes(roster, quarter.sheet, sheet)
  if body.is_empty() { body.push("The scorebook's figures stand.") }
  for index, family in families.fold(quarter, explanations) {
    if index > 0 { body.push("Or instead:") }
    for at, choice in family.choices {
      for alternative, slip in choice {
        label = if alternative == 0 { "Slip {at + 1}" } else { "    or" }
        body.push("{label}: {wording.slip(roster, quarter, slip)}")
      }
    }
  }

  heading: List<Text> = ["", "  Version {number}: {wording.score(roster, sheet.totals)}"]
  heading + indented(indented(body))
}

// How a version's figures differ from those in the scorebook.
fn changes(roster: Roster, written: Sheet, proposed: Sheet) -> List<Text> {
  var found = List<Text>()
  for player, row in proposed.rows {
    (who, before) = (wording.player(roster, player), written.rows[player])
    if row.points != before.points {
      found.push("{who} has {wording.points(row.points)}, not {before.points}.")
    }

    if row.fouls != before.fouls {
      found.push("{who} has {wording.fouls(row.fouls)}, not {before.fouls}.")
    }
  }

  for team in Team.all {
    (total, before) = (proposed.totals.of_team(team), written.totals.of_team(team))
    if total != before {
      found.push("The total for {roster.team_name(team)} is {total}, not {before}.")
    }
  }

  found
}

fn indented(block: [Text]) -> List<Text> { block.map(line => "  {line}") }

// What's wrong with the two records as they were written.
fn list_differences(roster: Roster, quarter: Quarter) -> List<Text> {
  var found = List<Text>()
  for player, logged in replay.tally(quarter.plays, roster.members.size) {
    written = quarter.sheet.rows[player]
    who = wording.player(roster, player)
    if logged.points != written.points {
      points = wording.points(written.points)
      found.push("{who} has {points} in the scorebook and {logged.points} in the log.")
    }

    if logged.fouls != written.fouls {
      fouls = wording.fouls(written.fouls)
      found.push("{who} has {fouls} in the scorebook and {logged.fouls} in the log.")
    }
  }

  sums = replay.add_up(roster, quarter.sheet.rows)
  for team in Team.all {
    (total, sum) = (quarter.sheet.totals.of_team(team), sums.of_team(team))
    if total != sum {
      name = roster.team_name(team)
      found.push("The scorebook's total for {name} is {total}, but its players add up to {sum}.")
    }
  }

  for (at, conflict) in replay.conflicts(roster, quarter.plays) {
    found.push("At log line {quarter.line_numbers[at]}, {wording.conflict(roster, conflict)}.")
  }

  found
}
