// The box score. A figure that depends on the version is shown as a range.
import unicode { Align }
import ./doubt
import ./findings { Finding }
import ./game { Roster, Sheet, Team }
import ./wording

pub fn lines(roster: Roster, quarters: [Finding]) -> List<Text> {
  names = List.filled_by(quarters.size, index => game.quarter_name(index))
  var rows = List<List<Text>>()
  for team in Team.all {
    if not rows.is_empty() { rows.push([]) }
    rows.push(["{roster.team_name(team)}"].list() + names + ["Points", "Fouls"])
    for player, member in roster.members {
      if member.team != team { continue }
      fouls = doubt.range_of_sum(findings.values(quarters, sheet => sheet.rows[player].fouls))
      label = wording.teammate(roster, player)
      rows.push(
        points_row(label, quarters, sheet => sheet.rows[player].points) + [wording.range(fouls)]
      )
    }

    rows.push(points_row("Total", quarters, sheet => sheet.totals.of_team(team)))
  }

  alignments = [Align.left].list() + List.filled(quarters.size + 2, Align.right)
  unicode.format_table(rows, alignments).lines().map(line => "{line}")
}

fn points_row(label: Str, quarters: [Finding], points: fn(Sheet) -> Int) -> List<Text> {
  by_quarter = findings.values(quarters, points)
  var row: List<Text> = [label]
  for at in 0..by_quarter.size {
    row.push(wording.range(doubt.range_of_sum(by_quarter[at..at + 1])))
  }

  row.push(wording.range(doubt.range_of_sum(by_quarter)))
  row
}
