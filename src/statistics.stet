// The box score. A figure that depends on the version is shown as a range.
import unicode { Align }
import ./doubt { Range }
import ./findings { Finding }
import ./game { Figure, Player, Roster, Team }
import ./ranges
import ./whole_game
import ./wording

// The cell has one number if every version agrees on it, and else the lowest and the highest.
spec fn shows(cell: Text, findings: [Finding], figure: Figure) -> Bool {
  any range: Range {
    whole_game.is_range_of(range, findings, figure)
      and cell.bytes
        == if range.low == range.high {
          signed_decimal(range.low)
        } else {
          signed_decimal(range.low) + " to ".bytes + signed_decimal(range.high)
        }
  }
}

// After its label, the row shows the figure for each quarter and then for the game.
spec fn shows_by_quarter(row: [Text], findings: [Finding], figure: Figure) -> Bool {
  row.size >= findings.size + 2
    and shows(row[findings.size + 1], findings, figure)
    and every at in 0..findings.size { shows(row[at + 1], findings[at..at + 1], figure) }
}

pub fn lines(roster: Roster, findings: [Finding]) -> List<Text> {
  names = List.filled_by(findings.size, index => game.quarter_name(index))
  var rows = List<List<Text>>()
  for team in Team.all {
    if not rows.is_empty() { rows.push([]) }
    rows.push(["{roster.team_name(team)}"].list() + names + ["Points", "Fouls"])
    for player, member in roster.members {
      if member.team == team { rows.push(player_row(roster, findings, player)) }
    }

    rows.push(total_row(findings, team))
  }

  alignments = [Align.left].list() + List.filled(findings.size + 2, Align.right)
  unicode.format_table(rows, alignments).lines().map(line => "{line}")
}

fn player_row(roster: Roster, findings: [Finding], player: Player) -> List<Text> {
  claim result.size == findings.size + 3 and result[0] == wording.teammate(roster, player)
  claim shows_by_quarter(result, findings, :points(player))
  claim shows(result[findings.size + 2], findings, :fouls(player))

  var row = points_row(wording.teammate(roster, player), findings, :points(player))
  row.push(cell(findings, :fouls(player)))
  row
}

fn total_row(findings: [Finding], team: Team) -> List<Text> {
  claim shows_by_quarter(result, findings, :total(team))

  points_row("Total", findings, :total(team))
}

fn points_row(label: Str, findings: [Finding], figure: Figure) -> List<Text> {
  claim result.size == findings.size + 2 and result[0] == label
  claim shows_by_quarter(result, findings, figure)

  var row: List<Text> = [label]
  for at in 0..findings.size { row.push(cell(findings[at..at + 1], figure)) }
  row.push(cell(findings, figure))
  row
}

fn cell(findings: [Finding], figure: Figure) -> Text {
  claim shows(result, findings, figure)

  wording.range(ranges.range(findings, figure))
}
