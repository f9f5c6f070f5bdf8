// The box score. A figure that depends on the version is shown as a range.
import unicode { Align }
import ./doubt { Range }
import ./findings { Finding }
import ./game { Figure, Player, Roster, Team }
import ./ranges
import ./whole_game
import ./wording

// The cell has one number if every version agrees on it, and else the lowest and the highest.
spec fn shows(cell: Text, quarters: [Finding], figure: Figure) -> Bool {
  any range: Range {
    whole_game.is_range_of(range, quarters, figure)
      and cell.bytes
        == if range.low == range.high {
          signed_decimal(range.low)
        } else {
          signed_decimal(range.low) + " to ".bytes + signed_decimal(range.high)
        }
  }
}

// After its label, the row shows the figure for each quarter and then for the game.
spec fn shows_by_quarter(row: [Text], quarters: [Finding], figure: Figure) -> Bool {
  row.size >= quarters.size + 2
    and shows(row[quarters.size + 1], quarters, figure)
    and every at in 0..quarters.size { shows(row[at + 1], quarters[at..at + 1], figure) }
}

pub fn lines(roster: Roster, quarters: [Finding]) -> List<Text> {
  names = List.filled_by(quarters.size, index => game.quarter_name(index))
  var rows = List<List<Text>>()
  for team in Team.all {
    if not rows.is_empty() { rows.push([]) }
    rows.push(["{roster.team_name(team)}"].list() + names + ["Points", "Fouls"])
    for player, member in roster.members {
      if member.team == team { rows.push(player_row(roster, quarters, player)) }
    }

    rows.push(total_row(quarters, team))
  }

  alignments = [Align.left].list() + List.filled(quarters.size + 2, Align.right)
  unicode.format_table(rows, alignments).lines().map(line => "{line}")
}

fn player_row(roster: Roster, quarters: [Finding], player: Player) -> List<Text> {
  claim result.size == quarters.size + 3 and result[0] == wording.teammate(roster, player)
  claim shows_by_quarter(result, quarters, :points(player))
  claim shows(result[quarters.size + 2], quarters, :fouls(player))

  var row = points_row(wording.teammate(roster, player), quarters, :points(player))
  row.push(cell(quarters, :fouls(player)))
  row
}

fn total_row(quarters: [Finding], team: Team) -> List<Text> {
  claim shows_by_quarter(result, quarters, :total(team))

  points_row("Total", quarters, :total(team))
}

fn points_row(label: Str, quarters: [Finding], figure: Figure) -> List<Text> {
  claim result.size == quarters.size + 2 and result[0] == label
  claim shows_by_quarter(result, quarters, figure)

  var row: List<Text> = [label]
  for at in 0..quarters.size { row.push(cell(quarters[at..at + 1], figure)) }
  row.push(cell(quarters, figure))
  row
}

fn cell(quarters: [Finding], figure: Figure) -> Text {
  claim shows(result, quarters, figure)

  wording.range(ranges.range(quarters, figure))
}
