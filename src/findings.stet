// Turns a quarter's explanations into the versions that are put to the commissioner.
import ./game { Play, Quarter, Records, Roster, Sheet, Team }
import ./replay
import ./search
import ./slips { Slip }
import ./version { Version }

// A version, and all the explanations that lead to its figures.
pub data Proposal { version: Version, explanations: List<List<Slip>> }

pub data Finding {
  quarter: Quarter,
  proposals: List<Proposal>,     // empty if the quarter is unexplained
  possible_sheets: List<Sheet>,  // what the statistics have to allow for
  possible_logs: List<List<Play>>,
}

pub fn examine_all(records: Records, max_slips: Int) -> List<Finding> {
  records.quarters.map(quarter => examine(records.roster, quarter, max_slips))
}

fn examine(roster: Roster, quarter: Quarter, max_slips: Int) -> Finding {
  var by_figures = Map<Sheet, Proposal>(), possible_logs = List<List<Play>>()
  for explanation in search.smallest_explanations(roster, quarter, max_slips) {
    corrected = version.correct(roster, quarter, explanation)
      else panic("the search proposed corrections that leave the records in disagreement")
    edit proposal =
      by_figures.get_or_insert(corrected.sheet, Proposal { version: corrected, explanations: [] })
    proposal.explanations.push(explanation)
    possible_logs.push(corrected.plays)
  }

  if by_figures.is_empty() {
    possible_sheets = bounding_sheets(roster, quarter)
    return Finding { quarter, proposals: [], possible_sheets, possible_logs: [quarter.plays] }
  }

  Finding {
    quarter,
    proposals: by_figures.values(),
    possible_sheets: by_figures.keys(),
    possible_logs,
  }
}

// How many slips the smallest explanations have, or none if the quarter is unexplained.
pub fn Finding.slip_count(self) -> Size? { (try @proposals.first()).explanations[0].size }

pub fn Finding.is_unexplained(self) -> Bool { @proposals.is_empty() }

// One figure's possible values in each quarter.
pub fn values(findings: [Finding], figure: fn(Sheet) -> Int) -> List<List<Int>> {
  findings.map(finding => finding.possible_sheets.map(sheet => figure(sheet)))
}

// With no explanation, either record may be right about each player. These are the two records,
// and the mixtures of them that are best for each team.
fn bounding_sheets(roster: Roster, quarter: Quarter) -> List<Sheet> {
  logged = replay.tally(quarter.plays, roster.members.size)
  var sheets: List<Sheet> = [
    quarter.sheet,
    Sheet { rows: logged, totals: replay.add_up(roster, logged) },
  ]
  for favored in Team.all {
    var rows = copy quarter.sheet.rows
    for player, member in roster.members {
      (a, b) = (rows[player].points, logged[player].points)
      rows[player].points = if member.team == favored { max(a, b) } else { min(a, b) }
    }

    sheets.push(Sheet { rows, totals: replay.add_up(roster, rows) })
  }

  sheets
}
