// What the claims mean by a version of the whole game, and by a figure's range. None of this runs.
part proofs/whole_game

import ./doubt { Range }
import ./findings { Finding }
import ./game { Figure, Sheet }

// The quarters are corrected separately, so a version of the game has any one sheet from each.
pub spec fn is_version(chosen: [Sheet], findings: [Finding]) -> Bool {
  chosen.size == findings.size
    and every at in 0..findings.size { findings[at].possible_sheets.has(chosen[at]) }
}

pub spec fn value_in(sheet: Sheet, figure: Figure) -> Int {
  match figure {
    :points(player) => sheet.rows.get(player)?.points else 0
    :fouls(player) => sheet.rows.get(player)?.fouls else 0
    :total(:home) => sheet.totals.home
    :total(:away) => sheet.totals.away
    :margin => sheet.totals.home - sheet.totals.away
  }
}

pub spec fn total(sheets: [Sheet], figure: Figure) -> Int {
  sheets.sum(sheet => value_in(sheet, figure))
}

// No version is outside the range, and some version is at each end of it.
pub spec fn is_range_of(range: Range, findings: [Finding], figure: Figure) -> Bool {
  (every chosen: List<Sheet> {
    if is_version(chosen, findings) { range.low <= total(chosen, figure) <= range.high }
  })
    and (any chosen: List<Sheet> {
      is_version(chosen, findings) and total(chosen, figure) == range.low
    })
    and (any chosen: List<Sheet> {
      is_version(chosen, findings) and total(chosen, figure) == range.high
    })
}

pub spec fn are_values_of(values: [List<Int>], findings: [Finding], figure: Figure) -> Bool {
  values.size == findings.size and every at, finding in findings {
    values[at].size == finding.possible_sheets.size
      and every index, sheet in finding.possible_sheets {
        values[at][index] == value_in(sheet, figure)
      }
  }
}
