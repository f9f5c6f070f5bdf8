// What a figure can come to over several quarters, whichever version of each is right.
import ./doubt { Range }
import ./findings { Finding }
import ./game { Figure }
import ./whole_game

// One figure's possible values in each quarter.
pub fn values(findings: [Finding], figure: Figure) -> List<List<Int>> {
  claim whole_game.are_values_of(result, findings, figure)

  findings.map(finding => finding.possible_sheets.map(sheet => sheet.figure(figure)))
}

// The least and the most that a figure can come to over these quarters.
pub fn range(findings: [Finding], figure: Figure) -> Range {
  claim whole_game.is_range_of(result, findings, figure)

  by_quarter = values(findings, figure)
  found = doubt.range_of_sum(by_quarter)
  proof whole_game.extremes_give_the_range(found, by_quarter, findings, figure)
  found
}
