// Turns a quarter's explanations into the versions that are put to the commissioner.
import ./game { Quarter, Roster, Sheet }
import ./search
import ./slips { Slip }
import ./version { Version }

// A version, and all the explanations that lead to its figures.
pub data Proposal { version: Version, explanations: List<List<Slip>> }

// `proposals` is empty if the quarter is unexplained.
pub data Finding { quarter: Quarter, proposals: List<Proposal> }

pub fn examine(roster: Roster, quarter: Quarter, max_slips: Int) -> Finding {
  var by_figures = Map<Sheet, Proposal>()
  for explanation in search.smallest_explanations(roster, quarter, max_slips) {
    corrected = version.correct(roster, quarter, explanation)
      else panic("the search proposed corrections that leave the records in disagreement")
    edit proposal =
      by_figures.get_or_insert(corrected.sheet, Proposal { version: corrected, explanations: [] })
    proposal.explanations.push(explanation)
  }

  Finding { quarter, proposals: by_figures.values() }
}

// How many slips the smallest explanations have, or none if the quarter is unexplained.
pub fn Finding.slip_count(self) -> Size? { (try @proposals.first()).explanations[0].size }
