// Turns a quarter's explanations into the versions that are put to the commissioner.
import ./game { Play, Quarter, Records, Roster, Sheet }
import ./replay
import ./search
import ./slip_effects
import ./slips { Slip }
import ./unexplained
import ./version { Version }

// A version, and all the explanations that lead to its figures.
pub data Proposal { version: Version, explanations: List<List<Slip>> }

pub type Outcome =
  | explained(slip_count: Size, proposals: List<Proposal>)  // It may take no slips at all.
  | unexplained                                             // It takes more than may be tried.
  | decided_by_log(Version)

pub type Finding {
  pub readonly quarter: Quarter,
  pub readonly outcome: Outcome,
  pub readonly possible_sheets: List<Sheet>,  // what the statistics have to allow for
  pub readonly possible_logs: List<List<Play>>,
}
  // The disputes and the box score are worked out from just the versions that are shown.
  claim @possible_sheets.size > 0
  claim match @outcome {
    :explained(_, proposals) =>
      @possible_sheets == proposals.map(proposal => proposal.version.sheet)
    :decided_by_log(logged) => @possible_sheets == [logged.sheet]
    :unexplained => true
  }

// These slips, and no other change, bring both records to this sheet without breaking a rule.
spec fn leads_to(explanation: [Slip], sheet: Sheet, roster: Roster, quarter: Quarter) -> Bool {
  plays = slip_effects.corrected_log(quarter.plays, explanation)
  slip_effects.is_corrected_sheet(sheet, roster, quarter, explanation)
    and slip_effects.fits_rulings(quarter, explanation, sheet)
    and replay.never_credits_the_bench(plays)
    and replay.never_has_six_on(roster, plays)
    and sheet.totals.home == replay.sum_of_players(roster, sheet.rows, :home)
    and sheet.totals.away == replay.sum_of_players(roster, sheet.rows, :away)
    and every player, row in sheet.rows { replay.is_tally_of(row, plays, player) }
}

// There's one version. It has the log as it was written and that log's figures, and breaks no rule.
spec fn is_decided_by_log(finding: Finding, roster: Roster) -> Bool {
  plays = finding.quarter.plays
  finding.outcome is :decided_by_log(logged)
    and finding.possible_logs == [plays]
    and replay.is_sheet_of(logged.sheet, roster, plays)
    and slip_effects.fits_rulings(finding.quarter, [], logged.sheet)
    and replay.never_credits_the_bench(plays)
    and replay.never_has_six_on(roster, plays)
}

// No explanation is lost or made up, and each is listed under the figures that it leads to.
spec fn are_grouped(
  explanations: [List<Slip>],
  proposals: [Proposal],
  roster: Roster,
  quarter: Quarter,
) -> Bool {
  (every explanation in explanations {
    any proposal in proposals { proposal.explanations.has(explanation) }
  })
    and every proposal in proposals {
      proposal.explanations.size > 0 and every explanation in proposal.explanations {
        explanations.has(explanation)
          and leads_to(explanation, proposal.version.sheet, roster, quarter)
      }
    }
}

// The quarter is explained by just these explanations, or is unexplained if there are none.
spec fn is_explained_by(finding: Finding, explanations: [List<Slip>], roster: Roster) -> Bool {
  match finding.outcome {
    :explained(slip_count, proposals) => explanations.first()?.size == slip_count
      and are_grouped(explanations, proposals, roster, finding.quarter)
    :unexplained => explanations.size == 0
    :decided_by_log(_) => false
  }
}

pub fn examine_all(records: Records, max_slips: Int) -> List<Finding> {
  claim result.size == records.quarters.size
  claim every at, finding in result { finding.quarter == records.quarters[at] }

  // Unless the log decides, the report gets just the explanations that the search finds.
  claim every finding in result {
    if not finding.quarter.rulings.has(:go_by_log)
        and search.smallest_explanations(records.roster, finding.quarter, max_slips) returns found {
      is_explained_by(finding, found, records.roster)
    }
  }

  claim every finding in result {
    if finding.quarter.rulings.has(:go_by_log) { is_decided_by_log(finding, records.roster) }
  }

  records.quarters.map(quarter => examine(records.roster, quarter, max_slips))
}

fn examine(roster: Roster, quarter: Quarter, max_slips: Int) -> Finding {
  if quarter.goes_by_log() { return follow_log(roster, quarter) }
  gather(roster, quarter, search.smallest_explanations(roster, quarter, max_slips))
}

fn follow_log(roster: Roster, quarter: Quarter) -> Finding {
  logged = version.from_log(roster, quarter)
    else panic("a ruling to go by the log is refused if it can't be followed")
  Finding {
    quarter,
    outcome: :decided_by_log(logged),
    possible_sheets: [logged.sheet],
    possible_logs: [logged.plays],
  }
}

fn gather(roster: Roster, quarter: Quarter, explanations: [List<Slip>]) -> Finding {
  claim result.quarter == quarter
  claim is_explained_by(result, explanations, roster)
  claim if explanations.size > 0 {
    result.possible_logs.size == explanations.size and every at, plays in result.possible_logs {
      plays == slip_effects.corrected_log(quarter.plays, explanations[at])
    }
  }

  // An unexplained quarter has the log as it was written, and just the sheets that bound it.
  claim if explanations.size == 0 {
    result.possible_logs == [quarter.plays]
      and result.possible_sheets == unexplained.bounding_sheets(roster, quarter)
  }

  if explanations.is_empty() {
    possible_sheets = unexplained.bounding_sheets(roster, quarter)
    return Finding {
      quarter,
      outcome: :unexplained,
      possible_sheets,
      possible_logs: [quarter.plays],
    }
  }

  var by_figures = Map<Sheet, Proposal>(), possible_logs = List<List<Play>>()
  for done, explanation in explanations {
    invariant every sheet, proposal in by_figures {
      proposal.version.sheet == sheet
        and proposal.explanations.size > 0
        and every listed in proposal.explanations {
          explanations.has(listed) and leads_to(listed, sheet, roster, quarter)
        }
    }

    invariant every listed in explanations[..done] {
      any _, proposal in by_figures { proposal.explanations.has(listed) }
    }

    invariant possible_logs.size == done and every at, plays in possible_logs {
      plays == slip_effects.corrected_log(quarter.plays, explanations[at])
    }

    corrected = version.correct(roster, quarter, explanation)
      else panic("the search proposed corrections that don't fit the records or the rulings")

    // Passing that check is what gives a version all of its rules.
    prove leads_to(explanation, corrected.sheet, roster, quarter)
    edit proposal =
      by_figures.get_or_insert(corrected.sheet, Proposal { version: corrected, explanations: [] })
    proposal.explanations.push(explanation)
    possible_logs.push(corrected.plays)
  }

  Finding {
    quarter,
    outcome: :explained(explanations[0].size, by_figures.values()),
    possible_sheets: by_figures.keys(),
    possible_logs,
  }
}

// What would have been shown without a quarter's rulings, if they exclude all of it.
pub type Overruled =
  | nothing
  | agreement  // The records agree with each other, but not with the rulings.
  | explanations(slip_count: Size)

pub fn Finding.overruled(self, roster: Roster, max_slips: Int) -> Overruled {
  if @quarter.rulings.is_empty() { return :nothing }

  // Unless it brings someone on at the end, an explanation that fits is found without the rulings
  // too. Then only a smaller one can have been overruled, which is much quicker to look for.
  limit = match @outcome {
    :decided_by_log(_) => return :nothing
    :explained(slip_count, proposals) if not all_have_entrance_at_end(proposals, @quarter) =>
      slip_count - 1
    :explained(_, _) | :unexplained => max_slips
  }

  unruled = search.smallest_explanations(roster, Quarter { ..@quarter, rulings: [] }, limit)
  smallest = unruled.first() else return :nothing
  if smallest.is_empty() { :agreement } else { :explanations(smallest.size) }
}

fn all_have_entrance_at_end(proposals: [Proposal], quarter: Quarter) -> Bool {
  proposals.all(proposal => {
    proposal.explanations.all(explanation => explanation.any(slip => slip.is_at_end_of(quarter)))
  })
}
