// Turns a quarter's explanations into the versions that are put to the commissioner.
import ./game { Play, Quarter, Records, Roster, Sheet }
import ./replay
import ./search
import ./slip_effects
import ./slips { Slip }
import ./unexplained
import ./version { Version }

// A version, and all the explanations that lead to its figures. It has none if the log decides.
pub data Proposal { version: Version, explanations: List<List<Slip>> }

pub type Finding {
  pub readonly quarter: Quarter,
  pub readonly proposals: List<Proposal>,     // empty if the quarter is unexplained
  pub readonly possible_sheets: List<Sheet>,  // what the statistics have to allow for
  pub readonly possible_logs: List<List<Play>>,
}
  // The disputes and the box score are worked out from just the versions that are shown.
  claim @possible_sheets.size > 0
  claim @proposals.size == 0
    or @possible_sheets == @proposals.map(proposal => proposal.version.sheet)

// These slips, and no other change, bring both records to this sheet without breaking a rule.
spec fn leads_to(explanation: [Slip], sheet: Sheet, roster: Roster, quarter: Quarter) -> Bool {
  plays = slip_effects.corrected_log(quarter.plays, explanation)
  slip_effects.is_corrected_sheet(sheet, roster, quarter, explanation)
    and slip_effects.fits_rulings(quarter, explanation, sheet)
    and replay.never_credits_the_bench(plays)
    and replay.never_has_six_on(roster, plays)
    and sheet.totals.home == replay.sum_of_players(roster, sheet.rows, :home)
    and sheet.totals.away == replay.sum_of_players(roster, sheet.rows, :away)
    and every player, row in sheet.rows { replay.is_tally_of(row, plays, player) }
}

// There's one version. It has the log as it was written and that log's figures, and breaks no rule.
spec fn is_decided_by_log(finding: Finding, roster: Roster) -> Bool {
  plays = finding.quarter.plays
  finding.proposals is [proposal]
    and proposal.explanations.size == 0
    and finding.possible_logs == [plays]
    and replay.is_sheet_of(proposal.version.sheet, roster, plays)
    and slip_effects.fits_rulings(finding.quarter, [], proposal.version.sheet)
    and replay.never_credits_the_bench(plays)
    and replay.never_has_six_on(roster, plays)
}

// No explanation is lost or made up, and each is listed under the figures that it leads to.
spec fn are_grouped(
  explanations: [List<Slip>],
  proposals: [Proposal],
  roster: Roster,
  quarter: Quarter,
) -> Bool {
  (every explanation in explanations {
    any proposal in proposals { proposal.explanations.has(explanation) }
  })
    and every proposal in proposals {
      proposal.explanations.size > 0 and every explanation in proposal.explanations {
        explanations.has(explanation)
          and leads_to(explanation, proposal.version.sheet, roster, quarter)
      }
    }
}

pub fn examine_all(records: Records, max_slips: Int) -> List<Finding> {
  claim result.size == records.quarters.size
  claim every at, finding in result { finding.quarter == records.quarters[at] }

  // Unless the log decides, the report gets just the explanations that the search finds.
  claim every finding in result {
    if not finding.quarter.rulings.has(:go_by_log)
        and search.smallest_explanations(records.roster, finding.quarter, max_slips) returns found {
      are_grouped(found, finding.proposals, records.roster, finding.quarter)
    }
  }

  claim every finding in result {
    if finding.quarter.rulings.has(:go_by_log) { is_decided_by_log(finding, records.roster) }
  }

  records.quarters.map(quarter => examine(records.roster, quarter, max_slips))
}

fn examine(roster: Roster, quarter: Quarter, max_slips: Int) -> Finding {
  if quarter.goes_by_log() { return follow_log(roster, quarter) }
  gather(roster, quarter, search.smallest_explanations(roster, quarter, max_slips))
}

fn follow_log(roster: Roster, quarter: Quarter) -> Finding {
  logged = version.from_log(roster, quarter)
    else panic("a ruling to go by the log is refused if it can't be followed")
  Finding {
    quarter,
    proposals: [Proposal { version: logged, explanations: [] }],
    possible_sheets: [logged.sheet],
    possible_logs: [logged.plays],
  }
}

fn gather(roster: Roster, quarter: Quarter, explanations: [List<Slip>]) -> Finding {
  claim result.quarter == quarter
  claim are_grouped(explanations, result.proposals, roster, quarter)
  claim if explanations.size > 0 {
    result.possible_logs.size == explanations.size and every at, plays in result.possible_logs {
      plays == slip_effects.corrected_log(quarter.plays, explanations[at])
    }
  }

  // An unexplained quarter has the log as it was written, and just the sheets that bound it.
  claim if explanations.size == 0 {
    result.possible_logs == [quarter.plays]
      and result.possible_sheets == unexplained.bounding_sheets(roster, quarter)
  }

  if explanations.is_empty() {
    possible_sheets = unexplained.bounding_sheets(roster, quarter)
    return Finding { quarter, proposals: [], possible_sheets, possible_logs: [quarter.plays] }
  }

  var by_figures = Map<Sheet, Proposal>(), possible_logs = List<List<Play>>()
  for done, explanation in explanations {
    invariant every sheet, proposal in by_figures {
      proposal.version.sheet == sheet
        and proposal.explanations.size > 0
        and every listed in proposal.explanations {
          explanations.has(listed) and leads_to(listed, sheet, roster, quarter)
        }
    }

    invariant every listed in explanations[..done] {
      any _, proposal in by_figures { proposal.explanations.has(listed) }
    }

    invariant possible_logs.size == done and every at, plays in possible_logs {
      plays == slip_effects.corrected_log(quarter.plays, explanations[at])
    }

    corrected = version.correct(roster, quarter, explanation)
      else panic("the search proposed corrections that don't fit the records or the rulings")

    // Passing that check is what gives a version all of its rules.
    prove leads_to(explanation, corrected.sheet, roster, quarter)
    edit proposal =
      by_figures.get_or_insert(corrected.sheet, Proposal { version: corrected, explanations: [] })
    proposal.explanations.push(explanation)
    possible_logs.push(corrected.plays)
  }

  Finding {
    quarter,
    proposals: by_figures.values(),
    possible_sheets: by_figures.keys(),
    possible_logs,
  }
}

// How many slips the smallest explanations have, or none if the quarter has no explanations.
pub fn Finding.slip_count(self) -> Size? { (try @proposals.first()).explanations.first()?.size }

pub fn Finding.is_unexplained(self) -> Bool { @proposals.is_empty() }

// How many slips would do without the rulings, if they exclude every explanation that would have
// been shown. That's 0 if the records agree, and none if the log decides.
pub fn Finding.overruled_slip_count(self, roster: Roster, max_slips: Int) -> Size? {
  if @quarter.rulings.is_empty() or @quarter.goes_by_log() { return none }

  // Unless it brings someone on at the end, an explanation that fits is found without the rulings
  // too. Then only a smaller one can have been overruled, which is much quicker to look for.
  kept = @proposals
    .flat_map(proposal => proposal.explanations)
    .filter(explanation => not explanation.any(slip => slip.is_at_end_of(@quarter)))
  limit = if kept.first() is some(explanation) { explanation.size - 1 } else { max_slips }
  search.smallest_explanations(roster, Quarter { ..@quarter, rulings: [] }, limit).first()?.size
}
