// Finds what the commissioner has to rule on.
part proofs/disputes

import ./dispute_rules as rules
import ./doubt { Range }
import ./findings { Finding, examine_all }
import ./game { Figure, Play, Player, Records, Roster, Sheet }
import ./ranges
import ./replay
import ./whole_game

// A margin is the home team's points less the away team's.
pub type Dispute =
  | winner(margin: Range)
  | overtime(quarter: Size, margin_before: Range)  // It was played, but may not have been due.
  | foul_limit(player: Player, written: Int, fouls: Range, changed_quarters: List<Size>)
  | played_on(player: Player, quarter: Size)  // after reaching the foul limit
  | unexplained(quarter: Size)

pub fn find(records: Records, findings: [Finding], foul_limit: Int) -> List<Dispute> {
  require findings.size == records.quarters.size

  // No dispute is raised without grounds, and none that has grounds is left out.
  claim every dispute in result { rules.is_due(dispute, records, findings, foul_limit) }
  claim if rules.may_change_winner(findings, rules.official_margin(records)) {
    result.any(dispute => dispute is :winner(_))
  }

  claim every quarter in 4..findings.size {
    if rules.may_change_winner(findings[..quarter], 0) {
      result.any(dispute => dispute is :overtime(named, _) and named == quarter)
    }
  }

  claim every player in 0..records.roster.members.size {
    if rules.may_change_foul_out(records, findings, player, foul_limit) {
      result.any(dispute => dispute is :foul_limit(named, _, _, _) and named == player)
    }
  }

  claim every player in 0..records.roster.members.size {
    every quarter in 0..findings.size {
      if rules.may_have_played_on(records.roster, findings, quarter, player, foul_limit) {
        result.any(
          dispute => dispute is :played_on(named, first) and named == player and first <= quarter
        )
      }
    }
  }

  claim every quarter, finding in findings {
    if finding.outcome is :unexplained { result.has(:unexplained(quarter)) }
  }

  var disputes = List<Dispute>()
  if doubtful_margins(findings, records.official_result().margin()) is some(margins) {
    disputes.push(:winner(margins))
  }

  for quarter in game.regular_quarters..findings.size {
    if doubtful_margins(findings[..quarter], 0) is some(margins) {
      disputes.push(:overtime(quarter, margins))
    }
  }

  for player in 0..records.roster.members.size {
    if foul_limit_dispute(records, findings, player, foul_limit) is some(dispute) {
      disputes.push(dispute)
    }

    if first_played_on(records.roster, findings, player, foul_limit) is some(quarter) {
      disputes.push(:played_on(player, quarter))
    }
  }

  for quarter, finding in findings {
    if finding.outcome is :unexplained { disputes.push(:unexplained(quarter)) }
  }

  disputes
}

// Rule 5 in its own words: nobody is fouled out, or let off, in a version that goes unmentioned.
pub proof fn no_foul_out_changes_unmentioned(
  records: Records,
  findings: [Finding],
  limit: Int,
  chosen: List<Sheet>,
  player: Player,
) {
  require findings.size == records.quarters.size, player < records.roster.members.size
  require whole_game.is_version(chosen, findings)

  spec is_out_in_version = whole_game.total(chosen, :fouls(player)) >= limit
  spec is_out_in_scorebook = whole_game.total(rules.scorebook(records), :fouls(player)) >= limit
  claim if is_out_in_version != is_out_in_scorebook
      and find(records, findings, limit) returns found {
    found.any(dispute => dispute is :foul_limit(named, _, _, _) and named == player)
  }
}

// Rule 8 in its own words: going by the log leaves no figure of that quarter in question, and the
// quarter isn't called unexplained.
pub proof fn the_log_settles_its_quarter(
  records: Records,
  max_slips: Int,
  limit: Int,
  at: Size,
  figure: Figure,
) {
  require at < records.quarters.size, records.quarters[at].rulings.has(:go_by_log)
  claim if examine_all(records, max_slips) returns findings
      and ranges.range(findings[at..at + 1], figure) returns range {
    range.low == range.high
  }

  claim if examine_all(records, max_slips) returns findings
      and find(records, findings, limit) returns found {
    not found.has(:unexplained(at))
  }
}

// Returns none if every version has the winner that the expected margin gives.
fn doubtful_margins(findings: [Finding], expected: Int) -> Range? {
  claim (result is not none) == rules.may_change_winner(findings, expected)
  claim if result is some(margins) { whole_game.is_range_of(margins, findings, :margin) }

  margins = ranges.range(findings, :margin)
  if doubt.is_winner_in_doubt(expected, ranges.values(findings, :margin)) { margins } else { none }
}

fn foul_limit_dispute(
  records: Records,
  findings: [Finding],
  player: Player,
  limit: Int,
) -> Dispute? {
  require findings.size == records.quarters.size
  claim (result is not none) == rules.may_change_foul_out(records, findings, player, limit)
  claim if result is some(dispute) {
    dispute is :foul_limit(named, _, _, _)
      and named == player
      and rules.is_due(dispute, records, findings, limit)
  }

  written = records.quarters.map(quarter => quarter.sheet.rows[player].fouls)
  fouls = ranges.values(findings, :fouls(player))
  possible = ranges.range(findings, :fouls(player))
  prove written.sum() == whole_game.total(rules.scorebook(records), :fouls(player))
  if not doubt.is_foul_limit_in_doubt(written, fouls, limit) { return none }
  proof an_extreme_changes_foul_out(records, findings, player, limit, fouls, possible)
  :foul_limit(player, written.sum(), possible, doubt.changed_quarters(written, fouls))
}

fn first_played_on(roster: Roster, findings: [Finding], player: Player, limit: Int) -> Size? {
  claim if result is some(first) {
    rules.may_have_played_on(roster, findings, first, player, limit)
  }

  claim every quarter in 0..(result else findings.size) {
    not rules.may_have_played_on(roster, findings, quarter, player, limit)
  }

  for quarter, finding in findings {
    fouls_left = limit - ranges.range(findings[..quarter], :fouls(player)).high
    if finding.possible_logs.any(plays => plays_on(roster, plays, player, fouls_left)) {
      return quarter
    }
  }

  none
}

// Whether the player comes in with no fouls left, or is still on the court when play goes on.
fn plays_on(roster: Roster, plays: [Play], player: Player, fouls_at_start: Int) -> Bool {
  claim result == rules.plays_on(roster, plays, player, fouls_at_start)

  var fouls_left = fouls_at_start, is_playing = false
  for at, play in plays {
    invariant fouls_left == fouls_at_start - replay.times_credited(plays[..at], player, :foul)
    invariant is_playing == replay.is_on_court(plays[..at], player)

    if fouls_left <= 0 and takes_part(roster, play, player, is_playing) { return true }
    if play is :credit(credit) and credit.player == player { fouls_left -= credit.stat.fouls }
    if play is :substitution(_, leaving) | :leaves(leaving) and leaving == player {
      is_playing = false
    }

    if play.entering() == player { is_playing = true }
  }

  false
}

// The other team's free throws don't count. The clock is stopped for them, and those for a player's
// last foul are easily logged before the substitution.
fn takes_part(roster: Roster, play: Play, player: Player, is_playing: Bool) -> Bool {
  :credit(credit) = play else return play.entering() == player
  is_opponent = roster.members[credit.player].team != roster.members[player].team
  credit.player == player or (is_playing and not (is_opponent and credit.stat is :free_throw))
}
