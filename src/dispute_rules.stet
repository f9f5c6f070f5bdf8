// When each kind of dispute is due, in terms of the versions of the game. Only claims use this.
import ./disputes { Dispute }
import ./findings { Finding }
import ./game { Play, Player, Records, Roster, Sheet }
import ./replay
import ./whole_game { is_range_of, is_version, total }

// Whether the dispute has grounds, and gives the right figures.
pub spec fn is_due(dispute: Dispute, records: Records, findings: [Finding], limit: Int) -> Bool {
  match dispute {
    :winner(margins) => may_change_winner(findings, official_margin(records))
      and is_range_of(margins, findings, :margin)
    :overtime(quarter, margins) => 4 <= quarter < findings.size
      and may_change_winner(findings[..quarter], 0)
      and is_range_of(margins, findings[..quarter], :margin)
    :foul_limit(player, written, fouls, changed) => may_change_foul_out(
      records, findings, player, limit,
    )
      and written == total(scorebook(records), :fouls(player))
      and is_range_of(fouls, findings, :fouls(player))
      and are_changed_quarters(changed, records, findings, player)
    :played_on(player, quarter) => quarter < findings.size
      and may_have_played_on(records.roster, findings, quarter, player, limit)
    :unexplained(quarter) => quarter < findings.size and findings[quarter].outcome is :unexplained
  }
}

pub spec fn scorebook(records: Records) -> [Sheet] {
  records.quarters.map(quarter => quarter.sheet)
}

pub spec fn official_margin(records: Records) -> Int {
  game.written_total(records, :home) - game.written_total(records, :away)
}

// Some version has another winner than this margin gives, or makes or breaks a tie.
pub spec fn may_change_winner(findings: [Finding], margin: Int) -> Bool {
  any chosen: List<Sheet> {
    is_version(chosen, findings)
      and ((total(chosen, :margin) > 0) != (margin > 0)
        or (total(chosen, :margin) < 0) != (margin < 0))
  }
}

// Some version changes the player's fouls, and it or the scorebook has the player at the limit.
pub spec fn may_change_foul_out(
  records: Records,
  findings: [Finding],
  player: Player,
  limit: Int,
) -> Bool {
  any chosen: List<Sheet> {
    is_version(chosen, findings) and changes_foul_out(chosen, scorebook(records), player, limit)
  }
}

pub spec fn changes_foul_out(
  chosen: [Sheet],
  written: [Sheet],
  player: Player,
  limit: Int,
) -> Bool {
  max(total(chosen, :fouls(player)), total(written, :fouls(player))) >= limit
    and any at in 0..min(chosen.size, written.size) {
      whole_game.value_in(chosen[at], :fouls(player))
        != whole_game.value_in(written[at], :fouls(player))
    }
}

// These are just the quarters in which some version changes the player's fouls.
pub spec fn are_changed_quarters(
  listed: [Size],
  records: Records,
  findings: [Finding],
  player: Player,
) -> Bool {
  (every at in listed { at < findings.size })
    and every at in 0..min(findings.size, records.quarters.size) {
      listed.has(at) == any sheet in findings[at].possible_sheets {
        whole_game.value_in(sheet, :fouls(player))
          != whole_game.value_in(records.quarters[at].sheet, :fouls(player))
      }
    }
}

// After some version of the earlier quarters, the player plays on in some reading of this one.
pub spec fn may_have_played_on(
  roster: Roster,
  findings: [Finding],
  quarter: Int,
  player: Player,
  limit: Int,
) -> Bool {
  finding = findings.get(quarter) else return false
  any earlier: List<Sheet> {
    is_version(earlier, findings[..quarter]) and any plays in finding.possible_logs {
      plays_on(roster, plays, player, limit - total(earlier, :fouls(player)))
    }
  }
}

pub spec fn plays_on(roster: Roster, plays: [Play], player: Player, fouls_left: Int) -> Bool {
  any at in 0..plays.size {
    replay.times_credited(plays[..at], player, :foul) >= fouls_left
      and is_in_play(roster, plays[..at], plays[at], player)
  }
}

pub spec fn is_in_play(roster: Roster, before: [Play], play: Play, player: Player) -> Bool {
  match play {
    :starts(who) | :substitution(who, _) | :enters(who) => who == player
    :leaves(_) => false
    :credit(credit) if credit.player == player => true
    :credit(credit) if credit.stat is :free_throw => replay.is_on_court(before, player)
      and roster.members.get(credit.player)?.team == roster.members.get(player)?.team
    :credit(_) => replay.is_on_court(before, player)
  }
}
