// Finds what the commissioner has to rule on.
import ./doubt { Range }
import ./findings { Finding }
import ./game { Play, Player, Records, Roster }

// A margin is the home team's points less the away team's.
pub type Dispute =
  | winner(margin: Range)
  | overtime(quarter: Size, margin_before: Range)  // It was played, but may not have been due.
  | foul_limit(player: Player, written: Int, fouls: Range)
  | played_on(player: Player, quarter: Size)  // after reaching the foul limit
  | unexplained(quarter: Size)

pub fn find(records: Records, quarters: [Finding], foul_limit: Int) -> List<Dispute> {
  var disputes = List<Dispute>()
  by_quarter = margins(quarters)
  if doubt.is_winner_in_doubt(records.official_result().margin(), by_quarter) {
    disputes.push(:winner(doubt.range_of_sum(by_quarter)))
  }

  for quarter in game.regular_quarters..quarters.size {
    if doubt.is_winner_in_doubt(0, by_quarter[..quarter]) {
      disputes.push(:overtime(quarter, doubt.range_of_sum(by_quarter[..quarter])))
    }
  }

  for player in 0..records.roster.members.size {
    written = records.quarters.map(quarter => quarter.sheet.rows[player].fouls)
    fouls = findings.values(quarters, :fouls(player))
    if doubt.is_foul_limit_in_doubt(written, fouls, foul_limit) {
      disputes.push(:foul_limit(player, written.sum(), doubt.range_of_sum(fouls)))
    }

    for quarter, finding in quarters {
      fouls_left = foul_limit - doubt.range_of_sum(fouls[..quarter]).high
      if finding.possible_logs.any(plays => plays_on(records.roster, plays, player, fouls_left)) {
        disputes.push(:played_on(player, quarter))
        break
      }
    }
  }

  for quarter, finding in quarters {
    if finding.is_unexplained() { disputes.push(:unexplained(quarter)) }
  }

  disputes
}

pub fn margins(quarters: [Finding]) -> List<List<Int>> { findings.values(quarters, :margin) }

// Whether the player comes in with no fouls left, or is still on the court when play goes on.
fn plays_on(roster: Roster, plays: [Play], player: Player, fouls_at_start: Int) -> Bool {
  var fouls_left = fouls_at_start, is_playing = false
  for play in plays {
    if fouls_left <= 0 and takes_part(roster, play, player, is_playing) { return true }
    if play is :credit(credit) and credit.player == player { fouls_left -= credit.stat.fouls }
    if play is :substitution(_, leaving) | :leaves(leaving) and leaving == player {
      is_playing = false
    }

    if play.entering() == player { is_playing = true }
  }

  false
}

// The other team's free throws don't count. The clock is stopped for them, and those for a player's
// last foul are easily logged before the substitution.
fn takes_part(roster: Roster, play: Play, player: Player, is_playing: Bool) -> Bool {
  :credit(credit) = play else return play.entering() == player
  is_opponent = roster.members[credit.player].team != roster.members[player].team
  credit.player == player or (is_playing and not (is_opponent and credit.stat is :free_throw))
}
