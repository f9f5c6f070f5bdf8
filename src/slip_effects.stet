// What a set of slips says about the two records. Only claims use this module, so that a mistake in
// the code that applies the slips can't be in here too.
import ./game { Credit, Player, Roster, Sheet, Team }
import ./replay
import ./slips { Slip }

// Each figure is the written one, with what the scorebook's slips add to it or take from it.
pub spec fn is_corrected_sheet(
  proposed: Sheet,
  roster: Roster,
  written: Sheet,
  explanation: [Slip],
) -> Bool {
  proposed.rows.size == written.rows.size
    and proposed.totals.home
      == written.totals.home + explanation.sum(slip => total_change(slip, roster, written, :home))
    and proposed.totals.away
      == written.totals.away + explanation.sum(slip => total_change(slip, roster, written, :away))
    and every player, row in proposed.rows {
      row.points
          == written.rows[player].points + explanation.sum(slip => points_change(slip, player))
        and row.fouls
          == written.rows[player].fouls + explanation.sum(slip => fouls_change(slip, player))
    }
}

spec fn points_change(slip: Slip, player: Int) -> Int {
  :book(mistake) = slip else return 0
  points_for(mistake.actual, player) - points_for(mistake.written, player)
}

spec fn fouls_change(slip: Slip, player: Int) -> Int {
  :book(mistake) = slip else return 0
  fouls_for(mistake.actual, player) - fouls_for(mistake.written, player)
}

spec fn total_change(slip: Slip, roster: Roster, written: Sheet, team: Team) -> Int {
  match slip {
    :book(mistake) if mistake.is_in_total =>
      team_points_for(mistake.actual, roster, team) - team_points_for(mistake.written, roster, team)
    :wrong_total(miscounted) if miscounted == team => replay.sum_of_players(
      roster, written.rows, team,
    ) - if team is :home { written.totals.home } else { written.totals.away }
    else => 0
  }
}

spec fn points_for(entry: Credit?, player: Int) -> Int {
  credit = entry else return 0
  if credit.player != player { return 0 }
  match credit.stat {
    :foul => 0
    :free_throw => 1
    :two => 2
    :three => 3
  }
}

spec fn fouls_for(entry: Credit?, player: Int) -> Int {
  if entry is some(credit) and credit.player == player and credit.stat is :foul { 1 } else { 0 }
}

spec fn team_points_for(entry: Credit?, roster: Roster, team: Team) -> Int {
  credit = entry else return 0
  if roster.members.get(credit.player)?.team == team { points_for(entry, credit.player) } else { 0 }
}
