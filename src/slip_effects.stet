// What a set of slips says about the two records. Only claims use this module, so that a mistake in
// the code that applies the slips can't be in here too.
import ./game { Credit, Play, Quarter, Roster, Sheet, Team }
import ./replay
import ./slips { Slip }
import ./whole_game

// Each figure is the written one, with what the scorebook's slips add to it or take from it.
pub spec fn is_corrected_sheet(
  proposed: Sheet,
  roster: Roster,
  quarter: Quarter,
  explanation: [Slip],
) -> Bool {
  written = quarter.sheet
  proposed.rows.size == written.rows.size
    and proposed.totals.home
      == written.totals.home + explanation.sum(slip => total_change(slip, roster, quarter, :home))
    and proposed.totals.away
      == written.totals.away + explanation.sum(slip => total_change(slip, roster, quarter, :away))
    and every player, row in proposed.rows {
      row.points
          == written.rows[player].points + explanation.sum(slip => points_change(slip, player))
        and row.fouls
          == written.rows[player].fouls + explanation.sum(slip => fouls_change(slip, player))
    }
}

spec fn points_change(slip: Slip, player: Int) -> Int {
  :book(mistake) = slip else return 0
  points_for(mistake.actual, player) - points_for(mistake.written, player)
}

spec fn fouls_change(slip: Slip, player: Int) -> Int {
  :book(mistake) = slip else return 0
  fouls_for(mistake.actual, player) - fouls_for(mistake.written, player)
}

spec fn total_change(slip: Slip, roster: Roster, quarter: Quarter, team: Team) -> Int {
  written = quarter.sheet
  match slip {
    :book(mistake) if mistake.is_in_total or quarter.summed_teams.has(team) =>
      team_points_for(mistake.actual, roster, team) - team_points_for(mistake.written, roster, team)
    :wrong_total(miscounted) if miscounted == team => replay.sum_of_players(
      roster, written.rows, team,
    ) - if team is :home { written.totals.home } else { written.totals.away }
    else => 0
  }
}

spec fn points_for(entry: Credit?, player: Int) -> Int {
  credit = entry else return 0
  if credit.player != player { return 0 }
  match credit.stat {
    :foul => 0
    :free_throw => 1
    :two => 2
    :three => 3
  }
}

spec fn fouls_for(entry: Credit?, player: Int) -> Int {
  if entry is some(credit) and credit.player == player and credit.stat is :foul { 1 } else { 0 }
}

spec fn team_points_for(entry: Credit?, roster: Roster, team: Team) -> Int {
  credit = entry else return 0
  if roster.members.get(credit.player)?.team == team { points_for(entry, credit.player) } else { 0 }
}

// The logged plays in their true order and as they really were, with the missed ones put in.
pub spec fn corrected_log(logged: [Play], explanation: [Slip]) -> [Play] {
  with_missed_credits(all_places(logged, explanation), explanation)
}

// Every place of the log, and then the changes of lineup that were missed after its last play.
pub spec fn all_places(logged: [Play], explanation: [Slip]) -> [Play] {
  first_places(logged, explanation, logged.size) + missed_lineup_changes(explanation, logged.size)
}

// The first `count` places of the log, each with the play that belongs there.
pub spec fn first_places(logged: [Play], explanation: [Slip], count: Int) -> [Play] {
  if count <= 0 { return [] }
  at = true_order(logged.size, explanation).get(count - 1) else return []
  first_places(logged, explanation, count - 1)
    + missed_lineup_changes(explanation, at)
    + if reading(logged, explanation, at) is some(play) { [play] } else { [] }
}

// Where the log has the play that really came in each place. The early plays are moved first, from
// the bottom of the log up, and then the late ones, from the top down.
pub spec fn true_order(count: Int, explanation: [Slip]) -> [Int] {
  with_late_moves(count, explanation, count)
}

// The order once the early plays from `first` on have been moved.
pub spec fn with_early_moves(count: Int, explanation: [Slip], first: Int) -> [Int] {
  if first >= count { return range_list(0, count) }
  order = with_early_moves(count, explanation, first + 1)
  past = destination(explanation, first) else return order
  if past > first { moved(order, first, past) } else { order }
}

// The order once the late plays before `end` have been moved too.
pub spec fn with_late_moves(count: Int, explanation: [Slip], end: Int) -> [Int] {
  if end <= 0 { return with_early_moves(count, explanation, 0) }
  order = with_late_moves(count, explanation, end - 1)
  past = destination(explanation, end - 1) else return order
  if past < end - 1 { moved(order, end - 1, past) } else { order }
}

// The play that this one is said to move next to.
pub spec fn destination(explanation: [Slip], position: Int) -> Size? {
  last = explanation.last() else return none
  if last is :misplaced(move) and move.at == position { return move.past }
  destination(explanation[..explanation.size - 1], position)
}

pub spec fn moved(order: [Int], position: Int, past: Int) -> [Int] {
  from = order.find(position) else return order
  others = order[..from] + order[from + 1..]
  neighbor = others.find(past) else return order
  to = if position < past { neighbor + 1 } else { neighbor }
  others[..to] + [position] + others[to..]
}

// What the logged play really was, or none if it didn't happen.
pub spec fn reading(logged: [Play], explanation: [Slip], position: Int) -> Play? {
  last = explanation.last() else return logged.get(position)
  match last {
    :misread(at, actual) if at == position => actual
    :extra_play(at) if at == position => none
    else => reading(logged, explanation[..explanation.size - 1], position)
  }
}

pub spec fn missed_lineup_changes(explanation: [Slip], position: Int) -> [Play] {
  explanation.flat_map(slip => match slip {
    :missed_lineup_change(before, change) if before == position => [change]
    else => []
  })
}

// Each goes after its player first comes onto the court, and after the lineup changes and free
// throws of others that directly follow.
pub spec fn with_missed_credits(plays: [Play], explanation: [Slip]) -> [Play] {
  last = explanation.last() else return plays
  others = with_missed_credits(plays, explanation[..explanation.size - 1])
  :missed_credit(credit) = last else return others
  entrance = others.find_where(play => {
    play is :starts(who) | :substitution(who, _) | :enters(who) and who == credit.player
  }) else return others

  later = others[entrance + 1..]
  wait = later.find_where(play => match play {
    :starts(who) | :leaves(who) | :enters(who) => who == credit.player
    :substitution(entering, leaving) => entering == credit.player or leaving == credit.player
    :credit(next) => next.player == credit.player or next.stat is :two | :three | :foul
  }) else later.size

  others[..entrance + 1 + wait] + [Play.credit(credit)] + others[entrance + 1 + wait..]
}

pub spec fn changes_reading(slip: Slip, position: Int) -> Bool {
  slip is :misread(at, _) | :extra_play(at) and position == at
}

pub spec fn changes_place(slip: Slip, position: Int) -> Bool {
  match slip {
    :extra_play(at) => position == at
    :misplaced(move) => position == move.at
    :misread(_, _) | :missed_lineup_change(_, _) | :missed_credit(_) => false
    :book(_) | :wrong_total(_) => false
  }
}

spec fn moves_next_to_extra_play(explanation: [Slip]) -> Bool {
  any slip in explanation {
    slip is :misplaced(move) and explanation.has(:extra_play(move.past))
  }
}

// No play is read in two ways, moved twice or put next to one that didn't happen, so no listed slip
// can undo or overwrite another.
pub spec fn has_no_clash(logged: [Play], explanation: [Slip]) -> Bool {
  not moves_next_to_extra_play(explanation) and every position in 0..logged.size {
    explanation.count(slip => changes_reading(slip, position)) <= 1
      and explanation.count(slip => changes_place(slip, position)) <= 1
  }
}

// The sheet has each ruled figure, and each play on a line that stands is read just as it's logged.
// Going by the log rules every player's figures.
pub spec fn fits_rulings(quarter: Quarter, explanation: [Slip], sheet: Sheet) -> Bool {
  every ruling in quarter.rulings {
    match ruling {
      :figure(figure, value) => whole_game.value_in(sheet, figure) == value
      :go_by_log => every player, row in sheet.rows {
        replay.is_tally_of(row, quarter.plays, player)
      }
      :stands(line) => every at, number in quarter.line_numbers {
        if number == line {
          every slip in explanation { not changes_reading(slip, at) }
        }
      }
    }
  }
}
