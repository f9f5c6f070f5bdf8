// A version of a quarter is both records with some slips corrected. The search only proposes
// slips. This module applies them, and refuses any set that leaves the records in disagreement,
// with each other or with a ruling. If the log decides the quarter, its version has no slips.
part proofs/version

import ./game { Credit, Play, Player, Quarter, Roster, Sheet }
import ./replay
import ./slip_effects
import ./slips { BookSlip, Slip }

// Only `correct` and `from_log` can make one.
pub type Version { pub readonly plays: List<Play>, pub readonly sheet: Sheet }

pub fn correct(roster: Roster, quarter: Quarter, explanation: [Slip]) -> Version? {
  claim if result is some(proposed) {
    replay.never_credits_the_bench(proposed.plays)
      and replay.never_has_six_on(roster, proposed.plays)
      and proposed.sheet.totals.home == replay.sum_of_players(roster, proposed.sheet.rows, :home)
      and proposed.sheet.totals.away == replay.sum_of_players(roster, proposed.sheet.rows, :away)
  }

  claim if result is some(proposed) {
    proposed.sheet.rows.size == roster.members.size and every player, row in proposed.sheet.rows {
      replay.is_tally_of(row, proposed.plays, player)
    }
  }

  claim if result is some(proposed) {
    slip_effects.fits_rulings(quarter, explanation, proposed.sheet)
  }

  // It differs from the scorebook by the listed slips alone.
  claim if result is some(proposed) {
    slip_effects.is_corrected_sheet(proposed.sheet, roster, quarter, explanation)
  }

  // It differs from the log by the listed slips alone.
  claim if result is some(proposed) {
    slip_effects.has_no_clash(quarter.plays, explanation)
      and proposed.plays == slip_effects.corrected_log(quarter.plays, explanation)
  }

  // A slip in the scorebook never changes the log.
  claim if result is some(proposed)
      and explanation.all(slip => slip is :book(_) | :wrong_total(_)) {
    proposed.plays == quarter.plays
  }

  // A slip in the log never changes one of the scorebook's figures.
  claim if result is some(proposed)
      and explanation.all(slip => slip is not :book(_) | :wrong_total(_)) {
    proposed.sheet == quarter.sheet
  }

  if has_clashing_slips(quarter.plays, explanation) { return none }
  plays = try with_missed_credits(corrected_plays(quarter.plays, explanation), explanation)
  proof if explanation.all(slip => slip is :book(_) | :wrong_total(_)) {
    log_is_left_alone(quarter.plays, explanation)
  }

  sheet = corrected_sheet(roster, quarter, explanation)
  if not replay.conflicts(roster, plays).is_empty() { return none }
  if sheet.rows != replay.tally(plays, roster.members.size) { return none }
  if sheet.totals != replay.add_up(roster, sheet.rows) { return none }
  if not has_miswritten_plays(plays, explanation) { return none }
  if not fits_rulings(quarter, explanation, sheet) { return none }
  Version { plays, sheet }
}

// The log as it was written, with its own figures. Returns none if it credits the bench, has six on
// or goes against a ruling.
pub fn from_log(roster: Roster, quarter: Quarter) -> Version? {
  claim if result is some(logged) {
    logged.plays == quarter.plays
      and replay.is_sheet_of(logged.sheet, roster, quarter.plays)
      and replay.never_credits_the_bench(logged.plays)
      and replay.never_has_six_on(roster, logged.plays)
      and slip_effects.fits_rulings(quarter, [], logged.sheet)
  }

  sheet = replay.tally_sheet(roster, quarter.plays)
  if replay.first_breach(roster, quarter.plays) is not none { return none }
  if not fits_rulings(quarter, [], sheet) { return none }
  Version { plays: quarter.plays, sheet }
}

fn fits_rulings(quarter: Quarter, explanation: [Slip], sheet: Sheet) -> Bool {
  claim result == slip_effects.fits_rulings(quarter, explanation, sheet)

  quarter.rulings.all(ruling => match ruling {
    :figure(figure, value) => sheet.figure(figure) == value
    :go_by_log => sheet.rows == replay.tally(quarter.plays, sheet.rows.size)
    :stands(line) => not explanation.any(slip => {
      slip is :misread(at, _) | :extra_play(at) and quarter.line_numbers[at] == line
    })
  })
}

fn has_clashing_slips(logged: [Play], explanation: [Slip]) -> Bool {
  claim result == not slip_effects.has_no_clash(logged, explanation)

  var readings = List.filled(logged.size, 0), moves = List.filled(logged.size, 0)
  for done, slip in explanation {
    invariant every at in 0..logged.size {
      readings[at] == explanation[..done].count(other => slip_effects.changes_reading(other, at))
    }

    invariant every at in 0..logged.size {
      moves[at] == explanation[..done].count(other => slip_effects.changes_place(other, at))
    }

    if slip is :misread(at, _) | :extra_play(at) { readings[at] += 1 }
    if slip is :extra_play(at) { moves[at] += 1 }
    if slip is :misplaced(move) { moves[move.at] += 1 }
  }

  readings.any(count => count > 1)
    or moves.any(count => count > 1)
    or explanation.any(slip => slip is :misplaced(move) and explanation.has(:extra_play(move.past)))
}

// Corrects all of the log's slips but the missed baskets and fouls.
fn corrected_plays(logged: [Play], explanation: [Slip]) -> List<Play> {
  claim result == slip_effects.all_places(logged, explanation)

  var readings = List<Play?>()
  for play in logged { readings.push(play) }
  for done, slip in explanation {
    invariant every at in 0..logged.size {
      readings[at] == slip_effects.reading(logged, explanation[..done], at)
    }

    match slip {
      :misread(at, actual) => readings[at] = actual
      :extra_play(at) => readings[at] = none
      :misplaced(_)
        | :missed_lineup_change(_, _)
        | :missed_credit(_)
        | :book(_)
        | :wrong_total(_) => {}
    }
  }

  var plays = List<Play>()
  for place, at in slips.true_order(logged.size, explanation) {
    invariant plays == slip_effects.first_places(logged, explanation, place)

    add_missed_lineup_changes(edit plays, explanation, at)
    if readings[at] is some(play) { plays.push(play) }
  }

  add_missed_lineup_changes(edit plays, explanation, logged.size)
  plays
}

fn add_missed_lineup_changes(edit plays: List<Play>, explanation: [Slip], at: Size) {
  claim plays == old plays + slip_effects.missed_lineup_changes(explanation, at)

  for slip in explanation {
    if slip is :missed_lineup_change(before, change) and before == at { plays.push(change) }
  }
}

// Nothing says when a missed basket or foul happened, so it goes where play resumes after its
// player comes in. Any sooner, and someone who has just fouled out would seem to have stayed on for
// it. Returns none if one belongs to someone who never played in the quarter.
fn with_missed_credits(take plays: List<Play>, explanation: [Slip]) -> List<Play>? {
  claim if result is some(full) {
    full == slip_effects.with_missed_credits(old plays, explanation)
  }

  for done, slip in explanation {
    invariant plays == slip_effects.with_missed_credits(old plays, explanation[..done])

    if slip is :missed_credit(credit) {
      entrance = try plays.find_where(play => play.entering() == credit.player)
      later = plays[entrance + 1..]
      wait = later.find_where(play => ends_stoppage(play, credit.player)) else later.size
      plays.insert(entrance + 1 + wait, :credit(credit))
    }
  }

  plays
}

// The clock is stopped for other players' substitutions and free throws.
fn ends_stoppage(play: Play, player: Player) -> Bool {
  play.players().has(player) or (play is :credit(credit) and credit.stat is not :free_throw)
}

fn corrected_sheet(roster: Roster, quarter: Quarter, explanation: [Slip]) -> Sheet {
  claim slip_effects.is_corrected_sheet(result, roster, quarter, explanation)

  written = quarter.sheet
  var sheet = written
  for slip in explanation {
    if slip is :book(mistake) {
      if mistake.written is some(credit) { enter(edit sheet, roster, quarter, mistake, credit, -1) }
      if mistake.actual is some(credit) { enter(edit sheet, roster, quarter, mistake, credit, 1) }
    } else if slip is :wrong_total(team) {
      sum = replay.add_up(roster, written.rows).of_team(team)
      sheet.totals.add(team, sum - written.totals.of_team(team))
    }
  }

  sheet
}

fn enter(
  edit sheet: Sheet,
  roster: Roster,
  quarter: Quarter,
  mistake: BookSlip,
  credit: Credit,
  sign: Int,
) {
  (team, points) = (roster.members[credit.player].team, sign * credit.stat.points)
  sheet.rows[credit.player].points += points
  sheet.rows[credit.player].fouls += sign * credit.stat.fouls
  if mistake.is_in_total or quarter.summed_teams.has(team) { sheet.totals.add(team, points) }
}

// The scorebook can only have missed or miswritten a play that happened, and each one only once.
fn has_miswritten_plays(plays: [Play], explanation: [Slip]) -> Bool {
  actuals =
    explanation.filter_map(slip => if slip is :book(mistake) { mistake.actual } else { none })
  actuals.all(credit => {
    actuals.count(other => other == credit) <= plays.count(play => play == :credit(credit))
  })
}
