// What the statistics and the disputes have to allow for in a quarter that has no explanation.
import ./game { Figure, Quarter, Roster, Row, Score, Sheet, Team }
import ./replay
import ./whole_game { value_in }

spec fn spans_both_records(sheets: [Sheet], roster: Roster, quarter: Quarter) -> Bool {
  (quarter.rulings.size > 0 or sheets.has(quarter.sheet))
    and (any sheet in sheets { has_unruled_rows(sheet, quarter.sheet.rows, quarter) })
    and any logged: List<Row> {
      logged.size == roster.members.size
        and (every player, row in logged { replay.is_tally_of(row, quarter.plays, player) })
        and any sheet in sheets { has_unruled_rows(sheet, logged, quarter) }
    }
}

// The sheet has these rows' figures wherever there's no ruling.
spec fn has_unruled_rows(sheet: Sheet, rows: [Row], quarter: Quarter) -> Bool {
  sheet.rows.size == rows.size and every player, row in sheet.rows {
    (game.is_ruled(quarter, :points(player)) or row.points == rows[player].points)
      and (game.is_ruled(quarter, :fouls(player)) or row.fouls == rows[player].fouls)
  }
}

spec fn has_ruled_figures(sheet: Sheet, quarter: Quarter) -> Bool {
  allows(quarter, :total(:home), sheet.totals.home)
    and allows(quarter, :total(:away), sheet.totals.away)
    and every player, row in sheet.rows {
      allows(quarter, :points(player), row.points) and allows(quarter, :fouls(player), row.fouls)
    }
}

spec fn allows(quarter: Quarter, figure: Figure, value: Int) -> Bool {
  not game.is_ruled(quarter, figure) or game.is_ruled_to_be(quarter, figure, value)
}

spec fn has_best_case(sheets: [Sheet], team: Team, opponent: Team) -> Bool {
  any best in sheets {
    every sheet in sheets {
      value_in(sheet, :total(team)) <= value_in(best, :total(team))
        and value_in(sheet, :total(opponent)) >= value_in(best, :total(opponent))
    }
  }
}

// With no explanation, either record may be right about each figure that isn't ruled. These are the
// two records, and the mixtures of them that are best for each team.
pub fn bounding_sheets(roster: Roster, quarter: Quarter) -> List<Sheet> {
  // They allow for both records as they were written, apart from what's ruled.
  claim spans_both_records(result, roster, quarter)

  // Nothing that the commissioner has settled is put back in doubt.
  claim every sheet in result { has_ruled_figures(sheet, quarter) }

  // Either team may have its most while the other has its least, so a winner that the box score's
  // totals allow is never ruled out.
  claim has_best_case(result, :home, :away) and has_best_case(result, :away, :home)

  logged = with_ruled_rows(quarter, replay.tally(quarter.plays, roster.members.size))
  written = ruled_scorebook(roster, quarter)
  [
    with_ruled_totals(quarter, written),
    with_ruled_totals(quarter, Sheet { rows: logged, totals: replay.add_up(roster, logged) }),
    with_ruled_totals(quarter, best_mixture(roster, written, logged, :home)),
    with_ruled_totals(quarter, best_mixture(roster, written, logged, :away)),
  ]
}

// A total that's just its column's sum follows the ruled rows. Any other may stand as written.
fn ruled_scorebook(roster: Roster, quarter: Quarter) -> Sheet {
  (written, rows) = (quarter.sheet.totals, with_ruled_rows(quarter, quarter.sheet.rows))
  (before, after) = (replay.add_up(roster, quarter.sheet.rows), replay.add_up(roster, rows))
  totals = Score {
    home: if written.home == before.home { after.home } else { written.home },
    away: if written.away == before.away { after.away } else { written.away },
  }

  Sheet { rows, totals }
}

fn with_ruled_rows(quarter: Quarter, rows: [Row]) -> List<Row> {
  List.filled_by(rows.size, player => Row {
    points: quarter.ruled_value(:points(player)) else rows[player].points,
    fouls: quarter.ruled_value(:fouls(player)) else rows[player].fouls,
  })
}

fn with_ruled_totals(quarter: Quarter, sheet: Sheet) -> Sheet {
  totals = Score {
    home: quarter.ruled_value(:total(:home)) else sheet.totals.home,
    away: quarter.ruled_value(:total(:away)) else sheet.totals.away,
  }

  Sheet { ..sheet, totals }
}

fn best_mixture(roster: Roster, written: Sheet, logged: [Row], favored: Team) -> Sheet {
  require written.rows.size == logged.size
  claim every team: Team {
    if team == favored {
      value_in(result, :total(team))
        >= max(value_in(written, :total(team)), replay.sum_of_players(roster, logged, team))
    } else {
      value_in(result, :total(team))
        <= min(value_in(written, :total(team)), replay.sum_of_players(roster, logged, team))
    }
  }

  rows = List.filled_by(logged.size, player => {
    (row, team) = (written.rows[player], roster.members[player].team)
    Row { ..row, points: best_for(favored, team, row.points, logged[player].points) }
  })

  sums = replay.add_up(roster, rows)
  totals = Score {
    home: best_for(favored, :home, written.totals.home, sums.home),
    away: best_for(favored, :away, written.totals.away, sums.away),
  }

  Sheet { rows, totals }
}

// Chooses between two counts of the points that `scorer` made.
fn best_for(favored: Team, scorer: Team, a: Int, b: Int) -> Int {
  if scorer == favored { max(a, b) } else { min(a, b) }
}
