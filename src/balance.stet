// How far the two records are from each other and from the ruled figures, kept up to date as the
// search tries each slip.
import ./game { Credit, Figure, Player, Quarter, Roster, Row, Score, Sheet, Stat, Team }
import ./replay

// All that the slips still have to make up for, with the log as the search now reads it.
pub type Shortfall {
  pub balance: Balance,
  has_rulings: Bool,
  ruled_gaps: RuledGaps,  // for the log
  ruled_book_slips: Int,  // the fewest slips that could give the scorebook the ruled figures
}

pub fn Shortfall.new(roster: Roster, quarter: Quarter) -> Shortfall {
  Shortfall {
    balance: Balance(roster, quarter),
    has_rulings: not quarter.rulings.is_empty(),
    ruled_gaps: RuledGaps(roster, quarter, replay.tally(quarter.plays, roster.members.size)),
    ruled_book_slips: RuledGaps(roster, quarter, quarter.sheet.rows).fewest_slips(),
  }
}

// A negative count takes away.
pub fn Shortfall.add_logged(edit self, credit: Credit, count: Int) {
  @balance.add_logged(credit, count)
  if @has_rulings { @ruled_gaps.add(credit, count) }
}

// It takes at least this many more. Each record needs its own slips to reach a ruled figure.
pub fn Shortfall.fewest_slips(self) -> Int {
  if not @has_rulings { return @balance.fewest_slips() }
  max(@balance.fewest_slips(), @ruled_gaps.fewest_slips() + @ruled_book_slips)
}

pub fn Shortfall.log_has_ruled_figures(self) -> Bool { @ruled_gaps.fewest_slips() == 0 }

// How far the two records are from each other.
pub type Balance {
  points: Gaps,  // each player's figure in the log less the one in the scorebook
  fouls: Gaps,
  totals: Score,         // each team's total in the scorebook, less the sum of its rows there
  unmatched: List<Int>,  // how many of each credit the log has that no scorebook slip is about
}

pub fn Balance.new(roster: Roster, quarter: Quarter) -> Balance {
  sheet = quarter.sheet
  sums = replay.add_up(roster, sheet.rows)
  var balance = Balance {
    points: Gaps(sheet.rows.map(row => -row.points), most_per_slip: Stat.three.points),
    fouls: Gaps(sheet.rows.map(row => -row.fouls), most_per_slip: 1),
    totals: Score { home: sheet.totals.home - sums.home, away: sheet.totals.away - sums.away },
    unmatched: List.filled(roster.members.size * Stat.all.size, 0),
  }

  for play in quarter.plays {
    if play is :credit(credit) { balance.add_logged(credit, 1) }
  }

  balance
}

// In these three, a negative number takes away.
pub fn Balance.add_logged(edit self, credit: Credit, count: Int) {
  @add_written(credit, -count)
  @unmatched[slot(credit)] += count
}

pub fn Balance.add_written(edit self, credit: Credit, count: Int) {
  if credit.stat is :foul {
    @fouls.shift(credit.player, -count)
  } else {
    @points.shift(credit.player, -count * credit.stat.points)
  }
}

pub fn Balance.add_to_total(edit self, team: Team, points: Int) { @totals.add(team, points) }

pub fn Balance.total_gap(self, team: Team) -> Int { @totals.of_team(team) }
pub fn Balance.has_unmatched(self, credit: Credit) -> Bool { @unmatched[slot(credit)] > 0 }

// Whether both records have the same figure where this basket or foul counts.
pub fn Balance.agrees_on(self, credit: Credit) -> Bool {
  gaps = if credit.stat is :foul { @fouls } else { @points }
  gaps.values[credit.player] == 0
}

// No explanation can be smaller than this, since no slip changes both points and fouls.
pub fn Balance.fewest_slips(self) -> Int { @points.fewest_slips() + @fouls.fewest_slips() }

pub fn Balance.first_wrong_figure(self) -> Figure? {
  if @points.values.find_where(gap => gap != 0) is some(player) { return :points(player) }
  if @fouls.values.find_where(gap => gap != 0) is some(player) { return :fouls(player) }
  :total(try Team.all.first_where(team => @total_gap(team) != 0))
}

fn slot(credit: Credit) -> Int { credit.player * Stat.all.size + Int(credit.stat) }

// One record's figures less the ruled ones. A figure that isn't ruled never has a gap.
type RuledGaps { rows: List<RuledRow>, points: Gaps, fouls: Gaps, totals: Gaps }

// Which of the figures that a player adds to are ruled.
type RuledRow { has_points: Bool, has_fouls: Bool, total: Team? }

fn RuledGaps.new(roster: Roster, quarter: Quarter, rows: [Row]) -> RuledGaps {
  sheet = Sheet { rows, totals: replay.add_up(roster, rows) }
  points = List.filled_by(rows.size, player => ruled_gap(quarter, sheet, :points(player)))
  fouls = List.filled_by(rows.size, player => ruled_gap(quarter, sheet, :fouls(player)))
  totals = Team.all.map(team => ruled_gap(quarter, sheet, :total(team)))
  RuledGaps {
    rows: List.filled_by(rows.size, player => RuledRow(quarter, player, roster.team_of(player))),
    points: Gaps(points, most_per_slip: Stat.three.points),
    fouls: Gaps(fouls, most_per_slip: 1),
    totals: Gaps(totals, most_per_slip: Stat.three.points),
  }
}

fn RuledRow.new(quarter: Quarter, player: Player, team: Team) -> RuledRow {
  RuledRow {
    has_points: quarter.ruled_value(:points(player)) is not none,
    has_fouls: quarter.ruled_value(:fouls(player)) is not none,
    total: if quarter.ruled_value(:total(team)) is none { none } else { team },
  }
}

fn ruled_gap(quarter: Quarter, sheet: Sheet, figure: Figure) -> Int {
  if quarter.ruled_value(figure) is some(value) { sheet.figure(figure) - value } else { 0 }
}

fn RuledGaps.add(edit self, credit: Credit, count: Int) {
  row = @rows[credit.player]
  if row.has_points { @points.shift(credit.player, count * credit.stat.points) }
  if row.has_fouls { @fouls.shift(credit.player, count * credit.stat.fouls) }
  if row.total is some(team) { @totals.shift(Int(team), count * credit.stat.points) }
}

// This is 0 just when the record has every ruled figure. One slip can mend both a player's points
// and a total.
fn RuledGaps.fewest_slips(self) -> Int {
  max(@points.fewest_slips(), @totals.fewest_slips()) + @fouls.fewest_slips()
}

// Each player's or team's figure less what it's compared with, and how many slips it would take to
// bring down all the gaps above zero, and to bring up all those below.
type Gaps { values: List<Int>, most_per_slip: Int, slips_down: Int = 0, slips_up: Int = 0 }

fn Gaps.new(values: [Int], most_per_slip: Int) -> Gaps {
  var gaps = Gaps { values: List.filled(values.size, 0), most_per_slip }
  for at, gap in values { gaps.shift(at, gap) }
  gaps
}

fn Gaps.shift(edit self, at: Size, change: Int) {
  before = @values[at]
  after = before + change
  @values[at] = after
  @slips_down += @slips_above_zero(after) - @slips_above_zero(before)
  @slips_up += @slips_above_zero(-after) - @slips_above_zero(-before)
}

fn Gaps.slips_above_zero(self, gap: Int) -> Int {
  if gap > 0 { gap.ceil_div(@most_per_slip) } else { 0 }
}

// One slip can bring one gap down and another up.
fn Gaps.fewest_slips(self) -> Int { max(@slips_down, @slips_up) }
