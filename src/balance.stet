// How far apart the two records are, kept up to date as the search tries each slip.
import ./game { Credit, Figure, Player, Quarter, Roster, Score, Stat, Team }
import ./replay

pub type Balance {
  points: Gaps,
  fouls: Gaps,
  totals: Score,         // each team's total in the scorebook, less the sum of its rows there
  unmatched: List<Int>,  // how many of each credit the log has that no scorebook slip is about
}

pub fn Balance.new(roster: Roster, quarter: Quarter) -> Balance {
  sheet = quarter.sheet
  sums = replay.add_up(roster, sheet.rows)
  var balance = Balance {
    points: Gaps(sheet.rows.map(row => -row.points), most_per_slip: Stat.three.points),
    fouls: Gaps(sheet.rows.map(row => -row.fouls), most_per_slip: 1),
    totals: Score { home: sheet.totals.home - sums.home, away: sheet.totals.away - sums.away },
    unmatched: List.filled(roster.members.size * Stat.all.size, 0),
  }

  for play in quarter.plays {
    if play is :credit(credit) { balance.add_logged(credit, 1) }
  }

  balance
}

// In these three, a negative number takes away.
pub fn Balance.add_logged(edit self, credit: Credit, count: Int) {
  @add_written(credit, -count)
  @unmatched[slot(credit)] += count
}

pub fn Balance.add_written(edit self, credit: Credit, count: Int) {
  if credit.stat is :foul {
    @fouls.shift(credit.player, -count)
  } else {
    @points.shift(credit.player, -count * credit.stat.points)
  }
}

pub fn Balance.add_to_total(edit self, team: Team, points: Int) { @totals.add(team, points) }

pub fn Balance.total_gap(self, team: Team) -> Int { @totals.of_team(team) }
pub fn Balance.has_unmatched(self, credit: Credit) -> Bool { @unmatched[slot(credit)] > 0 }

// Whether both records have the same figure where this basket or foul counts.
pub fn Balance.agrees_on(self, credit: Credit) -> Bool {
  gaps = if credit.stat is :foul { @fouls } else { @points }
  gaps.by_player[credit.player] == 0
}

// No explanation can be smaller than this, since no slip changes both points and fouls.
pub fn Balance.fewest_slips(self) -> Int { @points.fewest_slips() + @fouls.fewest_slips() }

pub fn Balance.first_wrong_figure(self) -> Figure? {
  if @points.by_player.find_where(gap => gap != 0) is some(player) { return :points(player) }
  if @fouls.by_player.find_where(gap => gap != 0) is some(player) { return :fouls(player) }
  :total(try Team.all.first_where(team => @total_gap(team) != 0))
}

fn slot(credit: Credit) -> Int { credit.player * Stat.all.size + Int(credit.stat) }

// Each player's figure in the log less the one in the scorebook, and how many slips it would take
// to bring down all the gaps above zero, and to bring up all those below.
type Gaps { by_player: List<Int>, most_per_slip: Int, slips_down: Int = 0, slips_up: Int = 0 }

fn Gaps.new(by_player: [Int], most_per_slip: Int) -> Gaps {
  var gaps = Gaps { by_player: List.filled(by_player.size, 0), most_per_slip }
  for player, gap in by_player { gaps.shift(player, gap) }
  gaps
}

fn Gaps.shift(edit self, player: Player, change: Int) {
  before = @by_player[player]
  after = before + change
  @by_player[player] = after
  @slips_down += @slips_above_zero(after) - @slips_above_zero(before)
  @slips_up += @slips_above_zero(-after) - @slips_above_zero(-before)
}

fn Gaps.slips_above_zero(self, gap: Int) -> Int {
  if gap > 0 { gap.ceil_div(@most_per_slip) } else { 0 }
}

// One slip can bring one gap down and another up.
fn Gaps.fewest_slips(self) -> Int { max(@slips_down, @slips_up) }
