// The words that both records use to describe a game.

// The first and the second team in the scorebook.
pub type Team = home | away

pub const players_on_court = 5

// A position in the roster.
pub type Player = Size

pub data Member { team: Team, jersey: Text, name: Text }
pub data Roster { team_names: List<Text>, members: List<Member> }

pub fn Roster.team_name(self, team: Team) -> Str { @team_names[Int(team)] }

pub fn Roster.team_of(self, player: Player) -> Team { @members[player].team }

pub fn Roster.find(self, team: Team, jersey: Str) -> Player? {
  @members.find_where(member => member.team == team and member.jersey == jersey)
}

pub fn Roster.teammates(self, player: Player) -> List<Player> {
  var others = List<Player>()
  for other, member in @members {
    if other != player and member.team == @members[player].team { others.push(other) }
  }

  others
}

// The player who wears the same jersey for the other team.
pub fn Roster.opposite_number(self, player: Player) -> Player? {
  member = @members[player]
  @find(if member.team is :home { :away } else { :home }, member.jersey)
}

// One player's figures for one quarter.
pub data Row { points: Int = 0, fouls: Int = 0 }

pub data Score { home: Int = 0, away: Int = 0 }

pub fn Score.of_team(self, team: Team) -> Int {
  match team {
    :home => @home
    :away => @away
  }
}

pub fn Score.margin(self) -> Int { @home - @away }

pub fn Score.add(edit self, team: Team, points: Int) {
  match team {
    :home => @home += points
    :away => @away += points
  }
}

// One quarter of the scorebook. It has a row for each player in the roster, and the teams' totals
// as they were written, which needn't be the sums of those rows.
pub data Sheet { rows: List<Row>, totals: Score }

// A number that a sheet gives. The margin is the home team's points less the away team's.
pub type Figure = points(Player) | fouls(Player) | total(Team) | margin

pub fn Sheet.figure(self, figure: Figure) -> Int {
  match figure {
    :points(player) => @rows[player].points
    :fouls(player) => @rows[player].fouls
    :total(team) => @totals.of_team(team)
    :margin => @totals.margin()
  }
}

pub const regular_quarters = 4

// Quarters count from 0, and each overtime is one more quarter.
pub fn quarter_name(quarter: Size) -> Text {
  if quarter < regular_quarters { "Q{quarter + 1}" } else { "OT{quarter - regular_quarters + 1}" }
}

expect [0, 3, 4, 5].map(quarter => quarter_name(quarter)) == ["Q1", "Q4", "OT1", "OT2"]

pub table Stat | points: Int | fouls: Int | noun: Str {
  free_throw   | 1           | 0          | "free throw"
  two          | 2           | 0          | "two-pointer"
  three        | 3           | 0          | "three-pointer"
  foul         | 0           | 1          | "foul"
}

// A basket or a foul, and who it's put down to.
pub data Credit { player: Player, stat: Stat }

pub type Play =
  | starts(Player)
  | credit(Credit)
  | substitution(entering: Player, leaving: Player)
  | leaves(Player)  // Nobody comes in, as when a team has run out of players.
  | enters(Player)  // Nobody goes off, as when a player arrives late.

pub fn Play.players(self) -> List<Player> {
  match self {
    :starts(player) | :leaves(player) | :enters(player) => [player]
    :credit(credit) => [credit.player]
    :substitution(entering, leaving) => [entering, leaving]
  }
}

pub fn Play.is_lineup_change(self) -> Bool { self is :substitution(_, _) | :leaves(_) | :enters(_) }

// Who comes onto the court in this play.
pub fn Play.entering(self) -> Player? {
  match self {
    :starts(player) | :substitution(player, _) | :enters(player) => player
    :credit(_) | :leaves(_) => none
  }
}

// What the commissioner has established about one quarter.
pub type Ruling =
  | figure(RuledFigure, value: Int)
  | stands(line: Int)  // That line of the log is neither misread nor extra.
  | go_by_log          // Every figure is the one that the log gives, as it was written.

pub type RuledFigure = Figure where it is not :margin

// What the two volunteers wrote about one quarter, and what has been ruled on it.
pub data Quarter {
  plays: List<Play>,
  line_numbers: List<Int>,  // each play's line in the log
  sheet: Sheet,
  summed_teams: List<Team> = [],  // those with no total line, whose total always follows their rows
  rulings: List<Ruling> = [],
}

pub spec fn is_ruled(quarter: Quarter, figure: Figure) -> Bool {
  any ruling in quarter.rulings { ruling is :figure(ruled, _) and ruled == figure }
}

pub spec fn is_ruled_to_be(quarter: Quarter, figure: Figure, value: Int) -> Bool {
  any ruling in quarter.rulings {
    ruling is :figure(ruled, count) and ruled == figure and count == value
  }
}

pub fn Quarter.ruled_value(self, figure: Figure) -> Int? {
  claim if result is some(value) {
    is_ruled_to_be(self, figure, value)
  } else {
    not is_ruled(self, figure)
  }

  for ruling in @rulings {
    if ruling is :figure(ruled, value) and ruled == figure { return value }
  }

  none
}

pub fn Quarter.goes_by_log(self) -> Bool { @rulings.has(:go_by_log) }

// Whether the play at this position is on a line that's ruled to stand.
pub fn Quarter.stands(self, at: Size) -> Bool {
  @rulings.any(ruling => ruling is :stands(line) and line == @line_numbers[at])
}

// The scorebook and the log, as they were written.
pub data Records { roster: Roster, quarters: List<Quarter> }

pub spec fn written_total(records: Records, team: Team) -> Int {
  records.quarters.sum(quarter => {
    if team is :home { quarter.sheet.totals.home } else { quarter.sheet.totals.away }
  })
}

// The scorebook's team totals as written. No correction is ever added to it.
pub fn Records.official_result(self) -> Score {
  claim result.home == written_total(self, :home) and result.away == written_total(self, :away)

  Score {
    home: @quarters.sum(quarter => quarter.sheet.totals.home),
    away: @quarters.sum(quarter => quarter.sheet.totals.away),
  }
}
