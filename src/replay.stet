// Replays a quarter's plays, to find who was on the court and what each player did.
import ./game { Play, Player, Roster, Row, Score, Team }

// A play that can't have happened with the players who were on the court.
pub type Conflict = on_bench(Player) | already_playing(Player)

pub type Court { pub readonly is_playing: List<Bool>, pub readonly has_played: List<Bool> }

pub fn Court.new(player_count: Size) -> Court {
  nobody = List.filled(player_count, false)
  Court { is_playing: nobody, has_played: nobody }
}

pub fn Court.conflict(self, play: Play) -> Conflict? {
  match play {
    :starts(player) if @is_playing[player] => :already_playing(player)
    :credit(credit) if not @is_playing[credit.player] => :on_bench(credit.player)
    :substitution(_, leaving) | :leaves(leaving) if not @is_playing[leaving] => :on_bench(leaving)
    :substitution(entering, _) if @is_playing[entering] => :already_playing(entering)
    else => none
  }
}

pub fn Court.apply(edit self, play: Play) {
  if play is :substitution(_, leaving) | :leaves(leaving) { @is_playing[leaving] = false }
  if play.entering() is some(entering) {
    @is_playing[entering] = true
    @has_played[entering] = true
  }
}

// Returns each impossible play's position, and what's wrong with it.
pub fn conflicts(plays: [Play], player_count: Size) -> List<(Size, Conflict)> {
  var court = Court(player_count), found = List<(Size, Conflict)>()
  for at, play in plays {
    if court.conflict(play) is some(conflict) { found.push((at, conflict)) }
    court.apply(play)
  }

  found
}

// Returns each player's points and fouls.
pub fn tally(plays: [Play], player_count: Size) -> List<Row> {
  var rows = List.filled(player_count, Row {})
  for play in plays {
    if play is :credit(credit) {
      rows[credit.player].points += credit.stat.points
      rows[credit.player].fouls += credit.stat.fouls
    }
  }

  rows
}

// Adds up each team's players.
pub fn add_up(roster: Roster, rows: [Row]) -> Score {
  Score { home: team_points(roster, rows, :home), away: team_points(roster, rows, :away) }
}

fn team_points(roster: Roster, rows: [Row], team: Team) -> Int {
  var total = 0
  for player, row in rows {
    if roster.members[player].team == team { total += row.points }
  }

  total
}
