// Replays a quarter's plays, to find who was on the court and what each player did.
part proofs/replay

import ./game { Play, Player, Roster, Row, Score, Sheet, Stat, Team }

// The last of these plays that moves the player decides it. Everyone begins on the bench.
pub spec fn is_on_court(plays: [Play], player: Player) -> Bool {
  last = plays.last() else return false
  match last {
    :starts(who) | :substitution(who, _) | :enters(who) if who == player => true
    :leaves(who) | :substitution(_, who) if who == player => false
    else => is_on_court(plays[..plays.size - 1], player)
  }
}

pub spec fn never_credits_the_bench(plays: [Play]) -> Bool {
  every at in 0..plays.size {
    if plays[at] is :credit(credit) { is_on_court(plays[..at], credit.player) }
  }
}

spec fn is_playing_for(roster: Roster, plays: [Play], player: Int, team: Team) -> Bool {
  0 <= player < roster.members.size
    and roster.members[player].team == team
    and is_on_court(plays, player)
}

spec fn players_on(roster: Roster, plays: [Play], team: Team) -> Int {
  range_list(0, roster.members.size).count(player => is_playing_for(roster, plays, player, team))
}

pub spec fn never_has_six_on(roster: Roster, plays: [Play]) -> Bool {
  every count in 0..=plays.size {
    every team: Team { players_on(roster, plays[..count], team) <= 5 }
  }
}

pub spec fn times_credited(plays: [Play], player: Player, stat: Stat) -> Int {
  plays.count(play => play is :credit(credit) and credit.player == player and credit.stat == stat)
}

pub spec fn is_tally_of(row: Row, plays: [Play], player: Player) -> Bool {
  row.fouls == times_credited(plays, player, :foul)
    and row.points
      == times_credited(plays, player, :free_throw)
        + 2 * times_credited(plays, player, :two)
        + 3 * times_credited(plays, player, :three)
}

pub spec fn sum_of_players(roster: Roster, rows: [Row], team: Team) -> Int {
  range_list(0, rows.size).sum(player => {
    if roster.members.get(player)?.team == team { rows.get(player)?.points else 0 } else { 0 }
  })
}

// Each player has the points and fouls that these plays give, and each total is their sum.
pub spec fn is_sheet_of(sheet: Sheet, roster: Roster, plays: [Play]) -> Bool {
  sheet.rows.size == roster.members.size
    and sheet.totals.home == sum_of_players(roster, sheet.rows, :home)
    and sheet.totals.away == sum_of_players(roster, sheet.rows, :away)
    and every player, row in sheet.rows { is_tally_of(row, plays, player) }
}

// A play that can't have happened with the players who were on the court.
pub type Conflict = on_bench(Player) | already_playing(Player) | no_room_for(Player)

pub type Court { pub readonly is_playing: List<Bool>, pub readonly has_played: List<Bool> }

pub fn Court.new(player_count: Size) -> Court {
  nobody = List.filled(player_count, false)
  Court { is_playing: nobody, has_played: nobody }
}

pub fn Court.conflict(self, roster: Roster, play: Play) -> Conflict? {
  match play {
    :starts(player) | :enters(player) if @is_playing[player] => :already_playing(player)
    :credit(credit) if not @is_playing[credit.player] => :on_bench(credit.player)
    :substitution(_, leaving) | :leaves(leaving) if not @is_playing[leaving] => :on_bench(leaving)
    :substitution(entering, _) if @is_playing[entering] => :already_playing(entering)
    :substitution(entering, leaving) if roster.team_of(entering) == roster.team_of(leaving) => none
    :starts(player) | :enters(player) | :substitution(player, _)
      if @is_full(roster, roster.team_of(player)) => :no_room_for(player)
    else => none
  }
}

fn Court.is_full(self, roster: Roster, team: Team) -> Bool {
  claim result == (marked_as_playing(roster, @is_playing, team, @is_playing.size) >= 5)

  @headcount(roster, team) >= game.players_on_court
}

fn Court.headcount(self, roster: Roster, team: Team) -> Int {
  claim result == marked_as_playing(roster, @is_playing, team, @is_playing.size)

  var count = 0
  for player, is_playing in @is_playing {
    if is_playing and roster.team_of(player) == team { count += 1 }
  }

  count
}

pub fn Court.apply(edit self, play: Play) {
  if play is :substitution(_, leaving) | :leaves(leaving) { @is_playing[leaving] = false }
  if play.entering() is some(entering) {
    @is_playing[entering] = true
    @has_played[entering] = true
  }
}

pub fn Court.after(self, play: Play) -> Court {
  var court = copy self
  court.apply(play)
  court
}

// Returns each impossible play's position, and what's wrong with it.
pub fn conflicts(roster: Roster, plays: [Play]) -> List<(Size, Conflict)> {
  claim if result.is_empty() {
    never_credits_the_bench(plays) and never_has_six_on(roster, plays)
  }

  var court = Court(roster.members.size), found = List<(Size, Conflict)>()
  for at, play in plays {
    // The court has just those players on whom the plays so far leave there.
    invariant every player in 0..court.is_playing.size {
      court.is_playing[player] == is_on_court(plays[..at], player)
    }

    invariant if found.is_empty() { never_has_six_on(roster, plays[..at]) }

    proof count_on_court(roster, plays[..at], court.is_playing)
    if court.conflict(roster, play) is some(conflict) { found.push((at, conflict)) }
    court.apply(play)

    // Only a play that adds a player can raise a team's count, and that needs room.
    prove every team: Team {
      if found.is_empty() { players_on(roster, plays[..at + 1], team) <= 5 }
    } by {
      one_more_play(roster, plays, at, team)
    }
  }

  found
}

// The position of the first play that credits the bench or puts a sixth player on, which no version
// may have. Other conflicts, such as a substitution that's logged twice, are passed over.
pub fn first_breach(roster: Roster, plays: [Play]) -> (Size, Conflict)? {
  claim (result is none) == (never_credits_the_bench(plays) and never_has_six_on(roster, plays))

  var court = Court(roster.members.size)
  for at, play in plays {
    invariant every player in 0..court.is_playing.size {
      court.is_playing[player] == is_on_court(plays[..at], player)
    }

    invariant never_has_six_on(roster, plays[..at])

    if play is :credit(credit) and not court.is_playing[credit.player] {
      return (at, :on_bench(credit.player))
    }

    court.apply(play)
    proof count_on_court(roster, plays[..at + 1], court.is_playing)
    if play.entering() is some(player)
        and court.headcount(roster, roster.team_of(player)) > game.players_on_court {
      return (at, :no_room_for(player))
    }

    // No other team's count can have gone up.
    prove every team: Team { players_on(roster, plays[..at + 1], team) <= 5 } by {
      one_more_play(roster, plays, at, team)
    }
  }

  none
}

// Returns each player's points and fouls.
pub fn tally(plays: [Play], player_count: Size) -> List<Row> {
  claim result.size == player_count
  claim every player, row in result { is_tally_of(row, plays, player) }

  var rows = List.filled(player_count, Row {})
  for play in plays {
    if play is :credit(credit) {
      rows[credit.player].points += credit.stat.points
      rows[credit.player].fouls += credit.stat.fouls
    }
  }

  rows
}

// The sheet that a scorebook with just these plays in it would have.
pub fn tally_sheet(roster: Roster, plays: [Play]) -> Sheet {
  claim is_sheet_of(result, roster, plays)

  rows = tally(plays, roster.members.size)
  Sheet { rows, totals: add_up(roster, rows) }
}

// Adds up each team's players.
pub fn add_up(roster: Roster, rows: [Row]) -> Score {
  Score { home: team_points(roster, rows, :home), away: team_points(roster, rows, :away) }
}

fn team_points(roster: Roster, rows: [Row], team: Team) -> Int {
  claim result == sum_of_players(roster, rows, team)

  var total = 0
  for player, row in rows {
    if roster.members[player].team == team { total += row.points }
  }

  total
}
