part of replay

// A play adds at most the player who comes in, and a substitution takes one off as well.
proof fn one_more_play(roster: Roster, plays: [Play], at: Int, team: Team) {
  require 0 <= at < plays.size

  spec before = players_on(roster, plays[..at], team)
  spec after = players_on(roster, plays[..at + 1], team)
  claim match plays[at] {
    :credit(_) | :leaves(_) => after <= before
    :starts(who) | :enters(who) => after <= before + Int(roster.members.get(who)?.team == team)
    :substitution(entering, leaving) => after
      <= before
        + Int(roster.members.get(entering)?.team == team)
        - Int(entering != leaving and is_playing_for(roster, plays[..at], leaving, team))
  }

  among_the_first(roster, plays, at, team, roster.members.size)
}

proof fn among_the_first(roster: Roster, plays: [Play], at: Int, team: Team, count: Int) {
  require 0 <= at < plays.size, 0 <= count

  spec before =
    range_list(0, count).count(player => is_playing_for(roster, plays[..at], player, team))
  spec after =
    range_list(0, count).count(player => is_playing_for(roster, plays[..at + 1], player, team))
  claim match plays[at] {
    :credit(_) | :leaves(_) => after <= before
    :starts(who) | :enters(who) =>
      after <= before + Int(who < count and roster.members.get(who)?.team == team)
    :substitution(entering, leaving) => after
      <= before
        + Int(entering < count and roster.members.get(entering)?.team == team)
        - Int(
          leaving < count
            and entering != leaving
            and is_playing_for(roster, plays[..at], leaving, team)
        )
  }

  if count > 0 { among_the_first(roster, plays, at, team, count - 1) }
}

// How many of the first `count` players the court has on for this team.
spec fn marked_as_playing(roster: Roster, is_playing: [Bool], team: Team, count: Int) -> Int {
  range_list(0, count).count(player => {
    is_playing.get(player) == true and roster.members.get(player)?.team == team
  })
}

proof fn count_on_court(roster: Roster, plays: [Play], is_playing: [Bool]) {
  require is_playing.size == roster.members.size
  require every player in 0..is_playing.size { is_playing[player] == is_on_court(plays, player) }
  claim every team: Team {
    marked_as_playing(roster, is_playing, team, is_playing.size) == players_on(roster, plays, team)
  }
}
