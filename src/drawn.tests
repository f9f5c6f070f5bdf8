// Draws small games at random, in which the records may differ in any way.
import random
import ./game { Credit, Member, Play, Player, Quarter, Roster, Score, Sheet, Stat, Team }
import ./replay

// The teams may be of different sizes, and may share all of their jerseys, some or none.
pub fn roster(edit rng: random.Rng, player_count: Size) -> Roster {
  home_count = 1 + rng.below(player_count - 1)
  var members = List<Member>()
  for (team, count) in [(Team.home, home_count), (Team.away, player_count - home_count)] {
    for jersey in rng.sample(List.filled_by(count + 1, at => at), count) {
      members.push(Member { team, jersey: "{jersey}", name: "" })
    }
  }

  Roster { team_names: ["A", "B"], members }
}

// A quarter of up to `max_plays` plays after the starters. Each of the `mistakes` spoils a play, a
// player's figure or a total, and may take no slips to explain, or several.
pub fn quarter(edit rng: random.Rng, squads: Roster, max_plays: Size, mistakes: Size) -> Quarter {
  count = squads.members.size
  var plays = starters(edit rng, squads)
  first_play = plays.size
  for _ in 0..rng.below(max_plays + 1) {
    plays.push(any_play(edit rng, squads))
    if not replay.conflicts(plays, count).is_empty() { _ = plays.pop() }
  }

  var rows = replay.tally(plays, count), miscounts = Score {}
  for _ in 0..mistakes {
    match rng.below(8) {
      0 | 1 => rows[rng.below(count)].points = rng.below(7)
      2 => rows[rng.below(count)].fouls = rng.below(3)
      3 => miscounts.add(Team.all[rng.below(2)], rng.between(-3, 3))
      else => {
        at = first_play + rng.below(plays.size - first_play + 1)
        if at < plays.size and rng.chance(0.5) { _ = plays.remove(at) }
        if rng.chance(0.8) { plays.insert(at, any_play(edit rng, squads)) }
        if rng.chance(0.5) { rows = replay.tally(plays, count) }
      }
    }
  }

  sums = replay.add_up(squads, rows)
  totals = Score {
    home: max(sums.home + miscounts.home, 0),
    away: max(sums.away + miscounts.away, 0),
  }

  Quarter { plays, line_numbers: [], sheet: Sheet { rows, totals } }
}

fn squad(squads: Roster, team: Team) -> List<Player> {
  List
    .filled_by(squads.members.size, at => Player(at))
    .filter(at => squads.members[at].team == team)
}

fn starters(edit rng: random.Rng, squads: Roster) -> List<Play> {
  var plays = List<Play>()
  for team in Team.all {
    players = squad(squads, team)
    for player in rng.sample(players, 1 + rng.below(min(players.size, 3))) {
      plays.push(:starts(player))
    }
  }

  plays
}

// A play that the log could have, whoever is on the court.
fn any_play(edit rng: random.Rng, squads: Roster) -> Play {
  player = rng.below(squads.members.size)
  players = squad(squads, squads.members[player].team)
  match rng.below(10) {
    0 => :leaves(player)
    1..=4 => :substitution(player, players[rng.below(players.size)])
    else => :credit(Credit { player, stat: Stat.all[rng.below(4)] })
  }
}
