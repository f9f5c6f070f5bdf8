// Draws small games at random, in which the records may differ in any way.
//
// There are two ways to draw a quarter. `Teams.quarter` begins with a log that could have happened
// and then spoils it, so it gives long logs with a few mistakes, for any teams. `arbitrary_quarter`
// pays no heed to who's on the court, so it gives short logs with many impossible plays at once.
import random
import ./game {
  Credit, Member, Play, Player, Quarter, Records, Roster, Row, Ruling, Score, Sheet, Stat, Team,
}
import ./helpers { credit, misplaced, read_records }
import ./replay
import ./slips { Slip }

// A crowded game has six players in one team and one in the other, and they keep coming and going
// with four or five on. Other games seldom fill the court.
pub type Turnout = players(count: Size) | crowded

pub fn Turnout.player_count(self) -> Size {
  match self {
    :players(count) => count
    :crowded => 7
  }
}

pub type Teams { pub readonly roster: Roster, turnout: Turnout }

pub fn teams(edit rng: random.Rng, turnout: Turnout) -> Teams {
  members = match turnout {
    :players(count) => any_members(edit rng, count)
    :crowded => List.filled_by(turnout.player_count(), at => {
      Member { team: if at < 6 { :home } else { :away }, jersey: "{at % 6}", name: "" }
    })
  }

  Teams { roster: Roster { team_names: ["A", "B"], members }, turnout }
}

// The teams may be of different sizes, and may share all of their jerseys, some or none.
fn any_members(edit rng: random.Rng, player_count: Size) -> List<Member> {
  home_count = 1 + rng.below(player_count - 1)
  var members = List<Member>()
  for (team, count) in [(Team.home, home_count), (Team.away, player_count - home_count)] {
    for jersey in rng.sample(List.filled_by(count + 1, at => at), count) {
      members.push(Member { team, jersey: "{jersey}", name: "" })
    }
  }

  members
}

// A quarter of up to `max_plays` plays after the starters. Each of the `mistakes` spoils a play, a
// player's figure or a total, and may take no slips to explain, or several.
pub fn Teams.quarter(self, edit rng: random.Rng, max_plays: Size, mistakes: Size) -> Quarter {
  if @turnout is :crowded {
    opening = List.filled_by(4 + rng.below(2), player => Play.starts(player)) + [Play.starts(6)]
    return continue_quarter(edit rng, @roster, opening, max_plays, mistakes, coming_or_going)
  }

  continue_quarter(edit rng, @roster, starters(edit rng, @roster), max_plays, mistakes, any_play)
}

// Five players, of whom 0, 1 and 3 start, and up to five plays, which may be impossible.
pub fn arbitrary_quarter(edit rng: random.Rng) -> Records {
  var drawn =
    read_records("team A\n1 -\n2 -\n3 -\nteam B\n1 -\n3 -", "Q1\nA starts 1 2\nB starts 1")
  edit quarter = drawn.quarters[0]
  for _ in 0..rng.below(6) {
    player = rng.below(5)
    teammate = if player < 3 { rng.below(3) } else { 3 + rng.below(2) }
    quarter.plays.push(match rng.below(10) {
      0 => :leaves(player)
      1..=3 => :substitution(player, teammate)
      else => credit(player, Stat.all[rng.below(4)])
    })
  }

  quarter.sheet.rows = replay.tally(quarter.plays, 5)
  for _ in 0..rng.below(3) {
    edit row = quarter.sheet.rows[rng.below(5)]
    if rng.chance(0.3) { row.fouls = rng.below(2) } else { row.points = rng.below(5) }
  }

  quarter.sheet.totals = replay.add_up(drawn.roster, quarter.sheet.rows)
  for team in Team.all {
    if rng.chance(0.2) {
      quarter.sheet.totals.add(team, max(rng.below(7) - 3, -quarter.sheet.totals.of_team(team)))
    }
  }

  drawn
}

// Takes two changes of lineup that came in a row and share a player. It logs the second early and
// the first late, each by up to five plays, and returns those slips. There may be no such pair.
pub fn cross_two_lines(edit rng: random.Rng, edit plays: List<Play>) -> List<Slip>? {
  first_play = plays.count(play => play is :starts(_))
  pairs = List.filled_by(plays.size, at => Size(at)).filter(at => {
    first_play < at < plays.size - 2
      and plays[at].is_lineup_change()
      and plays[at + 1].is_lineup_change()
      and plays[at].players().any(player => plays[at + 1].players().has(player))
  })

  at = try rng.choice(pairs)
  early = at - 1 - rng.below(min(at - first_play, 5))
  late = at + 2 + rng.below(min(plays.size - at - 2, 5))
  plays.insert(late, plays.remove(at))
  plays.insert(early, plays.remove(at))
  [misplaced(early, at), misplaced(late, early)]
}

fn coming_or_going(edit rng: random.Rng, squads: Roster) -> Play {
  match rng.below(8) {
    0 => :leaves(3 + rng.below(3))
    1..=4 => :enters(4 + rng.below(2))
    else => any_play(edit rng, squads)
  }
}

fn continue_quarter(
  edit rng: random.Rng,
  squads: Roster,
  opening: [Play],
  max_plays: Size,
  mistakes: Size,
  next_play: fn(edit random.Rng, Roster) -> Play,
) -> Quarter {
  count = squads.members.size
  var plays = opening.list()
  first_play = plays.size
  for _ in 0..rng.below(max_plays + 1) {
    plays.push(next_play(edit rng, squads))
    if not replay.conflicts(squads, plays).is_empty() { _ = plays.pop() }
  }

  var rows = replay.tally(plays, count), miscounts = Score {}
  for _ in 0..mistakes {
    match rng.below(8) {
      0 | 1 => rows[rng.below(count)].points = rng.below(7)
      2 => rows[rng.below(count)].fouls = rng.below(3)
      3 => miscounts.add(Team.all[rng.below(2)], rng.between(-3, 3))
      else => {
        at = first_play + rng.below(plays.size - first_play + 1)
        if at < plays.size and rng.chance(0.5) { _ = plays.remove(at) }
        if rng.chance(0.8) { plays.insert(at, next_play(edit rng, squads)) }
        if rng.chance(0.5) { rows = replay.tally(plays, count) }
      }
    }
  }

  sums = replay.add_up(squads, rows)
  totals = Score {
    home: max(sums.home + miscounts.home, 0),
    away: max(sums.away + miscounts.away, 0),
  }

  Quarter { plays, line_numbers: [], sheet: Sheet { rows, totals } }
}

fn squad(squads: Roster, team: Team) -> List<Player> {
  List
    .filled_by(squads.members.size, at => Player(at))
    .filter(at => squads.members[at].team == team)
}

fn starters(edit rng: random.Rng, squads: Roster) -> List<Play> {
  var plays = List<Play>()
  for team in Team.all {
    players = squad(squads, team)
    for player in rng.sample(players, 1 + rng.below(min(players.size, 3))) {
      plays.push(:starts(player))
    }
  }

  plays
}

// A play that the log could have, whoever is on the court.
fn any_play(edit rng: random.Rng, squads: Roster) -> Play {
  player = rng.below(squads.members.size)
  players = squad(squads, squads.members[player].team)
  match rng.below(11) {
    0 => :leaves(player)
    10 => :enters(player)
    1..=4 => :substitution(player, players[rng.below(players.size)])
    else => :credit(Credit { player, stat: Stat.all[rng.below(4)] })
  }
}

// A game of one to six quarters, of which about half have mistakes.
pub fn records(edit rng: random.Rng, player_count: Size, max_mistakes: Size) -> Records {
  playing = teams(edit rng, :players(player_count))
  squads = playing.roster
  var quarters = List<Quarter>(), line = 0
  for _ in 0..1 + rng.below(6) {
    mistakes = if rng.chance(0.5) { 0 } else { 1 + rng.below(max_mistakes) }
    next = numbered(squads, playing.quarter(edit rng, 6, mistakes), heading: line + 1)
    line = next.line_numbers[next.plays.size - 1]
    quarters.push(next)
  }

  summed_teams = Team.all.filter(team => always_adds_up(squads, quarters, team) and rng.chance(0.5))
  for edit each_quarter in quarters { each_quarter.summed_teams = summed_teams }
  Records { roster: squads, quarters }
}

// A crowded game of one quarter.
pub fn crowded_records(edit rng: random.Rng, mistakes: Size) -> Records {
  playing = teams(edit rng, :crowded)
  quarter = numbered(playing.roster, playing.quarter(edit rng, 6, mistakes))
  Records { roster: playing.roster, quarters: [quarter] }
}

// Gives each play its line. The heading has one, and so does each team's list of starters.
pub fn numbered(squads: Roster, take drawn: Quarter, heading: Int = 1) -> Quarter {
  var line = heading + 2
  for play in drawn.plays {
    if play is :starts(player) {
      drawn.line_numbers.push(heading + 1 + Int(squads.members[player].team))
    } else {
      line += 1
      drawn.line_numbers.push(line)
    }
  }

  drawn
}

// Rulings that don't clash, for a numbered quarter. A figure may be either record's, or neither's.
pub fn rulings(edit rng: random.Rng, squads: Roster, drawn: Quarter) -> List<Ruling> {
  count = squads.members.size
  var rows = replay.tally(drawn.plays, count), chosen = List<Ruling>()
  for player in 0..count {
    if rng.chance(0.6) { rows[player] = drawn.sheet.rows[player] }
  }

  edit surprise = rows[rng.below(count)]
  if rng.chance(0.3) { surprise.points = rng.below(5) }
  if rng.chance(0.15) { surprise.fouls = rng.below(3) }
  for player, row in rows {
    if rng.chance(0.4) { chosen.push(:figure(:points(player), row.points)) }
    if rng.chance(0.4) { chosen.push(:figure(:fouls(player), row.fouls)) }
  }

  for team in Team.all {
    total = replay.add_up(squads, rows).of_team(team)
    if rng.chance(0.3) { chosen.push(:figure(:total(team), total)) }
  }

  standing = [0.0, 0.3, 0.9][rng.below(3)]
  for line in Set.of(drawn.line_numbers) {
    if rng.chance(standing) { chosen.push(:stands(line)) }
  }

  rng.shuffle(edit chosen)
  chosen
}

fn always_adds_up(squads: Roster, quarters: [Quarter], team: Team) -> Bool {
  quarters.all(each_quarter => {
    sheet = each_quarter.sheet
    sheet.totals.of_team(team) == replay.add_up(squads, sheet.rows).of_team(team)
  })
}

// The last player is left out, if the log can supply that jersey.
pub fn scorebook(drawn: Records) -> Text {
  members = drawn.roster.members
  sheets = drawn.quarters.map(each_quarter => each_quarter.sheet)
  var text = ""
  for team in Team.all {
    text.add("team {drawn.roster.team_name(team)}\n")
    for player in squad(drawn.roster, team) {
      if player == members.size - 1 and can_be_left_to_log(drawn, player) { continue }
      figures = sheets.map(sheet => "{sheet.rows[player].points}/{sheet.rows[player].fouls}")
      text.add("{members[player].jersey} {figures.join(" ")}\n")
    }

    if not drawn.quarters[0].summed_teams.has(team) {
      text.add("total {sheets.map(sheet => "{sheet.totals.of_team(team)}").join(" ")}\n")
    }
  }

  text
}

fn can_be_left_to_log(drawn: Records, player: Player) -> Bool {
  not drawn.roster.teammates(player).is_empty()
    and drawn.quarters.all(each_quarter => each_quarter.sheet.rows[player] == Row {})
    and drawn.quarters[0].plays.has(:starts(player))
}

pub fn log(drawn: Records) -> Text {
  members = drawn.roster.members
  var text = ""
  for index, each_quarter in drawn.quarters {
    text.add("{game.quarter_name(index)}\n")
    for team in Team.all {
      jerseys = each_quarter.plays.filter_map(play => {
        if play is :starts(who) and members[who].team == team { members[who].jersey } else { none }
      })

      text.add("{drawn.roster.team_name(team)} starts {jerseys.join(" ")}\n")
    }

    for play in each_quarter.plays {
      deed = match play {
        :starts(_) => continue
        :credit(credit) => ["+1", "+2", "+3", "foul"][Int(credit.stat)]
        :substitution(_, leaving) => "in for {members[leaving].jersey}"
        :leaves(_) => "out"
        :enters(_) => "in"
      }

      member = members[play.players()[0]]
      text.add("{drawn.roster.team_name(member.team)} {member.jersey} {deed}\n")
    }
  }

  text
}

// The last quarter comes first.
pub fn rulings_file(drawn: Records) -> Text {
  names =
    drawn.roster.members.map(member => "{drawn.roster.team_name(member.team)} {member.jersey}")
  var text = ""
  for index, each_quarter in reverse drawn.quarters {
    text.add("{game.quarter_name(index)}\n")
    for ruling in each_quarter.rulings {
      text.add(match ruling {
        :figure(:points(player), value) => "{names[player]} has {value} points\n"
        :figure(:fouls(player), value) => "{names[player]} has {value} fouls\n"
        :figure(:total(team), value) => "{drawn.roster.team_name(team)} total {value}\n"
        :figure(:margin, _) => panic("a margin can't be ruled")
        :stands(line) => "line {line} stands\n"
        :go_by_log => "go by the log\n"
      })
    }
  }

  text
}
