// Reads the scorebook, which has each player's points and fouls by quarter.
import unicode
import ./game { Member, Roster, Row, Score, Sheet, Team }
import ./source { InputError, Line }

// `summed_teams` have no total line, so their totals in the sheets are the sums of their rows.
pub data Scorebook { roster: Roster, sheets: List<Sheet>, summed_teams: List<Team> }

pub fn parse(text: Str) -> Scorebook {
  var reader = Reader {}
  for line in source.lines(text) {
    if line.has_keyword(0, "team") {
      reader.read_team(line)
    } else if line.has_keyword(0, "total") {
      reader.read_totals(line)
    } else {
      reader.read_player(line)
    }
  }

  reader.finish()
}

type Reader {
  roster: Roster = Roster { team_names: [], members: [] },
  sheets: List<Sheet> = [],
  teams_with_totals: List<Team> = [],
}

fn Reader.read_team(edit self, line: Line) {
  name = line.words[1..].join(" ")
  if name.is_empty() { fail line.error("the team needs a name") }
  if @roster.team_names.size == 2 { fail line.error("a game has only two teams") }
  if @roster.team_names.any(other => unicode.name_key(other) == unicode.name_key(name)) {
    fail line.error("both teams have the same name")
  }

  @roster.team_names.push(name)
}

fn Reader.read_player(edit self, line: Line) {
  team = @current_team(line)
  jersey = source.parse_jersey(line.words[0])
    else fail line.error("expected \"team\", \"total\" or a jersey number")
  if @roster.find(team, jersey) is not none { fail line.error("#{jersey} is listed twice") }

  rest = line.words[1..]
  name_size = rest.find_where(word => looks_like_figure(word)) else rest.size
  figures = rest[name_size..]
  @match_quarters(line, figures.size)
  for quarter, figure in figures {
    row = parse_row(figure)
      else fail line.error("expected points/fouls such as 6/1, 6 or -, but found \"{figure}\"")
    @sheets[quarter].rows.push(row)
  }

  @roster.members.push(Member { team, jersey, name: rest[..name_size].join(" ") })
}

fn Reader.read_totals(edit self, line: Line) {
  team = @current_team(line)
  if @teams_with_totals.has(team) { fail line.error("this team already has its totals") }
  @teams_with_totals.push(team)

  figures = line.words[1..]
  @match_quarters(line, figures.size)
  for quarter, figure in figures {
    points = parse_count_or_dash(figure)
      else fail line.error("expected the team's points, but found \"{figure}\"")
    @sheets[quarter].totals.add(team, points)
  }
}

fn Reader.current_team(self, line: Line) -> Team {
  match @roster.team_names.size {
    0 => fail line.error("expected \"team\" and the team's name first")
    1 => :home
    else => :away
  }
}

// The first line of figures sets the number of quarters, and the others have to match it.
fn Reader.match_quarters(edit self, line: Line, count: Size) {
  if count == 0 { fail line.error("expected a figure for each quarter") }
  if @sheets.is_empty() {
    @sheets = List.filled(count, Sheet { rows: [], totals: Score {} })
  }

  if count != @sheets.size {
    quarters = @sheets.size.with_noun("quarter", "quarters")
    fail line.error("expected figures for {quarters}, like the lines above, but found {count}")
  }
}

fn Reader.finish(self) -> Scorebook {
  if not Team.all.all(team => @roster.members.any(member => member.team == team)) {
    fail InputError { line: none, message: "expected two teams, each with its players" }
  }

  summed_teams = Team.all.filter(team => not @teams_with_totals.has(team))
  var sheets = @sheets
  for edit sheet in sheets {
    for player, member in @roster.members {
      if summed_teams.has(member.team) { sheet.totals.add(member.team, sheet.rows[player].points) }
    }
  }

  Scorebook { roster: @roster, sheets, summed_teams }
}

// The player's name ends at the first such word.
fn looks_like_figure(word: Str) -> Bool { word.get(0) is some('0'..='9' | '-' | '/') }

fn parse_row(figure: Str) -> Row? {
  (points, fouls) = figure.cut('/')
  Row { points: try parse_count_or_dash(points), fouls: try parse_count_or_dash(fouls else "0") }
}

fn parse_count_or_dash(text: Str) -> Int? {
  if text == "-" { return 0 }
  source.parse_count(text)
}
