// Reads the play log. Only its form is checked here. A play that can't have happened, such as a
// basket from the bench, is a slip to explain and not a reason to refuse the file.
import ./game { Credit, Member, Play, Player, Quarter, Records, Roster, Row, Stat, Team }
import ./scorebook { Scorebook }
import ./source { InputError, Line }

// Returns both records, quarter by quarter. A jersey that only the log has joins the roster, with
// no points or fouls in the scorebook.
pub fn parse(text: Str, book: Scorebook) -> Records {
  var reader = Reader { roster: book.roster }
  for line in source.lines(text) {
    if line.words.size == 1 {
      reader.read_heading(line, book)
    } else if reader.quarters.is_empty() {
      fail line.error("expected Q1 first")
    } else if starts_keyword(line) is some(at) {
      reader.read_starters(line, at)
    } else {
      reader.read_play(line)
    }
  }

  reader.finish(book)
}

// Where a list of starters has its keyword. In a play, that word can only be part of a team's name.
fn starts_keyword(line: Line) -> Size? {
  last = line.words.size - 1
  if line.has_keyword(last - 1, "for") { return none }
  if line.has_keyword(last, "in") or line.has_keyword(last, "out") { return none }
  if stat_named(line.words[last].lower_ascii()) is not none { return none }
  line.words.find_last_where(word => word.equals_no_case_ascii("starts"))
}

type Reader {
  roster: Roster,
  quarters: List<Quarter> = [],
  teams_started: List<Team> = [],  // in the quarter that's being read
}

fn Reader.read_heading(edit self, line: Line, book: Scorebook) {
  name = game.quarter_name(@quarters.size)
  if not line.has_keyword(0, name) { fail line.error("expected {name} or a play") }
  sheet = book.sheets.get(@quarters.size) else fail line.error("the scorebook has no {name}")
  if not @quarters.is_empty() { @check_starters(line.number) }
  @quarters.push(Quarter { plays: [], line_numbers: [], sheet, summed_teams: book.summed_teams })
  @teams_started.clear()
}

fn Reader.read_starters(edit self, line: Line, keyword_at: Size) {
  team = line.team(@roster, keyword_at)
  if @teams_started.has(team) {
    fail line.error("this team already has its starters for the quarter")
  }

  @teams_started.push(team)
  var starters = List<Player>()
  for at in keyword_at + 1..line.words.size { starters.push(@player(team, line, at)) }
  if not (1 <= starters.size <= game.players_on_court) or Set.of(starters).size < starters.size {
    fail line.error("expected up to five different jerseys after \"starts\"")
  }

  for player in starters { @add(line, :starts(player)) }
}

// A play is read from its end, because a team's name may have numbers in it, as Purok 3 does.
fn Reader.read_play(edit self, line: Line) {
  @check_starters(line.number)
  last = line.words.size - 1
  play: Play = if line.has_keyword(last - 2, "in") and line.has_keyword(last - 1, "for") {
    entering = @player_after_team(line, last - 3)
    :substitution(entering, @player(@roster.members[entering].team, line, last))
  } else if line.has_keyword(last, "in") {
    :enters(@player_after_team(line, last - 1))
  } else if line.has_keyword(last, "out") {
    :leaves(@player_after_team(line, last - 1))
  } else {
    stat = stat_named(line.words[last].lower_ascii()) else fail line.error(expected_play)
    :credit(Credit { player: @player_after_team(line, last - 1), stat })
  }

  @add(line, play)
}

const expected_play =
  "expected a team, a jersey, and +1, +2, +3, foul, in, out or \"in for\" a jersey"

table stat_named(word: Str) -> Stat? {
  "+1"   => :free_throw
  "+2"   => :two
  "+3"   => :three
  "foul" => :foul
  else   => none
}

fn Reader.player_after_team(edit self, line: Line, at: Int) -> Player {
  if at < 1 { fail line.error(expected_play) }
  @player(line.team(@roster, at), line, at)
}

fn Reader.player(edit self, team: Team, line: Line, at: Int) -> Player {
  jersey = line.jersey(at)
  if @roster.find(team, jersey) is some(player) { return player }
  @roster.members.push(Member { team, jersey, name: "(not in the scorebook)" })
  @roster.members.size - 1
}

fn Reader.add(edit self, line: Line, play: Play) {
  edit quarter = @quarters[@quarters.size - 1]
  quarter.plays.push(play)
  quarter.line_numbers.push(line.number)
}

// Each quarter lists its own starters, so that a slip in one quarter can't spread to the next.
fn Reader.check_starters(self, line: Int?) {
  team = Team.all.first_where(each_team => not @teams_started.has(each_team)) else return
  name = game.quarter_name(@quarters.size - 1)
  message = "{name} has to begin with \"{@roster.team_name(team)} starts\" and their jerseys"
  fail InputError { line, message }
}

fn Reader.finish(self, book: Scorebook) -> Records {
  if @quarters.size < book.sheets.size {
    name = game.quarter_name(@quarters.size)
    fail InputError { line: none, message: "the scorebook has {name}, but the log doesn't" }
  }

  @check_starters(none)
  var quarters = @quarters
  for edit quarter in quarters { quarter.sheet.rows.grow_to(@roster.members.size, Row {}) }
  Records { roster: @roster, quarters }
}
