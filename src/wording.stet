// Puts players, scores, slips and disputes into the report's words.
import ./disputes { Dispute }
import ./doubt { Range }
import ./game { Credit, Play, Player, Quarter, Roster, Ruling, Score }
import ./replay { Conflict }
import ./slips { BookSlip, Slip }

pub fn player(roster: Roster, who: Player) -> Text {
  "{roster.team_name(roster.members[who].team)} {teammate(roster, who)}"
}

// For where the team has just been named.
pub fn teammate(roster: Roster, who: Player) -> Text {
  member = roster.members[who]
  if member.name.is_empty() { "#{member.jersey}" } else { "#{member.jersey} {member.name}" }
}

pub fn score(roster: Roster, totals: Score) -> Text {
  "{roster.team_name(:home)} {totals.home}, {roster.team_name(:away)} {totals.away}"
}

pub fn range(values: Range) -> Text {
  if values.is_agreed() { "{values.low}" } else { "{values.low} to {values.high}" }
}

pub fn points(count: Int) -> Text { count.with_noun("point", "points") }
pub fn slip_count(count: Int) -> Text { count.with_noun("slip", "slips") }
pub fn fouls(count: Int) -> Text { count.with_noun("foul", "fouls") }

pub fn ruling(roster: Roster, quarter: Quarter, ruled: Ruling) -> Text {
  match ruled {
    :figure(:points(who), count) => "{player(roster, who)} has {points(count)}"
    :figure(:fouls(who), count) => "{player(roster, who)} has {fouls(count)}"
    :figure(:total(team), count) => "the total for {roster.team_name(team)} is {count}"
    :figure(:margin, _) => panic("a margin can't be ruled")
    :stands(line) => "log line {line} stands: {whole_line(roster, quarter, line)}"
    :go_by_log => "go by the log"
  }
}

pub fn conflict(roster: Roster, problem: Conflict) -> Text {
  match problem {
    :on_bench(who) => "{player(roster, who)} is on the bench"
    :already_playing(who) => "{player(roster, who)} is already on the court"
    :no_room_for(who) => "{roster.team_name(roster.team_of(who))} already has five on the court"
  }
}

// Says where the slip is, what kind it is, and what should have been written.
pub fn slip(roster: Roster, quarter: Quarter, mistake: Slip) -> Text {
  lines = quarter.line_numbers
  match mistake {
    :misread(at, actual) => {
      logged = quarter.plays[at]
      change = "{log_line(roster, logged)} should be {log_line(roster, actual)}"
      "log line {lines[at]}, {kind_of_mix_up(roster, logged, actual)}: {change}"
    }
    :extra_play(at) =>
      "log line {lines[at]}, extra play: {log_line(roster, quarter.plays[at])} didn't happen"
    :misplaced(move) => {
      play = log_line(roster, quarter.plays[move.at])
      side = if move.past < move.at { "before" } else { "after" }
      "log line {lines[move.at]}, wrong order: {play} came {side} line {lines[move.past]}"
    }
    // The report calls a missed "in" or "out" a substitution too.
    :missed_lineup_change(_, change) if mistake.is_at_end_of(quarter) =>
      "log, missed substitution: {log_line(roster, change)} came at the end"
    :missed_lineup_change(before, change) =>
      "log, missed substitution: {log_line(roster, change)} came before line {lines[before]}"
    :missed_credit(credit) => "log, missed play: {log_line(roster, :credit(credit))}"
    :book(entry) => {
      note = if entry.is_in_total { "" } else { " (the total wasn't affected)" }
      "scorebook, {book_slip(roster, entry)}{note}"
    }
    :wrong_total(team) => "scorebook, wrong total: {roster.team_name(team)} was added up wrongly"
  }
}

fn book_slip(roster: Roster, entry: BookSlip) -> Text {
  match (entry.actual, entry.written) {
    (some(actual), some(written)) => {
      kind = kind_of_mix_up(roster, :credit(written), :credit(actual))
      how = if actual.player == written.player {
        "as a {written.stat.noun}"
      } else {
        "for {player(roster, written.player)}"
      }

      "{kind}: {deed(roster, actual)} was entered {how}"
    }
    (some(actual), none) => "missed play: {deed(roster, actual)} wasn't entered"
    (none, some(written)) => "extra play: {deed(roster, written)} was entered but didn't happen"
    (none, none) => panic("a scorebook slip is about some play")
  }
}

fn deed(roster: Roster, credit: Credit) -> Text {
  "a {credit.stat.noun} by {player(roster, credit.player)}"
}

fn kind_of_mix_up(roster: Roster, written: Play, actual: Play) -> Text {
  (named, meant) = (written.players(), actual.players())
  if named == meant {
    "wrong value"
  } else if named == meant.reversed() {
    "wrong way round"
  } else if roster.members[named[0]].team == roster.members[meant[0]].team {
    "wrong jersey"
  } else {
    "wrong team"
  }
}

// A play as it's written in the log, in quotes.
fn log_line(roster: Roster, play: Play) -> Text { "\"{spelling(roster, play)}\"" }

// A line of the log, in quotes. Only a list of starters has more than one play.
fn whole_line(roster: Roster, quarter: Quarter, line: Int) -> Text {
  first = quarter.line_numbers.find(line) else panic("a ruled line is in its quarter")
  var text = spelling(roster, quarter.plays[first])
  for at in first + 1..quarter.plays.size {
    if quarter.line_numbers[at] != line { break }
    text.add(" {roster.members[quarter.plays[at].players()[0]].jersey}")
  }

  "\"{text}\""
}

fn spelling(roster: Roster, play: Play) -> Text {
  member = roster.members[play.players()[0]]
  rest = match play {
    :starts(_) => "starts {member.jersey}"
    :credit(credit) if credit.stat is :foul => "{member.jersey} foul"
    :credit(credit) => "{member.jersey} +{credit.stat.points}"
    :substitution(_, leaving) => "{member.jersey} in for {roster.members[leaving].jersey}"
    :leaves(_) => "{member.jersey} out"
    :enters(_) => "{member.jersey} in"
  }

  "{roster.team_name(member.team)} {rest}"
}

pub fn dispute(roster: Roster, disputed: Dispute, foul_limit: Int) -> Text {
  match disputed {
    :winner(margins) => "Winner: the records support {outcomes(roster, margins)}."
    :overtime(quarter, margins) => {
      support = "the records support {outcomes(roster, margins)}"
      "Winner: {game.quarter_name(quarter)} was played, but before it {support}."
    }
    :foul_limit(who, written, possible, changed_quarters) => {
      var counts = "{fouls(written)} in the scorebook, and {range(possible)} after corrections"
      if possible.is_agreed() and possible.low == written {
        names = changed_quarters.map(quarter => game.quarter_name(quarter))
        counts.add(", but not in the same quarters: see {names.join(", ")}")
      }

      "Foul limit of {foul_limit}: {player(roster, who)} has {counts}."
    }
    :played_on(who, quarter) => {
      breach = "may have played in {game.quarter_name(quarter)} after reaching it"
      "Foul limit of {foul_limit}: {player(roster, who)} {breach}."
    }
    :unexplained(quarter) =>
      "{game.quarter_name(quarter)} is unexplained, so even the figures given for it may be wrong."
  }
}

pub fn outcomes(roster: Roster, margins: Range) -> Text {
  if margins.is_agreed() { return outcome(roster, margins.low) }
  "anything from {outcome(roster, margins.high)} to {outcome(roster, margins.low)}"
}

fn outcome(roster: Roster, margin: Int) -> Text {
  if margin == 0 { return "a tie" }
  "{roster.team_name(if margin > 0 { :home } else { :away })} ahead by {margin.abs()}"
}
