// Reads what the commissioner has established. A ruling may go against both records, but not
// against the other rulings, and it can't make a version that credits the bench or has six on.
import ./game { Player, Quarter, Records, Roster, Ruling, Team }
import ./replay
import ./source { Line }
import ./wording

spec fn has_one_value_each(ruled: [Ruling]) -> Bool {
  every first in ruled {
    every second in ruled {
      if first is :figure(figure, value)
          and second is :figure(other, other_value)
          and figure == other {
        value == other_value
      }
    }
  }
}

// Returns the records with each quarter's rulings, in the file's order and without repeats.
pub fn parse(text: Str, records: Records) -> Records {
  // Whatever is ruled, both records stay as they were written, and so does the official result.
  claim if succeeds {
    result.roster == records.roster
      and result.quarters.size == records.quarters.size
      and every at, quarter in result.quarters {
        quarter == Quarter { ..records.quarters[at], rulings: quarter.rulings }
      }
  }

  claim if succeeds {
    every team: Team {
      game.written_total(result, team) == game.written_total(records, team)
    }
  }

  claim if succeeds and records.quarters.all(quarter => quarter.rulings.is_empty()) {
    every quarter in result.quarters { has_one_value_each(quarter.rulings) }
  }

  // No file is accepted that lets a log decide with someone credited on the bench, or with six on.
  claim if succeeds and records.quarters.all(quarter => quarter.rulings.is_empty()) {
    every quarter in result.quarters {
      if quarter.rulings.has(:go_by_log) {
        replay.never_credits_the_bench(quarter.plays)
          and replay.never_has_six_on(records.roster, quarter.plays)
      }
    }
  }

  var quarters = records.quarters, current: Size? = none
  for line in source.lines(text) {
    if line.words.size == 1 {
      current = read_heading(line, quarters.size)
      continue
    }

    at = current else fail line.error("expected a quarter, such as Q1, first")
    ruling = read_ruling(line, records.roster)
    if objection(records.roster, quarters[at], ruling) is some(reason) {
      fail line.error("in {game.quarter_name(at)}, {reason}")
    }

    quarters[at].rulings.push_unique(ruling)
  }

  Records { ..records, quarters }
}

fn read_heading(line: Line, quarter_count: Size) -> Size {
  names = List.filled_by(quarter_count, at => game.quarter_name(at))
  names.find_where(name => line.has_keyword(0, name))
    else fail line.error("expected a ruling, or one of this game's quarters: {names.join(", ")}")
}

const expected_ruling = `expected "TEAM JERSEY has N points" or "fouls", "TEAM total N", `
  + `"line N stands" or "go by the log"`

// Like a play, a ruling is read from its end, because a team's name may have any words in it.
fn read_ruling(line: Line, roster: Roster) -> Ruling {
  (words, last) = (line.words.map(word => word.lower_ascii()), line.words.size - 1)
  match words {
    ["go", "by", "the", "log"] => :go_by_log
    ["line", _, "stands"] => :stands(read_number(line, 1))
    [_, .., "total", _] => :figure(:total(line.team(roster, last - 1)), read_number(line, last))
    [_, _, .., "has", _, "point" | "points"] =>
      :figure(:points(read_player(line, roster, last - 3)), read_number(line, last - 1))
    [_, _, .., "has", _, "foul" | "fouls"] =>
      :figure(:fouls(read_player(line, roster, last - 3)), read_number(line, last - 1))
    else => fail line.error(expected_ruling)
  }
}

fn read_player(line: Line, roster: Roster, at: Size) -> Player {
  (team, jersey) = (line.team(roster, at), line.jersey(at))
  roster.find(team, jersey)
    else fail line.error("neither record has {roster.team_name(team)} #{jersey}")
}

fn read_number(line: Line, at: Size) -> Int {
  source.parse_count(line.words[at])
    else fail line.error("expected a number, but found \"{line.words[at]}\"")
}

// Why the ruling can't join those that the quarter already has, or none if it can.
fn objection(roster: Roster, quarter: Quarter, ruling: Ruling) -> Text? {
  ruled = Quarter { ..quarter, rulings: quarter.rulings + [ruling] }
  match ruling {
    :go_by_log => impossible_log(roster, quarter) else figure_against_log(roster, ruled)
    :stands(line) if quarter.line_numbers.has(line) => none
    :stands(line) => "log line {line} isn't a play or starters"
    :figure(figure, value) => {
      if quarter.ruled_value(figure) is some(earlier) and earlier != value {
        return "that figure is already ruled to be {earlier}"
      }

      figure_against_log(roster, ruled)
        else impossible_total(roster, ruled, :home)
        else impossible_total(roster, ruled, :away)
    }
  }
}

fn impossible_log(roster: Roster, quarter: Quarter) -> Text? {
  (at, conflict) = try replay.first_breach(roster, quarter.plays)
  problem = wording.conflict(roster, conflict)
  "the log can't decide, since at log line {quarter.line_numbers[at]}, {problem}"
}

fn figure_against_log(roster: Roster, quarter: Quarter) -> Text? {
  if not quarter.goes_by_log() { return none }
  logged = replay.tally_sheet(roster, quarter.plays)
  for ruling in quarter.rulings {
    if ruling is :figure(figure, value) and logged.figure(figure) != value {
      ruled = wording.ruling(roster, quarter, ruling)
      return "it's ruled that {ruled}, but going by the log gives {logged.figure(figure)}"
    }
  }

  none
}

fn impossible_total(roster: Roster, quarter: Quarter, team: Team) -> Text? {
  total = try quarter.ruled_value(:total(team))
  var sum = 0, is_everyone_ruled = true
  for player, member in roster.members {
    if member.team != team { continue }
    match quarter.ruled_value(:points(player)) {
      some(points) => sum += points
      none => is_everyone_ruled = false
    }
  }

  name = roster.team_name(team)
  if sum > total {
    "the points ruled for {name} come to {sum}, which is more than its ruled total of {total}"
  } else if is_everyone_ruled and sum < total {
    "the points ruled for all of {name} come to {sum}, which is short of its ruled total of {total}"
  } else {
    none
  }
}
