// Puts players, scores and slips into the report's words.
import ./game { Player, Roster, Score }

pub fn player(roster: Roster, who: Player) -> Text {
  "{roster.team_name(roster.members[who].team)} {teammate(roster, who)}"
}

// For where the team has just been named.
pub fn teammate(roster: Roster, who: Player) -> Text {
  member = roster.members[who]
  if member.name.is_empty() { "#{member.jersey}" } else { "#{member.jersey} {member.name}" }
}

pub fn score(roster: Roster, totals: Score) -> Text {
  "{roster.team_name(:home)} {totals.home}, {roster.team_name(:away)} {totals.away}"
}

pub fn points(count: Int) -> Text { count.with_noun("point", "points") }
pub fn fouls(count: Int) -> Text { count.with_noun("foul", "fouls") }
