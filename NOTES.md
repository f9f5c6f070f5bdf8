# Notes

## Open questions about the spec
- **Which record is wrong?** The spec trusts neither, so a slip may be in either. Most differences
  therefore have two versions, unless the lineups or the team's total rule one out.
- **What is the official result?** The spec gives it no source. It's taken to be the scorebook's
  team totals, as written.
- **How many is "a few" slips?** Three in each quarter, unless the commissioner asks for another
  number, up to four. Every slip counts as one, however likely it is.
- **How soon must a player who fouls out be off the court?** Before the next basket or foul in the
  log. The other team's free throws may come first, since the clock is stopped for them.
- **Should these count as one slip each?** They take two or more now, so other explanations tie with
  them, and can put the winner in dispute:
  - a substitution that's two or more lines from its place, as when a pair is logged after a basket
  - a basket entered under the wrong quarter, which is a slip in each
  - a basket put down to the other team under a different jersey.
- **Can a team that's short of five gain a player?** Not now. The log has no line for a late
  arrival, and a missed starter or `out` isn't a slip. Those get other explanations, such as
  several missed substitutions.
- **May a correction bring back a player who has fouled out?** It may, and that's then reported as
  playing on, though neither record has the player back. Such explanations could be dropped instead.
- **Is a jersey that's only in the log a real player?** It's taken to be one for the whole game, so
  a mistyped 44 in Q1 can be offered as a substitute in Q2. It could be kept to its own quarter.
- **Does a game that ends level need a ruling?** Not if the records agree, since overtime may be
  still to come.

## Rules that must always hold
1. A proposed correction never credits a basket to someone on the bench.
2. In each proposed version, the players' points add up to their team's total.
3. In each proposed version, the scorebook and the log agree on every player's points and fouls.
4. The official result is never changed, and neither are the volunteers' files.
5. Only the smallest explanations are shown, and all that are equally small are shown.
6. If a version would change the winner, or whether a player reached the foul limit, I'm told.
7. A statistic is called agreed only if every version has the same figure.

## Other rules that a user would notice
- A play has at most one slip in each record. One with both the wrong jersey and the wrong value
  shows as an extra play and a missed one. The wrong order is a slip in the substitution alone, so
  the play beside it may have been misread too.
- A foul, like a basket, needs its player on the court. Leave a bench's technical fouls out of both
  records.
- A missed substitution is shown before the first play that needs it. It may have been earlier.
- A missed basket or foul can belong to anyone who played in that quarter. It's taken to be as early
  as it could be, once other players' substitutions and free throws are over. So a missed last foul
  can also report that the player may have played on.
- A slip in the scorebook carries into the team's total. If a column doesn't add up in that quarter,
  a slip may also be in the rows alone. A team with no `total` line has its rows' sum either way.
- A jersey that's only in the log is a player with no points or fouls in the scorebook, and is
  marked "(not in the scorebook)".
- 7, #7 and 07 are one jersey, and 0 and 00 are two. Team names and keywords can be in any case.
- A quarter that needs too many slips is unexplained, and always needs a ruling. Its figures span
  both records, player by player, and either team's written total may stand. Nothing in it is
  corrected, so they may include a basket from the bench.
- A version that could tie the game disputes the winner. So does overtime, if the score before it
  may not have been level.
- A doubtful foul is a dispute if the scorebook or any version has that player at the limit.
- Playing on past the limit is reported even if the records agree, and isn't treated as a slip. It
  means starting, coming in, scoring or fouling, or being on the court for anyone's basket or foul,
  apart from the other team's free throws. Only the first such quarter is named.
- The two files must have the same number of quarters, which may be fewer than four, as at halftime.
