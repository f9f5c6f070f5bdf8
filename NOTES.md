# Notes

## Open questions about the spec
- **May a late `in` move back to just after a teammate's `out`?** It's taken that only an early one
  moves there. A late one goes just before the play that needs it, so it's shown once.
- **Should a late `out` move to just before a teammate's `in`?** It doesn't, since that `in` doesn't
  name its player. So `9 +2`, `4 out`, `9 in`, with five on, isn't read as two late lines. It gets
  other explanations, which can put figures in doubt.

## Rules that must always hold
1. No corrected log credits anyone on the bench, or has more than five of a team on the court.
2. In each proposed version, the players' points add up to their team's total.
3. In each proposed version, the scorebook and the log agree on every player's points and fouls.
4. The official result is never changed, and neither are the volunteers' files.
5. Only the smallest explanations are shown, and each that's equally small is shown once.
6. If a version would change the winner, or whether a player reached the foul limit, I'm told.
7. A statistic is called agreed only if every version has the same figure.
8. An ordinary full game takes under a second with the default options.

## Other rules that a user would notice
- A slip may be in either record, and every slip counts as one, however likely it is.
- A play has at most one slip in each record. One with both the wrong jersey and the wrong value
  shows as an extra play and a missed one.
- A basket under the wrong quarter, or put down to the other team under a different jersey, takes
  two slips.
- A foul, like a basket, needs its player on the court. Leave a bench's technical fouls out of both
  records.
- An `in` can't have happened if its player is on the court already, or else if the team has five
  on. Either is a difference to explain, and the file isn't refused.
- A substitution, an `out` or an `in` that's up to five plays early or late is one slip. The plays
  are counted as they were logged, without comments and blank lines. It stays in its quarter, after
  the starters.
- A late line moves to just before a play that names one of its players, and an early line to just
  after one. An early `in` may also move to just after a teammate's `out`. That play has to have
  happened, and it's taken as corrected.
- Each misplaced line is a slip of its own, and a play that it passes may have its own slip too.
  Several may move to one spot, where one may be the play that another moves next to. Moves that put
  the lines in the same order are one explanation.
- A move of one play is worded as the first of the two lines coming after the second. A longer one
  names the misplaced line, and the last play that it passes.
- A missed substitution or `in` is shown before the first play that needs it. It may have been
  earlier. A missed `in` needs a team with fewer than five on, and covers a forgotten starter.
- A missed `out` is only tried just before a teammate's `in` that would make six.
- A missed basket or foul can belong to anyone who played in that quarter. It's taken to be as early
  as it could be, once other players' substitutions and free throws are over. So a missed last foul
  can also report that the player may have played on.
- A slip in the scorebook carries into the team's total. If a column doesn't add up in that quarter,
  a slip may also be in the rows alone. A team with no `total` line has its rows' sum either way.
- A jersey that's only in the log is a player for the whole game, with no points or fouls in the
  scorebook, and is marked "(not in the scorebook)".
- 7, #7 and 07 are one jersey, and 0 and 00 are two. Team names and keywords can be in any case.
- A quarter that needs too many slips is unexplained, and always needs a ruling. Its figures span
  both records, player by player, and either team's written total may stand. Nothing in it is
  corrected, so they may include a basket from the bench.
- The official result is the scorebook's team totals, as written. A game that ends level needs no
  ruling if the records agree.
- A version that could tie the game disputes the winner. So does overtime, if the score before it
  may not have been level.
- A doubtful foul is a dispute if the scorebook or any version has that player at the limit.
- Playing on past the limit is reported even if the records agree, and isn't treated as a slip. It
  means starting, coming in (by a substitution or an `in`), scoring or fouling, or being on the
  court for anyone's basket or foul, apart from the other team's free throws. Only the first such
  quarter is named.
- A correction may bring back a player who has fouled out, and that's reported as playing on.
- The two files must have the same number of quarters, which may be fewer than four, as at halftime.
