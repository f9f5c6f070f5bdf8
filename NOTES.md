# Notes

## Rules that must always hold
1. No corrected log credits anyone on the bench, or has more than five of a team on the court.
2. In each proposed version, the players' points add up to their team's total.
3. In each proposed version, the scorebook and the log agree on every player's points and fouls.
4. The official result is never changed, even by a ruling, and neither are the volunteers' files.
5. Only the smallest explanations that fit the rulings are shown, and each of them is shown once.
6. If a version would change the winner, or whether a player reached the foul limit, I'm told.
7. A statistic is called agreed only if every version has the same figure.
8. An ordinary full game takes under a second with the default options, even with a dozen rulings.
9. Every version shown fits every ruling.
10. A quarter that the log decides has a single number for every figure, and is never unexplained.
11. No ruling that I give goes unread.

## Other rules that a user would notice
- A slip may be in either record, and every slip counts as one, however likely it is.
- A play has at most one slip in each record. One with both the wrong jersey and the wrong value
  shows as an extra play and a missed one.
- A basket under the wrong quarter, or put down to the other team under a different jersey, takes
  two slips.
- A foul, like a basket, needs its player on the court. Leave a bench's technical fouls out of both
  records.
- An `in` can't have happened if its player is on the court already, or else if the team has five
  on. Either is a difference to explain, and the file isn't refused.
- A substitution, an `out` or an `in` that's up to five plays early or late is one slip. The plays
  are counted as they were logged, without comments and blank lines. It stays in its quarter, after
  the starters.
- A late line moves to just before a play that names one of its players, and an early line to just
  after one. An early `in` may also move to just after a teammate's `out`. That play has to have
  happened, and it's taken as corrected.
- A late `in` doesn't move back to a teammate's `out`, nor a late `out` to a teammate's `in`.
- Each misplaced line is a slip of its own, and a play that it passes may have its own slip too.
  Several may move to one spot, where one may be the play that another moves next to. Moves that put
  the lines in the same order are one explanation, and plays that didn't happen don't count in that.
  If either of two lines could have moved past the other, the first is said to come after.
- A move of one play is worded as the first of the two lines coming after the second. A longer one
  names the misplaced line, and the last play that it passes.
- An early and a late line may cross and end up side by side, if they name the same player. Each has
  to pass a play that happened and stays in its place. The early line is worded as coming after the
  last play that it passes, apart from the late line, and its slip is listed first. The late line is
  worded as coming before the early one. Each may be five plays from where they meet.
- A missed substitution or `in` is shown before the first play that needs it. It may have been
  earlier. A missed `in` needs a team with fewer than five on, and covers a forgotten starter.
- A missed `out` is only tried just before a teammate's `in` that would make six.
- A missed basket or foul can belong to anyone who played in that quarter. It's taken to be as early
  as it could be, once other players' substitutions and free throws are over. So a missed last foul
  can also report that the player may have played on.
- In a quarter with rulings, it can also belong to someone whom that quarter's log, as corrected,
  never brings on. That takes a missed substitution or `in` as well, tried only after the last play.
  If two come on there, one may replace the other, and the same two changes in either order are one
  explanation. Nobody comes on at the end of a quarter that has no rulings.
- A slip in the scorebook carries into the team's total. If a column doesn't add up in that quarter,
  a slip may also be in the rows alone. A team with no `total` line has its rows' sum either way.
- A jersey that's only in the log is a player for the whole game, with no points or fouls in the
  scorebook, and is marked "(not in the scorebook)".
- Only a line feed or a carriage return ends a line. A form feed or Unicode's line separator is a
  space, so a comment runs on past it.
- 7, #7 and 07 are one jersey, and 0 and 00 are two. Team names and keywords can be in any case.
- A quarter that needs too many slips is unexplained, and is always a dispute. A ruled figure
  there has just its ruled value, though playing on in that quarter goes by the log. Other players'
  figures span both records. Nothing is corrected, so they may include a basket from the bench.
- An unexplained quarter's total, unless it's ruled, runs from the sum of its players' lowest points
  to the sum of their highest. It stretches to the written total only if that column, as written,
  doesn't add up. A ruled total doesn't narrow its players' ranges, even if they can't reach it.
- The official result is the scorebook's team totals, as written. A game that ends level needs no
  ruling if the records agree.
- A version that could tie the game disputes the winner. So does overtime, if the score before it
  may not have been level.
- A doubtful foul is a dispute if the scorebook or any version has that player at the limit. If
  the count after corrections is a single number, and is the scorebook's, the dispute names each
  quarter where that player's fouls differ from the scorebook's, in the game's order.
- Playing on past the limit is reported even if the records agree, and isn't treated as a slip. It
  means starting, coming in (by a substitution or an `in`), scoring or fouling, or being on the
  court for anyone's basket or foul, apart from the other team's free throws. Only the first such
  quarter is named.
- A correction may bring back a player who has fouled out, and that's reported as playing on.
- The two files must have the same number of quarters, which may be fewer than four, as at halftime.
- A ruling is about its own quarter, and isn't a slip. Fitting it may take more slips, even where
  the records agree. Disputes are still judged against the scorebook as written.
- A log line that stands is never misread or extra, but may be out of order. If it's a list of
  starters, each of them stands, and a forgotten one may still be a missed `in`.
- The report quotes a line that stands, spelled as a slip would quote it. A list of starters is
  quoted whole, in the order logged.
- The rulings' headings may come in any order, and more than once. A repeated ruling is shown once,
  where it first came. A ruled number is plain digits, and no larger than the scorebook's may be.
- The rulings are refused at the first line that can't be read, names what neither record has, or
  makes the figures impossible: one has two values, a team's ruled points exceed its ruled total, or
  all its players' points are ruled and fall short. Its players include those only in the log.
- A quarter's rulings follow its first line. `Without the rulings, 1 slip would do.` comes next if
  the records differ and the rulings exclude every explanation that would have been shown. If the
  records agree but don't fit, the first line says that they `differ from the rulings`.
- `go by the log` gives its quarter one version, whatever `--max-slips` is: each player's points and
  fouls in the log as written, and their sums. Playing on there goes by that log too.
- `go by the log` is refused, with the log's line, if that quarter's log credits someone on the
  bench or has six on, even for one late substitution. Any other impossible line, such as a
  substitution that was logged twice, is only listed as a difference. A quarter with no plays is
  accepted.
- If a quarter has both `go by the log` and a ruled figure that isn't the log's, the later of the
  two lines is refused.
- A quarter that goes by the log says that `the log decides` if there's any difference to list, even
  one that changes no figure. It has no slips, and no `Without the rulings` line.
