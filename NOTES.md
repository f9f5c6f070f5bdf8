# Notes

## Rules that must always hold
1. No corrected log credits anyone on the bench, or has more than five of a team on the court.
2. In each proposed version, the scorebook and the log agree on every player's points and fouls, and
   the players' points add up to their team's total.
3. The official result is never changed, even by a ruling, and neither are the volunteers' files.
4. Every version shown fits every ruling. Only the smallest explanations that fit are shown, and
   each of them is shown once.
5. If a version would change the winner, or whether a player reached the foul limit, I'm told.
6. A statistic is called agreed only if every version has the same figure.
7. An ordinary full game takes under a second with the default options, even with a dozen rulings.
8. A quarter that the log decides has a single number for every figure, and is never unexplained.
9. No ruling that I give goes unread.

## Other rules that a user would notice
### The files
- Only a line feed or a carriage return ends a line. A form feed or Unicode's line separator is a
  space, so a comment runs on past it.
- A jersey that's only in the log is a player for the whole game, with no points or fouls in the
  scorebook, and is marked "(not in the scorebook)".
- An `in` can't have happened if its player is on the court already, or else if the team has five
  on. Either is a difference to explain, and the file isn't refused.

### Slips
- A play has at most one slip in each record. One with both the wrong jersey and the wrong value
  shows as an extra play and a missed one. A basket under the wrong quarter, or put down to the
  other team under a different jersey, takes two slips as well.
- A slip in the scorebook carries into the team's total. If a column doesn't add up in that quarter,
  a slip may also be in the rows alone. A team with no `total` line has its rows' sum either way.
- A misplaced substitution, `in` or `out` stays in its quarter, after the starters. Its five plays
  are counted as they were logged, without comments and blank lines. A late line moves only to just
  before a play that names one of its players, and an early line to just after one, or an early `in`
  to just after a teammate's `out`. That play has to have happened, and it's taken as corrected.
  Each line is a slip of its own, and a play that it passes may have its own slip too. Several may
  move to one spot, where one may be the play that another moves next to. So an early and a late
  line that name the same player may cross and end up side by side. Each of them has to pass a play
  that happened and stays in its place, and each may be five plays from where they meet.
- Moves that put the plays that happened in the same order are one explanation. A move names the
  misplaced line and the last play that it passes. But if two neighbors change places, or either of
  two lines could have moved past the other, the first is said to come after the second. Of two
  lines that cross, the early one is listed first, as coming after the last play that it passes
  apart from the late one. The late one is said to come before the early one.
- A missed substitution or `in` is shown before the first play that needs it, though it may have
  been earlier. A missed `in` needs a team with fewer than five on, and covers a forgotten starter.
  A missed `out` is only tried just before a teammate's `in` that would make six.
- A missed basket or foul can belong to anyone who played in that quarter. It's taken to be as early
  as it could be, once other players' substitutions and free throws are over. Only in a quarter with
  rulings, it can also belong to someone whom the corrected log never brings on. That takes a missed
  substitution or `in` as well, tried only after the last play. If two come on there, one may
  replace the other, and the same two changes in either order are one explanation.

### Disputes and unexplained quarters
- The official result is the scorebook's team totals, as written. A game that ends level needs no
  ruling if the records agree.
- If a disputed player's fouls after corrections are a single number, and it's the scorebook's, the
  dispute names each quarter where they differ from the scorebook's, in the game's order.
- Playing on past the foul limit means starting, coming in (by a substitution or an `in`), scoring
  or fouling, or being on the court for anyone's basket or foul, apart from the other team's free
  throws. It isn't a slip, and is reported even if the records agree, with only the first such
  quarter named. A correction can cause it, by bringing back a player who has fouled out, or by
  putting a missed last foul early. In a quarter that's unexplained or goes by the log, it's judged
  from the log as written, whatever fouls are ruled there.
- An unexplained quarter's total, unless it's ruled, runs from the sum of its players' lowest points
  to the sum of their highest. It stretches to the written total only if that column, as written,
  doesn't add up. A ruled total doesn't narrow its players' ranges, even if they can't reach it.

### Rulings
- A heading may come more than once. A repeated ruling is shown once, where it first came. A ruled
  number is plain digits, and no larger than the scorebook's may be.
- The rulings are refused at the first line that can't be read, names what neither record has, or
  makes the figures impossible: one has two values, a team's ruled points exceed its ruled total, or
  all its players' points are ruled and fall short. Its players include those only in the log.
- A line that stands is quoted as a slip would quote it. If it's a list of starters, it's quoted
  whole, in the order logged. Each of them stands, and a forgotten one may still be a missed `in`.
- A quarter's rulings follow its first line. `Without the rulings, 1 slip would do.` comes next if
  the records differ and the rulings exclude every explanation that would have been shown. If the
  records agree but don't fit, the first line says that they `differ from the rulings`.
- `go by the log` takes the log as written, so it's refused even if one late substitution is all
  that credits the bench. Any other impossible line, such as a substitution that was logged twice,
  is only listed as a difference, and a quarter with no plays is accepted. If a figure that's ruled
  in that quarter isn't the log's, the later of the two lines is refused. The report says that
  `the log decides` if there's any difference to list, even one that changes no figure, and it has
  no `Without the rulings` line there.
