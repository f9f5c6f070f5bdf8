# Notes

## Open questions about the spec
- **Which record is wrong?** The spec trusts neither, so a slip may be in either. Most differences
  therefore have two versions, unless the lineups or the team's total rule one out.
- **What is the official result?** The spec gives it no source. It's taken to be the scorebook's
  team totals, as written.
- **How many is "a few" slips?** Three in each quarter, unless the commissioner asks for another
  number. Every slip counts as one, however likely it is.

## Rules that must always hold
1. A proposed correction never credits a basket to someone on the bench.
2. In each proposed version, the players' points add up to their team's total.
3. In each proposed version, the scorebook and the log agree on every player's points and fouls.
4. The official result is never changed, and neither are the volunteers' files.
5. Only the smallest explanations are shown, and all that are equally small are shown.
6. If a version would change the winner, or whether a player reached the foul limit, I'm told.
7. A statistic is called agreed only if every version has the same figure.
