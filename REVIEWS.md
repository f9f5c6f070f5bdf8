# Reviews

## 2027-01-08, at e8e1f18
**No bug found.**

### What I tried
The built program, through scripts that share no code with it or its tests:
- The 23 given cases, which all match.
- 150,000 small quarters with muddled lineups, at three or four slips, half with rulings. I applied
  the printed corrections to the log. None credited the bench, had six on, missed its version's
  figures or a ruling, or was shown twice. No ruling lost an explanation that fitted it. Reordering
  the scorebook, in a third of them, changed no explanation.
- 40,000 quarters with planted slips. The true figures were always offered, unless fewer slips did.
- 10,000 games that go by the log, with overtimes and other rulings. The refused line, the box score
  and the disputes over the winner and foul counts were all as I worked them out.
- 4,500 full games with 12 or 15 a side, most with a dozen rulings. The slowest took 0.3 s. With
  every quarter's later substitutions left out, a game took up to 1.1 s. A million plays that go by
  the log took 0.6 s.
- Teams named like keywords (`Total`, `in for`, `go by the log`), control characters, byte-order
  marks, CRLF, other encodings and the largest numbers. Files that were empty, doubled, swapped,
  linked, piped, or cut short at each character.

### For the owner to decide
I saw each of these. None breaks a rule as it's written, but each could hurt. The worst come first.

1. **Should `Ruled: log line 59 stands` quote its play?** Mending the log can move a ruling to
   another play, and a refused `go by the log` now sends you to mend it. Add `Q2` and
   `go by the log` to the sample's rulings, and it's refused for log line 23. Delete that line, and
   `line 59 stands` now means a substitution, and not Dodong Cruz's fifth foul. His fouls go from 5
   back to "4 to 5", and the `Ruled:` line reads just as before.
2. **Should rulings that go unread be an error?** With `--rulings sample/rulings.txt --rulings
   more.txt`, the first file is ignored, and the winner that it settled is disputed again. A file
   whose lines end in a bare CR is ignored too, if it begins with a comment as the sample's does.
   The only sign of either is that the `Ruled:` lines are missing.
3. **Should one late substitution stop `go by the log`?** This is NOTES.md's open question. `A 9 +2`
   followed by `A 9 in for 4` gets exit code 2 and no report, though without the ruling it's one
   slip that changes no figure. The sample's own Q2 is refused too, for a wrong jersey.
4. **Should `go by the log` accept a quarter with no plays?** Cut the sample's log after line 53,
   Q4's starters, and go by the log in Q4. That quarter becomes 0 to 0, both disputes go, and the
   exit code is 0. The lost points are listed under Q4, but nothing at the top warns of them.
5. **Should a total that its players can't reach be shown as agreed?** NOTES.md allows it. Rule
   `Tamaraws total 20` in the sample's Q1, a typo for 10. The box score has single numbers that add
   up to 10 above a total of 20, and the dispute over the winner goes. Q1 is called unexplained.
6. **Should a missed fifth foul suggest that the player played on?** NOTES.md allows it. A player
   with four fouls starts, scores and is replaced, and only the scorebook has the fifth. The report
   says that the player "may have played in Q2 after reaching it", though neither record shows that.
7. **Should a foul dispute name its quarter?** If the log puts a foul in another quarter than the
   scorebook does, and both go by the log, the dispute reads "has 5 fouls in the scorebook, and 5
   after corrections". That doesn't say what there is to rule on.
