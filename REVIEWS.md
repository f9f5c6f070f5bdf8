# Reviews

## 2027-01-08, at e8e1f18
**No bug found.**

### What I tried
The built program, through scripts that share no code with it or its tests:
- The 23 given cases, which all match.
- 150,000 small quarters with muddled lineups, at three or four slips, half with rulings. I applied
  the printed corrections to the log. None credited the bench, had six on, missed its version's
  figures or a ruling, or was shown twice. No ruling lost an explanation that fitted it. Reordering
  the scorebook, in a third of them, changed no explanation.
- 40,000 quarters with planted slips. The true figures were always offered, unless fewer slips did.
- 10,000 games that go by the log, with overtimes and other rulings. The refused line, the box score
  and the disputes over the winner and foul counts were all as I worked them out.
- 4,500 full games with 12 or 15 a side, most with a dozen rulings. The slowest took 0.3 s. With
  every quarter's later substitutions left out, a game took up to 1.1 s. A million plays that go by
  the log took 0.6 s.
- Teams named like keywords (`Total`, `in for`, `go by the log`), control characters, byte-order
  marks, CRLF, other encodings and the largest numbers. Files that were empty, doubled, swapped,
  linked, piped, or cut short at each character.

### For the owner to decide
I saw each of these. None breaks a rule as it's written, but each could hurt. The worst come first.

1. **Should `Ruled: log line 59 stands` quote its play?** Mending the log can move a ruling to
   another play, and a refused `go by the log` now sends you to mend it. Add `Q2` and
   `go by the log` to the sample's rulings, and it's refused for log line 23. Delete that line, and
   `line 59 stands` now means a substitution, and not Dodong Cruz's fifth foul. His fouls go from 5
   back to "4 to 5", and the `Ruled:` line reads just as before.
2. **Should rulings that go unread be an error?** With `--rulings sample/rulings.txt --rulings
   more.txt`, the first file is ignored, and the winner that it settled is disputed again. A file
   whose lines end in a bare CR is ignored too, if it begins with a comment as the sample's does.
   The only sign of either is that the `Ruled:` lines are missing.
3. **Should one late substitution stop `go by the log`?** This is NOTES.md's open question. `A 9 +2`
   followed by `A 9 in for 4` gets exit code 2 and no report, though without the ruling it's one
   slip that changes no figure. The sample's own Q2 is refused too, for a wrong jersey.
4. **Should `go by the log` accept a quarter with no plays?** Cut the sample's log after line 53,
   Q4's starters, and go by the log in Q4. That quarter becomes 0 to 0, both disputes go, and the
   exit code is 0. The lost points are listed under Q4, but nothing at the top warns of them.
5. **Should a total that its players can't reach be shown as agreed?** NOTES.md allows it. Rule
   `Tamaraws total 20` in the sample's Q1, a typo for 10. The box score has single numbers that add
   up to 10 above a total of 20, and the dispute over the winner goes. Q1 is called unexplained.
6. **Should a missed fifth foul suggest that the player played on?** NOTES.md allows it. A player
   with four fouls starts, scores and is replaced, and only the scorebook has the fifth. The report
   says that the player "may have played in Q2 after reaching it", though neither record shows that.
7. **Should a foul dispute name its quarter?** If the log puts a foul in another quarter than the
   scorebook does, and both go by the log, the dispute reads "has 5 fouls in the scorebook, and 5
   after corrections". That doesn't say what there is to rule on.

## 2027-01-08, second review, at 216fe49
**Two bugs found.** Both break rule 5, and both need substitutions that were logged out of order.
Both are rare: of the 40,000 quarters below, about 5 had the first and 50 the second.

### Bug 1: an early and a late substitution that cross aren't explained, so the winner is disputed
The scorebook is on the left and the log on the right, with its line numbers. No options are given.

    team A        1  Q1
    4 2           2  A starts 4 5 6 7 8
    5 -           3  B starts 20
    6 2           4  A 8 in for 6
    7 -           5  A 6 +2
    8 2           6  A 9 +2
    9 2           7  A 9 in for 8
    team B        8  A 4 +2
    20 7          9  A 8 +2
                 10  A 6 in for 4
                 11  B 20 +2
                 12  B 20 +2
                 13  B 20 +3

**The right answer** is two slips, with the scorebook's figures standing, no dispute and exit code 0.
Line 4 was logged early and line 7 late, and the true order is 5, 7, 4, 6. Each line moves fewer than
five plays, and ends up next to the other, which names #8. NOTES.md allows that: "Several may move to
one spot, where one may be the play that another moves next to." The program agrees with the log in
that order. It also finds each of the two moves, as one slip, if only that line is out of place.

**The program** says `3 slips can explain it, in 57 ways, giving 13 versions`. Every A player's
points become a range, though both records agree on them. It reports `Winner: the records support
anything from A ahead by 1 to B ahead by 1`, and exits with 1. At `--max-slips 2`, Q1 is unexplained.

More often, another explanation is just as small, and the true one is left out with no sign of it.
To see that, keep lines 1 to 3 and follow them with `A 4 in for 5`, `A 5 +2`, `A 9 +2`,
`A 9 in for 4` and `B 20 +3`, with a scorebook that agrees. Eight ways of two slips are shown, and
none has the order 5, 7, 4, 6.

### Bug 2: two lines that change places around an extra play are shown as two explanations

    team A        1  Q1
    4 -           2  A starts 4 5 6 7 8
    5 -           3  B starts 20
    6 -           4  A 10 in for 9
    7 -           5  B 20 foul
    8 -           6  A 9 in for 4
    9 -           7  B 20 +2
    10 -
    team B
    20 2

**The right answer** is 29 ways, with the swap of lines 4 and 6 listed once in Version 1. There, line
5 didn't happen, so moving either line gives the very same corrected log. NOTES.md says that "moves
that put the lines in the same order are one explanation".

**The program** says `in 30 ways`, and Version 1 lists both `"A 10 in for 9" came after line 6` and
`"A 9 in for 4" came before line 4`. No figure or dispute is affected. Version 2 is right to list
both, since the foul happened there.

### What I tried
The first review checked that what's printed is sound. I looked for what's left out, with a
brute-force model that I wrote from the tickets and NOTES.md, and ran the built program against it:
- 40,000 quarters at up to three slips, half with rulings. They had shuffled lineups, short teams,
  totals that don't add up, and comments among the plays. Only 145 had nine a side, and the rest
  were smaller. Apart from the two bugs, the program showed just the model's explanations.
- In the same games, with overtimes and foul limits of 1 to 3: every dispute, including playing on,
  the box score, unexplained quarters' ranges, the `Without the rulings` line and the exit code.
  All were right.
- The tickets' promises that reports stay "as today". Those games print the same as they did before
  `go by the log` was added, and those with no rulings the same as before `--rulings`.
- Up to 30,000 true logs with an early and a late substitution that cross. In 20 of them, bug 1 made
  the program need more than two slips.
- Busy quarters with 12 or 15 a side, five replaced at once, or `out` and `in` for each replacement,
  and the last three to seven entrances not logged. A whole game of them took up to 1.7 s, and one
  quarter at four slips up to 16 s.
- Each option at and past its limits, `-` or a folder for a file, and a full or closed output.

I have no new questions for the owner. The seven above are still open.
