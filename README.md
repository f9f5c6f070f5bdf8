# Scorebook Against the Play Log

One volunteer keeps a basketball scorebook, and another logs the plays in order. This command
replays the log, compares it with the scorebook, and finds the fewest slips in each quarter that
would explain the differences. The commissioner gets the disputes over the winner or a foul limit,
the agreed statistics, and every equally small explanation. It changes no file and no result.

    stet build
    tmp/main sample/scorebook.txt sample/log.txt

That prints [sample/report.txt](sample/report.txt), which begins:

    Official result, as the scorebook has it: Tamaraws 33, Purok 3 32
    Nothing below changes it. That's for the commissioner to decide.

    DISPUTES
    - Winner: the records support anything from Tamaraws ahead by 1 to a tie.
    - Foul limit of 5: Purok 3 #6 Dodong Cruz has 4 fouls in the scorebook, and 4 to 5 after corrections.

`--max-slips N` sets the most slips to try in each quarter, from 0 to 4. The default is 3. With
that, an ordinary game takes a fraction of a second, and one with muddled lineups in every quarter
about a second. With muddled lineups, 4 can take half a minute a quarter, or twice that with rulings.
`--foul-limit N` is 5 by default. The exit code is 0 if there's nothing to rule on, 1 for a dispute
or an unexplained quarter, 2 for a bad option or file, and 3 if the report couldn't be written.
A pipe that's closed early, as by `| head`, gives the usual 141. An option that's given twice is
refused, so keep all your rulings in one file.

## The two files
Both are UTF-8 text. A line ends with a line feed, a carriage return, or a carriage return and then
a line feed. A word that starts with `#` begins a comment, unless a digit comes next, as in the
jersey `#4`.

The **scorebook** has a line for each player: the jersey, a name if you like, and a figure for each
quarter. `3/1` is three points and one foul, `3` has no fouls, and `-` is nothing. Figures after the
fourth are overtimes. Without a `total` line, a team's total is the sum of its players.

    team Tamaraws
    4  Jun Reyes     3/1
    15 Boyet Ramos   2
    total            5

    team Purok 3
    6  Dodong Cruz   1

The **log** has a heading for each quarter (`Q1` to `Q4`, then `OT1` and so on), each team's
starters for that quarter, up to five, and then the plays. `out` is for leaving with no replacement,
and `in` is for joining a team that's short of five. **Log a replacement as one `in for` line,** and
not as an `out` and an `in`. If those two are logged late, they aren't moved back together.

    Q1
    Tamaraws starts 4 5 7 10 12
    Purok 3 starts 4 6 8 9 11
    Tamaraws 4 +3
    Tamaraws 4 foul
    Purok 3 6 +1
    Tamaraws 15 in for 4
    Tamaraws 15 +2
    Purok 3 6 out
    Purok 3 23 in

## Rulings
`--rulings FILE` reads what you've established since, as from the referee. Line ends, comments,
case and jerseys are as in the log. The headings may come in any order, and each line is about its
quarter.

    Q4
    Purok 3 8 has 2 points
    Purok 3 9 has 0 fouls
    Tamaraws total 7
    line 59 stands

A log line that stands, a play or starters, is never misread or extra, but may be out of order.
**Mending the log can change its line numbers,** and `line 59 stands` then means another play. The
report quotes the line, so check that it's the one you meant:

    Ruled: log line 59 stands: "Purok 3 6 foul".

Each quarter gets the smallest explanations that fit all its rulings. That may take more slips than
before, even where the records agree. If nothing fits within `--max-slips`, the quarter is
unexplained, and its ruled figures still have just their ruled values. A file whose figures
contradict each other is refused.

If the scorebook's keeper lost track of a quarter, you can settle it with one line:

    Q2
    go by the log

That quarter then has one version and no slips, whatever `--max-slips` is. Each player has the
points and fouls that the log gives, and each total is their sum. Any figure that you also rule
there has to be the log's. **The line is refused if that quarter's log credits someone on the bench,
or has six of a team on.** The message names the log's line, so that you can mend it first.

Disputes are judged against the scorebook as written, so one that a ruling confirms stays until you
amend the scorebook. With [sample/rulings.txt](sample/rulings.txt), the sample's winner is settled
and its foul limit is still a dispute.

## The slips that it tries
- **A basket or a foul, in either record:** the wrong jersey, the same jersey on the wrong team, a
  three as a two or a two as a three, one that was missed, and one that didn't happen.
- **A substitution:** a wrong jersey, the wrong team, the wrong way round, missed, extra, or logged
  up to five plays early or late, past a play by one of its own players. An early and a late one may
  cross, and end up side by side. A starter's jersey can be wrong too.
- **An `in` or an `out`:** a wrong jersey, the wrong team, extra, or early or late in the same way.
  An `in` may also belong after a teammate's `out`. An `in` can be missed while the team is short,
  as with a forgotten starter, and an `out` just before an `in` that would make six.
- **An entrance after the last play,** in a quarter with rulings: a missed substitution or `in`, for
  a missed basket or foul by someone whom the log never brings on. That's two slips in all.
- **A team's total:** added up wrongly, or right where a player's row is wrong.

A *version* is a set of corrected figures, which several explanations may share. "Agreed" means that
all the smallest explanations agree. The truth may have taken more slips, and a mistake that both
volunteers made alike can go unseen, unless a ruling shows it.

## What's proved, and what's tested
The proofs start from the records and the rulings as they were read, and from the explanations that
the search offers. They cover the runs that finish.

**Checked on every run.** Each explanation passes one check, and the program stops if the search
offers one that doesn't. That a good one always passes is only tested. It's proved that in the
version for each explanation:
- the corrected log credits no basket or foul to someone on the bench
- it never has more than five of a team on the court
- the players' points add up to each team's total
- every ruled figure has its ruled value, and no line that stands is misread or extra
- each player's points and fouls are exactly those in the corrected log
- the scorebook's figures and the log's plays differ from what was written by that explanation's
  slips alone
- no logged play is read in two ways or has two moves listed, and moving lines loses none and
  repeats none.

The version of a quarter that goes by the log is also checked against its rulings on every run.
An unexplained quarter has no such check, since nothing in it is corrected. Its figures may include
a basket from the bench, and its players' points may not add up to its totals.

**Proved.** Here a version of the game is any choice of one version from each quarter.
- The program never writes to a file. The report's first line has the sums of the scorebook's team
  totals, whatever the log says and whatever is corrected.
- Reading the rulings changes neither record nor the official result, and no file is accepted that
  leaves a quarter with two values for one figure.
- A quarter that goes by the log has one version, with just the log's points and fouls, and their
  sums as its totals. So each figure there is a single number, and no dispute calls it unexplained.
  That ruling is never accepted for a log that credits the bench or has six on.
- Grouping explanations into versions loses none and adds none, and an explained quarter counts
  toward the disputes and the box score with just those versions.
- The winner is disputed if and only if some version changes it, or makes or breaks a tie. Overtime
  is disputed if and only if some version isn't level before it.
- A player's foul limit is disputed if and only if some version changes that player's fouls, and it
  or the scorebook has the player at the limit. The quarters found for that dispute are just those
  in which some version changes the player's fouls. When they're printed is only tested.
- Playing on past the limit, as NOTES.md defines it, is reported if and only if some corrected log
  shows it, given the most fouls that the player may have had before that quarter. A missed play is
  tried only at the moment that NOTES.md gives. In a quarter that's unexplained or goes by the log,
  only the log as written is looked at.
- An unexplained quarter is always a dispute, and a ruled figure there has just its ruled value.
  Its players' other figures span both records, and the disputes allow for each team having its
  highest total there while the other has its lowest. These cases count as that quarter's versions,
  though the report doesn't list them.
- Each dispute gets its line in the report. The game needs a ruling if and only if it has a dispute.
- A range in a dispute or in a row of the box score runs from the lowest version to the highest. So
  a cell has a single number if and only if every version agrees on it.

**Only tested.**
- That the explanations are the smallest, that none is left out or shown twice, and that they're
  made of the slips listed above. That includes how far a line may move and where to, and when an
  `in` or an `out` may be missed. The search is compared with a brute-force model on over 3,000
  small quarters with two to eight players. Of those, 600 have shuffled lines, 200 others have a
  team with four or five on, and 200 are at four slips, with up to five players. It's also tried on
  300 full-size quarters with planted slips. On over 1,400 small ones, the very slips that were
  planted have to be found, unless fewer would do.
- The same where an early and a late line cross. Another 400 such quarters are compared with the
  model, and a planted crossing has to be found at every pair of distances from one play to five.
- The same with rulings, and who may come on at the end. Another 1,800 small quarters with rulings
  are compared with the model, and in 100 full-size ones both volunteers slip on the same play.
- That a full game takes under a second. One game with nine slips is timed, with a dozen rulings
  and without.
- Reading the three files with any line ends, and refusing bad rulings and repeated options.
- How wide an unexplained quarter's ranges are, and so its highest and lowest totals.
- What the report prints: the wording of disputes, rulings and slips, each quarter's list of
  differences and versions, the `Without the rulings` line and the layout of the box score. The exit
  code is only tested too. Beside examples, 640 random games go through the whole command, at zero
  to four slips, half of them with rulings. So do 100 with fouls in the wrong quarters. Each report
  is read back. Its explanations are compared with the model's, and its quoted lines with the log.
  Its disputes and box score are worked out again from the versions that it prints.
- That `go by the log` is refused only where it can't be followed, and at the right line. Of 600 more
  random games, most with that ruling, just those that the model refuses are refused. The rest are
  read back as above.
