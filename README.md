# Scorebook Against the Play Log

In a neighborhood basketball league, one volunteer keeps a scorebook and another logs the plays in
order. This command is for the commissioner when the two records disagree. It replays the log,
compares it with the scorebook, and finds the fewest slips in each quarter that would explain the
differences. You get the disputes over the winner or a foul limit, the agreed statistics, and every
equally small explanation. It changes no file and no result.

## Try it on the sample game
Build the command, and give it a scorebook and a log.

    stet build
    tmp/main sample/scorebook.txt sample/log.txt

It prints [sample/report.txt](sample/report.txt). The report begins with the official result, and
the **disputes** that you have to rule on.

    Official result, as the scorebook has it: Tamaraws 33, Purok 3 32
    Nothing below changes it. That's for the commissioner to decide.

    DISPUTES
    - Winner: the records support anything from Tamaraws ahead by 1 to a tie.
    - Foul limit of 5: Purok 3 #6 Dodong Cruz has 4 fouls in the scorebook, and 4 to 5 after corrections.

The box score comes next, and then each quarter. Both disputes come from the fourth.

    Q4: the records differ. 2 slips can explain it, in 4 ways, giving 4 versions.
      Purok 3 #6 Dodong Cruz has 0 fouls in the scorebook and 1 in the log.
      Purok 3 #8 Nonoy Tan has 2 points in the scorebook and 3 in the log.
      Purok 3 #9 Ramil Flores has 1 foul in the scorebook and 0 in the log.

      Version 1: Tamaraws 7, Purok 3 7
        The scorebook's figures stand.
        Slip 1: log line 63, wrong value: "Purok 3 8 +3" should be "Purok 3 8 +2"
        Slip 2: log line 59, wrong jersey: "Purok 3 6 foul" should be "Purok 3 9 foul"

      Version 2: Tamaraws 7, Purok 3 8
        Purok 3 #8 Nonoy Tan has 3 points, not 2.
        The total for Purok 3 is 8, not 7.
        Slip 1: scorebook, wrong value: a three-pointer by Purok 3 #8 Nonoy Tan was entered as a two-pointer
        Slip 2: log line 59, wrong jersey: "Purok 3 6 foul" should be "Purok 3 9 foul"

A **slip** is one mistake by either volunteer. A **version** is the quarter's figures once some
slips are corrected, and several explanations may share one. In version 1 the log is wrong twice. In
version 2 Nonoy Tan's basket really was a three, which ties the game. Versions 3 and 4 are the same
two again, but with the foul on Dodong Cruz, for whom it would be the fifth.

The records can't say which is right, so you ask the referee, and write down the answers as
**rulings**. These are in [sample/rulings.txt](sample/rulings.txt).

    # From the referee
    Q4
    Purok 3 8 has 2 points  # a foot was on the line
    line 59 stands

Run the command again with them.

    tmp/main sample/scorebook.txt sample/log.txt --rulings sample/rulings.txt

The second report no longer disputes the winner.

    DISPUTES
    - Foul limit of 5: Purok 3 #6 Dodong Cruz has 4 fouls in the scorebook, and 5 after corrections.

Only one version of the fourth quarter fits the rulings.

    Q4: the records differ. 2 slips can explain it, in 1 way, giving 1 version.
      Ruled: Purok 3 #8 Nonoy Tan has 2 points.
      Ruled: log line 59 stands: "Purok 3 6 foul".
      Purok 3 #6 Dodong Cruz has 0 fouls in the scorebook and 1 in the log.
      Purok 3 #8 Nonoy Tan has 2 points in the scorebook and 3 in the log.
      Purok 3 #9 Ramil Flores has 1 foul in the scorebook and 0 in the log.

      Version 1: Tamaraws 7, Purok 3 7
        Purok 3 #6 Dodong Cruz has 1 foul, not 0.
        Purok 3 #9 Ramil Flores has 0 fouls, not 1.
        Slip 1: log line 63, wrong value: "Purok 3 8 +3" should be "Purok 3 8 +2"
        Slip 2: scorebook, wrong jersey: a foul by Purok 3 #6 Dodong Cruz was entered for Purok 3 #9 Ramil Flores

So Dodong Cruz did foul out. Disputes are judged against the scorebook as written, so this one stays
until you amend the scorebook.

## Writing your own files
The files are UTF-8 text, and a line may end with a line feed, a carriage return or both. A word
that starts with `#` begins a comment, unless a digit comes next, as in the jersey `#4`. The jerseys
7, #7 and 07 are the same, but 0 and 00 are two. Team names and keywords can be in any case.

The **scorebook** has a line for each player, with the jersey, a name if you like, and a figure for
each quarter. `3/1` is three points and one foul, `3` has no fouls, and `-` is nothing. Figures
after the fourth are overtimes. Without a `total` line, a team's total is the sum of its players.

    team Tamaraws
    4  Jun Reyes     3/1
    15 Boyet Ramos   2
    total            5

    team Purok 3
    6  Dodong Cruz   1

The **log** has a heading for each quarter (`Q1` to `Q4`, then `OT1` and so on), up to five starters
for each team, and then the plays. It must have as many quarters as the scorebook, which may be
fewer than four, as at halftime.

    Q1
    Tamaraws starts 4 5 7 10 12
    Purok 3 starts 4 6 8 9 11
    Tamaraws 4 +3
    Tamaraws 4 foul
    Purok 3 6 +1
    Tamaraws 15 in for 4
    Tamaraws 15 +2
    Purok 3 6 out
    Purok 3 23 in

`out` is for leaving with no replacement, and `in` is for joining a team that's short of five. **Log
a replacement as one `in for` line,** since an `out` and an `in` that are logged late aren't moved
back together. A foul, like a basket, needs its player on the court, so leave a bench's technical
fouls out of both records.

The **rulings** come under their quarters' headings, which may be in any order.

    Q4
    Purok 3 8 has 2 points
    Purok 3 9 has 0 fouls
    Tamaraws total 7
    line 59 stands
    Q3
    go by the log

A ruling isn't a slip. Each quarter gets the smallest explanations that fit its own rulings, and
that may take more slips than before, even where the records agree.

A line of the log that stands is never misread or extra, but may be out of order. **Mending the log
can change its line numbers,** so check that the line which the report quotes is the one you meant.

`go by the log` is for a quarter in which the scorebook's keeper lost track. That quarter then has
one version and no slips, whatever `--max-slips` is. Each player has the points and fouls that the
log gives, and each total is their sum. The ruling is refused if that quarter's log credits someone
on the bench, or has six of a team on. The message names the log's line, so that you can mend it.

## Options and exit codes
- `--rulings FILE` reads your rulings. An option that's given twice is refused, so use one file.
- `--foul-limit N` sets how many fouls put a player out. The default is 5.
- `--max-slips N` sets the most slips to try in each quarter, from 0 to 4. A quarter that needs more
  is **unexplained**, which is always a dispute. With the default of 3, an ordinary game takes a
  fraction of a second, and one with muddled lineups in every quarter about a second. With muddled
  lineups, 4 can take half a minute a quarter, or twice that with rulings.

The exit code is 0 if there's nothing to rule on, 1 for a dispute, 2 for a bad option or file, and 3
if the report couldn't be written. A pipe that's closed early, as by `| head`, gives the usual 141.

## The slips that it tries
Every slip counts as one, however likely it is. [NOTES.md](NOTES.md) has the finer rules.
- **A basket or a foul,** in either record, may have the wrong jersey, or the same jersey on the
  wrong team. It may have been missed, or not have happened. A three may be a two, or a two a three.
- **A substitution, an `in` or an `out`** may have a wrong jersey or the wrong team, or be missed or
  extra. It may have been logged up to five plays early or late. A substitution may also be the
  wrong way round, and a starter may have the wrong jersey.
- **A team's total** may be added up wrongly, or be right where a player's row is wrong.

A figure is "agreed" if all the smallest explanations agree on it. The truth may have taken more
slips, and a mistake that both volunteers made alike can go unseen, unless a ruling shows it.

## What's proved, and what's only tested
The proofs start from the files as they were read and from the explanations that the search finds,
and they cover the runs that finish.

**Every version is checked on every run,** and the program stops if one fails. It's proved that a
version which passes keeps these rules:
- It credits nobody on the bench, and never has six of a team on the court.
- Its players' figures are those of its log, and their points add up to each team's total.
- It fits every ruling.
- It differs from the two records by its listed slips alone. A version that goes by the log has the
  log's figures instead.

An unexplained quarter has no version to check. Its figures may include a basket from the bench, and
its players' points may not add up to its totals.

**These things are proved.**
- No file is written. The official result is the scorebook's, whatever is corrected or ruled.
- Every explanation that's found is kept under its version, and none is made up.
- The winner is disputed if and only if some choice of versions changes it, or makes or breaks a
  tie. Overtime is disputed if and only if the score before it may not have been level.
- A foul limit is disputed if and only if some choice of versions changes a player's fouls, and it
  or the scorebook has the player at the limit. The quarters that it changes are found too.
- Playing on past the limit is reported if and only if some corrected log shows it. A missed play is
  tried at only one moment, and an unexplained quarter's log is taken as written.
- Each dispute gets a line in the report.
- A range in a dispute or in a row of the box score runs from the lowest version to the highest, so
  a single number is one that they all agree on.
- An unexplained quarter is always a dispute. A ruled figure there has just its ruled value, and a
  player's other figures span both records. Those, and the best case for each team, count as its
  versions in the rules above.
- Rulings are never accepted that give one figure two values, or that go by a log which credits the
  bench or has six on. A quarter that goes by the log leaves no figure in doubt.

**These things are only tested.**
- That the search finds all the smallest explanations, each just once and made of the slips above,
  and that they pass the check. It's compared with a slow model that tries every set of slips, on
  thousands of small quarters with up to eight players, or five at four slips. Full-size quarters
  are only tried with planted slips.
- Reading the files, and refusing a bad file, ruling or option, and no good one.
- How wide an unexplained quarter's ranges are.
- The report's wording and layout, what it prints for each quarter, and the exit code. Over a
  thousand random games go through the whole command, and each report is read back and audited.
- That a full game takes under a second. One game is timed, with a dozen rulings and without.

## Working on the code
`stet prove --thorough` proves the claims, and `stet test --thorough --scripts` runs the tests.

src/main.stet reads the three files. For each quarter, search.stet proposes slips, version.stet
checks them, and findings.stet groups them into versions. disputes.stet and statistics.stet work
from those findings, and report.stet lays it all out.

A module's tests are in the .tests file of the same name. The examples that go from the files to the
report are in lineups.tests, commissioner.tests, go_by_log.tests and whole_reports.tests, and the
random games are in drawn_games.tests. The spec functions, the slow model (model.tests), the audit
(audit.tests) and the report's reader (printed.tests) repeat the program's logic on purpose, so keep
them apart from the code that they check.
