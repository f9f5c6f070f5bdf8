# Scorebook Against the Play Log

One volunteer keeps a basketball scorebook, and another logs the plays in order. This command
replays the log, compares it with the scorebook, and finds the fewest slips in each quarter that
would explain the differences. The commissioner gets the disputes over the winner or a foul limit,
the agreed statistics, and every equally small explanation. It changes no file and no result.

    stet build
    tmp/main sample/scorebook.txt sample/log.txt

That prints [sample/report.txt](sample/report.txt), which begins:

    Official result, as the scorebook has it: Tamaraws 33, Purok 3 32
    Nothing below changes it. That's for the commissioner to decide.

    DISPUTES
    - Winner: the records support anything from Tamaraws ahead by 1 to a tie.
    - Foul limit of 5: Purok 3 #6 Dodong Cruz has 4 fouls in the scorebook, and 4 to 5 after corrections.

`--max-slips N` sets the most slips to try in each quarter, from 0 to 4. The default is 3, which
takes about a second at worst. With muddled lineups, 4 can take 15 seconds a quarter.
`--foul-limit N` is 5 by default. The exit code is 0 if there's nothing to rule on, 1 for a dispute
or an unexplained quarter, 2 for a bad option or file, and 3 if the report couldn't be written.

## The two files
Both are UTF-8 text. `#` begins a comment, except in a jersey such as `#4`.

The **scorebook** has a line for each player: the jersey, a name if you like, and a figure for each
quarter. `3/1` is three points and one foul, `3` has no fouls, and `-` is nothing. Figures after the
fourth are overtimes. Without a `total` line, a team's total is the sum of its players.

    team Tamaraws
    4  Jun Reyes     3/1
    15 Boyet Ramos   2
    total            5

    team Purok 3
    6  Dodong Cruz   1

The **log** has a heading for each quarter (`Q1` to `Q4`, then `OT1` and so on), each team's
starters for that quarter, up to five, and then the plays. `out` is for leaving with no replacement.

    Q1
    Tamaraws starts 4 5 7 10 12
    Purok 3 starts 4 6 8 9 11
    Tamaraws 4 +3
    Tamaraws 4 foul
    Purok 3 6 +1
    Tamaraws 15 in for 4
    Tamaraws 15 +2
    Purok 3 6 out

## The slips that it tries
- **A basket or a foul, in either record:** the wrong jersey, the same jersey on the wrong team, a
  three as a two or a two as a three, one that was missed, and one that didn't happen.
- **A substitution:** a wrong jersey, the wrong team, the wrong way round, missed, extra, or logged
  one line early or late. A starter's jersey can be wrong too.
- **A team's total:** added up wrongly, or right where a player's row is wrong.

A *version* is a set of corrected figures, which several explanations may share. "Agreed" means that
all the smallest explanations agree. The truth may have taken more slips, and a mistake that both
volunteers made alike can go unseen.

## What's proved, and what's tested
**Checked on every run.** Each proposed version passes one check, and the program stops if the
search offers one that doesn't. It's proved that in a version that passes:
- no basket or foul is credited to someone on the bench
- the players' points add up to each team's total
- each player's points and fouls are exactly those in the corrected log.

**Proved.** The program never writes to a file. And given a figure's possible values in each quarter:
- its range covers every combination of them, so an agreed figure is the same in all
- if any combination changes the winner, or makes or breaks a tie, the winner is in doubt
- a player's foul limit is in doubt, unless every combination matches the scorebook's fouls or
  leaves the player under the limit, as the scorebook does.

**Only tested.** That the explanations are the smallest, and that none is left out, is compared with
a brute-force model on 1,600 small quarters, and tried on 300 full-size ones with planted slips.
Also only tested are reading the files, applying each slip, gathering the versions' values for the
rules above, the disputes over overtime and playing on past the limit, and printing the report,
including the official result.
