Official result, as the scorebook has it: Tamaraws 33, Purok 3 32
Nothing below changes it. That's for the commissioner to decide.

DISPUTES
- Winner: the records support anything from Tamaraws ahead by 1 to a tie.
- Foul limit of 5: Purok 3 #6 Dodong Cruz has 4 fouls in the scorebook, and 4 to 5 after corrections.

STATISTICS
A single number is agreed. A range is still in question.

Tamaraws          Q1  Q2  Q3      Q4    Points   Fouls
#4 Jun Reyes       4   2   3       2        11       1
#5 Paolo Santos    2   2   0       1         5       2
#7 Migs Peña       3   0   2       2         7       1
#10 Carlo Dizon    0   2   2       0         4       1
#12 Toto Lim       1   0   0       2         3       1
#15 Boyet Ramos    0   3   0       0         3       0
Total             10   9   7       7        33

Purok 3           Q1  Q2  Q3      Q4    Points   Fouls
#4 Bong Garcia     2   3   2       2         9       0
#6 Dodong Cruz     2   0   2       0         4  4 to 5
#8 Nonoy Tan       3   2   0  2 to 3    7 to 8       0
#9 Ramil Flores    0   2   1       3         6  1 to 2
#11 Kiko Mendoza   2   0   2       0         4       1
#23 Jojo Aquino    0   2   0       0         2       0
Total              9   9   7  7 to 8  32 to 33

QUARTERS

Q1: the records agree on Tamaraws 10, Purok 3 9.

Q2: the records differ. 1 slip can explain it, in 1 way, giving 1 version.
  Tamaraws #5 Paolo Santos has 2 points in the scorebook and 0 in the log.
  Tamaraws #15 Boyet Ramos has 3 points in the scorebook and 5 in the log.
  At log line 23, Tamaraws #15 Boyet Ramos is on the bench.

  Version 1: Tamaraws 9, Purok 3 9
    The scorebook's figures stand.
    Slip 1: log line 23, wrong jersey: "Tamaraws 15 +2" should be "Tamaraws 5 +2"

Q3: the records agree on Tamaraws 7, Purok 3 7.

Q4: the records differ. 2 slips can explain it, in 4 ways, giving 4 versions.
  Purok 3 #6 Dodong Cruz has 0 fouls in the scorebook and 1 in the log.
  Purok 3 #8 Nonoy Tan has 2 points in the scorebook and 3 in the log.
  Purok 3 #9 Ramil Flores has 1 foul in the scorebook and 0 in the log.

  Version 1: Tamaraws 7, Purok 3 7
    The scorebook's figures stand.
    Slip 1: log line 63, wrong value: "Purok 3 8 +3" should be "Purok 3 8 +2"
    Slip 2: log line 59, wrong jersey: "Purok 3 6 foul" should be "Purok 3 9 foul"

  Version 2: Tamaraws 7, Purok 3 8
    Purok 3 #8 Nonoy Tan has 3 points, not 2.
    The total for Purok 3 is 8, not 7.
    Slip 1: scorebook, wrong value: a three-pointer by Purok 3 #8 Nonoy Tan was entered as a two-pointer
    Slip 2: log line 59, wrong jersey: "Purok 3 6 foul" should be "Purok 3 9 foul"

  Version 3: Tamaraws 7, Purok 3 7
    Purok 3 #6 Dodong Cruz has 1 foul, not 0.
    Purok 3 #9 Ramil Flores has 0 fouls, not 1.
    Slip 1: log line 63, wrong value: "Purok 3 8 +3" should be "Purok 3 8 +2"
    Slip 2: scorebook, wrong jersey: a foul by Purok 3 #6 Dodong Cruz was entered for Purok 3 #9 Ramil Flores

  Version 4: Tamaraws 7, Purok 3 8
    Purok 3 #6 Dodong Cruz has 1 foul, not 0.
    Purok 3 #8 Nonoy Tan has 3 points, not 2.
    Purok 3 #9 Ramil Flores has 0 fouls, not 1.
    The total for Purok 3 is 8, not 7.
    Slip 1: scorebook, wrong value: a three-pointer by Purok 3 #8 Nonoy Tan was entered as a two-pointer
    Slip 2: scorebook, wrong jersey: a foul by Purok 3 #6 Dodong Cruz was entered for Purok 3 #9 Ramil Flores
