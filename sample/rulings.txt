# From the referee
Q4
Purok 3 8 has 2 points  # a foot was on the line
line 59 stands
