# Barangay San Roque summer league. Each figure is points/fouls.
team Tamaraws
#                   Q1   Q2   Q3   Q4
4   Jun Reyes       4    2/1  3    2
5   Paolo Santos    2/1  2    -    1/1
7   Migs Peña       3    -    2/1  2
10  Carlo Dizon     -/1  2    2    -
12  Toto Lim        1    -/1  -    2
15  Boyet Ramos     -    3    -    -
total               10   9    7    7

team Purok 3
4   Bong Garcia     2    3    2    2
6   Dodong Cruz     2/2  -/1  2/1  -
8   Nonoy Tan       3    2    -    2
9   Ramil Flores    -    2/1  1    3/1
11  Kiko Mendoza    2    -    2/1  -
23  Jojo Aquino     -    2    -    -
total               9    9    7    7
