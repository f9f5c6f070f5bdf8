# Barangay San Roque summer league, play by play.
Q1
Tamaraws starts 4 5 7 10 12
Purok 3 starts 4 6 8 9 11
Tamaraws 4 +2
Purok 3 8 +3
Purok 3 6 foul
Tamaraws 12 +1
Tamaraws 7 +3
Purok 3 4 +2
Tamaraws 5 foul
Purok 3 6 +2
Tamaraws 5 +2
Tamaraws 10 foul
Purok 3 11 +2
Purok 3 6 foul
Tamaraws 4 +2

Q2
Tamaraws starts 4 5 7 10 12
Purok 3 starts 4 6 8 9 11
Purok 3 4 +3
Tamaraws 15 +2
Tamaraws 12 foul
Tamaraws 15 in for 12
Purok 3 6 foul
Purok 3 23 in for 6
Tamaraws 15 +3
Purok 3 23 +2
Tamaraws 4 +2
Purok 3 9 +2
Tamaraws 4 foul
Purok 3 9 foul
Tamaraws 10 +2
Purok 3 8 +2

Q3
Tamaraws starts 4 5 7 10 12
Purok 3 starts 4 6 8 9 11
Tamaraws 4 +3
Purok 3 6 +2
Purok 3 6 foul
Tamaraws 7 +2
Tamaraws 7 foul
Purok 3 9 +1
Purok 3 4 +2
Purok 3 11 foul
Tamaraws 10 +2
Purok 3 11 +2

Q4
Tamaraws starts 4 5 7 10 12
Purok 3 starts 4 6 8 9 11
Purok 3 9 +3
Tamaraws 7 +2
Tamaraws 5 foul
Purok 3 4 +2
Tamaraws 12 +2
Purok 3 6 foul
Purok 3 23 in for 6
Tamaraws 5 +1
Tamaraws 4 +2
Purok 3 8 +3
