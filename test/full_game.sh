#!/bin/sh
# A full game has to take under a second with the default options. Each quarter here has about 60
# plays and two or three slips, which all come at the end, so that nothing cuts the search short.
set -eu

for team in A B; do
  echo "team $team"
  for jersey in 1 2 3 4 5 6 7 8 9 10; do echo "$jersey 4 4 4 4"; done
  echo "11 2 2 2 2"
  echo "12 - - - -"
done > book

for quarter in Q1 Q2 Q3 Q4; do
  printf '%s\nA starts 1 2 3 4 5\nB starts 1 2 3 4 5\n' "$quarter"
  for jersey in 1 2 3 4 5 6 7 8 9 10; do
    printf 'A %s +2\nB %s +2\n' "$jersey" "$jersey" "$jersey" "$jersey"
    if [ "$jersey" -le 5 ]; then
      printf 'A %s in for %s\n' $((jersey + 5)) "$jersey"
      printf 'B %s out\nB %s in\n' "$jersey" $((jersey + 5))
    fi
  done
  printf 'A 11 +2\nB 11 +2\nA 11 in for 6\n'
  if [ "$quarter" = Q4 ]; then echo 'A 12 in'; fi
done > log

# The limit is on processor time, so that a busy machine doesn't count against it.
(ulimit -t 1; "$PROGRAM" book log > out)
test "$(grep -c '2 slips can explain it' out)" = 3
grep -qF 'Q4: the records differ. 3 slips can explain it' out
grep -qF 'wrong order: "A 11 in for 6" came before line 59' out

# So does the same game with a dozen rulings. In Q3 and Q4 they exclude every explanation, so those
# quarters are searched twice.
cat > rulings <<END
Q1
A 11 has 2 points
B total 42
line 2 stands
Q2
A total 42
B 11 has 2 points
B 12 has 0 fouls
Q3
A 11 has 3 points
B 11 has 2 points
line 183 stands
Q4
A 12 has 1 foul
line 243 stands
line 245 stands
END

code=0
(ulimit -t 1; "$PROGRAM" book log --rulings rulings > out) || code=$?
test "$code" = 1
test "$(grep -c 'Ruled: ' out)" = 12
test "$(grep -c '2 slips can explain it' out)" = 2
grep -qF 'Without the rulings, 2 slips would do.' out
grep -qF 'Without the rulings, 3 slips would do.' out
