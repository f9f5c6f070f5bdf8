#!/bin/sh
# The longest searches are those where the figures agree and the lineups go wrong at the very end,
# so that nothing cuts a branch short. This one has full squads.
set -eu
max_slips=${MAX_SLIPS:-3}

for team in A B; do
  echo "team $team"
  for jersey in 1 2 3 4 5 6 7 8 9 10; do echo "$jersey 6"; done
  for jersey in 11 12 13; do echo "$jersey 2"; done
  for jersey in 14 15; do echo "$jersey -"; done
done > book

{
  printf 'Q1\nA starts 1 2 3 4 5\nB starts 1 2 3 4 5\n'
  for jersey in 1 2 3 4 5 6 7 8 9 10; do
    for team in A B; do
      for _ in 1 2 3; do echo "$team $jersey +2"; done
      if [ "$jersey" -le 5 ]; then echo "$team $((jersey + 5)) in for $jersey"; fi
    done
  done
  for jersey in 11 12 13; do printf 'A %s +2\nB %s +2\n' "$jersey" "$jersey"; done
} > log

# Rulings that both records fit cut little short, and the quarter is then searched without them too.
printf 'Q1\nA 15 has 0 fouls\nline 4 stands\n' > rulings

for option in '' '--rulings rulings'; do
  code=0
  "$PROGRAM" book log --max-slips "$max_slips" $option > out || code=$?
  test "$code" = 1
  grep -qF "Q1: the records differ, and it takes more than $max_slips slips to explain." out
done
