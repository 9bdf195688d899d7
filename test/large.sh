#!/bin/sh
# Corrects the first ball of a book that's far longer than any real innings.
set -eu

# Every ball is a single but the first, which the argument gives.
score_book() {
  awk -v first="$1" 'BEGIN {
    name[0] = "Asha"; name[1] = "Bert"
    print "batters: Asha, Bert"
    for (ball = 0; ball < 200000; ball++) {
      runs = ball == 0 ? first : 1
      batter = (total + int(ball / 6)) % 2
      total += runs
      printf "%d.%d\t%s\t%d\t%d/0\t# ball %d\n", ball / 6, ball % 6 + 1, name[batter], runs, total, ball
    }
  }'
}

score_book 2 > book
score_book 1 > expected
"$PROGRAM" correct book 0.1 1 > out
cmp expected book
tail -n 1 out | grep -qF '= 200000/0'

"$PROGRAM" replay book > out
cmp expected book
