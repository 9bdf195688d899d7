#!/bin/sh
# Corrects and removes the first ball of a book that's far longer than any real innings.
set -eu

# Every ball is a single but the first, which the argument gives.
score_book() {
  awk -v first="$1" 'BEGIN {
    name[0] = "Asha"; name[1] = "Bert"
    print "batters: Asha, Bert"
    for (ball = 0; ball < 200000; ball++) {
      runs = ball == 0 ? first : 1
      batter = (total + int(ball / 6)) % 2
      total += runs
      printf "%d.%d\t%s\t%d\t%d/0\t# ball %d\n", ball / 6, ball % 6 + 1, name[batter], runs, total, ball
    }
  }'
}

score_book 2 > book
score_book 1 > expected
"$PROGRAM" correct book 0.1 1 > out
cmp expected book
tail -n 1 out | grep -qF '= 200000/0'

"$PROGRAM" replay book > out
cmp expected book

# An extra ball at the top puts every line below it wrong, until it's removed.
{ head -n 1 expected; echo '0.1 Asha 1 1/0'; tail -n +2 expected; } > book
"$PROGRAM" replay book > out
"$PROGRAM" remove book 0.1 > out
cmp expected book
head -n 1 out | grep -qx 'Removed line 2: 1'

# Bert is on strike by then, so the out line's name is wrong, but a card leaves the file alone.
printf '? ? W ?\nout: Asha, b Jones\n' >> book
cp book expected
"$PROGRAM" card book > out
cmp expected book
diff - out <<'CARD'
Asha: 100000 off 100000 (0x4, 0x6), not out
Bert: 100000 off 100001 (0x4, 0x6), b Jones
Extras: 0 (b 0, lb 0, wd 0, nb 0, p 0)
Total: 200000/1 in 33333.3 overs
Wicket 1: Bert, at 200000 on 33333.3
CARD
