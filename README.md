# Cricket Scorebook Corrector

`scorebook` carries a corrected delivery through a typed cricket scorebook. It works out who faced
the later balls, rewrites the names and totals around your remarks, and tells you where the replay
contradicts something that you marked as certain. It prints the scorecard too.

## Running it

`stet build` writes the program to tmp/main. Copy that onto your PATH as `scorebook`.

    scorebook correct FILE BALL RESULT   # replace one result, then replay the innings
    scorebook remove FILE BALL           # delete one delivery, then replay the innings
    scorebook replay FILE                # just replay, as after adding a missed ball by hand
    scorebook card FILE                  # print the scorecard

The first three rewrite the file in place. With `--dry-run`, they only report what would change.

Say that match.txt holds this:

    # Away to Little Snoring, 12 June
    batters: Asha, Ben, Cal

    0.1  Asha   2   2/0   # looked tight
    0.2  Asha   4   6/0   # through the covers
    0.3  Asha   wd  7/0
    0.3  Asha!  1   8/0   # I'm sure this was Asha
    0.4  Ben    W   8/1   # bowled

    = Asha    7
    = Ben     0
    = extras  1
    = total   8/1

The two was really a single:

    $ scorebook correct match.txt 0.1 1
    Corrected line 4: 2 -> 1
    Rewritten:
      line 4: score 2/0 -> 1/0
      line 5: batter Asha -> Ben, score 6/0 -> 5/0
      line 6: batter Asha -> Ben, score 7/0 -> 6/0
      line 7: score 8/0 -> 7/0
      line 8: score 8/1 -> 7/1
      line 10: Asha's runs 7 -> 2
      line 11: Ben's runs 0 -> 4
      line 13: total 8/1 -> 7/1
    Contradictions:
      line 7: you saw batter Asha, but the replay has Ben
    Asha 2 + Ben 4 + Cal 0 + extras 1 = 7/1

BALL is the number that the file has now. A wide, a no-ball or a line between balls shares its
number with the next ball, so name one of those by its line, as in
`scorebook correct match.txt line:6 2wd`.

If a delivery has a wicket both before and after the correction, but a different batter is now out,
it's listed between the rewrites and the contradictions:

    Wickets moved:
      line 5: Ben -> Asha

A wicket that the correction adds or takes away hasn't moved, even if an out line's name changes.

Who was out before is the name that your file had: the out line's, or failing that, for a `W`, the
delivery's batter. Where neither gives a name (`?` isn't one), it comes from a replay of the
uncorrected book, and if that would be refused, the wicket is left out. Moves don't affect the exit
code, and `replay` lists none.

The exit code is 0 if all agrees, 1 if there are contradictions (the file is still rewritten), 2 if
the command was refused or the file couldn't be read or saved, and 3 if the report couldn't be
printed.

### Removing a ball

`remove` deletes a delivery's line, and any out line that belongs to it. It can be a wide or a line
between balls too. Every other line stays. For the book above, before its correction:

    $ scorebook remove match.txt line:6
    Removed line 6: wd
      0.3  Asha   wd  7/0
    Rewritten:
      line 6: score 8/0 -> 7/0
      line 7: score 8/1 -> 7/1
      line 11: extras 1 -> 0
      line 12: total 8/1 -> 7/1
    Asha 7 + Ben 0 + Cal 0 + extras 0 = 7/1

BALL, `--dry-run`, the exit codes and the report are as for `correct`.

- The first line has the delivery's old line number, and ends `, with its out line` if it had one.
  Then each deleted line is quoted exactly as you typed it, so that you can put it back. The rest
  numbers the lines as the saved file has them, in a dry run too.
- If the report can't be printed, the first line and the quotes go to standard error.
- `Wickets moved` compares each delivery that's left with itself before the removal.
- The book is judged after the removal, so that can mend one that's refused. A refusal leaves the
  file as it was, and numbers the lines as they still stand.
- A delivery is refused if it or its out line has anything marked as certain. Take off the `!`
  first.

## The file

A file is UTF-8 text whose lines end with LF or CR LF, and it holds one innings.

- `batters:` comes first, and gives the batting order. The first name faces the first ball.
- A delivery is a ball's number, the batter, the result, and the score after it as runs/wickets.
- A line that begins with `out:` says who was out on the last delivery above it, and how.
- A line that begins with `=` gives a batter's runs, the extras or the total at that point.
- A comment runs from `#` to the end of the line.
- `!` after a name, a number or a result marks it as certain. It's never overwritten, even by
  `correct`, or deleted by `remove`. If it's a batter, the replay gives that batter the strike and
  goes on from there. If it's a ball's number, it can move the end of an over.
- Any other name or figure, apart from a result, is derived. Type `?` to have it filled in.

| Result | Meaning |
|-|-|
| `.`, `0`, `1`, `4` … | runs off the bat |
| `b`, `2b`, `lb`, `2lb` … | byes or leg byes |
| `wd`, `2wd` … | wides, in all: `2wd` is the wide and one run |
| `nb` | a no-ball, worth one extra |
| `5p` | penalty runs |
| `W`, `Wn` | the batter who faced the ball is out, or the non-striker is |
| `R`, `Rn` | the same, but retired and not out |
| `dead` | with `W` or `Wn`: the wicket fell between balls |
| `x` | the batters changed ends once more than the runs show, as in a short run or a run-out |

Join parts with `+`, as in `nb+4`, `nb+2b` or `wd+W`. A striker who's run out at the far end while
going for a first run is `W+x`.

### Between balls

A result with no part but a penalty, a retirement or both, such as `5p`, `R`, `Rn` or `5p+R`,
happened between balls. It doesn't count toward the six, and the batters don't change ends. Its line
has the next ball's number, and the batter who was due to face that ball. `R` retires that batter
and `Rn` the other, and the new batter takes the same end.

Any other part makes it a ball, as in `.+R`, `1+Rn` or `5p+W`. So a penalty on a ball that counts,
as when it hits a helmet, is `.+5p`.

    batters: Asha, Ben, Cal
    0.1  Asha  4     4/0
    0.2  Asha  R     4/0   # between balls: retired hurt
    0.2  Cal   5p    9/0   # between balls: ball tampering
    0.2  Cal   .+5p  14/0  # a ball, which hit the helmet
    0.3  Cal   .+R   14/0  # a ball, after which Cal retired
    0.4  Asha  1     15/0

A wicket between balls is `Wn+dead`, as for a run-out while backing up, or `W+dead`. It may have an
out line, and a penalty may join it. Any other result with `dead` is refused. Plain `W` and `Wn` are
balls.

In all else, a line between balls is a delivery, as a wide is. `correct` can turn one into a ball,
or a ball into one.

### Batting out of turn

A batter who retires goes to the end of the order, so his early return needs a `!`, on the first
delivery or out line that names him. When any waiting batter is seen, whoever he displaces is next
in, and the rest keep their order. It's reported as a contradiction.

### Miscounted overs

An unmarked over has six legal balls, whatever numbers you typed. If the umpire miscounted, put a
`!` on the first number that shows it, even a wide's. It moves an over's end in just two ways:

- The next over's first number ends this over, if this one has had a legal ball. So after five
  balls, write `1.1!`.
- One past the last over's final ball, with no legal ball since, gives that over one more legal
  ball. So write `0.7!` for a seventh, and then `0.8!` for an eighth.

The batters change ends where the over really ended, which is settled before any batter whom you saw
trades places, and later numbers follow on. The number is still reported as a contradiction. Any
other certain number that disagrees is kept and reported, and moves nothing.

### Out lines

    0.4 Ben W 8/1
    out: Ben, c Patel b Jones # a skier

A wicket needn't have an out line. The comma and how he was out are optional, and that text is free,
as a comment's is. The name is derived: the striker for `W`, and the other batter for `Wn`. It takes
`?` and `!`, and reports call it `dismissed batter`.

A certain name settles who was out. Before that ball, once any batter whom you saw on it has the
strike, he takes the place of whoever would have been dismissed. So he can change who faced the
ball, and who gets its runs. A trade is reported as a contradiction on the out line.

The book is refused if an out line's delivery is missing, has no wicket or has another out line, or
if both names are certain and can't fit: different for `W`, or the same for `Wn`. That's judged
after any correction or removal.

## The card

`card` prints the replay's figures, even where the file's differ. It never writes, and ignores
`--dry-run`. For the first book above, before its correction and with that out line:

    $ scorebook card match.txt
    Asha: 7 off 3 (1x4, 0x6), not out
    Ben: 0 off 1 (0x4, 0x6), c Patel b Jones
    Cal: did not bat
    Extras: 1 (b 0, lb 0, wd 1, nb 0, p 0)
    Total: 8/1 in 0.4 overs
    Wicket 1: Ben, at 8 on 0.4

- Balls faced include no-balls, but not wides or lines between balls. A four or a six is exactly
  that many off the bat.
- A dismissed batter's line ends with how, or else `out`. One who retired, and was at neither end
  for any later delivery, is `retired`. One who was never at either end for a delivery
  `did not bat`. The rest are `not out`. This goes by the ends after each delivery's trades.
- `nb+2b` is one no-ball and two byes, and `3wd` is three wides. Six legal balls are `1.0 overs`,
  and so is a miscounted over.
- Each wicket has the team's runs after its delivery, and that delivery's number.

Any contradictions follow the card, and the exit codes and refusals are `replay`'s. A card is also
refused if a certain name is of a batter who's already out, as in `Ben was already out on line 5`.
The other commands accept that book.

## What's proved, and what's tested

These are proved of the whole book, for every correction, removal and replay that isn't refused:

- **What you wrote stays.** A correction replaces the one result that you named, and never a certain
  one. Every other result, every comment, indent, tab and line ending, how each batter was out, and
  everything marked as certain stays on its line.
- **A removal takes out exactly one delivery,** the one that you named, with any out line that
  belongs to it and the comments on those lines. It never takes anything that's certain. All other
  lines stay, in order.
- **You're shown every line that a removal deletes,** in order and whole, apart from its ending, if
  the report can be printed.
- **Every derived name and figure is right,** on deliveries, out lines and `=` lines. A score is the
  sum of the results so far, with their count of wickets. A ball's number counts just the legal
  balls, in overs whose ends your certain numbers move in just the two ways above. A batter's figure
  is the runs off the bat on the deliveries that have that name.
- **The strike follows the laws.** The batters swap after odd runs and wherever an over ends,
  the next who's waiting replaces one who leaves, and nobody is at both ends. A batter whom you saw
  gets that ball's runs, and the replay goes on from there. If he was waiting, whoever he displaces
  is next in, and the rest keep their order.
- **The batter on an out line is the one who's out** on its delivery, whether you saw him or not.
- **Each moved wicket is found,** with both names, and no other is. A wicket has moved if the change
  leaves it with a batter other than the one whom your file named. If the file named nobody, it goes
  by the earlier replay, and isn't found if that would be refused.
- **An over has six legal balls that were really bowled,** unless a certain number says otherwise.
  That goes by the results as you typed them, and holds again after a miscounted over.
- **A line between balls isn't one of the six.** It adds no runs but its penalty, and takes a wicket
  just if it has `dead`. Once whatever is certain on it or its out line has had its say, whoever
  doesn't leave stays at the same end.
- **The replay's total** is the extras plus the runs of the batters in the batting order.
- **Each disagreement is found.** Those are just the names and figures that weren't the replay's.
  Once the report is printed, the exit code is 1 if any of them was certain, and otherwise 0.
- **The text to be saved is the whole revised book,** and reading it again gives the same book.

These are proved of every card:

- **It adds up.** The batters' runs and the five kinds of extras make the total, and a batter who
  did not bat has no runs. Each batter's runs, balls, fours and sixes are those of the deliveries
  that the replay gave him.
- **Each wicket is against one batter** of the batting order, with the right total and ball. Just
  those batters are out. None of them is out twice, or at either end for a later delivery.
- **`card` never saves the file,** and its exit code is as for a replay. It refuses what `replay`
  does, and also a book in which a certain name is of a batter who's already out.

These are proved of the command:

- **It uses the file, ball and result that you gave.** A dry run works out the same change, and
  doesn't save it.
- **It doesn't refuse without cause.** Once the command line and the book have been read, a run is
  refused only if:
  - you didn't name exactly one delivery
  - it would replace or remove something certain
  - there's a delivery after the side is all out
  - an out line doesn't fit
  - the file can't be saved
  - there's no card, for the reason above

**The rest of what's printed is only tested.** The proofs cover the moved wickets, disagreements and
figures that the program works out. They don't show that each one reaches the report or the card,
with the right names and numbers.

The proofs rely on Stet's libraries, and say nothing of a run that panics or runs out of memory. A
sum that overflowed would stop the run before it saved, and that's checked at run time. To judge the
proofs, read the rules in src/laws.stet, and the checks on those rules in src/harm.stet.

These are only tested:

- What runs and wickets a result stands for, such as three extras for `nb+2b`. The proved figures
  start from those. Which results count toward the six, or are between balls, is proved.
- Which results and command lines are accepted.
- That the batting order and your other lines are read as you meant them, or else refused, and the
  messages for that.
- How many spaces follow a rewritten cell.
- Which line a refusal names.
- On a card, how the overs are written, which kind each extra is, the text of how a batter was out,
  and whether one who isn't out is `not out`, `retired` or `did not bat`.
- The rest of the printed report, and the card. They're compared with a separate model of the laws,
  as are whole books after a correction or a removal.
- That a replay leaves a true book alone, on drawn matches with miscounted overs, wickets between
  balls and early returns.
- That the deleted lines go to standard error if the report is lost.
- That a correction or a removal is saved in full or not at all, under simulated crashes, power cuts
  and simultaneous runs.
