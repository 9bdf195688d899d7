# Cricket Scorebook Corrector

`scorebook` is a command for a cricket scorer who has typed up an innings and then finds a mistake
in it. If a two was really a single, every later score is wrong, and the other batter faced the next
ball. You give `scorebook` the right result, and it replays the innings and rewrites the names and
totals around your remarks. It never overwrites what you've marked as certain, and it tells you
wherever the replay contradicts that. It can also remove a ball, and print the scorecard.

## Correcting a ball

Run `stet build`, which writes the program to tmp/main, and copy that onto your PATH as `scorebook`.
Then save this as match.txt:

    # Away to Little Snoring, 12 June
    batters: Asha, Ben, Cal

    0.1  Asha   2   2/0   # looked tight
    0.2  Asha   4   6/0   # through the covers
    0.3  Asha   wd  7/0
    0.3  Asha!  1   8/0   # I'm sure this was Asha
    0.4  Ben    W   8/1
    out: Ben, c Patel b Jones

    = Asha    7
    = Ben     0
    = extras  1
    = total   8/1

Each delivery has the ball's number, the batter, the result and the score. The `!` marks a name that
the scorer is certain of. Now say that the two on ball 0.1 was really a single:

    $ scorebook correct match.txt 0.1 1
    Corrected line 4: 2 -> 1
    Rewritten:
      line 4: score 2/0 -> 1/0
      line 5: batter Asha -> Ben, score 6/0 -> 5/0
      line 6: batter Asha -> Ben, score 7/0 -> 6/0
      line 7: score 8/0 -> 7/0
      line 8: score 8/1 -> 7/1
      line 11: Asha's runs 7 -> 2
      line 12: Ben's runs 0 -> 4
      line 14: total 8/1 -> 7/1
    Contradictions:
      line 7: you saw batter Asha, but the replay has Ben
    Asha 2 + Ben 4 + Cal 0 + extras 1 = 7/1

The file now holds the corrected book. The single put Ben on strike, so the four is his. He would
have faced line 7 too, but the scorer saw Asha there, so Asha keeps that run and the disagreement is
reported. The examples below go on from this corrected file.

## The commands

    scorebook correct FILE BALL RESULT   # replace one result, then replay the innings
    scorebook remove FILE BALL           # delete one delivery, then replay the innings
    scorebook replay FILE                # just replay, as after adding a missed ball by hand
    scorebook card FILE                  # print the scorecard

The first three rewrite the file in place. With `--dry-run`, they only report what would change.

BALL is the number that the file has now. A wide, a no-ball or a line between balls shares its
number with the next ball, so name one of those by its line, as in `line:6`.

The exit code is 0 if all agrees, 1 if there are contradictions (the file is still rewritten), 2 if
the command was refused or the file couldn't be read or saved, and 3 if the report couldn't be
printed.

## The file

A file is UTF-8 text whose lines end with LF or CR LF, and it holds one innings.

- `batters:` comes first, and gives the batting order. The first name faces the first ball.
- A delivery is a ball's number, the batter, the result, and the score after it as runs/wickets.
- A line that begins with `out:` says who was out on the last delivery above it, and how.
- A line that begins with `=` gives a batter's runs, the extras or the total at that point.
- A comment runs from `#` to the end of the line.
- `!` after a name, a number or a result marks it as certain. It's never overwritten, even by
  `correct`, or deleted by `remove`. If it's a batter, the replay gives that batter the strike and
  goes on from there. If it's a ball's number, it can move the end of an over.
- Any other name or figure, apart from a result, is derived. Type `?` to have it filled in.

| Result | Meaning |
|-|-|
| `.`, `0`, `1`, `4` … | runs off the bat |
| `b`, `2b`, `lb`, `2lb` … | byes or leg byes |
| `wd`, `2wd` … | wides, in all: `2wd` is the wide and one run |
| `nb` | a no-ball, worth one extra |
| `5p` | penalty runs |
| `W`, `Wn` | the batter who faced the ball is out, or the non-striker is |
| `R`, `Rn` | the same, but retired and not out |
| `dead` | with `W` or `Wn`: the wicket fell between balls |
| `x` | the batters changed ends once more than the runs show, as in a short run or a run-out |

Join parts with `+`, as in `nb+4`, `nb+2b` or `wd+W`. A striker who's run out at the far end while
going for a first run is `W+x`.

The replay swaps the batters after odd runs and at the end of each over. Wides and no-balls don't
count toward an over's six legal balls. When a batter leaves, the next who's waiting replaces him.

### Between balls

A result with no part but a penalty, a retirement or both, such as `5p`, `R`, `Rn` or `5p+R`,
happened between balls. It doesn't count toward the six, and the batters don't change ends. Its line
has the next ball's number, and the batter who was due to face that ball. `R` retires that batter
and `Rn` the other, and the new batter takes the same end.

Any other part makes it a ball, as in `.+R`, `1+Rn` or `5p+W`. So a penalty on a ball that counts,
as when it hits a helmet, is `.+5p`.

    batters: Asha, Ben, Cal
    0.1  Asha  4     4/0
    0.2  Asha  R     4/0   # between balls: retired hurt
    0.2  Cal   5p    9/0   # between balls: ball tampering
    0.2  Cal   .+5p  14/0  # a ball, which hit the helmet
    0.3  Cal   .+R   14/0  # a ball, after which Cal retired
    0.4  Asha  1     15/0

A wicket between balls is `Wn+dead`, as for a run-out while backing up, or `W+dead`. It may have an
out line, and a penalty may join it. Any other result with `dead` is refused. Plain `W` and `Wn` are
balls.

In all else, a line between balls is a delivery, as a wide is. `correct` can turn one into a ball,
or a ball into one.

### Batting out of turn

A batter who retires goes to the end of the order, so his early return needs a `!`, on the first
delivery or out line that names him. When any waiting batter is seen, whoever he displaces is next
in, and the rest keep their order. It's reported as a contradiction.

### Miscounted overs

An unmarked over has six legal balls, whatever numbers you typed. If the umpire miscounted, put a
`!` on the first number that shows it, even a wide's. It moves an over's end in just two ways:

- The next over's first number ends this over, if this one has had a legal ball. So after five
  balls, write `1.1!`.
- One past the last over's final ball, with no legal ball since, gives that over one more legal
  ball. So write `0.7!` for a seventh, and then `0.8!` for an eighth.

The batters change ends where the over really ended, which is settled before any batter whom you saw
trades places, and later numbers follow on. The number is still reported as a contradiction. Any
other certain number that disagrees is kept and reported, and moves nothing.

### Out lines

    0.4 Ben W 8/1
    out: Ben, c Patel b Jones # a skier

A wicket needn't have an out line. The comma and how he was out are optional, and that text is free,
as a comment's is. The name is derived: the striker for `W`, and the other batter for `Wn`. It takes
`?` and `!`, and reports call it `dismissed batter`.

A certain name settles who was out. Before that ball, once any batter whom you saw on it has the
strike, he takes the place of whoever would have been dismissed. So he can change who faced the
ball, and who gets its runs. A trade is reported as a contradiction on the out line.

The book is refused if an out line's delivery is missing, has no wicket or has another out line, or
if both names are certain and can't fit: different for `W`, or the same for `Wn`. That's judged
after any correction or removal.

## Removing a ball

`remove` deletes a delivery's line and any out line that belongs to it, with the comments on them.
The delivery can be a wide or a line between balls too. Every other line stays. This shows what
removing the wide would do:

    $ scorebook remove match.txt line:6 --dry-run
    Removed line 6: wd
      0.3  Ben    wd  6/0
    Rewritten:
      line 6: score 7/0 -> 6/0
      line 7: score 7/1 -> 6/1
      line 12: extras 1 -> 0
      line 13: total 7/1 -> 6/1
    Contradictions:
      line 6: you saw batter Asha, but the replay has Ben
    Asha 2 + Ben 4 + Cal 0 + extras 0 = 6/1
    Dry run: the file wasn't changed.

- The first line has the delivery's old line number, and ends `, with its out line` if it had one.
  Then each deleted line is quoted exactly as you typed it, so that you can put it back. The rest
  numbers the lines as the saved file has them, in a dry run too.
- If the report can't be printed, the first line and the quotes go to standard error.
- The book is judged after the removal, so that can mend one that's refused. A refusal leaves the
  file as it was, and numbers the lines as they still stand.
- A delivery is refused if it or its out line has anything marked as certain. Take off the `!`
  first.

## Wickets that move

A correction or a removal can leave a different batter out. The report lists each such wicket
between the rewrites and the contradictions:

    Wickets moved:
      line 5: Ben -> Asha

A wicket has moved only if its delivery has one both before and after the change. So if a correction
adds the wicket, a new name on its out line is just a rewrite.

Who was out before is the name that your file had: the out line's, or failing that, for a `W`, the
delivery's batter. Where neither gives a name (`?` isn't one), it comes from a replay of the
unchanged book, and if that would be refused, the wicket is left out. Moves don't affect the exit
code, and `replay` lists none.

## The card

`card` prints the replay's figures, even where the file's differ. It never writes, and ignores
`--dry-run`.

    $ scorebook card match.txt
    Asha: 2 off 2 (0x4, 0x6), not out
    Ben: 4 off 2 (1x4, 0x6), c Patel b Jones
    Cal: did not bat
    Extras: 1 (b 0, lb 0, wd 1, nb 0, p 0)
    Total: 7/1 in 0.4 overs
    Wicket 1: Ben, at 7 on 0.4
    Contradictions:
      line 7: you saw batter Asha, but the replay has Ben

- Balls faced include no-balls, but not wides or lines between balls. A four or a six is exactly
  that many off the bat.
- A dismissed batter's line ends with how, or else `out`. One who retired, and was at neither end
  for any later delivery, is `retired`. One who was never at either end for a delivery
  `did not bat`. The rest are `not out`. This goes by the ends after each delivery's trades.
- `nb+2b` is one no-ball and two byes, and `3wd` is three wides. Six legal balls are `1.0 overs`,
  and so is a miscounted over.
- Each wicket has the team's runs after its delivery, and that delivery's number.

Any contradictions follow the card, and the exit codes and refusals are `replay`'s. A card is also
refused if a certain name is of a batter who's already out, as in `Ben was already out on line 5`.
The other commands accept that book.

## What's proved

Stet's prover has shown that these hold for every book that the program accepts.

- **What you wrote stays.** A correction replaces just the result that you named. A removal takes
  just the delivery that you named and its out lines, and its report quotes them whole. No command
  touches anything that's certain, and every other result and remark stays on its line.
- **The names and figures are right.** Every derived one follows from the results and from what you
  marked as certain, by the rules above. The replay's total is the batters' runs plus the extras.
- **An over has six balls that were really bowled,** unless your certain number moves its end.
- **Nothing is missed.** The program finds just the names and figures that disagree with the replay,
  and just the wickets that moved. Once the report is printed, the exit code is 1 if anything
  certain was contradicted, and otherwise 0.
- **A card adds up.** Each batter's figures are those of the deliveries that the replay gave him,
  and each wicket is against one batter, who never bats again.
- **The command does as you asked,** with the file, ball and result that you gave. The text that it
  saves is the whole revised book, and reads back as that book. A dry run and a card never save.
- **It doesn't refuse without cause.** Once it has read the book and found the one delivery that you
  named, it refuses only to replace or remove something certain, or for a delivery after the side is
  all out, an out line that doesn't fit, a save that fails or, on a card, a batter who's seen
  after he's out.

To judge the proofs, read the rules of scoring in src/laws.stet, and then src/harm.stet, which says
what must never happen to a scorer. The proofs rely on Stet's libraries, and say nothing of a run
that panics or runs out of memory. A sum that overflowed would stop the run before it saved.

## What's only tested

- **Reading is tested.** That covers which command lines, results and lines are accepted, whether
  they're read as you meant them, and what runs and wickets a result stands for, such as three
  extras for `nb+2b`. The proved figures start from those.
- **Printing is tested.** Apart from a removal's quotes, no proof shows that what the program found
  reaches the report or the card. The same goes for a refusal's words and line, the spaces after a
  rewritten cell, and the quotes on standard error when a report is lost.
- **Some of the card is tested:** which kind each extra is, how the overs are written, how a batter
  was out, and whether one who isn't out is `not out`, `retired` or `did not bat`.
- **Saving in full or not at all is tested,** under simulated crashes, power cuts and simultaneous
  runs.

The tests also compare whole books, reports and cards with a separate model in src/model.tests. In
src/true_books.tests they play out matches, and check that a replay leaves each true book alone.
