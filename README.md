# Cricket Scorebook Corrector

`scorebook` carries a corrected delivery through a typed cricket scorebook. It works out who faced
the later balls, rewrites the names and totals around your remarks, and tells you where the replay
contradicts something that you marked as certain.

## Running it

`stet build` writes the program to tmp/main. Copy that onto your PATH as `scorebook`.

    scorebook correct FILE BALL RESULT   # replace one result, then replay the innings
    scorebook replay FILE                # just replay, as after adding a missed ball by hand

Both rewrite the file in place. With `--dry-run`, they only report what would change.

Say that match.txt holds this:

    # Away to Little Snoring, 12 June
    batters: Asha, Ben, Cal

    0.1  Asha   2   2/0   # looked tight
    0.2  Asha   4   6/0   # through the covers
    0.3  Asha   wd  7/0
    0.3  Asha!  1   8/0   # I'm sure this was Asha
    0.4  Ben    W   8/1   # bowled

    = Asha    7
    = Ben     0
    = extras  1
    = total   8/1

The two was really a single:

    $ scorebook correct match.txt 0.1 1
    Corrected line 4: 2 -> 1
    Rewritten:
      line 4: score 2/0 -> 1/0
      line 5: batter Asha -> Ben, score 6/0 -> 5/0
      line 6: batter Asha -> Ben, score 7/0 -> 6/0
      line 7: score 8/0 -> 7/0
      line 8: score 8/1 -> 7/1
      line 10: Asha's runs 7 -> 2
      line 11: Ben's runs 0 -> 4
      line 13: total 8/1 -> 7/1
    Contradictions:
      line 7: you saw batter Asha, but the replay has Ben
    Asha 2 + Ben 4 + Cal 0 + extras 1 = 7/1

BALL is the number that the file has now. A wide or a no-ball shares its number with the next
delivery, so name one of those by its line, as in `scorebook correct match.txt line:6 2wd`.

The exit code is 0 if all agrees, 1 if there are contradictions (the file is still rewritten), 2 if
the command was refused or the file couldn't be read or saved, and 3 if the report couldn't be
printed.

## The file

A file is UTF-8 text, and holds one innings.

- `batters:` comes first, and gives the batting order. The first name faces the first ball.
- A delivery is a ball's number, the batter, the result, and the score after it as runs/wickets.
- A line that begins with `=` gives a batter's runs, the extras or the total at that point.
- A comment runs from `#` to the end of the line.
- `!` after a name, a number or a result marks it as certain. It's never overwritten, even by
  `correct`. If it's a batter, the replay gives that batter the strike and goes on from there.
- Any other name or figure, apart from a result, is derived. Type `?` to have it filled in.

| Result | Meaning |
|-|-|
| `.`, `0`, `1`, `4` … | runs off the bat |
| `b`, `2b`, `lb`, `2lb` … | byes or leg byes |
| `wd`, `2wd` … | wides, in all: `2wd` is the wide and one run |
| `nb` | a no-ball, worth one extra |
| `5p` | penalty runs |
| `W`, `Wn` | the batter who faced the ball is out, or the non-striker is |
| `R`, `Rn` | the same, but retired and not out |
| `x` | the batters changed ends once more than the runs show, as in a short run or a run-out |

Join parts with `+`, as in `nb+4`, `nb+2b` or `wd+W`. A striker who's run out at the far end while
going for a first run is `W+x`.

## What's proved, and what's tested

Once a book has been read, these are proved of every correction and replay that isn't refused:

- The replay's total is the batters' runs plus the extras, and is the sum of all the results.
- A correction replaces one result, and never a certain one. Every other result, every comment and
  everything marked as certain stays on its line.

These are proved of the step that replays one delivery:

- Its runs off the bat go to the batter named on it: the one that you saw, or else the one on strike.
  Its score is the replay's, unless it's certain.
- It finds a contradiction exactly when its certain number, batter or score isn't the replay's.
- The batters swap after odd runs and after every sixth legal ball, and nobody is at both ends.

It's also proved that a dry run doesn't save the file.

These are only tested: reading and writing the file's text and the notation, what's refused, finding
the ball that you named, spelling out ball numbers and scores, counting wickets, who comes in next,
the figures on `=` lines, the report and the exit codes. Whole corrected books are compared with a
separate model of the laws. Simulated crashes, power cuts and simultaneous runs test that a
correction is saved in full or not at all.
