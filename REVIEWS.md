# Reviews

## 2027-01-07, after `remove` was added (a2afc29)

**No bug found.**

### What I tried

- 8,000 drawn books through all four commands of the built program, against a throwaway model of the
  rules. They mixed certain marks, out lines, retirements, odd names and line endings. The reports,
  cards, saved bytes and exit codes all agreed, as did the lines that refusals named. About 3,400
  runs weren't refused, and 548 moved a wicket.
- Removing the first, last and only ball, a bad `line:N`, and the largest result.
- A file that's empty, doubled, cut short at each byte, behind a symbolic link, replaced during a
  run, or has its own report added to it. A pipe, a folder, and a full disk for the report.
- 40 removals at once, none of which was lost, and 30 runs that were sent a kill at different
  moments, which each left the old book or the new one. A removal from 200,000 balls takes 0.6 s.

### For the owner to decide

Each of these follows a written rule, but could hurt a scorer. The order is `batters: Asha, Ben, Cal`
unless another is given.

1. **A wicket can change hands in your file without being under `Wickets moved`.** That list
   compares two replays, and not the names that you typed.

       0.1 Asha 2 2/0
       0.1 Asha 2 2/0
       0.2 Ben W 2/1
       out: Ben, b Jones

   `remove FILE line:3` gives the wicket to Asha, and shows that only among the rewrites. With
   singles for the twos it's the other way about: the report has `Asha -> Ben`, though the file said
   Ben all along. And a `W` typed twice in an innings that ends all out makes a book that's refused,
   so removing it lists no moves at all. Should the list go by the typed names, at least then?

2. **`remove` deletes your remarks without showing them.** Say that you typed `0.1 Asha W 0/1` twice,
   and the second has `# a skier` and `out: Asha, c Patel b Jones`. Removing the second says
   `Removed line 3: W, with its out line`. Both texts are gone, and the comment isn't mentioned. Running
   `remove FILE 0.2` twice by mistake also takes a second ball and its comment, since that ball has
   become 0.2. Should the report quote the lines that it deletes, so that you can put them back?

3. **A retired batter who comes back early sends the next batter to the end of the order.**

       batters: Asha, Ben, Cal, Dev, Eve, Fay
       0.1 Asha R 0/0
       0.1 Cal W 0/1
       0.2 Asha! 4 4/1
       0.3 Asha W 4/2
       0.4 Dev 6 10/2

   This is fair cricket, but Asha trades places with Dev, so `replay` gives Dev's six to Eve and
   saves that. The card has `Dev: did not bat`. The rewrite and Asha's contradiction are reported.
   Should Dev stay next in?

4. **Removing a wicket can send a batter off without being out.** With the order Asha, Ben, Cal, Dev,
   Eve, take the balls `Asha 2`, `Asha W`, `Cal! 4`, `Cal W` and `Dev 6`. After `remove FILE 0.2`,
   Cal trades places with Asha, who then comes in again and gets Dev's six. Cal's contradiction is
   reported, and `card` accepts the book. Should a card be refused for that?

5. **`remove` refuses a delivery that has a `!`,** though the ticket says that it works on any. So
   `0.1 Asha! 1 1/0` typed twice needs an edit by hand first, even though its twin would keep the
   mark. This is the open question in NOTES.md.

## 2027-01-08, a second look at the same code (5e989ee)

**No bug found.**

### What I tried

- 1,500 innings of up to 50 overs, each built from a known answer, with run-outs, retirements and
  true `!` marks. Names were in other scripts, or looked like other cells (`W`, `0.1`, `out: X`), and
  comments looked like lines. I mistyped one result or doubled one ball, replayed, and then mended it
  with `correct` or `remove`. The true book and card always came back, apart from the spaces before
  a comment. A second replay changed nothing, and each dry run gave the real run's report.
- 20,000 books damaged with control characters, odd spaces, stray marks and huge numbers. None
  panicked, a refusal never changed the file, and all that was saved could be replayed unchanged.
- Misspelled and misplaced `--dry-run`, extra arguments, and `-` or `/dev/stdin` as the file. A
  mistake never saved anything.
- A save that fails at a file size limit, closed output, a dangling link, file names of 255 bytes or
  not in UTF-8, and neighbors named like temporary files. The mode and extended attributes are kept.
- Other shapes of large book: 5,000 wickets, 100,000 retirements, 200,000 comments, `=` lines or
  contradicted balls, and a line of 30 MB. The slowest run took 1.6 s.

I ran as root, so I didn't try a file or a folder that the user may not write.

### For the owner to decide

These are beside the five above. Each follows a written rule, but could hurt a scorer. The order is
`batters: Asha, Ben, Cal` unless another is given.

1. **A wicket that falls between balls can't be written, and trying ends the over early.** That's a
   non-striker who's run out before the ball is bowled, or a batter who's timed out or retired out.

       0.1 Asha 4 4/0
       0.2 Asha Wn 4/1
       out: Ben, run out backing up
       0.2 Asha . 4/1
       0.3 Asha . 4/1
       0.4 Asha . 4/1
       0.5 Asha . 4/1
       0.6 Asha 6 10/1

   This is fair cricket, but `replay` renumbers the last five balls, gives Asha's six to Cal, saves
   that and exits 0. The rewrites are reported. You ruled that `W` or `Wn` alone is a ball, but there's
   no other way to write it: `0p+Wn` is a ball too, `wd+Wn` adds a run, and `R` can't have an out
   line. The harm is the one that you reported for retirements. Should there be a result for it?

2. **An over that the umpire miscounted puts the later overs out, even if you mark it.** Take five
   dots to Asha, at which the umpire called over, and then `1.1! Ben 4 4/0`. `replay` reports the
   ball's number, but gives Ben's four to Asha and saves that. Without the `!` it exits 0. After an
   over of seven, marking both `0.7! Asha!` and `1.1! Ben!` still turns `1.6 Ben 6` into
   `2.1 Asha 6`. In cricket a miscounted over stands, so the book was right, and a correction to any
   ball will do this to it. Should a certain ball's number, or some new mark, end the over?

3. **A correction can retire a different batter without saying so.**

       0.1 Asha 2 2/0
       0.2 Asha R 2/0
       0.2 Cal 1 3/0
       0.3 Ben 4 7/0

   With Dev added to the order, `correct FILE 0.1 1` retires Ben, and Asha bats on and gets his four.
   That shows only as `batter Asha -> Ben` among the rewrites, and the exit code is 0. You'd know who
   went off hurt, as you'd know who was out. Should moved retirements be listed, as wickets are?

4. **A correction can give a wicket to a batter whom you saw batting afterwards.**

       0.1 Asha 2 2/0
       0.2 Asha W 2/1
       0.3 Cal 1 3/1
       0.4 Ben! 4 7/1

   `correct FILE 0.1 1` saves Ben as out on 0.2 and batting on 0.4. It lists the moved wicket, and
   says `you saw batter Ben, but the replay has Asha`, just as it would if they were only at the
   wrong ends. You find out that the book is impossible when `card` refuses it. Adding `out: Asha!`
   gets you a card again. Should `correct` and `replay` say that Ben was already out, while still
   accepting the book?
