# Reviews

## 2027-01-07, after `remove` was added (a2afc29)

**No bug found.**

### What I tried

- 8,000 drawn books through all four commands of the built program, against a throwaway model of the
  rules. They mixed certain marks, out lines, retirements, odd names and line endings. The reports,
  cards, saved bytes and exit codes all agreed, as did the lines that refusals named. About 3,400
  runs weren't refused, and 548 moved a wicket.
- Removing the first, last and only ball, a bad `line:N`, and the largest result.
- A file that's empty, doubled, cut short at each byte, behind a symbolic link, replaced during a
  run, or has its own report added to it. A pipe, a folder, and a full disk for the report.
- 40 removals at once, none of which was lost, and 30 runs that were sent a kill at different
  moments, which each left the old book or the new one. A removal from 200,000 balls takes 0.6 s.

### For the owner to decide

Each of these follows a written rule, but could hurt a scorer. The order is `batters: Asha, Ben, Cal`
unless another is given.

1. **A wicket can change hands in your file without being under `Wickets moved`.** That list
   compares two replays, and not the names that you typed.

       0.1 Asha 2 2/0
       0.1 Asha 2 2/0
       0.2 Ben W 2/1
       out: Ben, b Jones

   `remove FILE line:3` gives the wicket to Asha, and shows that only among the rewrites. With
   singles for the twos it's the other way about: the report has `Asha -> Ben`, though the file said
   Ben all along. And a `W` typed twice in an innings that ends all out makes a book that's refused,
   so removing it lists no moves at all. Should the list go by the typed names, at least then?

2. **`remove` deletes your remarks without showing them.** Say that you typed `0.1 Asha W 0/1` twice,
   and the second has `# a skier` and `out: Asha, c Patel b Jones`. Removing the second says
   `Removed line 3: W, with its out line`. Both texts are gone, and the comment isn't mentioned. Running
   `remove FILE 0.2` twice by mistake also takes a second ball and its comment, since that ball has
   become 0.2. Should the report quote the lines that it deletes, so that you can put them back?

3. **A retired batter who comes back early sends the next batter to the end of the order.**

       batters: Asha, Ben, Cal, Dev, Eve, Fay
       0.1 Asha R 0/0
       0.1 Cal W 0/1
       0.2 Asha! 4 4/1
       0.3 Asha W 4/2
       0.4 Dev 6 10/2

   This is fair cricket, but Asha trades places with Dev, so `replay` gives Dev's six to Eve and
   saves that. The card has `Dev: did not bat`. The rewrite and Asha's contradiction are reported.
   Should Dev stay next in?

4. **Removing a wicket can send a batter off without being out.** With the order Asha, Ben, Cal, Dev,
   Eve, take the balls `Asha 2`, `Asha W`, `Cal! 4`, `Cal W` and `Dev 6`. After `remove FILE 0.2`,
   Cal trades places with Asha, who then comes in again and gets Dev's six. Cal's contradiction is
   reported, and `card` accepts the book. Should a card be refused for that?

5. **`remove` refuses a delivery that has a `!`,** though the ticket says that it works on any. So
   `0.1 Asha! 1 1/0` typed twice needs an edit by hand first, even though its twin would keep the
   mark. This is the open question in NOTES.md.
