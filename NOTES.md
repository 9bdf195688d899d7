# Notes

## Open questions
- Should `0.7!` reach back to an unmarked wide or no-ball just above it? For now a number has its
  say from its own line on, as a batter who was seen does. So that wide is still 1.1, to the other
  batter, unless it's marked `0.7!` too.
- Has a wicket moved if `correct` makes it, on a ball that had none but whose out line named another
  batter? For now a delivery needs a wicket both before and after, so that name is only a rewrite.

## Rules that must always hold
1. The team's total is the batters' runs plus the extras, and no run is lost or counted twice.
2. Nothing that I marked as certain is ever overwritten or removed, and I'm told wherever the replay
   disagrees with it.
3. If I saw who faced a ball, that batter gets its runs, and the replay goes on from there.
4. The batters change ends after odd runs and after each over. An over ends after six legal balls
   that were really bowled, unless my certain number moves its end. So a wide, a no-ball and a line
   between balls don't count toward the six.
5. Every comment stays with its delivery, word for word, and so does how a batter was out.
6. No result changes but the one that I corrected.
7. My file is either corrected in full or left as it was.
8. A card adds up. The batters' runs and the kinds of extras make the total, and each wicket is
   against one batter, who is never out twice and never bats afterwards.
9. A batter whom I saw dismissed is the one who's out.
10. A removal takes out exactly one delivery, the one that I named, and I'm shown every line that it
    deletes.
11. A correction or a removal lists every wicket that it takes from the batter whom my file named,
    and none that stays with him.

## Other rules
- The file's format and its wickets are as README.md gives them, with one innings to a file.
- Every run replays from the first ball, so a derived name or figure that was already wrong is
  rewritten too, even above the correction. Each rewrite is reported with its old value.
- A contradiction is reported on every run, until the results account for it or its mark is removed.
- A certain score that's contradicted is kept and reported, and the replay goes on with its own
  total. No runs are invented to close the gap.
- A certain number moves an over's end on any delivery, even a wide or a line between balls, and
  even if it's a correction or a removal that left the over short.
- If a book stops while a long over is waiting for its extra ball, as after `0.7! Asha wd`, the card
  counts that over as whole: `1.0 overs`.
- A batter who was seen trades places with the replay's striker, even if the replay had that batter
  out. It's reported, and the count of wickets doesn't change. Only `card` refuses the book, and
  only if he was out.
- A batter who was seen dismissed trades places in the same way, with whoever would have been. If
  the batter who was seen on the ball already puts that right, only the delivery is contradicted.
- If waiting batters are seen on both a `Wn` and its out line, the displaced non-striker is next in,
  and then the displaced striker, since the out line's trade comes second.
- A new batter takes the place of the one who left, so faces the next ball after a plain `W`, unless
  the over has ended.
- A line between balls is treated as a wide's is, but adds no extra beyond its penalty. So after 0.6
  it's numbered 1.1, a batter who's seen on it gets the strike, and it's refused once the side is
  all out.
- A batter who retires goes to the end of the batting order, and bats on if nobody is waiting.
- The side is all out when a wicket falls with nobody waiting. A delivery after that is refused, even
  if a correction caused it.
- A line that can't be read stops the run, with its number, and nothing is saved.
- A line break of another kind, such as a lone CR or U+2028, is refused inside a comment, how a
  batter was out or the batting order, where it could hide a delivery.
- `out:` may be in either case, and comments and `=` lines may come between it and its delivery.
  Those `=` lines count the runs as they are after its trade.
- A retirement isn't a wicket, so it can't have an out line. Of two out lines for one delivery, the
  second is the one that's refused.
- A comment on a removed delivery or its out line goes with it. One on a line of its own stays.
- If a removed delivery has several out lines, they all go, so that none passes to the delivery
  above. The report still says `with its out line`.
- `remove` can't take out a line that can't be read, since that stops the run first.
- When a wicket moves, how the batter was out goes to the one who's now out.
- `card` gives any refusal of `replay`'s before its own, wherever the two lines are.
- On the card, a line between balls counts as a delivery for who has batted and who is back from
  retiring. How a batter was out is trimmed of Unicode's spaces too, and is `out` if that leaves
  nothing.
- Names have to match the batting order exactly. They may have spaces, but no `,`, `#` or `!`, and
  can't be `?`, `extras` or `total`. Results may be in either case.
- `2nb` is refused, since scorers use it for different things. Write `nb+1`, `nb+2` or `nb+1b`.
- A count in a result is at most 4,294,967,295, and a score or a ball's number has no leading zeros.
- Indents, tabs and line endings are kept. Spaces after a rewritten cell grow or shrink to keep the
  next column in place.
