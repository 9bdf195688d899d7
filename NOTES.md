# Notes

## Rules that must always hold
1. The team's total is the batters' runs plus the extras, and no run is lost or counted twice. That
   goes for a card too, where the extras are added up by kind.
2. Nothing that I marked as certain is ever overwritten or removed, and every run tells me wherever
   the replay disagrees with it.
3. A batter whom I saw face a ball gets its runs, one whom I saw dismissed is the one who's out, and
   the replay goes on from there.
4. The batters change ends after odd runs and after each over. An over ends after six legal balls
   that were really bowled, unless my certain number moves its end. So a wide, a no-ball and a line
   between balls don't count toward the six.
5. No result changes but the one that I corrected. Every comment stays with its delivery, word for
   word, and so does how a batter was out.
6. My file is saved in full or not at all.
7. On a card, each wicket is against one batter, who is never out twice and never bats afterwards.
8. A removal takes out exactly one delivery, the one that I named, and I'm shown every line that it
   deletes.
9. A correction or a removal lists every wicket that it takes from the batter whom my file named,
   and none that stays with him.

## Other rules

### Reading the file
- A line that can't be read stops the run, with its number, and nothing is saved. So `remove` can't
  take it out.
- A line break of another kind, such as a lone CR or U+2028, is refused inside a comment, how a
  batter was out or the batting order, where it could hide a delivery.
- Names have to match the batting order exactly. They may have spaces, but no `,`, `#` or `!`, and
  can't be `?`, `extras` or `total`.
- Results and `out:` may be in either case.
- `2nb` is refused, since scorers use it for different things. Write `nb+1`, `nb+2` or `nb+1b`.
- A count in a result is at most 4,294,967,295, and a score or a ball's number has no leading zeros.

### The replay
- Every run replays from the first ball, so a derived name or figure that was already wrong is
  rewritten too, even above the correction. Each rewrite is reported with its old value.
- Spaces after a rewritten cell grow or shrink to keep the next column in place.
- After a certain score that's contradicted, the replay goes on with its own total. No runs are
  invented to close the gap.
- A certain number has its say from its own line on. So `0.7!` doesn't reach back to an unmarked
  wide or no-ball just above it, which is still 1.1, to the other batter. It has that say on any
  delivery, and even if it's a correction or a removal that left the over short.
- A new batter takes the place of the one who left, so faces the next ball after a plain `W`, unless
  the over has ended.
- If nobody is waiting, a batter who retires bats on, and a wicket leaves the side all out. A
  delivery after that is refused, even if a correction caused it.
- A batter who was seen, on a delivery or an out line, trades places with the replay's, even if the
  replay had him out. The count of wickets doesn't change.
- The delivery's trade comes before its out line's. So if the first already puts the wicket right,
  only the delivery is contradicted. If both are of waiting batters, on a `Wn`, the displaced
  non-striker is next in, and then the displaced striker.

### Out lines
- Comments and `=` lines may come between an out line and its delivery. Those `=` lines count the
  runs as they are after its trade.
- A retirement isn't a wicket, so it can't have an out line.
- Of two out lines for one delivery, the second is the one that's refused. Removing that delivery
  takes them all, so that none passes to the one above, and the report says `with its out line`.
- When a wicket moves, how the batter was out goes to the one who's now out.

### The card
- If a book stops while a long over is waiting for its extra ball, as after `0.7! Asha wd`, the card
  counts that over as whole: `1.0 overs`.
- How a batter was out is trimmed of Unicode's spaces too, and is `out` if that leaves nothing.
- `card` gives any refusal of `replay`'s before its own, wherever the two lines are.
