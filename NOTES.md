# Notes

## Open questions
- **What should a certain score do when the replay disagrees with it?** SPEC.md says both that it's
  never overwritten and that the total always equals the batters' runs plus extras. So the figure
  stays on its line and is reported, and the replay carries on with its own total. No runs are made
  up to close the gap.
- **SPEC.md gives no file format, and doesn't mention wickets.** The format is our own. It has a
  batting order and wickets, since nobody can tell who faced the later balls without them.

## Rules that must always hold
1. The team's total is the batters' runs plus the extras, and no run is lost or counted twice.
2. Nothing that I marked as certain is ever overwritten, and I'm told wherever the replay disagrees
   with it.
3. If I saw who faced a ball, that batter gets its runs, and the replay goes on from there.
4. The batters change ends after odd runs and after every sixth legal ball. A wide or a no-ball
   doesn't count toward the six.
5. Every comment stays with its delivery, word for word.
6. No result changes but the one that I corrected.
7. My file is either corrected in full or left as it was.
