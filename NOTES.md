# Notes

## Open questions
- **Which branches are "the weakest"?** Pruning drops candidates one at a time, lowest score first,
  so a dropped candidate never outscores a kept one. The other reading is to drop whole branches at
  the oldest fork. That often keeps more candidates, but can drop the second best and keep the worst.
  The choice matters when the second best is alone on a long branch: with 100 candidates, 2,098 items
  and a limit of 1,500, pruning drops 99, where dropping that one would have been enough.
- **What does the memory limit measure?** It counts stored items, not bytes, and applies when the
  user asks for a pruning. A step never drops a candidate by itself. Nor is a slot ever given back:
  after one generation of a million Ints, the process still held 96 MB with nothing stored. The
  alternative is a call that compacts the slots.
- **Should a refused step hand its children back?** It drops them all, so one bad parent loses a whole
  generation of items that can't be copied. The alternative is to return them in the failure, which
  would make `Refusal` generic.
- **Should an old candidate number be refused?** After a step, it silently names whoever has that
  number now. The alternative is a handle that knows its generation, but that couldn't index the
  user's scores directly.

## Rules that always hold
1. Every survivor reads back its full history when its tail is joined to the released prefix.
2. An item is released only once all the survivors descend from it, and as soon as they do.
3. The stored items are exactly the unreleased ancestors of survivors, each stored once.
4. Two survivors are reported to part just where their ancestors first differ.
5. Forced pruning names every candidate that it drops, and no other.
6. Forced pruning meets the limit, drops the weakest first, and always leaves a survivor.
7. A call that's refused leaves the population as it was.
8. A search that prunes after each step needs at most the limit, plus its largest generation, plus
   one slots.
9. `get` and `parting` take time logarithmic in the longest that the tails have been, however much
   has been released.

## Other rules
- Pruning checks its scores even when the limit is already met, so a bad call shows up at once.
- A candidate that has already been dropped still needs a place among the scores, but its score is
  ignored, even if it's NaN. Infinite scores are allowed, and 0 ties with -0.
