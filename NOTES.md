# Notes

## Open questions
- **Which branches are "the weakest"?** Pruning drops candidates one at a time, lowest score first,
  so a dropped candidate never outscores a kept one. The other reading is to drop whole branches at
  the oldest fork. That often keeps more candidates, but can drop the second best and keep the worst.
- **What does the memory limit measure?** It counts stored items, not bytes, and applies when the
  user asks for a pruning. A step never drops a candidate by itself.

## Rules that always hold
1. Every survivor reads back its full history when its tail is joined to the released prefix.
2. An item is released only once all the survivors descend from it, and as soon as they do.
3. The stored items are exactly the unreleased ancestors of survivors, each stored once.
4. Two survivors are reported to part just where their ancestors first differ.
5. Forced pruning names every candidate that it drops, and no other.
6. Forced pruning meets the limit, drops the weakest first, and always leaves a survivor.
7. A call that's refused changes nothing.
8. A search that prunes after each step needs at most the limit, plus its largest generation, plus
   one slots.
9. `get` and `parting` take time logarithmic in the longest that the tails have been, however much
   has been released.

## Other rules
- Pruning checks its scores even when the limit is already met, so a bad call shows up at once.
- A candidate that has already been dropped still needs a place among the scores, but its score is
  ignored, even if it's NaN. Infinite scores are allowed, and 0 ties with -0.
