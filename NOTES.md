# Notes

## Open questions
None.

## Rules that always hold
1. Every survivor reads back its full history when its tail is joined to the released prefix.
2. An item is released only once all the survivors descend from it, and as soon as they do. Just one
   call returns it, however steps, prunings and decisions are mixed.
3. The stored items are exactly the unreleased ancestors of survivors, each stored once.
4. Two survivors are reported to part just where their ancestors first differ, and are listed in the
   same branch just where they have the same ancestor.
5. A pruning or a decision names every candidate that it drops, and no other.
6. Pruning meets the limit, drops the weakest candidates first, one at a time, and always leaves a
   survivor. It drops every survivor that's below its floor, except the strongest of all. One that
   scores at least the floor is dropped only while the limit is exceeded.
7. A decision meets both its lag and its limit, drops nothing once it has, and always leaves a
   survivor.
8. A decision drops only whole branches, each the weakest at the oldest unreleased position. By
   total, it never drops a branch in favor of a lighter one, unless their totals are within rounding
   of each other, however large the scores are.
9. A call that's refused leaves the population as it was, and its reason is true.
10. A search that prunes, or decides with a limit, after each step needs at most the limit, plus its
    largest generation, plus one slots.
11. `get` and `parting` take time logarithmic in the longest that the tails have been, however much
    has been released.
12. A decision that drops nothing costs only the check of its scores. Any other, or a list of
    branches, costs at most about a sort of the survivors, with a logarithmic lookup for each
    comparison, plus what it frees and releases.
13. A pruning that drops nothing costs only the check of its scores. Any other costs about a sort of
    the survivors, plus what it frees and releases.

## Other rules
- A limit counts items, not bytes. A limit or a floor applies only to the call that's given it. A
  step never drops a candidate by itself.
- Pruning and deciding check their scores even when nothing needs dropping, so a bad call shows up
  at once.
- A candidate that has already been dropped still needs a place among the scores, but its score is
  ignored, even if it's NaN. 0 ties with -0. Negative and infinite scores are allowed, except in a
  decision by total.
- If pruning would refuse the scores, a decision gives the same reason, even if another score is
  negative or infinite.
- A floor that's NaN is refused even when nothing needs dropping. If the scores would be refused
  too, their reason is the one given.
- By total, weights that are all 0 aren't refused. They tie, so the lowest-numbered survivor's branch
  wins.
