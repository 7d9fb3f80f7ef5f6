# Notes

## Rules that always hold
1. Every survivor reads back its full history when its tail is joined to the released prefix.
2. An item is released only once all the survivors descend from it, and as soon as they do. Just one
   call returns it, however steps, prunings and decisions are mixed.
3. The stored items are exactly the unreleased ancestors of survivors, each stored once.
4. Two survivors are reported to part just where their ancestors first differ, and are listed in the
   same branch just where they have the same ancestor.
5. A pruning or a decision always leaves a survivor, and names every candidate that it drops, and no
   other.
6. Pruning meets the limit, and drops the weakest candidates first, one at a time. It drops every
   survivor that's below its floor, except the strongest of all. One that scores at least the floor
   is dropped only while the limit is exceeded.
7. A decision meets both its lag and its limit, and drops nothing once it has. It drops only whole
   branches, each the weakest at the oldest unreleased position. By total, it never drops a branch in
   favor of a lighter one, unless their totals are within rounding of each other, however large the
   scores are.
8. A call that's refused leaves the population as it was, and its reason is true.
9. A search that prunes, or decides with a limit, after each step needs at most the limit, plus its
   largest generation, plus one slots.
10. `get` and `parting` take time logarithmic in the longest that the tails have been, however much
    has been released.
11. A pruning or a decision that drops nothing costs only the check of its scores. Any other, or a
    list of branches, costs at most about a sort of the survivors, plus what it frees and releases.
    Only a decision or a list of branches may add a logarithmic lookup to each comparison.

## Other rules
- A score of -0 equals 0, in a tie, at a floor and in a total.
- By total, weights that are all 0 aren't refused. They tie, so the lowest-numbered survivor's branch
  wins.
- If several candidates are at fault for the same reason, a refusal names the first that the call
  was given.
