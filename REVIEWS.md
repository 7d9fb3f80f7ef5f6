# Reviews

## 2027-01-09, at 45c5a1e
**No bug found.** Everything was tried from projects that import the package.

- 1,500 random searches, about 517,000 calls, agreed with a separate model that keeps whole histories
  and adds totals exactly. They mixed steps, floors, limits and decisions, with many ties, -0, infinite
  and subnormal scores, NaN for dropped candidates, extreme numbers and positions, and every refusal.
- Fourteen types of item released and ran, among them floats, tuples, maps, a recursive variant and a
  `Tails`, and a copied population stayed independent. An importer's own claims about `advance`, `prune`
  and `decide` were proved for five types, in about 30 s each. Abandoned items were cleaned up at once.
- A million candidates were cut with equal, rising, falling, peaked and random scores, as were 2^20
  leaves of a binary tree and two tails of three million. The slowest was a decision that left one of a
  million separate, shuffled tails of ten: 17 s, where pruning took 2 s. That fits the README's costs.

### For the owner to decide
None of these breaks a written rule, but each could hurt a user.

1. **A floor that everyone misses commits to one of them, and the result doesn't say so.** With children
   a, b, c, scores -9, -8, -7 and a floor of -5, it drops 0, 1 and releases c for good, just as it would
   if c had passed. If all three score minus infinity, it releases a. The ticket says to drop those below
   the floor. This is the open question in NOTES.md: should the call be refused?
2. **Totals that overflow tie, so the lighter branch can win.** Branch a has the scores 1.1e308 and
   1e308, and branch b has five of 1e308. By total with a lag of 1, it drops b and releases a. With the
   same scores divided by 1e308, it keeps b. Should an infinite total be refused, as an infinite score is?
   At the other end, weights that have all rounded to 0 silently commit to the lowest-numbered survivor.
3. **A negative limit or lag panics in the caller, and isn't a `Refusal`.** So does a limit of
   `Int.max_value()`, since both parameters are a `Size`. The message is "not a valid Size". A limit
   worked out as a budget minus what's in use could get there.

Two more gaps behave as README.md says, and the owner has already settled them: a refused step destroys
its children, and an old candidate number silently names someone else.
