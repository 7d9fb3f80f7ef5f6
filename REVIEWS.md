# Reviews
The owner has answered all the questions in the two reviews below. Scores too large to add up are now
refused, README.md gives the limit on `must not panic`, and the rest stay as they are.

## 2027-01-09, at 45c5a1e
**No bug found.** Everything was tried from projects that import the package.

- 1,500 random searches, about 517,000 calls, agreed with a separate model that keeps whole histories
  and adds totals exactly. They mixed steps, floors, limits and decisions, with many ties, -0, infinite
  and subnormal scores, NaN for dropped candidates, extreme numbers and positions, and every refusal.
- Fourteen types of item released and ran, among them floats, tuples, maps, a recursive variant and a
  `Tails`, and a copied population stayed independent. An importer's own claims about `advance`, `prune`
  and `decide` were proved for five types, in about 30 s each. Abandoned items were cleaned up at once.
- A million candidates were cut with equal, rising, falling, peaked and random scores, as were 2^20
  leaves of a binary tree and two tails of three million. The slowest was a decision that left one of a
  million separate, shuffled tails of ten: 17 s, where pruning took 2 s. That fits the README's costs.

### For the owner to decide
None of these breaks a written rule, but each could hurt a user.

1. **A floor that everyone misses commits to one of them, and the result doesn't say so.** With children
   a, b, c, scores -9, -8, -7 and a floor of -5, it drops 0, 1 and releases c for good, just as it would
   if c had passed. If all three score minus infinity, it releases a. The ticket says to drop those below
   the floor. This is the open question in NOTES.md: should the call be refused?
2. **Totals that overflow tie, so the lighter branch can win.** Branch a has the scores 1.1e308 and
   1e308, and branch b has five of 1e308. By total with a lag of 1, it drops b and releases a. With the
   same scores divided by 1e308, it keeps b. Should an infinite total be refused, as an infinite score is?
   At the other end, weights that have all rounded to 0 silently commit to the lowest-numbered survivor.
3. **A negative limit or lag panics in the caller, and isn't a `Refusal`.** So does a limit of
   `Int.max_value()`, since both parameters are a `Size`. The message is "not a valid Size". A limit
   worked out as a budget minus what's in use could get there.

Two more gaps behave as README.md says, and the owner has already settled them: a refused step destroys
its children, and an old candidate number silently names someone else.

## 2027-01-09, second review, at 646e431
**No bug found.** This one looked where the first didn't, again from projects that import the package.

- Built for JavaScript and for Wasm, it agreed with a new model on about 160,000 calls each, with ties,
  infinite scores and copied populations. Times grew smoothly up to 200,000 candidates or steps.
- Items of a megabyte didn't slow the reading calls, and a past generation of three million didn't slow
  a narrow search. Regularly spaced slots and a million candidates below 4,000 forks were quick. The
  slowest call was a decision among a million below two tails of a million, at 8.6 s.
- Ten million steps, with refusals and copies, took no more memory than ten thousand. README's tracker
  stayed within two lanes of its boat for a million steps, though one reading in a hundred was wild.
- Through steps, floors and decisions, and when the population itself was dropped, each item was cleaned
  up just once. Eight tasks could share one population, and several cores could read one or run their own.
- An importer's claims about `get`, `tail`, `parting`, `branches`, `survivors` and one of the laws were
  proved for nine types of item. `stet prove deps` passed there too, without the saved proofs.

### For the owner to decide
None of these breaks a written rule. The first review's three are still open.

1. **With equal weights, a tie by total is often settled by rounding, and not by best.** Step to a and b,
   give a the children 0 to 8 and b the children 9 to 17, and score each 1/18. By total with a lag of 1,
   it drops a's branch and releases b, though both add up the same nine numbers and candidate 0 is the
   best. With eight or ten children each, it releases a. Of the sizes from 2 to 500, 122 release b.
   README.md warns of this, and a branch with one more member never lost. But equal weights are usual
   just after resampling. Should branches with the same scores always tie?
2. **A program under `must not panic` can't be released with the package.** One that only calls
   `Tails<Int>.new()` and `parting(0, 0)` is rejected with "`parting` may panic". So are calls of `advance`,
   `get`, `branches` and `stored_count`. Nothing did panic, and both `must only panic explicitly` and an
   importer's own `claim never panics` on the reading calls work. But README.md says that the calls don't
   panic, so a user may expect this to work too. Should it, or should README.md say that it doesn't?
3. **A population can't be saved.** A record that holds a `Tails` can't be `Bytes`, and no call rebuilds
   one, so a tracker that restarts has to replay its steps. The spec doesn't ask for it. Is it wanted?
