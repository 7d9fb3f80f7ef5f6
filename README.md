# tails
A population of growing sequences that fork and die in generations, as in a beam search or a particle tracker. It stores shared history once, frees abandoned branches, and hands you the prefix from which all the survivors descend. Under a memory limit, a score floor or a deadline, it can force a decision by dropping the weakest candidates or the weakest whole branches.

Add it to your project with `stet add PATH/TO/THIS/FOLDER local/tails`.

```stet
import local/tails { Child, Tails }

fn main() {
  var beam = Tails<Text>.new()  // One survivor, number 0, with an empty history.

  // Each child names its parent. The children are then numbered from 0, in this order.
  var settled = beam.advance([Child { parent: 0, item: "the" }, Child { parent: 0, item: "a" }])
  settled += beam.advance([Child { parent: 0, item: "cat" }, Child { parent: 0, item: "cap" }])
  Console.print(settled.join(" "))  // the

  Console.print(beam.get(1, 1) else "released")  // cap
  Console.print("they part at {beam.parting(0, 1)}")  // they part at 1

  // Keep at most 1 item. There is a score for each candidate, and higher is stronger.
  pruned = beam.prune(1, [0.9, 0.2])
  settled += pruned.released
  Console.print("dropped {pruned.dropped}")  // dropped [1]
  Console.print((settled + beam.tail(0)).join(" "))  // the cat
}
```

demo/main.stet is a whole beam search, which `stet build demo/main.stet -o tmp/demo && tmp/demo` builds and runs.

## Cutting at a score floor
Give `prune` a `floor` to drop the survivors that score below it, even if the limit is already met. If the limit is still exceeded after that, pruning goes on as usual. To cut by the floor alone, give a limit that's already met, such as `stored_count()`.

```stet
import local/tails { Child, Tails }

fn main() {
  var beam = Tails<Text>.new()
  _ = beam.advance([Child { parent: 0, item: "the" }, Child { parent: 0, item: "a" }])
  _ = beam.advance([
    Child { parent: 0, item: "cat" },
    Child { parent: 1, item: "cap" },
    Child { parent: 0, item: "cab" },
  ])

  pruned = beam.prune(beam.stored_count(), [-1.0, -9.0, -5.0], floor: -5.0)
  Console.print("dropped {pruned.dropped}")  // dropped [1]
  Console.print(pruned.released.join(" "))  // the
}
```

A floor is a score, so it can be negative or infinite, but not NaN. A score equal to the floor isn't below it, and 0 equals -0, so a floor of minus infinity cuts nothing. It applies only to the call that's given it, and `decide` takes none.

**The strongest survivor always stays, even below the floor.** So if all are below it, the strongest is left alone, and all its items are released. If you'd rather not commit to it then, compare your best score with the floor before you prune.

## Deciding by a deadline
This tracker follows a boat that moves at most one lane at a time. It has to commit to each lane within two steps.

```stet
import local/tails { Child, Tails }

data Particle { parent: Int, lane: Int, weight: F64 }

fn main() {
  var tracks = Tails<Int>.new(), course = List<Int>()
  var particles: List<Particle> = [Particle { parent: 0, lane: 0, weight: 1.0 }]
  for reading in [1, 2, 9, 4, 4, 3] {
    var next = List<Particle>()
    for parent in tracks.survivors() {
      from = particles[parent]
      for lane in from.lane - 1..=from.lane + 1 {
        next.push(Particle { parent, lane, weight: from.weight / F64(1 + (reading - lane).pow(2)) })
      }
    }

    // Keep the weights adding up to 1, or in a long run they would all round to 0.
    total = next.sum(particle => particle.weight)
    particles = next.map(particle => Particle { ..particle, weight: particle.weight / total })

    course += tracks.advance(particles.map(p => Child { parent: p.parent, item: p.lane }))
    decided = tracks.decide(particles.map(particle => particle.weight), :by_total, lag: 2)
    course += decided.released
  }

  Console.print("{course} after {tracks.length} steps")  // [1, 2, 3, 4] after 6 steps
}
```

A *branch* is all the survivors that have the same ancestor at some position. `decide` drops the weakest whole branch at the oldest unreleased position, and goes on until at most `lag` positions are unreleased and at most `limit` items are stored. You can give either, both or neither. There are two ways to weigh a branch:
- `:by_best` suits a beam search. A branch is as strong as its best member, ranked as `prune` ranks candidates.
- `:by_total` suits a particle filter. A branch is as strong as the sum of its members' scores, and equal totals are settled by best. Give it weights and not their logarithms, since it refuses a negative or infinite score. It adds floats in an order of its own, so rounding can separate totals that are equal on paper, but the same calls always give the same answer.

**By total, the survivors' scores can add up to at most `F64.max_value()`, about 1.8e308.** If adding them one at a time, in order of their numbers, comes to infinity, the decision is refused with `:scores_too_large`, even when nothing needs dropping. Scale your weights down, say by dividing each by the largest, and call it again.

**Prune** when you only need to save memory or be rid of hopeless candidates, and want to keep the highest scores. It never drops a candidate that outscores one that it keeps. But it thins every branch and seldom ends one, so it does little to release items sooner, and it may drop nearly everyone to get at one long branch.

**Decide** when items have to come out by a deadline, or when you'd rather lose a few whole branches than thin them all. A weak candidate in a strong branch then outlives a better one in a weak branch. By best, the best candidate always stays. **By total, even the best single candidate can be dropped,** if another branch's scores add up to more than its branch's do.

## The calls
| Call | What it does | Time |
|-|-|-|
| `advance(children)` | Replaces the survivors with their children, and returns the items that this releases. | Amortized constant for each candidate, and log n for each item released |
| `prune(limit, scores, floor)` | Drops the weakest until at most `limit` items are stored and, if there's a `floor`, none but the strongest is below it. Returns `dropped`, weakest first, and `released`. In a tie, the higher number goes first. A limit of 0 leaves only the strongest, and releases all its items. | Constant for each score if it drops nothing. Otherwise a sort of the survivors, then as for `advance` |
| `decide(scores, weighing, lag, limit)` | Drops the weakest whole branches until `lag` and `limit` are met, and returns `dropped` and `released`. The dropped come branch by branch, and each branch in rising order. A lag of 0 leaves one survivor, and releases all its items. | Constant for each score if it drops nothing. Otherwise about a sort of the survivors, with log n for each comparison, then as for `advance` |
| `branches(position)` | Lists the branches at a position, each in rising order, and in order of their lowest members. A released position has one, and a position outside the history has none. | log n for each candidate |
| `get(candidate, position)` | Reads one item, counting from the start of the history. It returns none for a position that's released or out of range. | log n |
| `tail(candidate)` | Copies a survivor's unreleased items. | n |
| `parting(a, b)` | Returns the first position at which two survivors have different ancestors. | log n |
| `survivors()` | Lists the candidates that haven't been dropped. | Constant for each candidate |
| `is_survivor(candidate)`, `length`, `released_count()`, `stored_count()` | Report the state. | Constant |

For `tail`, n is the tail's length. In log n, it's the longest that the tails have been, however much has been released.

- You can mix `advance`, `prune` and `decide` in any order. A released item is returned just once, so keep what all three return.
- A candidate's number lasts until the next `advance`, which gives it to someone else. Pruning and deciding don't renumber.
- Agreement is by descent. Two children that add equal items are still different ancestors.
- A call fails with a `Refusal` if it names a candidate that isn't a survivor, if a step has no children, or if the scores are too few, too many or NaN for a survivor. If the scores pass that check, a pruning still fails if its floor is NaN, and a decision by total if a survivor's score is negative or infinite, or failing that, if the survivors' scores are too large to add up.
- A refused `advance` doesn't hand back its children. If your items can't be copied, check each parent with `is_survivor` first.
- A freed item is dropped at once, and its slot is used again. The list of slots doesn't shrink. If you prune, or decide with a limit, after each step, it needs at most the limit, plus the largest generation, plus one.

## Ruling out panics
**A program under `must not panic` can't call `advance`, `prune`, `decide`, `branches`, `get` or `parting`, and may be rejected for `tail`, `released_count` or `stored_count` too.** Its release stops with a message such as "`parting` may panic". That line covers each index and each `panic` in the code that you call, and this package keeps some as checks on itself. A `claim never panics` proves that they can't fail, but `must not panic` doesn't accept such a claim, whether it's the package's or yours. And `advance` really would panic if a history passed 2^56 items.

Write two lines instead:
- Begin with `must only panic explicitly`. That covers your own code, such as a limit that might be negative, but not the package's.
- Put `claim never panics except [tree.too_deep]` at the top of each function that uses the package. That covers all that the function calls. The exception is the panic at 2^56 items, and a function that takes no step can leave it out.

Your release then proves the package's claims for your type of item, which can take a minute the first time.

```stet
must only panic explicitly

import local/tails { Child, Tails }

fn step(edit beam: Tails<Text>, take children: List<Child<Text>>, scores: [F64]) -> List<Text> {
  claim never panics except [tree.too_deep]

  var settled = beam.advance(children)
  settled += beam.prune(100, scores).released
  settled + beam.decide(scores, :by_total, lag: 1).released
}

fn report(beam: Tails<Text>) {
  claim never panics

  Console.print("{beam.released_count()} of {beam.length} released")    // 1 of 2 released
  Console.print("{beam.stored_count()} stored for {beam.survivors()}")  // 2 stored for [1, 2]
  Console.print("{beam.branches(1)} part at {beam.parting(1, 2)}")      // [[1], [2]] part at 1
  Console.print("{beam.is_survivor(0)}")                                // false
  Console.print(beam.get(1, 1) else "released")                         // cat
  Console.print(beam.tail(2).join(" "))                                 // cab
}

fn main() {
  var beam = Tails<Text>.new()
  _ = step(edit beam, ["a", "the"].map(item => Child<Text> { parent: 0, item }), [0.5, 0.5])
  children: List<Child<Text>> = [
    Child { parent: 0, item: "cap" },
    Child { parent: 1, item: "cat" },
    Child { parent: 1, item: "cab" },
  ]

  _ = step(edit beam, children, [0.4, 0.3, 0.3])
  report(beam)
}
```

## What's proved
Histories:
- A child's history is its parent's plus its item. Pruning and deciding don't change the history of anyone they keep.
- Everything released so far, followed by a survivor's `tail`, is that survivor's history. `get` reads from the same history.
- An item is released only once all the survivors descend from it, and by the very call that makes that so.
- The stored items are exactly the unreleased ancestors of survivors, each stored once.
- `parting` returns the first position at which two survivors have different ancestors.
- `branches` puts two survivors together just when they have the same ancestor at that position. It lists each survivor once, in the order given above.

Pruning and deciding:
- Both name every candidate that they drop, once, and no other. Both always leave a survivor.
- Pruning meets its limit, and drops the weakest first. It never drops the best, and with a limit of 0 it releases the best's whole history.
- Pruning leaves no survivor below its floor, except the best. A survivor that isn't below a floor is dropped only while the limit is exceeded.
- A decision meets both its lag and its limit, and drops nothing once it has.
- A decision drops only whole branches, each the weakest at the oldest unreleased position. So any item that a dropped candidate shared with a kept one has been released.
- A decision by best never drops the best candidate.
- By total, "weakest" goes by a floating-point sum of the branch's scores, in some order, and not by their exact sum. So a branch that's lighter on paper can win if the totals are within rounding of each other. That it can't win by more is only tested.

Memory and speed:
- Each stored item takes one slot. A step fills the vacant slots before it makes new ones, and pruning and deciding make none.
- If you prune or decide with the same limit after every step, the slots never number more than that limit, plus the largest generation, plus one.
- `get` follows at most 3b + 3 links up the tree, and `parting` at most 3b + 4 for each of its two survivors. Here b is the number of binary digits in the longest that the tails have been, counting a step's new item before that step releases anything. If they've never been longer than a million, `get` follows at most 63.

Refusals and panics:
- A call is refused in just the cases under "The calls", and then leaves the population as it was. Its `Refusal` gives a true reason, and any candidate that it names is one at fault.
- `advance`, `prune`, `decide`, `branches`, `get`, `tail` and `parting` always end, and don't panic unless memory runs out or a history passes 2^56 items. But a limit or a lag is a `Size`, from 0 to 2^56. Passing any other number, such as -1 or `Int.max_value()`, panics in your own code, and isn't a `Refusal`. **A program under `must not panic` still can't use these calls.** "Ruling out panics" says why, and what to write instead.

The claims are in tails.stet, decide.stet, laws.stet and proved.stet.

## Where the proofs stop
- Stet proves generic code for one type at a time. proved.stet has the claims proved for five kinds of item: an Int, a Text, an optional, a record that holds a float and a list, and an item that can't be copied, which has no `tail`. When a claim of your own needs them, Stet looks for the proofs again in your project, for your type.
- `stet prove` prints "Not proved, since this program doesn't build their code" for some lines. They're the loop invariants and proof steps under `parting`, `tail`, `branches` and `decide`, and "this program" is the demo, which makes none of those calls. **The same run proves them all for each of the five kinds of item,** or for `tail` the four that have one. `stet prove proved.stet -v` lists the kinds for each function, and prints no such line.
- The proofs count links and slots, and not seconds or bytes. It's only tested that `get` and `parting` do little besides following links.
- The proofs rely on the standard library, as for its sort.

## What's only tested
The wording of a `Refusal` is only tested, and so are the order of a decision's `dropped` and when an item's cleanup runs. So is speed, beyond that count of links. test/scale.stet runs a million generations that never settle, copies a tail that long, reads long tails while the released prefix grows under them, runs generations of a million candidates, cuts a million at a floor, and decides among a million that hang below 1,000 forks. tests/model.tests also compares every call with a model that keeps a whole copy of each history.

By total, it's only tested that a branch never loses to one that's lighter by more than rounding. tests/totals.tests checks that against exact sums, with weights from the smallest float to the largest.

test/readme.sh adds the package to a new project, and releases and runs each example above. test/importers.sh does the same for a program with Text, record and uncopyable items, which also proves a claim of its own from the package's. test/pruners.sh does that for claims about `prune`, and slow/deciders.sh for `decide` and `branches`. That one takes a minute or more, so run it by hand, from this folder, after you change them or their proofs. test/must_not_panic.sh checks which calls `must not panic` rejects.
