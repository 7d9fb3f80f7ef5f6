# tails
This package holds the candidate histories of a beam search or a particle tracker, which fork and die in generations. It stores shared history once and frees abandoned branches. Once all the *survivors* descend from an item, it *releases* that item by handing it back to you. The rest of a survivor's history is its *tail*. If the survivors take too long or too much memory to agree, it can drop the weakest for you.

Add it to your project with `stet add PATH/TO/THIS/FOLDER local/tails`.

## Running a search
At each step, give `advance` the next generation, as children that each name a parent and add one item. To bound the memory, call `prune` after it with a score for each candidate, where higher is stronger.

```stet
import local/tails { Child, Tails }

fn main() {
  var beam = Tails<Text>.new()  // It starts with one survivor, number 0, whose history is empty.

  // The children are numbered from 0, in the order given. Here "a" gets no child, so it dies.
  var settled = beam.advance([Child { parent: 0, item: "the" }, Child { parent: 0, item: "a" }])
  settled += beam.advance(["cat", "cap", "cab"].map(item => Child<Text> { parent: 0, item }))
  Console.print(settled.join(" "))                    // the
  Console.print(beam.get(1, 1) else "released")       // cap
  Console.print("they part at {beam.parting(0, 1)}")  // they part at 1

  // Drop the weakest until at most 2 items are stored.
  scores = [-1.0, -9.0, -5.0]
  var pruned = beam.prune(2, scores)
  settled += pruned.released
  Console.print("dropped {pruned.dropped}")  // dropped [1]

  // A floor also drops those that score below it, even if the limit is already met.
  pruned = beam.prune(2, scores, floor: -3.0)
  settled += pruned.released
  Console.print("dropped {pruned.dropped}")          // dropped [2]
  Console.print((settled + beam.tail(0)).join(" "))  // the cat
}
```

`prune` drops the weakest first, and in a tie the higher number. It lists them in that order. To cut by the floor alone, give a limit that's already met, such as `stored_count()`. A score equal to the floor isn't below it.

**The strongest survivor always stays, even below the floor.** So a limit of 0, or a floor that everyone misses, leaves only that one and releases all its items. If you'd rather not commit to it then, compare your best score with the floor before you prune.

demo/main.stet is a whole beam search, which `stet build demo/main.stet -o tmp/demo && tmp/demo` builds and runs.

## Deciding by a deadline
Pruning keeps the highest scores, but it thins every branch and seldom ends one. So it does little to release items sooner, and it may drop nearly everyone to get at one long branch. Use `decide` when items have to come out by a deadline, or when you'd rather lose a few whole branches than thin them all.

A *branch* is all the survivors that have the same ancestor at some position. `decide` drops the weakest branch at the oldest unreleased position, and goes on until at most `lag` positions are unreleased and at most `limit` items are stored. You can give either, both or neither. A lag of 0 leaves one survivor and releases all its items. The dropped are listed branch by branch, and each branch in rising order.

This tracker follows a boat that moves at most one lane at a time. It has to commit to each lane within two steps.

```stet
import local/tails { Child, Tails }

data Particle { parent: Int, lane: Int, weight: F64 }

fn main() {
  var tracks = Tails<Int>.new(), course = List<Int>()
  var particles: List<Particle> = [Particle { parent: 0, lane: 0, weight: 1.0 }]
  for reading in [1, 2, 9, 4, 4, 3] {
    var next = List<Particle>()
    for parent in tracks.survivors() {
      from = particles[parent]
      for lane in from.lane - 1..=from.lane + 1 {
        next.push(Particle { parent, lane, weight: from.weight / F64(1 + (reading - lane).pow(2)) })
      }
    }

    // Keep the weights adding up to 1, or in a long run they would all round to 0.
    total = next.sum(particle => particle.weight)
    particles = next.map(particle => Particle { ..particle, weight: particle.weight / total })

    course += tracks.advance(particles.map(p => Child { parent: p.parent, item: p.lane }))
    decided = tracks.decide(particles.map(particle => particle.weight), :by_total, lag: 2)
    course += decided.released
  }

  Console.print("{course} after {tracks.length} steps")  // [1, 2, 3, 4] after 6 steps
}
```

There are two ways to weigh a branch. With either, a weak candidate in a strong branch outlives a better one in a weak branch.
- `:by_best` suits a beam search. A branch is as strong as its best member, ranked as `prune` ranks candidates.
- `:by_total` suits a particle filter. A branch is as strong as the sum of its members' scores, so give it weights and not their logarithms. Equal totals are settled by best. **Even the best single candidate can be dropped this way.** It adds floats in an order of its own, so rounding can settle totals that are equal or very close on paper, but the same calls always give the same answer.

## The calls
You can mix these in any order. Positions count from 0, at the start of the history.

| Call | What it does | Time |
|-|-|-|
| `advance(children)` | It takes a step, and returns the items released. | Amortized constant for each candidate, and log n for each item released |
| `prune(limit, scores, floor)` | It returns the candidates `dropped` and the items `released`. | Constant for each score if it drops nothing, or else a sort of the survivors and then as for `advance` |
| `decide(scores, weighing, lag, limit)` | It returns the same. | About as for `prune`, with log n for each comparison |
| `get(candidate, position)` | It reads one item, or none if the position is released or out of range. | log n |
| `tail(candidate)` | It copies a survivor's tail. | The tail's length |
| `parting(a, b)` | It returns the first position at which two survivors have different ancestors. | log n |
| `branches(position)` | It lists the branches there, each in rising order, and in order of their lowest members. A released position has one, and a position outside the history has none. | log n for each candidate |
| `survivors()` | It lists the candidates that haven't been dropped. | Constant for each candidate |
| `is_survivor(candidate)`, `length`, `released_count()`, `stored_count()` | They report the state. | Constant |

Here n is the longest that the tails have been, however much has been released.

A call fails with a `Refusal` if it names a candidate that isn't a survivor, or if a step has no children. Pruning and deciding are refused for the first of these that applies, even when nothing needs dropping:
1. There isn't exactly one score for each candidate of the newest generation. One that has been dropped still needs a score, which is ignored.
2. A survivor's score is NaN.
3. The floor is NaN.
4. By total, a survivor's score is negative or infinite.
5. By total, the survivors' scores come to infinity when they're added in order of their numbers, so they can add up to at most `F64.max_value()`, about 1.8e308. If you get `:scores_too_large`, scale your weights down, say by dividing each by the largest, and call it again.

## Limits to know
- A released item is returned just once, so keep what `advance`, `prune` and `decide` all return.
- A candidate's number lasts until the next `advance`, which gives it to someone else. Pruning and deciding don't renumber.
- Agreement is by descent. Two children that add equal items are still different ancestors.
- A limit counts items, not bytes. A limit, a lag or a floor applies only to the call that's given it.
- A freed item is dropped at once and its slot is used again, but the list of slots never shrinks.
- A refused `advance` doesn't hand back its children. If your items can't be copied, check each parent with `is_survivor` first.
- A population can't be saved, and no call rebuilds one. A program that restarts has to replay its calls.
- A limit or a lag is a `Size`, from 0 to 2^56. Any other number, such as -1 or `Int.max_value()`, panics in your own code, and isn't a `Refusal`.

## Ruling out panics
**A program under `must not panic` can't call `advance`, `prune`, `decide`, `branches`, `get` or `parting`, and may be rejected for `tail`, `released_count` or `stored_count` too.** Its release stops with a message such as "`parting` may panic". The package keeps some checks on itself, and `must not panic` doesn't accept the claims that prove that they can't fail. And `advance` really would panic if a history passed 2^56 items.

Write two lines instead:
- Begin with `must only panic explicitly`. That covers your own code, but not the package's.
- Put `claim never panics except [tree.too_deep]` at the top of each function that uses the package. That covers all that the function calls. The exception is the panic at 2^56 items, and a function that takes no step can leave it out.

```stet
must only panic explicitly

import local/tails { Child, Tails }

fn step(edit beam: Tails<Text>, take children: List<Child<Text>>, scores: [F64]) -> List<Text> {
  claim never panics except [tree.too_deep]

  var settled = beam.advance(children)
  settled += beam.prune(100, scores).released
  settled + beam.decide(scores, :by_total, lag: 1).released
}

fn report(beam: Tails<Text>) {
  claim never panics

  Console.print("{beam.released_count()} of {beam.length} released")    // 1 of 2 released
  Console.print("{beam.stored_count()} stored for {beam.survivors()}")  // 2 stored for [1, 2]
  Console.print("{beam.branches(1)} part at {beam.parting(1, 2)}")      // [[1], [2]] part at 1
  Console.print("{beam.is_survivor(0)}")                                // false
  Console.print(beam.get(1, 1) else "released")                         // cat
  Console.print(beam.tail(2).join(" "))                                 // cab
}

fn main() {
  var beam = Tails<Text>.new()
  _ = step(edit beam, ["a", "the"].map(item => Child<Text> { parent: 0, item }), [0.5, 0.5])
  children: List<Child<Text>> = [
    Child { parent: 0, item: "cap" },
    Child { parent: 1, item: "cat" },
    Child { parent: 1, item: "cab" },
  ]

  _ = step(edit beam, children, [0.4, 0.3, 0.3])
  report(beam)
}
```

## What's proved
These hold for histories:
- A child's history is its parent's plus its item. Pruning and deciding don't change the history of anyone they keep.
- Everything released so far, followed by a survivor's `tail`, is that survivor's history. `get` reads from the same history.
- An item is released only once all the survivors descend from it, and by the very call that makes that so.
- The stored items are exactly the unreleased ancestors of survivors, each stored once.
- `parting` and `branches` give just the answers in the table above.

These hold for pruning and deciding:
- Both name every candidate that they drop, once, and no other. Both always leave a survivor.
- Pruning meets its limit, and drops the weakest first. It never drops the best, and with a limit of 0 it releases the best's whole history.
- Pruning leaves no survivor below its floor, except the best. A survivor that isn't below a floor is dropped only while the limit is exceeded.
- A decision meets both its lag and its limit, and drops nothing once it has. By best, it never drops the best candidate.
- A decision drops only whole branches, each the weakest at the oldest unreleased position. So any item that a dropped candidate shared with a kept one has been released. By total, "weakest" goes by a floating-point sum in some order, and not by the exact sum.

These hold for memory, speed and failures:
- Each stored item takes one slot. A step fills the vacant slots before it makes new ones, and pruning and deciding make none. If you prune or decide with the same limit after every step, the slots never number more than that limit, plus the largest generation, plus one.
- `get` follows at most 3b + 3 links, and `parting` at most 3b + 4 for each of its two survivors. Here b is the number of binary digits in n, counting a step's new item before that step releases anything. If n is a million, `get` follows at most 63.
- A call is refused in just the cases above, and then leaves the population as it was. Its `Refusal` gives a true reason, and any candidate that it names is one at fault.
- `advance`, `prune`, `decide`, `branches`, `get`, `tail` and `parting` always end, and don't panic unless memory runs out or a history passes 2^56 items.

The proofs rely on the standard library, as for its sort. Stet proves generic code for one type at a time, and proved.stet has these proved for five kinds of item: an Int, a Text, an optional, a record that holds a float and a list, and an item that can't be copied, which has no `tail`. When a claim of your own needs them, your release proves them again for your type, which can take a minute the first time.

## What's only tested
- Speed and memory are only tested, beyond those counts of links and slots. test/scale.stet runs a million generations, and generations of a million candidates.
- By total, it's only tested that a branch never loses to one that's lighter by more than rounding. tests/totals.tests checks that against exact sums, with weights from the smallest float to the largest.
- The order of a decision's `dropped` is only tested. tests/model.tests checks it, and every call's answer, against a model that keeps a whole copy of each history.
- The wording of a `Refusal`, which candidate it names when several are at fault, and when an item's cleanup runs are only tested.
- That a program which imports the package can be released is only tested. The scripts in test/ release and run each example above, and programs with claims of their own.

## Changing the package
AGENTS.md says where things are and which checks to run.

`stet prove` prints "Not proved, since this program doesn't build their code" for some lines. They're the invariants and proof steps under `parting`, `tail`, `branches` and `decide`, and "this program" is the demo, which makes none of those calls. The same run proves them all for each kind of item that has the call, as `stet prove proved.stet -v` shows.
