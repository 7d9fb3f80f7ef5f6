// Why `decide` keeps its claims.
//
// It sorts the survivors once, by `precedes`, so that each branch is a run of the lineup, and
// `tree_order_is_an_order` shows that they can be sorted that way. Its loop then keeps a list of
// runs. They hold just the survivors (`are_in`), and come strongest first (`are_ranked`). If there
// are several, each is one branch at the oldest unreleased position (`are_parted`). On each pass:
//
// 1. A bound is exceeded, so some position is unreleased (`nothing_is_stored_without_a_tail`). The
//    lineup is still sorted there (`sorted_at_the_fork`), so a lone run can be split into branches.
//    There are at least two (`a_fork_has_two_branches`), so a survivor is always left.
// 2. The last run is a whole branch, and every other outweighs it (`last_is_weakest`). That gives
//    the claim on each call of `drop_branch`, and the one that by best, the best is never lost.
// 3. Once it's dropped, the other runs hold the survivors, and if just one is left, an item has
//    been released (`the_rest_remain`). So the next pass can rely on the same facts, and the loop
//    ends.
// 4. All that the branch shared with the others has been released (`branch_leaves_cleanly`). That
//    gives the claim that a branch is never thinned.
//
// Each of the other lemmas is a step in one of those.
part of tails

// The order of the lineup, which goes by the slots of the first ancestors that differ.
spec fn Tails.precedes(self, a: Candidate, b: Candidate) -> Bool {
  @ancestor(a, @shared_count(a, b)) < @ancestor(b, @shared_count(a, b))
}

spec fn Tails.is_in_tree_order(self, order: [Candidate]) -> Bool {
  every j in 0..order.size {
    every i in 0..j { not @precedes(order[j], order[i]) }
  }
}

// The ancestor at the oldest unreleased position of the candidate at `at`.
spec fn Tails.fork_slot(self, order: [Candidate], at: Int) -> Int {
  if 0 <= at < order.size { @ancestor(order[at], @released().size) } else { -1 }
}

spec fn Tails.is_sorted_at_the_fork(self, order: [Candidate]) -> Bool {
  every j in 0..order.size {
    every i in 0..j {
      if @is_survivor(order[i]) and @is_survivor(order[j]) {
        @fork_slot(order, i) <= @fork_slot(order, j)
      }
    }
  }
}

spec fn are_members(members: [Candidate], order: [Candidate], run: Run) -> Bool {
  run.from < run.to <= order.size
    and (every member in members { order[run.from..run.to].has(member) })
    and every i in run.from..run.to { members.has(order[i]) }
}

// Whether these runs have all the survivors, and no one else.
spec fn Tails.are_in(self, order: [Candidate], runs: [Run]) -> Bool {
  (every candidate: Candidate {
    if @is_survivor(candidate) { order.has(candidate) }
  })
    and (every run in runs {
      run.from < run.to <= order.size and every i in run.from..run.to { @is_survivor(order[i]) }
    })
    and every i, candidate in order {
      if @is_survivor(candidate) {
        any run in runs { run.from <= i < run.to }
      }
    }
}

// Whether each run has an ancestor of its own at the oldest unreleased position.
spec fn Tails.are_parted(self, order: [Candidate], runs: [Run]) -> Bool {
  @released().size < @length
    and (every run in runs {
      every i in run.from..run.to { @fork_slot(order, i) == @fork_slot(order, run.from) }
    })
    and every j in 0..runs.size {
      every i in 0..j {
        @fork_slot(order, runs[i].from) != @fork_slot(order, runs[j].from)
      }
    }
}

// Whether the runs are truly weighed, and none is stronger than one before it.
spec fn are_ranked(lineup: Lineup, weighing: Weighing, runs: [Run]) -> Bool {
  (every run in runs { is_weighed(lineup.scores, lineup.order, run) }) and every j in 0..runs.size {
    every i in 0..j { holds_its_own(lineup.scores, weighing, runs[i], runs[j]) }
  }
}

spec fn holds_its_own(scores: [F64], weighing: Weighing, a: Run, b: Run) -> Bool {
  by_best = a.best == b.best or outranks(scores, a.best, b.best)
  if weighing is :by_best { by_best } else { a.total > b.total or (a.total == b.total and by_best) }
}

// Whether those dropped since `start` shared nothing with a survivor that's still unreleased.
spec fn Tails.shares_only_released(self, start: Tails<T>) -> Bool {
  every dropped: Candidate {
    every kept: Candidate {
      if start.is_survivor(dropped) and not @is_survivor(dropped) and @is_survivor(kept) {
        start.shared_count(dropped, kept) <= @released().size
      }
    }
  }
}

proof fn tree_order_is_an_order<T: Owned>(tails: Tails<T>, survivors: [Candidate]) {
  require every survivor in survivors { tails.is_survivor(survivor) }

  claim is_strict_weak_order(survivors, (a, b) => tails.precedes(a, b))
}

// The survivors agree before the oldest unreleased position, so that position orders them.
proof fn sorted_at_the_fork<T: Owned>(
  start: Tails<T>,
  tails: Tails<T>,
  released: [T],
  order: [Candidate],
) {
  require tails.continues_from(start, released), start.is_in_tree_order(order)
  require tails.released().size < tails.length

  claim tails.is_sorted_at_the_fork(order)

  prove every j in 0..order.size {
    every i in 0..j {
      if tails.is_survivor(order[i]) and tails.is_survivor(order[j]) {
        tails.fork_slot(order, i) <= tails.fork_slot(order, j)
      }
    }
  } by {
    sharing_is_kept(start, tails, released, order[j], order[i])
  }
}

proof fn sharing_is_kept<T: Owned>(
  start: Tails<T>,
  tails: Tails<T>,
  released: [T],
  a: Candidate,
  b: Candidate,
) {
  require tails.continues_from(start, released), tails.is_survivor(a), tails.is_survivor(b)

  claim tails.shared_count(a, b) == start.shared_count(a, b)
}

proof fn nothing_is_stored_without_a_tail<T: Owned>(tails: Tails<T>) {
  claim tails.released().size <= tails.length
  claim tails.released().size < tails.length or tails.stored_count() == 0

  if tails.released().size >= tails.length {
    prove every slot: Slot { not tails.tree.has_item(slot) } by {
      prove tails.is_survivor(survivor_below(tails, slot))
    }
  }
}

proof fn a_fork_has_two_branches<T: Owned>(tails: Tails<T>, order: [Candidate], runs: [Run]) {
  require tails.are_in(order, runs), tails.are_parted(order, runs)

  claim runs.size > 1

  prove order.has(rival_of(tails, order[runs[0].from]))
}

proof fn run_is_a_branch<T: Owned>(
  tails: Tails<T>,
  order: [Candidate],
  runs: [Run],
  at: Int,
  member: Candidate,
) {
  require has_no_repeats(order), tails.are_in(order, runs), tails.are_parted(order, runs)
  require 0 <= at < runs.size, order[runs[at].from..runs[at].to].has(member)

  claim tails.is_branch_of(member, tails.released().size, order[runs[at].from..runs[at].to])
}

proof fn stronger_run_outweighs(
  scores: [F64],
  order: [Candidate],
  weighing: Weighing,
  a: Run,
  b: Run,
) {
  require have_scores(scores, order), is_weighed(scores, order, a), is_weighed(scores, order, b)
  require a.best != b.best, holds_its_own(scores, weighing, a, b)

  claim outweighs(scores, weighing, order[a.from..a.to], order[b.from..b.to])
}

proof fn last_is_weakest<T: Owned>(
  tails: Tails<T>,
  lineup: Lineup,
  weighing: Weighing,
  runs: [Run],
  members: [Candidate],
) {
  spec order = lineup.order
  spec last = runs[runs.size - 1]
  spec position = tails.released().size

  require runs.size > 1, has_no_repeats(order), are_ranked(lineup, weighing, runs)
  require tails.are_in(order, runs), tails.are_parted(order, runs)
  require is_rising(members), members.size > 0
  require are_members(members, order, last)

  claim tails.is_weakest_branch(lineup.scores, weighing, members)
  claim tails.is_branch_of(members[0], position, members)
  claim tails.is_survivor(runs[0].best) and not members.has(runs[0].best)
  claim weighing is :by_total
    or every member in members { outranks(lineup.scores, runs[0].best, member) }

  run_is_a_branch(tails, order, runs, runs.size - 1, members[0])

  // So whoever outranks the last run's best outranks all of its members.
  prove every member in members {
    member == last.best or outranks(lineup.scores, last.best, member)
  }

  prove every rival: Candidate {
    if tails.is_survivor(rival) and not members.has(rival) {
      tails.outweighs_at_the_fork(lineup.scores, weighing, rival, members[0])
    }
  } by {
    rival_outweighs(tails, lineup, weighing, runs, rival, members[0])
  }
}

proof fn rival_outweighs<T: Owned>(
  tails: Tails<T>,
  lineup: Lineup,
  weighing: Weighing,
  runs: [Run],
  rival: Candidate,
  member: Candidate,
) {
  spec order = lineup.order
  spec last = runs[runs.size - 1]

  require runs.size > 1, has_no_repeats(order), are_ranked(lineup, weighing, runs)
  require tails.are_in(order, runs), tails.are_parted(order, runs)
  require order[last.from..last.to].has(member)
  require tails.is_survivor(rival), not order[last.from..last.to].has(rival)

  claim tails.outweighs_at_the_fork(lineup.scores, weighing, rival, member)

  i = order.find(rival) else 0
  at = runs.find_where(run => run.from <= i < run.to) else 0
  prove at < runs.size - 1 and order[runs[at].from..runs[at].to].has(rival)
  run_is_a_branch(tails, order, runs, at, rival)
  run_is_a_branch(tails, order, runs, runs.size - 1, member)
  stronger_run_outweighs(lineup.scores, order, weighing, runs[at], last)
}

// Once the last run is dropped, the release waits for as long as two others are left.
proof fn the_rest_remain<T: Owned>(
  before: Tails<T>,
  tails: Tails<T>,
  released: [T],
  order: [Candidate],
  runs: [Run],
  members: [Candidate],
) {
  spec last = runs[runs.size - 1]
  spec rest = runs[..runs.size - 1]

  require runs.size > 1, has_no_repeats(order)
  require before.are_in(order, runs), before.are_parted(order, runs)
  require are_members(members, order, last)

  require tails.continues_from(before, released)
  require tails.keeps_all_but(before, members)

  claim tails.are_in(order, rest)
  claim if rest.size > 1 { tails.are_parted(order, rest) and released.size == 0 }
  claim if rest.size == 1 { released.size > 0 }

  prove tails.are_in(order, rest)
  if rest.size > 1 {
    only_settled_items_are_released(tails, order[runs[0].from], order[runs[1].from])
    prove released.size == 0
  } else if released.size == 0 {
    a_fork_has_two_branches(tails, order, rest)
  }
}

proof fn branch_leaves_cleanly<T: Owned>(
  start: Tails<T>,
  before: Tails<T>,
  tails: Tails<T>,
  earlier: [T],
  released: [T],
  members: [Candidate],
) {
  require before.continues_from(start, earlier), tails.continues_from(before, released)
  require before.shares_only_released(start), before.released().size < before.length
  require members.size > 0, before.is_branch_of(members[0], before.released().size, members)
  require tails.keeps_all_but(before, members)

  claim tails.shares_only_released(start) and tails.continues_from(start, earlier + released)
}
