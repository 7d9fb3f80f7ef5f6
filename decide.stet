// Decisions between whole branches, by a deadline or a memory limit.
part of tails

// How a decision finds the strength of a branch.
pub type Weighing =
  | by_best   // That of its best member, as pruning ranks them. This suits a beam search.
  | by_total  // The sum of its scores, or by best in a tie. This suits a particle filter.

// Drops the weakest whole branch at the oldest unreleased position, again and again, until at most
// `lag` positions are unreleased and at most `limit` items are stored. Either can be left out, and
// any can be met. The dropped are returned branch by branch, and each branch is in rising order.
//
// `scores` is as for `prune`, except that by total no survivor's can be negative or infinite, and
// the survivors' can't add up to infinity. Those that are kept keep their numbers.
pub fn Tails.decide(
  edit self,
  scores: [F64],
  weighing: Weighing,
  lag: Size? = none,
  limit: Size? = none,
) -> Pruned<T> fails Refusal {
  spec start = old self
  spec can_rank = start.can_rank_by(scores)

  claim never panics
  claim terminates
  claim succeeds == (can_rank and (weighing is :by_best or start.can_add_up(scores)))
  claim if scores.size != start.candidate_count() { fails :wrong_score_count }
  claim if not can_rank and scores.size == start.candidate_count() {
    fails :nan_score(named) and start.is_survivor(named) and scores[named].is_nan()
  }

  claim if fails and can_rank and not start.can_weigh_by(scores) {
    fails :negative_or_infinite_score(named)
      and start.is_survivor(named)
      and not (scores[named].is_finite() and scores[named] >= 0.0)
  }

  claim if fails and can_rank and start.can_weigh_by(scores) { fails :scores_too_large }
  claim if fails or start.meets(lag, limit) { identical(self, start) }
  claim if succeeds {
    @meets(lag, limit) and @continues_from(start, result.released)
  }

  // It names just those that it dropped, and each of them once.
  claim if succeeds {
    has_no_repeats(result.dropped) and @has_lost_just(start, result.dropped)
  }

  // Each time, it drops the weakest whole branch, and only while a bound is exceeded.
  claim before Tails<T>.drop_branch(tails, members, _) {
    not tails.meets(lag, limit)
      and is_rising(members)
      and tails.is_weakest_branch(scores, weighing, members)
  }

  // No candidate goes in any other way.
  claim never uses Tails.drop except [Tails.drop_branch]
  claim if succeeds { Tails<T>.drop.calls.size == result.dropped.size }

  // It never thins a branch. All that the dropped had in common with the kept has been released.
  claim if succeeds {
    every dropped in result.dropped {
      every kept in 0..scores.size {
        if @is_survivor(kept) { start.shared_count(dropped, kept) <= @released().size }
      }
    }
  }

  // By best, the best candidate is never lost.
  claim if succeeds and weighing is :by_best { @keeps_the_best(start, scores) }

  @check_scores(scores)
  if weighing is :by_total { @check_addable(scores) }

  var pruned = Pruned<T> { dropped: [], released: [] }
  if not @exceeds(lag, limit) { return pruned }

  lineup = Lineup.new(@in_tree_order(), scores)
  prove weighing is :by_best or have_no_negatives(lineup.scores, lineup.order)
  var branches: List<Run> = [lineup.weigh(0, lineup.order.size)]
  while @exceeds(lag, limit) {
    invariant @continues_from(start, pruned.released)
    invariant branches.size > 0 and are_ranked(lineup, weighing, branches)
    invariant @are_in(lineup.order, branches)
    invariant branches.size == 1 or @are_parted(lineup.order, branches)
    invariant has_no_repeats(pruned.dropped) and @has_lost_just(start, pruned.dropped)
    invariant Tails<T>.drop.calls.size == pruned.dropped.size
    invariant @shares_only_released(start)
    invariant weighing is :by_total or @keeps_the_best(start, scores)
    decreases (
      @length - @released().size,
      if branches.size == 1 { lineup.order.size + 1 } else { branches.size },
    )

    proof nothing_is_stored_without_a_tail(self)
    proof sorted_at_the_fork(start, self, pruned.released, lineup.order)

    // When one branch is left, the release has moved on to its next fork.
    if branches.size == 1 { branches = @ranked_branches(lineup, branches[0], weighing) }

    spec ranked = branches
    spec before = self
    weakest = branches.pop() else panic("a fork has two branches")
    members = members_of(lineup.order, weakest)
    proof last_is_weakest(self, lineup, weighing, ranked, members)
    released = @drop_branch(members, branches[0].best)
    proof the_rest_remain(before, self, released, lineup.order, ranked, members)
    proof branch_leaves_cleanly(start, before, self, pruned.released, released, members)
    pruned.released.append(released)
    pruned.dropped.append(members)
  }

  pruned
}

// Checks that no survivor's score is negative or infinite, and then that their sum is finite.
//
// A branch's own total can still overflow, since it's added in another order. But that branch then
// has nearly all the weight, so it rightly wins.
fn Tails.check_addable(self, scores: [F64]) fails Refusal {
  proved require @can_rank_by(scores)
  claim succeeds == @can_add_up(scores)
  claim if not @can_weigh_by(scores) {
    fails :negative_or_infinite_score(named)
      and @is_survivor(named)
      and not (scores[named].is_finite() and scores[named] >= 0.0)
  }

  claim if fails and @can_weigh_by(scores) { fails :scores_too_large }

  var total = 0.0
  for candidate, score in scores {
    invariant identical(total, @total_before(scores, candidate))

    if not @is_survivor(candidate) { continue }
    if score < 0.0 or score == F64.infinity() { fail :negative_or_infinite_score(candidate) }
    total += score
  }

  if total == F64.infinity() { fail :scores_too_large }
}

fn Tails.exceeds(self, lag: Size?, limit: Size?) -> Bool {
  (lag is some(most) and @length - @released_count() > most)
    or (limit is some(most) and @stored_count() > most)
}

// The survivors, in an order that keeps each branch together, at every position.
fn Tails.in_tree_order(self) -> List<Candidate> {
  claim result.size > 0 and @is_in_tree_order(result) and has_no_repeats(result)
  claim every candidate: Candidate { result.has(candidate) == @is_survivor(candidate) }

  var order = @survivors()
  proof tree_order_is_an_order(self, order)
  prove every a in order {
    every b in order { @is_left_of(a, b) == @precedes(a, b) }
  }

  prove is_strict_weak_order(order, (a, b) => @is_left_of(a, b))
  order.sort_with((a, b) => @is_left_of(a, b))
  order
}

// Compares the slots of the first ancestors that differ.
fn Tails.is_left_of(self, a: Candidate, b: Candidate) -> Bool {
  require @is_survivor(a), @is_survivor(b)
  claim never panics
  claim terminates
  claim result == @precedes(a, b)

  shared = @tree.fork_depth(survivor_tip(@tips, a), survivor_tip(@tips, b))
  shared < @length and @ancestor_slot(a, shared) < @ancestor_slot(b, shared)
}

// Splits the run of all the survivors into the branches at the oldest unreleased position,
// strongest first.
fn Tails.ranked_branches(self, lineup: Lineup, survivors: Run, weighing: Weighing) -> List<Run> {
  proved require @released().size < @length and is_weighed(lineup.scores, lineup.order, survivors)
  proved require @are_in(lineup.order, [survivors]) and @is_sorted_at_the_fork(lineup.order)
  proved require weighing is :by_best or have_no_negatives(lineup.scores, lineup.order)
  proved require has_no_repeats(lineup.order)
  claim 1 < result.size <= lineup.order.size and are_ranked(lineup, weighing, result)
  claim @are_in(lineup.order, result) and @are_parted(lineup.order, result)

  var branches = List<Run>(), from = survivors.from
  while from < survivors.to {
    invariant survivors.from <= from <= survivors.to and branches.size <= from
    invariant every branch in branches {
      is_weighed(lineup.scores, lineup.order, branch)
        and survivors.from <= branch.from
        and branch.to <= from
    }

    invariant every i in survivors.from..from {
      any branch in branches { branch.from <= i < branch.to }
    }

    invariant every branch in branches {
      every i in from..survivors.to {
        @fork_slot(lineup.order, branch.from) < @fork_slot(lineup.order, i)
      }
    }

    invariant @are_parted(lineup.order, branches)
    decreases survivors.to - from

    to = @end_of_branch(lineup.order, from, survivors.to)
    branches.push(lineup.weigh(from, to))
    from = to
  }

  proof a_fork_has_two_branches(self, lineup.order, branches)
  rank(lineup, weighing, edit branches)
  branches
}

// This is a binary search, so that a large branch's members aren't visited at every fork.
fn Tails.end_of_branch(self, order: [Candidate], from: Size, end: Size) -> Size {
  proved require @released().size < @length and from < end <= order.size
  proved require @is_sorted_at_the_fork(order) and every i in from..end { @is_survivor(order[i]) }
  claim from < result <= end
  claim every i in from..result { @fork_slot(order, i) == @fork_slot(order, from) }
  claim every i in result..end { @fork_slot(order, i) > @fork_slot(order, from) }

  position = @released_count()
  slot = @ancestor_slot(order[from], position)
  from + order[from..end].partition_point(other => @ancestor_slot(other, position) == slot)
}

// Sorts the branches, strongest first.
fn rank(lineup: Lineup, weighing: Weighing, edit branches: List<Run>) {
  proved require every branch in branches { is_weighed(lineup.scores, lineup.order, branch) }
  proved require weighing is :by_best or have_no_negatives(lineup.scores, lineup.order)
  claim is_permutation(branches, old branches) and branches.size == (old branches).size
  claim every branch in branches {
    any given in old branches { identical(branch, given) }
  }

  claim every given in old branches {
    any branch in branches { identical(branch, given) }
  }

  claim are_ranked(lineup, weighing, branches)

  branches.sort_with((a, b) => is_stronger_branch(lineup.scores, weighing, a, b))
}

fn is_stronger_branch(scores: [F64], weighing: Weighing, a: Run, b: Run) -> Bool {
  if weighing is :by_total and a.total != b.total { return a.total > b.total }
  is_stronger(scores, a.best, b.best)
}

fn members_of(order: [Candidate], branch: Run) -> List<Candidate> {
  proved require has_no_repeats(order) and branch.from < branch.to <= order.size
  claim is_rising(result) and result.size > 0 and are_members(result, order, branch)

  order[branch.from..branch.to].sorted()
}

// Returns the items that this releases. `other` can be any survivor outside the branch.
fn Tails.drop_branch(edit self, members: [Candidate], other: Candidate) -> List<T> {
  spec before = old self

  proved require is_rising(members) and every member in members { @is_survivor(member) }
  proved require @is_survivor(other) and not members.has(other)
  claim @continues_from(before, result) and Tails<T>.drop.calls.size == members.size
  claim @keeps_all_but(before, members)

  var released = List<T>()
  for at, member in members {
    invariant @continues_from(before, released) and Tails<T>.drop.calls.size == at
    invariant @keeps_all_but(before, members[..at])

    released.append(@drop(member, other))
  }

  released
}

// The claims are written in terms of these definitions, which are never compiled.

// Whether a decision by total would accept these scores, given that pruning would.
pub spec fn Tails.can_add_up(self, scores: [F64]) -> Bool {
  @can_weigh_by(scores) and @total_before(scores, scores.size) != F64.infinity()
}

// Whether no survivor's score is negative or infinite. Despite its name, this is only half of what
// a decision by total asks, since their sum has to be finite too. `can_add_up` is the whole test.
pub spec fn Tails.can_weigh_by(self, scores: [F64]) -> Bool {
  every candidate, score in scores {
    if @is_survivor(candidate) { score.is_finite() and score >= 0.0 }
  }
}

// The scores of the survivors numbered below `end`, added one at a time in order of their numbers.
pub spec fn Tails.total_before(self, scores: [F64], end: Int) -> F64 {
  decreases end

  if not 0 < end <= scores.size { return 0.0 }
  earlier = @total_before(scores, end - 1)
  if @is_survivor(end - 1) { earlier + scores[end - 1] } else { earlier }
}

pub spec fn Tails.meets(self, lag: Size?, limit: Size?) -> Bool {
  (if lag is some(most) { @length <= @released().size + most })
    and if limit is some(most) { @stored_count() <= most }
}

// Whether these are a whole branch at the oldest unreleased position, and every other branch there
// outweighs it.
pub spec fn Tails.is_weakest_branch(
  self,
  scores: [F64],
  weighing: Weighing,
  members: [Candidate],
) -> Bool {
  opaque

  position = @released().size
  position < @length
    and members.size > 0
    and @is_branch_of(members[0], position, members)
    and every rival: Candidate {
      if @is_survivor(rival) and not members.has(rival) {
        @outweighs_at_the_fork(scores, weighing, rival, members[0])
      }
    }
}

// Whether `a`'s branch at the oldest unreleased position outweighs `b`'s, in some order of adding.
pub spec fn Tails.outweighs_at_the_fork(
  self,
  scores: [F64],
  weighing: Weighing,
  a: Candidate,
  b: Candidate,
) -> Bool {
  opaque

  any strong: List<Candidate> {
    any weak: List<Candidate> {
      @is_branch_of(a, @released().size, strong)
        and @is_branch_of(b, @released().size, weak)
        and outweighs(scores, weighing, strong, weak)
    }
  }
}

// Whether one branch is stronger than another, when each is added up in the order given.
pub spec fn outweighs(
  scores: [F64],
  weighing: Weighing,
  strong: [Candidate],
  weak: [Candidate],
) -> Bool {
  opaque

  has_the_best = any best in strong {
    every other in weak { outranks(scores, best, other) }
  }

  if weighing is :by_best { return has_the_best }
  any more: F64 {
    any less: F64 {
      is_sum(more, scores, strong)
        and is_sum(less, scores, weak)
        and (more > less or (more == less and has_the_best))
    }
  }
}
