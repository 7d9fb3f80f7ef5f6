// Decisions between whole branches, by a deadline or a memory limit.
part of tails

// How a decision finds the strength of a branch.
pub type Weighing =
  | by_best   // That of its best member, as pruning ranks them. This suits a beam search.
  | by_total  // The sum of its scores, or by best in a tie. This suits a particle filter.

// Drops the weakest whole branch at the oldest unreleased position, again and again, until at most
// `lag` positions are unreleased and at most `limit` items are stored. Either can be left out, and
// any can be met. The dropped are returned branch by branch, and each branch is in rising order.
//
// `scores` is as for `prune`, except that by total no survivor's can be negative or infinite. Those
// that are kept keep their numbers.
pub fn Tails.decide(
  edit self,
  scores: [F64],
  weighing: Weighing,
  lag: Size? = none,
  limit: Size? = none,
) -> Pruned<T> fails Refusal {
  @check_scores(scores)
  if weighing is :by_total { @check_addable(scores) }

  var pruned = Pruned<T> { dropped: [], released: [] }
  if not @exceeds(lag, limit) { return pruned }

  lineup = Lineup.new(@in_tree_order(), scores)
  var branches: List<Run> = [lineup.weigh(0, lineup.order.size)]
  while @exceeds(lag, limit) {
    // When one branch is left, the release has moved on to its next fork.
    if branches.size == 1 { branches = @ranked_branches(lineup, branches[0], weighing) }
    @drop_last_branch(lineup.order, edit branches, edit pruned)
  }

  pruned
}

fn Tails.check_addable(self, scores: [F64]) fails Refusal {
  for candidate, score in scores {
    if (score < 0.0 or score == F64.infinity()) and @is_survivor(candidate) {
      fail :negative_or_infinite_score(candidate)
    }
  }
}

fn Tails.exceeds(self, lag: Size?, limit: Size?) -> Bool {
  (lag is some(most) and @length - @released_count() > most)
    or (limit is some(most) and @stored_count() > most)
}

// The survivors, in an order that keeps each branch together, at every position.
fn Tails.in_tree_order(self) -> List<Candidate> {
  var order = @survivors()
  order.sort_with((a, b) => @is_left_of(a, b))
  order
}

// Compares the slots of the first ancestors that differ.
fn Tails.is_left_of(self, a: Candidate, b: Candidate) -> Bool {
  shared = @tree.fork_depth(survivor_tip(@tips, a), survivor_tip(@tips, b))
  shared < @length and @ancestor_slot(a, shared) < @ancestor_slot(b, shared)
}

// Splits the run of all the survivors into the branches at the oldest unreleased position,
// strongest first. Each one's end is found by a binary search, so its members aren't visited.
fn Tails.ranked_branches(self, lineup: Lineup, survivors: Run, weighing: Weighing) -> List<Run> {
  var branches = List<Run>(), from = survivors.from
  while from < survivors.to {
    rest = lineup.order[from..survivors.to]
    slot = @ancestor_slot(rest[0], @released_count())
    size = rest.partition_point(other => @ancestor_slot(other, @released_count()) == slot)
    branches.push(lineup.weigh(from, from + size))
    from += size
  }

  branches.sort_with((a, b) => is_heavier(lineup.scores, weighing, a, b))
  branches
}

fn is_heavier(scores: [F64], weighing: Weighing, a: Run, b: Run) -> Bool {
  if weighing is :by_total and a.total != b.total { return a.total > b.total }
  is_stronger(scores, a.best, b.best)
}

fn Tails.drop_last_branch(
  edit self,
  order: [Candidate],
  edit branches: List<Run>,
  edit pruned: Pruned<T>,
) {
  last = branches.pop() else panic("there is always a branch")
  for member in order[last.from..last.to].sorted() {
    pruned.released.append(@drop(member, branches[0].best))
    pruned.dropped.push(member)
  }
}
