// A population of sequences that fork and die in generations, as in a beam search or a particle
// tracker. History that they share is stored once, and a branch is freed when its last one dies.
//
// Once all the survivors descend from an item, it's released: the call that settled it returns it,
// and it's no longer stored. The rest of a survivor's history is its tail.

pub module

import ./tree { Slot, Tree }

// A candidate's number in the newest generation, which is its position in the list that `advance`
// was last given. So it also indexes any list that you keep beside that one, such as the scores.
pub type Candidate = Int

// A candidate of the next generation, which is its parent's sequence with one more item.
pub data Child<T: Owned> { parent: Candidate, item: T }

// What a pruning did.
pub data Pruned<T: Owned> {
  dropped: List<Candidate>,  // Weakest first.
  released: List<T>,         // Oldest first.
}

// Why a call was refused. A refused call changes nothing.
pub type Refusal =
  | no_children
  | not_a_survivor(Candidate)
  | wrong_score_count
  | nan_score(Candidate)

Refusal is Shown {
  fn text(self) -> Text {
    match self {
      :no_children => "a generation needs at least one candidate"
      :not_a_survivor(candidate) => "candidate {candidate} isn't a survivor"
      :wrong_score_count => "there has to be one score for each candidate of the newest generation"
      :nan_score(candidate) => "candidate {candidate}'s score isn't a number"
    }
  }
}

pub type Tails<T: Owned> {
  tree: Tree<T>,
  tips: List<Slot?>,          // Each candidate's last node, or none if it has been dropped.
  pub readonly length: Size,  // The number of items in each survivor's full history.
}

// Starts with one survivor, number 0, whose history is empty.
pub fn Tails.new() -> Tails<T> {
  tree = Tree<T>.new()
  Tails { tips: [tree.root], tree, length: 0 }
}

// The number of items released so far, which is the position at which every tail starts.
pub fn Tails.released_count(self) -> Size { @tree.depth(@tree.root) }

// The number of items held. One that several survivors share counts once.
pub fn Tails.stored_count(self) -> Size { @tree.size() }

pub fn Tails.is_survivor(self, candidate: Candidate) -> Bool {
  0 <= candidate < @tips.size and @tips[candidate] is not none
}

// The newest generation's candidates in order, apart from any that pruning has dropped.
pub fn Tails.survivors(self) -> List<Candidate> {
  var survivors = List<Candidate>()
  for candidate, tip in @tips {
    if tip is not none { survivors.push(candidate) }
  }

  survivors
}

// Reads one of a survivor's items in logarithmic time. Positions count from 0, at the start of its
// history. Returns none for a position that has been released, or is outside the history.
pub fn Tails.get(self, candidate: Candidate, position: Int) -> read T? fails Refusal {
  tip = @tip(candidate)
  if not @released_count() <= position < @length { return none }
  @tree.item(@tree.ancestor(tip, position + 1))
}

// Copies a survivor's unreleased items, oldest first.
pub fn Tails.tail<T: Owned + Copy>(self, candidate: Candidate) -> List<T> fails Refusal {
  @tree.items_down_to(@tip(candidate))
}

// The first position at which two survivors have different ancestors, which is also the number of
// items that they share. A survivor shares its whole length with itself. It takes logarithmic time.
pub fn Tails.parting(self, first: Candidate, second: Candidate) -> Size fails Refusal {
  @tree.fork_depth(@tip(first), @tip(second))
}

// Replaces the survivors with `children`, which are numbered from 0 in the order given. A survivor
// that has no child dies, and the items that only the dead had are freed. Returns the items that
// this releases, oldest first.
pub fn Tails.advance(edit self, take children: List<Child<T>>) -> List<T> fails Refusal {
  if children.is_empty() { fail :no_children }
  for child in children {
    if not @is_survivor(child.parent) { fail :not_a_survivor(child.parent) }
  }

  var tips = List<Slot?>()
  for child in take children {
    tips.push(@tree.add(survivor_tip(@tips, child.parent), take child.item))
  }

  for tip in @tips {
    if tip is some(slot) { @tree.cut_if_leaf(slot) }
  }

  @tips = tips
  @length += 1

  @tree.take_trunk(survivor_tip(@tips, 0))
}

// Drops the weakest survivors, one at a time, until at most `limit` items are stored. A lone
// survivor's items are all released, so any limit can be met, and 0 forces a final decision.
//
// `scores` has a score for each candidate of the newest generation, and higher is stronger. Of two
// that tie, the one with the lower number is stronger. Those that are kept keep their numbers.
pub fn Tails.prune(edit self, limit: Size, scores: [F64]) -> Pruned<T> fails Refusal {
  if scores.size != @tips.size { fail :wrong_score_count }
  for candidate, score in scores {
    if score.is_nan() and @is_survivor(candidate) { fail :nan_score(candidate) }
  }

  var pruned = Pruned<T> { dropped: [], released: [] }
  if @stored_count() <= limit { return pruned }

  var ranking = @survivors()
  ranking.sort_with((a, b) => is_stronger(scores, a, b))
  strongest = survivor_tip(@tips, ranking[0])
  while @stored_count() > limit {
    weakest = ranking.pop() else panic("a lone survivor has nothing stored")
    @tree.cut_if_leaf(survivor_tip(@tips, weakest))
    @tips[weakest] = none
    pruned.released.append(@tree.take_trunk(strongest))
    pruned.dropped.push(weakest)
  }

  pruned
}

fn is_stronger(scores: [F64], a: Candidate, b: Candidate) -> Bool {
  scores[a] > scores[b] or (scores[a] == scores[b] and a < b)
}

fn Tails.tip(self, candidate: Candidate) -> Slot fails Refusal {
  if not @is_survivor(candidate) { fail :not_a_survivor(candidate) }
  survivor_tip(@tips, candidate)
}

fn survivor_tip(tips: [Slot?], survivor: Candidate) -> Slot {
  tips[survivor] else panic("a survivor has a tip")
}
