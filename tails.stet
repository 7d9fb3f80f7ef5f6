// A population of sequences that fork and die in generations, as in a beam search or a particle
// tracker. History that they share is stored once, and a branch is freed when its last one dies.
//
// Once all the survivors descend from an item, it's released: the call that settled it returns it,
// and it's no longer stored. The rest of a survivor's history is its tail.
//
// This file has the population and the calls that read it. `advance`, `branches`, `prune` and
// `decide` each have a part of their own, with the definitions that their claims need.

pub module

part advance, branches, dropping, prune, decide, laws
part proofs/decide, proofs/tails

import ./jumps { are_skewed, bits, next_jump, searches_are_short, stay_skewed }
import ./lineup { Lineup, Run, have_no_negatives, have_scores, is_sum, is_weighed }
import ./strength { is_stronger }
import ./tree { Slot, Tree }

// A candidate's number in the newest generation. It's an Int, and is its position in the list that
// `advance` was last given. So it also indexes any list that you keep beside that one, such as the
// scores.
pub type Candidate = strength.Candidate

// Why a call was refused. A refused call leaves the population as it was.
pub type Refusal =
  | no_children
  | not_a_survivor(Candidate)
  | wrong_score_count
  | nan_score(Candidate)
  | negative_or_infinite_score(Candidate)
  | nan_floor
  | scores_too_large

Refusal is Shown {
  fn text(self) -> Text {
    match self {
      :no_children => "a generation needs at least one candidate"
      :not_a_survivor(candidate) => "candidate {candidate} isn't a survivor"
      :wrong_score_count => "there has to be one score for each candidate of the newest generation"
      :nan_score(candidate) => "candidate {candidate}'s score isn't a number"
      :negative_or_infinite_score(candidate) =>
        "candidate {candidate}'s score is negative or infinite, so it can't count toward a total"
      :nan_floor => "the floor isn't a number"
      :scores_too_large => "the scores are too large to add up"
    }
  }
}

pub type Tails<T: Owned> {
  tree: Tree<T>,
  tips: List<Slot?>,          // Each candidate's last node, or none if it has been dropped.
  pub readonly length: Size,  // The number of items in each survivor's full history.

  // For proofs: the depth to which each survivor's ancestors jump, which is the same for all of
  // them, and the longest that the tails have been, counting items that the same step released.
  jumps: ProofOnly<List<Int>>,
  pub readonly longest_tail: ProofOnly<Size>,
}
  claim any tip in @tips { tip is not none }
  claim are_leaves_at(@tree, @tips, @length) and are_distinct(@tips)
  // Nothing abandoned is kept, and nothing settled is held back.
  claim has_every_leaf(@tree, @tips)
  claim @tree.child_count(@tree.root) != 1
  claim all_jump_by(@tree, @tips, @jumps)
  claim are_skewed(@jumps, @tree.depth(@tree.root), @longest_tail)

// Starts with one survivor, number 0, whose history is empty.
pub fn Tails.new() -> Tails<T> {
  claim result.candidate_count() == 1
  claim every candidate: Candidate { result.is_survivor(candidate) == (candidate == 0) }
  claim result.length == 0 and result.history(0).size == 0 and result.released().size == 0
  claim result.stored_count() == 0 and result.slot_count() == 1 and result.longest_tail == 0

  tree = Tree<T>.new()
  Tails { tips: [tree.root], tree, length: 0, jumps: proof_only([0]), longest_tail: proof_only(0) }
}

// The number of items released so far, which is the position at which every tail starts.
pub fn Tails.released_count(self) -> Size {
  claim result == @released().size

  @tree.depth(@tree.root)
}

// The number of items held. One that several survivors share counts once.
pub fn Tails.stored_count(self) -> Size {
  claim result == @tree.size()

  @tree.size()
}

pub fn Tails.is_survivor(self, candidate: Candidate) -> Bool {
  0 <= candidate < @tips.size and @tips[candidate] is not none
}

// The newest generation's candidates in order, apart from any that have been dropped.
pub fn Tails.survivors(self) -> List<Candidate> {
  claim not result.is_empty()
  claim every candidate: Candidate { result.has(candidate) == @is_survivor(candidate) }
  claim is_rising(result)

  var survivors = List<Candidate>()
  for candidate, tip in @tips {
    invariant every other: Candidate {
      survivors.has(other) == (other < candidate and @is_survivor(other))
    }

    if tip is not none { survivors.push(candidate) }
  }

  survivors
}

// Reads one of a survivor's items in logarithmic time. Positions count from 0, at the start of its
// history. Returns none for a position that has been released, or is outside the history.
pub fn Tails.get(self, candidate: Candidate, position: Int) -> read T? fails Refusal {
  claim never panics
  claim terminates
  claim fails == not @is_survivor(candidate)
  claim if fails { fails :not_a_survivor(named) and named == candidate }
  claim if succeeds {
    (result is not none) == (@released().size <= position < @length)
  }

  claim if succeeds and result is some(item) { identical(item, @history(candidate)[position]) }
  claim Tree<T>.move_up.calls.size <= 3 * bits(@longest_tail) + 3

  tip = @tip(candidate)
  if not @released_count() <= position < @length { return none }
  proof searches_are_short(@jumps, @released_count(), @longest_tail, @length, position + 1)
  @tree.item(@tree.ancestor(tip, position + 1))
}

// Copies a survivor's unreleased items, oldest first.
pub fn Tails.tail<T: Owned + Copy>(self, candidate: Candidate) -> List<T> fails Refusal {
  claim never panics
  claim terminates
  claim fails == not @is_survivor(candidate)
  claim if fails { fails :not_a_survivor(named) and named == candidate }
  claim if succeeds { identical(@released() + result, @history(candidate)) }

  @tree.items_down_to(@tip(candidate))
}

// The first position at which two survivors have different ancestors, which is also the number of
// items that they share. A survivor shares its whole length with itself. It takes logarithmic time.
pub fn Tails.parting(self, first: Candidate, second: Candidate) -> Size fails Refusal {
  claim never panics
  claim terminates
  claim succeeds == (@is_survivor(first) and @is_survivor(second))
  claim if fails {
    fails :not_a_survivor(named) and (named == first or named == second) and not @is_survivor(named)
  }

  claim if succeeds {
    result <= @length and every position in 0..@length {
      (@ancestor(first, position) == @ancestor(second, position)) == (position < result)
    }
  }

  claim if succeeds {
    Tree<T>.move_up.calls.size <= 2 * (3 * bits(@longest_tail) + 4)
  }

  shared = @tree.fork_depth(@tip(first), @tip(second))
  proof searches_are_short(@jumps, @released_count(), @longest_tail, @length, shared + 1)
  shared
}

fn Tails.tip(self, candidate: Candidate) -> Slot fails Refusal {
  if not @is_survivor(candidate) { fail :not_a_survivor(candidate) }
  survivor_tip(@tips, candidate)
}

// The node that holds a survivor's unreleased item at `position`.
fn Tails.ancestor_slot(self, survivor: Candidate, position: Size) -> Slot {
  proved require @is_survivor(survivor) and @released().size <= position < @length
  claim result == @ancestor(survivor, position)

  @tree.ancestor(survivor_tip(@tips, survivor), position + 1)
}

fn survivor_tip(tips: [Slot?], survivor: Candidate) -> Slot {
  require 0 <= survivor < tips.size

  tips[survivor] else panic("a survivor has a tip")
}

// The claims are written in terms of these definitions, which are never compiled.

// All the items that have been released, in order.
pub spec fn Tails.released(self) -> [T] { @tree.history(@tree.root) }

// A survivor's full history, which is each item that it and its ancestors were given.
pub spec fn Tails.history(self, survivor: Int) -> [T] { @tree.history(slot_of(@tips, survivor)) }

// The size of the newest generation, counting any that have been dropped.
pub spec fn Tails.candidate_count(self) -> Int { @tips.size }

// The number of slots that it has made. One holds no item, and marks where the tails start.
pub spec fn Tails.slot_count(self) -> Int { @tree.slot_count() }

// Identifies the ancestor that added a survivor's item at `position`, among those of its
// generation.
pub spec fn Tails.ancestor(self, survivor: Int, position: Int) -> Int {
  path = @tree.path(slot_of(@tips, survivor))
  if 0 <= position < path.size - 1 { path[position + 1] } else { -1 }
}

// The number of positions at which two survivors have the same ancestor.
pub spec fn Tails.shared_count(self, a: Candidate, b: Candidate) -> Int {
  opaque

  claim if @is_survivor(a) and @is_survivor(b) {
    @released().size <= result <= @length
      and (result == @length) == (a == b)
      and every position in 0..@length {
        (@ancestor(a, position) == @ancestor(b, position)) == (position < result)
      }
  }

  if not (@is_survivor(a) and @is_survivor(b)) { return 0 }
  tree.fork_by_parents(@tree, slot_of(@tips, a), slot_of(@tips, b))
}

pub spec fn has_no_repeats(candidates: [Candidate]) -> Bool {
  every j in 0..candidates.size {
    every i in 0..j { candidates[i] != candidates[j] }
  }
}

pub spec fn is_rising(candidates: [Candidate]) -> Bool {
  every j in 0..candidates.size {
    every i in 0..j { candidates[i] < candidates[j] }
  }
}

spec fn slot_of(tips: [Slot?], candidate: Int) -> Int {
  if 0 <= candidate < tips.size and tips[candidate] is some(slot) { slot } else { -1 }
}

spec fn are_leaves_at<T: Owned>(tree: Tree<T>, tips: [Slot?], depth: Int) -> Bool {
  every tip in tips {
    if tip is some(slot) { tree.is_leaf(slot) and tree.depth(slot) == depth }
  }
}

spec fn all_jump_by<T: Owned>(tree: Tree<T>, tips: [Slot?], depths: [Int]) -> Bool {
  every tip in tips {
    if tip is some(slot) { tree.jumps(slot) == depths }
  }
}

spec fn are_distinct(tips: [Slot?]) -> Bool {
  every j in 0..tips.size {
    every i in 0..j { tips[i] is none or tips[i] != tips[j] }
  }
}

spec fn has_every_leaf<T: Owned>(tree: Tree<T>, tips: [Slot?]) -> Bool {
  every slot: Slot {
    if tree.is_leaf(slot) and slot != tree.root { tips.has(slot) }
  }
}
