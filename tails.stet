// A population of sequences that fork and die in generations, as in a beam search or a particle
// tracker. History that they share is stored once, and a branch is freed when its last one dies.
//
// Once all the survivors descend from an item, it's released: the call that settled it returns it,
// and it's no longer stored. The rest of a survivor's history is its tail.

pub module

part dropping, prune, decide, laws, proofs/decide, proofs/tails

import ./jumps { are_skewed, bits, next_jump, searches_are_short, stay_skewed }
import ./lineup { Lineup, Run, have_no_negatives, have_scores, is_sum, is_weighed }
import ./strength { is_stronger }
import ./tree { Slot, Tree }

// A candidate's number in the newest generation. It's an Int, and is its position in the list that
// `advance` was last given. So it also indexes any list that you keep beside that one, such as the
// scores.
pub type Candidate = strength.Candidate

// A candidate of the next generation, which is its parent's sequence with one more item.
pub data Child<T: Owned> { parent: Candidate, item: T }

// Why a call was refused. A refused call leaves the population as it was.
pub type Refusal =
  | no_children
  | not_a_survivor(Candidate)
  | wrong_score_count
  | nan_score(Candidate)
  | negative_or_infinite_score(Candidate)
  | nan_floor
  | scores_too_large

Refusal is Shown {
  fn text(self) -> Text {
    match self {
      :no_children => "a generation needs at least one candidate"
      :not_a_survivor(candidate) => "candidate {candidate} isn't a survivor"
      :wrong_score_count => "there has to be one score for each candidate of the newest generation"
      :nan_score(candidate) => "candidate {candidate}'s score isn't a number"
      :negative_or_infinite_score(candidate) =>
        "candidate {candidate}'s score is negative or infinite, so it can't count toward a total"
      :nan_floor => "the floor isn't a number"
      :scores_too_large => "the scores are too large to add up"
    }
  }
}

pub type Tails<T: Owned> {
  tree: Tree<T>,
  tips: List<Slot?>,          // Each candidate's last node, or none if it has been dropped.
  pub readonly length: Size,  // The number of items in each survivor's full history.

  // For proofs: the depth to which each survivor's ancestors jump, which is the same for all of
  // them, and the longest that the tails have been, counting items that the same step released.
  jumps: ProofOnly<List<Int>>,
  pub readonly longest_tail: ProofOnly<Size>,
}
  claim any tip in @tips { tip is not none }
  claim are_leaves_at(@tree, @tips, @length) and are_distinct(@tips)
  // Nothing abandoned is kept, and nothing settled is held back.
  claim has_every_leaf(@tree, @tips)
  claim @tree.child_count(@tree.root) != 1
  claim all_jump_by(@tree, @tips, @jumps)
  claim are_skewed(@jumps, @tree.depth(@tree.root), @longest_tail)

// Starts with one survivor, number 0, whose history is empty.
pub fn Tails.new() -> Tails<T> {
  claim result.candidate_count() == 1
  claim every candidate: Candidate { result.is_survivor(candidate) == (candidate == 0) }
  claim result.length == 0 and result.history(0).size == 0 and result.released().size == 0
  claim result.stored_count() == 0 and result.slot_count() == 1 and result.longest_tail == 0

  tree = Tree<T>.new()
  Tails { tips: [tree.root], tree, length: 0, jumps: proof_only([0]), longest_tail: proof_only(0) }
}

// The number of items released so far, which is the position at which every tail starts.
pub fn Tails.released_count(self) -> Size {
  claim result == @released().size

  @tree.depth(@tree.root)
}

// The number of items held. One that several survivors share counts once.
pub fn Tails.stored_count(self) -> Size {
  claim result == @tree.size()

  @tree.size()
}

pub fn Tails.is_survivor(self, candidate: Candidate) -> Bool {
  0 <= candidate < @tips.size and @tips[candidate] is not none
}

// The newest generation's candidates in order, apart from any that have been dropped.
pub fn Tails.survivors(self) -> List<Candidate> {
  claim not result.is_empty()
  claim every candidate: Candidate { result.has(candidate) == @is_survivor(candidate) }
  claim every j in 0..result.size {
    every i in 0..j { result[i] < result[j] }
  }

  var survivors = List<Candidate>()
  for candidate, tip in @tips {
    invariant every other: Candidate {
      survivors.has(other) == (other < candidate and @is_survivor(other))
    }

    if tip is not none { survivors.push(candidate) }
  }

  survivors
}

// Reads one of a survivor's items in logarithmic time. Positions count from 0, at the start of its
// history. Returns none for a position that has been released, or is outside the history.
pub fn Tails.get(self, candidate: Candidate, position: Int) -> read T? fails Refusal {
  claim never panics
  claim terminates
  claim fails == not @is_survivor(candidate)
  claim if fails { fails :not_a_survivor(named) and named == candidate }
  claim if succeeds {
    (result is not none) == (@released().size <= position < @length)
  }

  claim if succeeds and result is some(item) { identical(item, @history(candidate)[position]) }
  claim Tree<T>.move_up.calls.size <= 3 * bits(@longest_tail) + 3

  tip = @tip(candidate)
  if not @released_count() <= position < @length { return none }
  proof searches_are_short(@jumps, @released_count(), @longest_tail, @length, position + 1)
  @tree.item(@tree.ancestor(tip, position + 1))
}

// Copies a survivor's unreleased items, oldest first.
pub fn Tails.tail<T: Owned + Copy>(self, candidate: Candidate) -> List<T> fails Refusal {
  claim never panics
  claim terminates
  claim fails == not @is_survivor(candidate)
  claim if fails { fails :not_a_survivor(named) and named == candidate }
  claim if succeeds { identical(@released() + result, @history(candidate)) }

  @tree.items_down_to(@tip(candidate))
}

// The first position at which two survivors have different ancestors, which is also the number of
// items that they share. A survivor shares its whole length with itself. It takes logarithmic time.
pub fn Tails.parting(self, first: Candidate, second: Candidate) -> Size fails Refusal {
  claim never panics
  claim terminates
  claim succeeds == (@is_survivor(first) and @is_survivor(second))
  claim if fails {
    fails :not_a_survivor(named) and (named == first or named == second) and not @is_survivor(named)
  }

  claim if succeeds {
    result <= @length and every position in 0..@length {
      (@ancestor(first, position) == @ancestor(second, position)) == (position < result)
    }
  }

  claim if succeeds {
    Tree<T>.move_up.calls.size <= 2 * (3 * bits(@longest_tail) + 4)
  }

  shared = @tree.fork_depth(@tip(first), @tip(second))
  proof searches_are_short(@jumps, @released_count(), @longest_tail, @length, shared + 1)
  shared
}

// Groups the survivors by their ancestor at `position`. Each branch is in rising order, and they
// come in order of their lowest members. A position outside the history has no branches.
pub fn Tails.branches(self, position: Int) -> List<List<Candidate>> {
  claim never panics
  claim terminates
  claim result.is_empty() == not (0 <= position < @length)
  claim every branch in result {
    branch.size > 0 and is_rising(branch) and @is_branch_of(branch[0], position, branch)
  }

  claim every j in 0..result.size {
    every i in 0..j {
      result[i].size > 0 and result[j].size > 0 and result[i][0] < result[j][0]
    }
  }

  claim if 0 <= position < @length {
    every candidate: Candidate {
      if @is_survivor(candidate) {
        any branch in result { branch.has(candidate) }
      }
    }
  }

  if not 0 <= position < @length { return [] }
  survivors = @survivors()
  if position < @released_count() {
    proof all_share_released_ancestors(self, survivors[0])
    return [survivors]
  }

  var ancestors = List<Slot?>()
  for candidate in 0..@tips.size {
    invariant ancestors.size == candidate
    invariant every other, ancestor in ancestors {
      (ancestor is not none) == @is_survivor(other)
        and if ancestor is some(slot) { slot == @ancestor(other, position) }
    }

    ancestors.push(if @is_survivor(candidate) { @ancestor_slot(candidate, position) } else { none })
  }

  group_by_slot(ancestors)
}

// Groups the candidates that have the same slot, and leaves out those that have none.
fn group_by_slot(slots: [Slot?]) -> List<List<Candidate>> {
  claim are_groups(result, slots, slots.size)

  var groups = List<List<Candidate>>(), places = Map<Slot, Size>()
  for candidate, found in slots {
    invariant are_groups(groups, slots, candidate)
    invariant every slot, place in places {
      place < groups.size and slots[groups[place][0]] == slot
    }

    invariant every place, group in groups {
      slots[group[0]] is some(slot) and places.get(slot) == place
    }

    slot = found else continue
    if places.get(slot) is some(place) {
      groups[place].push(candidate)
    } else {
      places[slot] = groups.size
      groups.push([candidate])
    }
  }

  groups
}

// Replaces the survivors with `children`, which are numbered from 0 in the order given. A survivor
// that has no child dies, and the items that only the dead had are freed. Returns the items that
// this releases, oldest first. If it's refused, it drops `children`.
pub fn Tails.advance(edit self, take children: List<Child<T>>) -> List<T> fails Refusal {
  spec before = old self
  spec given = old children

  claim never panics except [tree.too_deep]
  claim terminates
  claim succeeds == (given.size > 0 and every child in given { before.is_survivor(child.parent) })
  claim if fails { identical(self, before) }
  claim if given.size == 0 { fails :no_children }
  claim if fails and given.size > 0 {
    fails :not_a_survivor(named)
      and not before.is_survivor(named)
      and any child in given { child.parent == named }
  }

  claim if succeeds {
    @length == before.length + 1 and identical(@released(), before.released() + result)
  }

  claim if succeeds { @candidate_count() == given.size }
  claim if succeeds {
    every candidate: Candidate { @is_survivor(candidate) == (0 <= candidate < given.size) }
  }

  claim if succeeds {
    every number, child in given {
      identical(@history(number), before.history(child.parent) + [child.item])
        and every position in 0..before.length {
          @ancestor(number, position) == before.ancestor(child.parent, position)
        }
    }
  }

  // Each child is an ancestor in its own right, even if another has the same parent and item.
  claim if succeeds {
    every j in 0..given.size {
      every i in 0..j { @ancestor(i, before.length) != @ancestor(j, before.length) }
    }
  }

  // The children are added before anything is freed, and they fill the vacant slots first.
  claim if succeeds {
    @slot_count() == max(before.slot_count(), before.stored_count() + given.size + 1)
  }

  claim if succeeds {
    @longest_tail == max(before.longest_tail, @length - before.released().size)
  }

  if children.is_empty() { fail :no_children }
  for child in children {
    if not @is_survivor(child.parent) { fail :not_a_survivor(child.parent) }
  }

  tips = add_children(edit @tree, @tips, children, proof_only(@length))
  cut_childless(edit @tree, @tips, proof_only(tips), proof_only(@length))
  @tips = tips
  @length += 1
  @jumps = proof_only(before.jumps + [next_jump(before.jumps, before.released().size)])
  @longest_tail = proof_only(max(@longest_tail, @length - before.released().size))
  proof stay_skewed(before.jumps, @jumps, before.released().size, @longest_tail)
  @tree.take_trunk(survivor_tip(@tips, 0))
}

// Returns the children's tips.
fn add_children<T: Owned>(
  edit tree: Tree<T>,
  parents: [Slot?],
  take children: List<Child<T>>,
  length: ProofOnly<Size>,
) -> List<Slot?> {
  spec before = old tree
  spec given = old children

  proved require are_leaves_at(before, parents, length) and has_every_leaf(before, parents)
  proved require every child in given {
    0 <= child.parent < parents.size and parents[child.parent] is not none
  }

  claim result.size == given.size
    and are_leaves_at(tree, result, length + 1)
    and are_distinct(result)
  claim tree.slot_count() == max(before.slot_count(), before.size() + given.size + 1)
  claim every number, child in given {
    continues(tree, result[number], before, parents[child.parent], child.item)
  }

  claim tree.root == before.root and every slot: Slot {
    if before.has(slot) { tree.keeps(before, slot) }
  }

  claim every slot: Slot {
    if tree.is_leaf(slot) and slot != tree.root { parents.has(slot) or result.has(slot) }
  }

  var tips = List<Slot?>()
  for at, child in take children {
    invariant tips.size == at and are_leaves_at(tree, tips, length + 1) and are_distinct(tips)
    invariant tree.size() == before.size() + at
    invariant every number in 0..at {
      continues(tree, tips[number], before, parents[given[number].parent], given[number].item)
    }

    invariant tree.root == before.root and every slot: Slot {
      if before.has(slot) { tree.keeps(before, slot) }
    }

    tips.push(tree.add(survivor_tip(parents, child.parent), take child.item))
  }

  tips
}

// Frees the branches of the parents that got no children.
fn cut_childless<T: Owned>(
  edit tree: Tree<T>,
  parents: [Slot?],
  tips: ProofOnly<List<Slot?>>,
  length: ProofOnly<Size>,
) {
  spec before = old tree

  proved require are_distinct(parents) and are_leaves_at(before, tips, length + 1)
  proved require every parent in parents {
    if parent is some(slot) { before.has(slot) and before.depth(slot) == length }
  }

  proved require every slot: Slot {
    if before.is_leaf(slot) and slot != before.root { parents.has(slot) or tips.has(slot) }
  }

  claim are_leaves_at(tree, tips, length + 1) and has_every_leaf(tree, tips)
  claim tree.root == before.root and tree.keeps(before, tree.root)
  claim tree.slot_count() == before.slot_count()
  claim every tip in tips {
    if tip is some(slot) { tree.keeps(before, slot) }
  }

  for at, parent in parents {
    invariant every i in at..parents.size {
      if parents[i] is some(slot) { tree.keeps(before, slot) }
    }

    invariant every slot: Slot {
      if tree.is_leaf(slot) and slot != tree.root { parents[at..].has(slot) or tips.has(slot) }
    }

    if parent is some(slot) { tree.cut_if_leaf(slot) }
  }
}

fn Tails.tip(self, candidate: Candidate) -> Slot fails Refusal {
  if not @is_survivor(candidate) { fail :not_a_survivor(candidate) }
  survivor_tip(@tips, candidate)
}

// The node that holds a survivor's unreleased item at `position`.
fn Tails.ancestor_slot(self, survivor: Candidate, position: Size) -> Slot {
  proved require @is_survivor(survivor) and @released().size <= position < @length
  claim result == @ancestor(survivor, position)

  @tree.ancestor(survivor_tip(@tips, survivor), position + 1)
}

fn survivor_tip(tips: [Slot?], survivor: Candidate) -> Slot {
  require 0 <= survivor < tips.size

  tips[survivor] else panic("a survivor has a tip")
}

// The claims are written in terms of these definitions, which are never compiled.

// All the items that have been released, in order.
pub spec fn Tails.released(self) -> [T] { @tree.history(@tree.root) }

// A survivor's full history, which is each item that it and its ancestors were given.
pub spec fn Tails.history(self, survivor: Int) -> [T] { @tree.history(slot_of(@tips, survivor)) }

// The size of the newest generation, counting any that have been dropped.
pub spec fn Tails.candidate_count(self) -> Int { @tips.size }

// The number of slots that it has made. One holds no item, and marks where the tails start.
pub spec fn Tails.slot_count(self) -> Int { @tree.slot_count() }

// Identifies the ancestor that added a survivor's item at `position`, among those of its
// generation.
pub spec fn Tails.ancestor(self, survivor: Int, position: Int) -> Int {
  path = @tree.path(slot_of(@tips, survivor))
  if 0 <= position < path.size - 1 { path[position + 1] } else { -1 }
}

// Whether `members` has just the survivors that share this one's ancestor at `position`, each once.
pub spec fn Tails.is_branch_of(self, survivor: Int, position: Int, members: [Candidate]) -> Bool {
  has_no_repeats(members) and every other: Candidate {
    members.has(other)
      == (@is_survivor(other) and @ancestor(other, position) == @ancestor(survivor, position))
  }
}

pub spec fn has_no_repeats(candidates: [Candidate]) -> Bool {
  every j in 0..candidates.size {
    every i in 0..j { candidates[i] != candidates[j] }
  }
}

pub spec fn is_rising(candidates: [Candidate]) -> Bool {
  every j in 0..candidates.size {
    every i in 0..j { candidates[i] < candidates[j] }
  }
}

// Whether these are the groups, by slot, of the first `count` candidates.
spec fn are_groups(groups: [List<Candidate>], slots: [Slot?], count: Int) -> Bool {
  count <= slots.size
    and (every group in groups {
      group.size > 0 and 0 <= group[0] < count and slots[group[0]] is not none and is_rising(group)
    })
    and (every group in groups {
      every other: Candidate {
        group.has(other) == (0 <= other < count and slots[other] == slots[group[0]])
      }
    })
    and (every j in 0..groups.size {
      every i in 0..j { groups[i][0] < groups[j][0] }
    })
    and every candidate in 0..count {
      slots[candidate] is none or any group in groups { slots[group[0]] == slots[candidate] }
    }
}

spec fn slot_of(tips: [Slot?], candidate: Int) -> Int {
  if 0 <= candidate < tips.size and tips[candidate] is some(slot) { slot } else { -1 }
}

spec fn are_leaves_at<T: Owned>(tree: Tree<T>, tips: [Slot?], depth: Int) -> Bool {
  every tip in tips {
    if tip is some(slot) { tree.is_leaf(slot) and tree.depth(slot) == depth }
  }
}

spec fn all_jump_by<T: Owned>(tree: Tree<T>, tips: [Slot?], depths: [Int]) -> Bool {
  every tip in tips {
    if tip is some(slot) { tree.jumps(slot) == depths }
  }
}

spec fn are_distinct(tips: [Slot?]) -> Bool {
  every j in 0..tips.size {
    every i in 0..j { tips[i] is none or tips[i] != tips[j] }
  }
}

spec fn has_every_leaf<T: Owned>(tree: Tree<T>, tips: [Slot?]) -> Bool {
  every slot: Slot {
    if tree.is_leaf(slot) and slot != tree.root { tips.has(slot) }
  }
}

// Whether `tip` is a node that adds `item` to a node of an earlier tree.
spec fn continues<T: Owned>(
  tree: Tree<T>,
  tip: Slot?,
  before: Tree<T>,
  parent: Slot?,
  item: T,
) -> Bool {
  tip is some(slot)
    and parent is some(above)
    and tree.path(slot) == before.path(above) + [slot]
    and tree.jumps(slot) == before.jumps_with_child(above)
    and identical(tree.history(slot), before.history(above) + [item])
}
