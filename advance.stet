// The step from one generation to the next.
part of tails

// A candidate of the next generation, which is its parent's sequence with one more item.
pub data Child<T: Owned> { parent: Candidate, item: T }

// Replaces the survivors with `children`, which are numbered from 0 in the order given. A survivor
// that has no child dies, and the items that only the dead had are freed. Returns the items that
// this releases, oldest first. If it's refused, it drops `children`.
pub fn Tails.advance(edit self, take children: List<Child<T>>) -> List<T> fails Refusal {
  spec before = old self
  spec given = old children

  claim never panics except [tree.too_deep]
  claim terminates
  claim succeeds == (given.size > 0 and every child in given { before.is_survivor(child.parent) })
  claim if fails { identical(self, before) }
  claim if given.size == 0 { fails :no_children }
  claim if fails and given.size > 0 {
    fails :not_a_survivor(named)
      and not before.is_survivor(named)
      and any child in given { child.parent == named }
  }

  claim if succeeds {
    @length == before.length + 1 and identical(@released(), before.released() + result)
  }

  claim if succeeds { @candidate_count() == given.size }
  claim if succeeds {
    every candidate: Candidate { @is_survivor(candidate) == (0 <= candidate < given.size) }
  }

  claim if succeeds {
    every number, child in given {
      identical(@history(number), before.history(child.parent) + [child.item])
        and every position in 0..before.length {
          @ancestor(number, position) == before.ancestor(child.parent, position)
        }
    }
  }

  // Each child is an ancestor in its own right, even if another has the same parent and item.
  claim if succeeds {
    every j in 0..given.size {
      every i in 0..j { @ancestor(i, before.length) != @ancestor(j, before.length) }
    }
  }

  // The children are added before anything is freed, and they fill the vacant slots first.
  claim if succeeds {
    @slot_count() == max(before.slot_count(), before.stored_count() + given.size + 1)
  }

  claim if succeeds {
    @longest_tail == max(before.longest_tail, @length - before.released().size)
  }

  if children.is_empty() { fail :no_children }
  for child in children {
    if not @is_survivor(child.parent) { fail :not_a_survivor(child.parent) }
  }

  tips = add_children(edit @tree, @tips, children, proof_only(@length))
  cut_childless(edit @tree, @tips, proof_only(tips), proof_only(@length))
  @tips = tips
  @length += 1
  @jumps = proof_only(before.jumps + [next_jump(before.jumps, before.released().size)])
  @longest_tail = proof_only(max(@longest_tail, @length - before.released().size))
  proof stay_skewed(before.jumps, @jumps, before.released().size, @longest_tail)
  @tree.take_trunk(survivor_tip(@tips, 0))
}

// Returns the children's tips.
fn add_children<T: Owned>(
  edit tree: Tree<T>,
  parents: [Slot?],
  take children: List<Child<T>>,
  length: ProofOnly<Size>,
) -> List<Slot?> {
  spec before = old tree
  spec given = old children

  proved require are_leaves_at(before, parents, length) and has_every_leaf(before, parents)
  proved require every child in given {
    0 <= child.parent < parents.size and parents[child.parent] is not none
  }

  claim result.size == given.size
    and are_leaves_at(tree, result, length + 1)
    and are_distinct(result)
  claim tree.slot_count() == max(before.slot_count(), before.size() + given.size + 1)
  claim every number, child in given {
    extends_parent(tree, result[number], before, parents[child.parent], child.item)
  }

  claim tree.root == before.root and every slot: Slot {
    if before.has(slot) { tree.keeps(before, slot) }
  }

  claim every slot: Slot {
    if tree.is_leaf(slot) and slot != tree.root { parents.has(slot) or result.has(slot) }
  }

  var tips = List<Slot?>()
  for at, child in take children {
    invariant tips.size == at and are_leaves_at(tree, tips, length + 1) and are_distinct(tips)
    invariant tree.size() == before.size() + at
    invariant every number in 0..at {
      extends_parent(tree, tips[number], before, parents[given[number].parent], given[number].item)
    }

    invariant tree.root == before.root and every slot: Slot {
      if before.has(slot) { tree.keeps(before, slot) }
    }

    tips.push(tree.add(survivor_tip(parents, child.parent), take child.item))
  }

  tips
}

// Frees the branches of the parents that got no children.
fn cut_childless<T: Owned>(
  edit tree: Tree<T>,
  parents: [Slot?],
  tips: ProofOnly<List<Slot?>>,
  length: ProofOnly<Size>,
) {
  spec before = old tree

  proved require are_distinct(parents) and are_leaves_at(before, tips, length + 1)
  proved require every parent in parents {
    if parent is some(slot) { before.has(slot) and before.depth(slot) == length }
  }

  proved require every slot: Slot {
    if before.is_leaf(slot) and slot != before.root { parents.has(slot) or tips.has(slot) }
  }

  claim are_leaves_at(tree, tips, length + 1) and has_every_leaf(tree, tips)
  claim tree.root == before.root and tree.keeps(before, tree.root)
  claim tree.slot_count() == before.slot_count()
  claim every tip in tips {
    if tip is some(slot) { tree.keeps(before, slot) }
  }

  for at, parent in parents {
    invariant every i in at..parents.size {
      if parents[i] is some(slot) { tree.keeps(before, slot) }
    }

    invariant every slot: Slot {
      if tree.is_leaf(slot) and slot != tree.root { parents[at..].has(slot) or tips.has(slot) }
    }

    if parent is some(slot) { tree.cut_if_leaf(slot) }
  }
}

// The claims are written in terms of these definitions, which are never compiled.

// Whether `tip` is a node that adds `item` to a node of an earlier tree.
spec fn extends_parent<T: Owned>(
  tree: Tree<T>,
  tip: Slot?,
  before: Tree<T>,
  parent: Slot?,
  item: T,
) -> Bool {
  tip is some(slot)
    and parent is some(above)
    and tree.path(slot) == before.path(above) + [slot]
    and tree.jumps(slot) == before.jumps_with_child(above)
    and identical(tree.history(slot), before.history(above) + [item])
}
