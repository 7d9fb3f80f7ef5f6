part of tails

// Each item in the tree is some survivor's ancestor.
spec fn survivor_below<T: Owned>(tails: Tails<T>, slot: Slot) -> Candidate {
  require tails.tree.has_item(slot)

  claim tails.is_survivor(result) and tails.released().size < tails.tree.depth(slot) <= tails.length
  claim tails.ancestor(result, tails.tree.depth(slot) - 1) == slot

  tails.tips.find(tree.leaf_below(tails.tree, slot)) else 0
}

// While a survivor has a tail, another survivor's tail starts with a different ancestor.
spec fn rival_of<T: Owned>(tails: Tails<T>, survivor: Candidate) -> Candidate {
  require tails.is_survivor(survivor), tails.released().size < tails.length

  claim tails.is_survivor(result)
  claim tails.ancestor(result, tails.released().size)
    != tails.ancestor(survivor, tails.released().size)

  position = tails.released().size
  proof tree.on_path(tails.tree, slot_of(tails.tips, survivor), position + 1)
  survivor_below(tails, tree.sibling_of(tails.tree, tails.ancestor(survivor, position)))
}

proof fn lone_survivor_stores_nothing<T: Owned>(tails: Tails<T>, survivor: Candidate) {
  require every candidate: Candidate { tails.is_survivor(candidate) == (candidate == survivor) }

  claim tails.stored_count() == 0

  if tails.released().size < tails.length { prove rival_of(tails, survivor) != survivor }
  prove every slot: Slot { not tails.tree.has_item(slot) } by {
    prove tails.is_survivor(survivor_below(tails, slot))
  }
}

proof fn all_share_released_ancestors<T: Owned>(tails: Tails<T>, survivor: Candidate) {
  require tails.is_survivor(survivor)

  claim every other: Candidate {
    if tails.is_survivor(other) {
      every position in 0..tails.released().size {
        tails.ancestor(other, position) == tails.ancestor(survivor, position)
      }
    }
  } by {
    only_settled_items_are_released(tails, other, survivor)
  }
}
