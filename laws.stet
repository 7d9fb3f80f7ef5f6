// The rules about what is released and what is stored. They follow from the claims on Tails, so
// they hold after any series of calls.
part of tails

// Every survivor descends from every released item.
pub proof fn only_settled_items_are_released<T: Owned>(
  tails: Tails<T>,
  a: Candidate,
  b: Candidate,
) {
  require tails.is_survivor(a), tails.is_survivor(b)

  claim tails.released().size <= tails.length and tails.history(a).size == tails.length
  claim identical(tails.history(a)[..tails.released().size], tails.released())
  claim every position in 0..tails.released().size {
    tails.ancestor(a, position) == tails.ancestor(b, position)
  }

  tree.on_path(tails.tree, slot_of(tails.tips, a), tails.released().size)
  tree.on_path(tails.tree, slot_of(tails.tips, b), tails.released().size)
}

// If anything is unreleased, two survivors differ at its first position.
pub proof fn no_settled_item_is_held_back<T: Owned>(tails: Tails<T>, survivor: Candidate) {
  require tails.is_survivor(survivor), tails.released().size < tails.length

  spec position = tails.released().size

  claim any rival: Candidate {
    tails.is_survivor(rival)
      and tails.ancestor(rival, position) != tails.ancestor(survivor, position)
  }

  prove tails.is_survivor(rival_of(tails, survivor))
}

// An unreleased ancestor is identified by its slot, so it's stored just once. That slot holds its
// item, and serves no other position. `stored_count` counts the slots that have an item.
pub proof fn unreleased_ancestors_are_stored<T: Owned>(
  tails: Tails<T>,
  survivor: Candidate,
  position: Int,
) {
  require tails.is_survivor(survivor), tails.released().size <= position < tails.length

  spec slot = tails.ancestor(survivor, position)

  claim tails.tree.has_item(slot) and tails.tree.depth(slot) == position + 1
  claim identical(tails.tree.item(slot), tails.history(survivor)[position])

  tree.on_path(tails.tree, slot_of(tails.tips, survivor), position + 1)
}

pub proof fn nothing_else_is_stored<T: Owned>(tails: Tails<T>, slot: Slot) {
  require tails.tree.has_item(slot)

  claim any survivor: Candidate {
    tails.is_survivor(survivor) and any position in tails.released().size..tails.length {
      tails.ancestor(survivor, position) == slot
    }
  }

  prove tails.ancestor(survivor_below(tails, slot), tails.tree.depth(slot) - 1) == slot
}
