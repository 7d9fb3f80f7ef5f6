part of tree

// From the root down, a node's path leads through nodes that are still in the tree.
internal proof fn on_path<T: Owned>(tree: Tree<T>, slot: Slot, depth: Int) {
  require tree.has(slot), tree.depth(tree.root) <= depth <= tree.depth(slot)
  decreases tree.depth(slot)

  spec above = tree.path(slot)[depth]

  claim tree.has(above) and tree.depth(above) == depth
  claim tree.path(above) == tree.path(slot)[..depth + 1]
  claim tree.jumps(above) == tree.jumps(slot)[..depth + 1]
  claim identical(tree.history(above), tree.history(slot)[..depth])

  if depth < tree.depth(slot) { on_path(tree, tree.nodes[slot].parent, depth) }
}

// Paths that have parted never meet again.
proof fn stay_apart<T: Owned>(tree: Tree<T>, a: Slot, b: Slot, parted: Int) {
  require tree.has(a), tree.has(b), tree.depth(a) == tree.depth(b)
  require tree.depth(tree.root) <= parted <= tree.depth(a)
  require tree.path(a)[parted] != tree.path(b)[parted]

  claim every depth in parted..=tree.depth(a) { tree.path(a)[depth] != tree.path(b)[depth] } by {
    on_path(tree, a, depth)
    on_path(tree, b, depth)
  }
}

// The depth at which two nodes' paths fork, found one parent at a time.
internal spec fn fork_by_parents<T: Owned>(tree: Tree<T>, a: Slot, b: Slot) -> Int {
  require tree.has(a), tree.has(b), tree.depth(a) == tree.depth(b)
  decreases tree.depth(a)

  claim tree.depth(tree.root) <= result <= tree.depth(a)
  claim every depth in 0..=tree.depth(a) {
    (tree.path(a)[depth] == tree.path(b)[depth]) == (depth <= result)
  }

  if a == b { return tree.depth(a) }
  fork_by_parents(tree, tree.nodes[a].parent, tree.nodes[b].parent)
}

// Every node is a leaf or has one below it.
internal spec fn leaf_below<T: Owned>(tree: Tree<T>, slot: Slot) -> Slot {
  require tree.has(slot)
  decreases (1 << 56) - tree.nodes[slot].depth

  claim tree.is_leaf(result) and tree.depth(result) >= tree.depth(slot)
  claim tree.path(result)[tree.depth(slot)] == slot

  child =
    tree.nodes.find_where(node => node.item is not none and node.parent == slot) else return slot
  proof on_path(tree, leaf_below(tree, child), tree.depth(child))
  leaf_below(tree, child)
}

// If the root has several children, each of them has a sibling.
internal spec fn sibling_of<T: Owned>(tree: Tree<T>, child: Slot) -> Slot {
  require tree.has(child), tree.depth(child) == tree.depth(tree.root) + 1
  require tree.child_count(tree.root) != 1

  claim tree.has(result) and tree.depth(result) == tree.depth(child) and result != child

  others = tree.nodes.with_item_at(child, tree.nodes[tree.root])
  prove count_children(others, tree.root) > 0
  others.find_where(node => node.item is not none and node.parent == tree.root) else child
}
