part of tree

// From the root down, a node's path leads through nodes that are still in the tree.
pub proof fn on_path<T: Owned>(tree: Tree<T>, slot: Slot, depth: Int) {
  require tree.has(slot), tree.depth(tree.root) <= depth <= tree.depth(slot)
  decreases tree.depth(slot)

  spec above = tree.path(slot)[depth]

  claim tree.has(above) and tree.depth(above) == depth
  claim tree.path(above) == tree.path(slot)[..depth + 1]
  claim identical(tree.history(above), tree.history(slot)[..depth])

  if depth < tree.depth(slot) { on_path(tree, tree.nodes[slot].parent, depth) }
}

// Paths that have parted never meet again.
proof fn stay_apart<T: Owned>(tree: Tree<T>, a: Slot, b: Slot, parted: Int) {
  require tree.has(a), tree.has(b), tree.depth(a) == tree.depth(b)
  require tree.depth(tree.root) <= parted <= tree.depth(a)
  require tree.path(a)[parted] != tree.path(b)[parted]

  claim every depth in parted..=tree.depth(a) { tree.path(a)[depth] != tree.path(b)[depth] } by {
    on_path(tree, a, depth)
    on_path(tree, b, depth)
  }
}
