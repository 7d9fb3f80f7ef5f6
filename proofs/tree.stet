part of tree

// From the root down, a node's path leads through nodes that are still in the tree.
pub proof fn on_path<T: Owned>(tree: Tree<T>, slot: Slot, depth: Int) {
  require tree.has(slot), tree.depth(tree.root) <= depth <= tree.depth(slot)
  decreases tree.depth(slot)

  spec above = tree.path(slot)[depth]

  claim tree.has(above) and tree.depth(above) == depth
  claim tree.path(above) == tree.path(slot)[..depth + 1]
  claim identical(tree.history(above), tree.history(slot)[..depth])

  if depth < tree.depth(slot) { on_path(tree, tree.nodes[slot].parent, depth) }
}
