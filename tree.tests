test "a node reads back the items above it" {
  var tree = Tree<Text>.new()
  trunk = tree.add(tree.root, "trunk")
  left = tree.add(trunk, "left")
  right = tree.add(trunk, "right")
  expect tree.items_down_to(left) == ["trunk", "left"]
  expect tree.items_down_to(right) == ["trunk", "right"]
  expect tree.items_down_to(tree.root).is_empty()
  expect tree.size() == 3
}

test "a cut stops at the first ancestor that has another child" {
  var tree = Tree<Text>.new()
  trunk = tree.add(tree.root, "trunk")
  kept = tree.add(trunk, "kept")
  twig = tree.add(tree.add(trunk, "branch"), "twig")
  tree.cut_if_leaf(trunk)
  expect tree.size() == 4
  tree.cut_if_leaf(twig)
  expect tree.nodes.filter_map(node => node.item) == ["trunk", "kept"]
  tree.cut_if_leaf(kept)
  expect tree.size() == 0
}

test "a steady turnover of nodes needs no more slots" {
  var tree = Tree<Int>.new()
  for n in 0..1000 { tree.cut_if_leaf(tree.add(tree.root, n)) }
  expect tree.nodes.size == 2
}

test "every ancestor in a long chain is found" {
  var tree = Tree<Int>.new(), chain: List<Slot> = [tree.root]
  for n in 0..200 { chain.push(tree.add(chain[n], n)) }
  for depth, slot in chain {
    for above in 1..=depth { expect tree.ancestor(slot, above) == chain[above] }
  }
}

test "the trunk is taken as far as the first fork, and the rest stays" {
  var tree = Tree<Text>.new()
  fork = tree.add(tree.add(tree.root, "a"), "b")
  left = tree.add(fork, "c")
  right = tree.add(fork, "d")
  expect tree.take_trunk(left) == ["a", "b"]
  expect tree.items_down_to(right) == ["d"] and tree.size() == 2
  tree.cut_if_leaf(left)
  expect tree.take_trunk(right) == ["d"]
  expect tree.root == right and tree.size() == 0
}
