// A tree of items that grows at its leaves and is consumed from its root. Its nodes sit in one
// list, and a removed node's slot is used again, so a steady turnover allocates nothing.

part proofs/tree

// A node's place in the list. It says nothing about the node once that has been removed.
pub type Slot = Size

// A shortcut to an ancestor. It's only followed if it ends below the root, since a slot above the
// root may have been used again.
type Jump { slot: Slot, depth: Size }

type Node<T: Owned> {
  item: T?,     // The root and the vacant slots have none.
  depth: Size,  // This is counted from the first root, so it never changes.
  parent: Slot,
  jump: Jump,
  child_count: Size,

  // For proofs: the slot at each depth from the first root to this node, and the items on the way.
  path: ProofOnly<List<Slot>>,
  history: ProofOnly<List<T>>,
}

pub type Tree<T: Owned> { nodes: List<Node<T>>, vacant: List<Slot>, pub readonly root: Slot }
  claim @root < @nodes.size and @nodes[@root].item is none
  claim every slot, node in @nodes {
    if is_node(@nodes, @root, slot) { fits_its_path(node, slot) }
  }
  claim every slot, node in @nodes {
    if node.item is not none {
      is_node(@nodes, @root, node.parent)
        and node.depth > @nodes[@root].depth
        and extends(node, slot, @nodes[node.parent])
    }
  }
  claim every slot, node in @nodes {
    if is_node(@nodes, @root, slot) { node.child_count == count_children(@nodes, slot) }
  }
  // The vacant list has each unused slot once.
  claim every slot in @vacant { slot < @nodes.size and not is_node(@nodes, @root, slot) }
  claim every j in 0..@vacant.size {
    every i in 0..j { @vacant[i] != @vacant[j] }
  }
  claim @nodes.count(node => node.item is not none) + 1 + @vacant.size == @nodes.size

pub fn Tree.new() -> Tree<T> {
  root = Node<T> {
    item: none,
    depth: 0,
    parent: 0,
    jump: Jump { slot: 0, depth: 0 },
    child_count: 0,
    path: proof_only([0]),
    history: proof_only([]),
  }

  Tree { nodes: [root], vacant: [], root: 0 }
}

// The number of items in the tree.
pub fn Tree.size(self) -> Size { @nodes.size - @vacant.size - 1 }

pub fn Tree.depth(self, slot: Slot) -> Size { @nodes[slot].depth }

pub fn Tree.child_count(self, slot: Slot) -> Size { @nodes[slot].child_count }

pub fn Tree.item(self, slot: Slot) -> read T {
  @nodes[slot].item else panic("every node below the root has an item")
}

// Finds the node at `depth` on the way from the root down to a node, in logarithmic time.
pub fn Tree.ancestor(self, slot: Slot, depth: Size) -> Slot {
  proved require @has(slot) and @depth(@root) < depth <= @depth(slot)
  claim result == @path(slot)[depth]

  var at = slot
  while @depth(at) > depth {
    invariant @has(at) and depth <= @depth(at) and @path(at)[depth] == @path(slot)[depth]
    decreases @depth(at)

    node = @nodes[at]
    proof if node.jump.depth >= depth { on_path(self, at, node.jump.depth) }
    at = if node.jump.depth >= depth { node.jump.slot } else { node.parent }
  }

  at
}

// The depth of the last node that's on the way to both of two nodes, which have the same depth. It
// takes logarithmic time.
pub fn Tree.fork_depth(self, first: Slot, second: Slot) -> Size {
  var a = first, b = second
  while a != b {
    (jump_a, jump_b) = (@nodes[a].jump, @nodes[b].jump)
    stays_apart = jump_a.depth == jump_b.depth and jump_a.slot != jump_b.slot
    (a, b) = if stays_apart and jump_a.depth > @depth(@root) {
      (jump_a.slot, jump_b.slot)
    } else {
      (@nodes[a].parent, @nodes[b].parent)
    }
  }

  @depth(a)
}

// Copies the items on the way from the root down to a node.
pub fn Tree.items_down_to<T: Owned + Copy>(self, slot: Slot) -> List<T> {
  var items = List<T>(), at = slot
  while at != @root {
    items.push(@item(at))
    at = @nodes[at].parent
  }

  items.reverse()
  items
}

// Adds a leaf under `parent`.
pub fn Tree.add(edit self, parent: Slot, take item: T) -> Slot {
  proved require @has(parent)

  jump = @jump_for_child_of(parent)
  slot = @vacant.pop() else @nodes.size
  node = Node<T> {
    path: proof_only(@nodes[parent].path + [slot]),
    history: proof_only(@nodes[parent].history + [item]),
    item,
    depth: @nodes[parent].depth + 1,
    parent,
    jump,
    child_count: 0,
  }

  if slot < @nodes.size { @nodes[slot] = node } else { @nodes.push(node) }
  @nodes[parent].child_count += 1
  slot
}

// Two jumps in a row of the same length are merged into one, which gives lengths of 1, 3, 7 and so
// on. These are the skew-binary jumps of Myers's "An applicative random-access stack".
fn Tree.jump_for_child_of(self, parent: Slot) -> Jump {
  proved require @has(parent)
  claim result.depth <= @depth(parent) and result.slot == @path(parent)[result.depth]

  first = @nodes[parent].jump
  if first.depth > @depth(@root) {
    proof on_path(self, parent, first.depth)
    second = @nodes[first.slot].jump
    if @depth(parent) - first.depth == first.depth - second.depth { return second }
  }

  Jump { slot: parent, depth: @depth(parent) }
}

// If the node is a leaf, removes it and each ancestor that this leaves childless, short of the
// root.
pub fn Tree.cut_if_leaf(edit self, slot: Slot) {
  proved require @has(slot)

  var at = slot
  while at != @root and @child_count(at) == 0 {
    invariant @has(at)
    decreases @depth(at)

    at = @remove_leaf(at)
  }
}

// Returns the leaf's parent.
fn Tree.remove_leaf(edit self, leaf: Slot) -> Slot {
  proved require @has(leaf) and leaf != @root and @child_count(leaf) == 0
  claim @has(result) and @depth(result) < (old self).depth(leaf)

  parent = @nodes[leaf].parent
  @nodes[leaf].item = none
  @nodes[parent].child_count -= 1
  @vacant.push(leaf)
  parent
}

// Moves the root down for as long as it has just one child, and adds the items on the way to
// `taken`. Nodes have no links to their children, so the way is found from `leaf`, which can be any
// leaf.
pub fn Tree.take_trunk(edit self, leaf: Slot, edit taken: List<T>) {
  proved require @is_leaf(leaf)

  while @child_count(@root) == 1 {
    invariant @is_leaf(leaf)
    decreases @depth(leaf) - @depth(@root)

    proof on_path(self, leaf, @depth(@root) + 1)
    child = @ancestor(leaf, @depth(@root) + 1)
    taken.push(@move_root_to(child))
  }
}

// Returns the child's item.
fn Tree.move_root_to(edit self, child: Slot) -> T {
  proved require @has(child) and @depth(child) == @depth(@root) + 1 and @child_count(@root) == 1

  @vacant.push(@root)
  @root = child
  @nodes[child].item.take() else panic("every node below the root has an item")
}

// The claims are written in terms of these definitions, which are never compiled.

// Whether a slot holds a node, which may be the root.
pub spec fn Tree.has(self, slot: Int) -> Bool { is_node(@nodes, @root, slot) }

pub spec fn Tree.is_leaf(self, slot: Int) -> Bool { @has(slot) and @nodes[slot].child_count == 0 }

// The slots of a node's ancestors by depth, from the first root to the node itself.
pub spec fn Tree.path(self, slot: Int) -> [Slot] {
  if 0 <= slot < @nodes.size { @nodes[slot].path } else { [] }
}

// The items on the way from the first root to a node, including those that have been taken.
pub spec fn Tree.history(self, slot: Int) -> [T] {
  if 0 <= slot < @nodes.size { @nodes[slot].history } else { [] }
}

spec fn is_node<T: Owned>(nodes: [Node<T>], root: Int, slot: Int) -> Bool {
  0 <= slot < nodes.size and (slot == root or nodes[slot].item is not none)
}

spec fn fits_its_path<T: Owned>(node: Node<T>, slot: Int) -> Bool {
  node.path.size == node.depth + 1
    and node.history.size == node.depth
    and node.path[node.depth] == slot
    and node.jump.depth <= node.depth
    and node.path[node.jump.depth] == node.jump.slot
}

spec fn extends<T: Owned>(node: Node<T>, slot: Slot, parent: Node<T>) -> Bool {
  node.depth == parent.depth + 1
    and node.jump.depth < node.depth
    and node.path == parent.path + [slot]
    and node.item is some(item)
    and identical(node.history, parent.history + [item])
}

spec fn count_children<T: Owned>(nodes: [Node<T>], slot: Int) -> Int {
  nodes.count(node => node.item is not none and node.parent == slot)
}
