// A tree of items that grows at its leaves and is consumed from its root. Its nodes sit in one
// list, and a removed node's slot is used again, so a steady turnover allocates nothing.

// A node's place in the list. It says nothing about the node once that has been removed.
pub type Slot = Size

// A shortcut to an ancestor. It's only followed if it ends below the root, since a slot above the
// root may have been used again.
type Jump { slot: Slot, depth: Size }

type Node<T: Owned> {
  item: T?,     // The root and the vacant slots have none.
  depth: Size,  // This is counted from the first root, so it never changes.
  parent: Slot,
  jump: Jump,
  child_count: Size,
}

pub type Tree<T: Owned> { nodes: List<Node<T>>, vacant: List<Slot>, pub readonly root: Slot }

pub fn Tree.new() -> Tree<T> {
  jump = Jump { slot: 0, depth: 0 }
  root = Node<T> { item: none, depth: 0, parent: 0, jump, child_count: 0 }
  Tree { nodes: [root], vacant: [], root: 0 }
}

// The number of items in the tree.
pub fn Tree.size(self) -> Size { @nodes.size - @vacant.size - 1 }

pub fn Tree.depth(self, slot: Slot) -> Size { @nodes[slot].depth }

pub fn Tree.child_count(self, slot: Slot) -> Size { @nodes[slot].child_count }

pub fn Tree.item(self, slot: Slot) -> read T {
  @nodes[slot].item else panic("every node below the root has an item")
}

// Finds the node at `depth` on the way from the root down to a node, in logarithmic time.
pub fn Tree.ancestor(self, slot: Slot, depth: Size) -> Slot {
  var at = slot
  while @depth(at) > depth {
    node = @nodes[at]
    at = if node.jump.depth >= depth { node.jump.slot } else { node.parent }
  }

  at
}

// The depth of the last node that's on the way to both of two nodes, which have the same depth. It
// takes logarithmic time.
pub fn Tree.fork_depth(self, first: Slot, second: Slot) -> Size {
  var a = first, b = second
  while a != b {
    (jump_a, jump_b) = (@nodes[a].jump, @nodes[b].jump)
    stays_apart = jump_a.depth == jump_b.depth and jump_a.slot != jump_b.slot
    (a, b) = if stays_apart and jump_a.depth > @depth(@root) {
      (jump_a.slot, jump_b.slot)
    } else {
      (@nodes[a].parent, @nodes[b].parent)
    }
  }

  @depth(a)
}

// Copies the items on the way from the root down to a node.
pub fn Tree.items_down_to<T: Owned + Copy>(self, slot: Slot) -> List<T> {
  var items = List<T>(), at = slot
  while at != @root {
    items.push(@item(at))
    at = @nodes[at].parent
  }

  items.reverse()
  items
}

// Adds a leaf under `parent`.
pub fn Tree.add(edit self, parent: Slot, take item: T) -> Slot {
  jump = @jump_for_child_of(parent)
  node = Node<T> { item, depth: @depth(parent) + 1, parent, jump, child_count: 0 }
  @nodes[parent].child_count += 1
  if @vacant.pop() is some(slot) {
    @nodes[slot] = node
    return slot
  }

  @nodes.push(node)
  @nodes.size - 1
}

// Two jumps in a row of the same length are merged into one, which gives lengths of 1, 3, 7 and so
// on. These are the skew-binary jumps of Myers's "An applicative random-access stack".
fn Tree.jump_for_child_of(self, parent: Slot) -> Jump {
  first = @nodes[parent].jump
  if first.depth > @depth(@root) {
    second = @nodes[first.slot].jump
    if @depth(parent) - first.depth == first.depth - second.depth { return second }
  }

  Jump { slot: parent, depth: @depth(parent) }
}

// If the node is a leaf, removes it and each ancestor that this leaves childless, short of the
// root.
pub fn Tree.cut_if_leaf(edit self, slot: Slot) {
  var at = slot
  while at != @root and @child_count(at) == 0 { at = @remove_leaf(at) }
}

// Returns the leaf's parent.
fn Tree.remove_leaf(edit self, leaf: Slot) -> Slot {
  parent = @nodes[leaf].parent
  @nodes[leaf].item = none
  @nodes[parent].child_count -= 1
  @vacant.push(leaf)
  parent
}

// Moves the root down for as long as it has just one child, and adds the items on the way to
// `taken`. Nodes have no links to their children, so the way is found from `leaf`, which can be any
// leaf.
pub fn Tree.take_trunk(edit self, leaf: Slot, edit taken: List<T>) {
  while @child_count(@root) == 1 {
    child = @ancestor(leaf, @depth(@root) + 1)
    taken.push(@move_root_to(child))
  }
}

// Returns the child's item.
fn Tree.move_root_to(edit self, child: Slot) -> T {
  @vacant.push(@root)
  @root = child
  @nodes[child].item.take() else panic("every node below the root has an item")
}
