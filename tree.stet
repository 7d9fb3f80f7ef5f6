// A tree of items that grows at its leaves and is consumed from its root. Its nodes sit in one
// list, and a removed node's slot is used again, so a steady turnover allocates nothing.
//
// Keep its functions `internal`. A `pub` one's `proved require` would be proved again in each
// importer's release, for the importer's type of item, and a proof that wasn't found would stop it.

part proofs/tree

import ./jumps { moves, next_jump }

// A node's place in the list. It says nothing about the node once that has been removed.
pub type Slot = Size

// A shortcut to an ancestor. It's only followed if it ends below the root, since a slot above the
// root may have been used again.
type Jump { slot: Slot, depth: Size }

// An item as a proof remembers it. A proof's own texts and lists have no size limit, so it couldn't
// take a bare Text for one that code can hold. Inside a record, an item keeps code's limits.
type Entry<T: Owned> { item: T }

type Node<T: Owned> {
  item: T?,     // The root and the vacant slots have none.
  depth: Size,  // This is counted from the first root, so it never changes.
  parent: Slot,
  jump: Jump,
  child_count: Size,

  // For proofs: the slot at each depth from the first root to this node, the depth that each of
  // those jumps to, and the items on the way.
  path: ProofOnly<List<Slot>>,
  jumps: ProofOnly<List<Int>>,
  history: ProofOnly<List<Entry<T>>>,
}

pub type Tree<T: Owned> { nodes: List<Node<T>>, vacant: List<Slot>, pub readonly root: Slot }
  claim @root < @nodes.size and @nodes[@root].item is none
  claim every slot, node in @nodes {
    if is_node(@nodes, @root, slot) { fits_its_path(node, slot) }
  }
  claim every slot, node in @nodes {
    if node.item is not none {
      is_node(@nodes, @root, node.parent)
        and node.depth > @nodes[@root].depth
        and extends(node, slot, @nodes[node.parent])
    }
  }
  claim every slot, node in @nodes {
    if is_node(@nodes, @root, slot) { node.child_count == count_children(@nodes, slot) }
  }
  // The vacant list has each unused slot once.
  claim every slot in @vacant { slot < @nodes.size and not is_node(@nodes, @root, slot) }
  claim every j in 0..@vacant.size {
    every i in 0..j { @vacant[i] != @vacant[j] }
  }
  claim @nodes.count(node => node.item is not none) + 1 + @vacant.size == @nodes.size

internal fn Tree.new() -> Tree<T> {
  claim result.is_leaf(result.root) and result.depth(result.root) == 0
  claim result.size() == 0 and result.slot_count() == 1
  claim every slot: Slot { result.has(slot) == (slot == result.root) }

  root = Node<T> {
    item: none,
    depth: 0,
    parent: 0,
    jump: Jump { slot: 0, depth: 0 },
    child_count: 0,
    path: proof_only([0]),
    jumps: proof_only([0]),
    history: proof_only([]),
  }

  Tree { nodes: [root], vacant: [], root: 0 }
}

// The number of items in the tree.
internal fn Tree.size(self) -> Size {
  claim result == @nodes.count(node => node.item is not none)

  @nodes.size - @vacant.size - 1
}

internal fn Tree.depth(self, slot: Slot) -> Size {
  require slot < @nodes.size

  @nodes[slot].depth
}

internal fn Tree.child_count(self, slot: Slot) -> Size {
  require slot < @nodes.size

  @nodes[slot].child_count
}

internal fn Tree.item(self, slot: Slot) -> read T {
  proved require @has(slot) and slot != @root
  claim identical(result, @history(slot)[@depth(slot) - 1])

  @nodes[slot].item else panic("every node below the root has an item")
}

// One move of a search. The claims on a search's length count these calls, so make every move here.
internal inline fn Tree.move_up(self, slot: Slot, by_jump: Bool) -> Slot {
  require slot < @nodes.size

  if by_jump { @nodes[slot].jump.slot } else { @nodes[slot].parent }
}

// Finds the node at `depth` on the way from the root down to a node, in logarithmic time.
internal fn Tree.ancestor(self, slot: Slot, depth: Size) -> Slot {
  proved require @has(slot) and @depth(@root) < depth <= @depth(slot)
  claim result == @path(slot)[depth]
  claim @has(result) and @depth(result) == depth
  claim identical(@history(result), @history(slot)[..depth])
  claim Tree<T>.move_up.calls.size <= moves(@jumps(slot), @depth(slot), depth)

  proof on_path(self, slot, depth)
  var at = slot
  while @depth(at) > depth {
    invariant @has(at) and depth <= @depth(at) and @path(at)[depth] == @path(slot)[depth]
    invariant @jumps(at) == @jumps(slot)[..@depth(at) + 1]
    invariant Tree<T>.move_up.calls.size + moves(@jumps(slot), @depth(at), depth)
      <= moves(@jumps(slot), @depth(slot), depth)
    decreases @depth(at)

    node = @nodes[at]
    proof if node.jump.depth >= depth { on_path(self, at, node.jump.depth) }
    at = @move_up(at, by_jump: node.jump.depth >= depth)
  }

  at
}

// The depth of the last node that's on the way to both of two nodes, which have the same depth. It
// takes logarithmic time.
internal fn Tree.fork_depth(self, first: Slot, second: Slot) -> Size {
  proved require @has(first) and @has(second) and @depth(first) == @depth(second)
  claim @depth(@root) <= result <= @depth(first)
  claim @path(first)[..result + 1] == @path(second)[..result + 1]
  claim every depth in result + 1..=@depth(first) { @path(first)[depth] != @path(second)[depth] }

  // If both jump alike, it's a search for the first nodes that differ, and then one more move, each
  // of which is made on both paths.
  claim if @jumps(first) == @jumps(second) {
    Tree<T>.move_up.calls.size <= 2 * (moves(@jumps(first), @depth(first), result + 1) + 1)
  }

  spec fork = fork_by_parents(self, first, second)
  var a = first, b = second
  while a != b {
    invariant @has(a) and @has(b) and @depth(a) == @depth(b) and @depth(a) <= @depth(first)
    invariant @path(a) == @path(first)[..@depth(a) + 1]
    invariant @path(b) == @path(second)[..@depth(a) + 1]
    invariant every depth in @depth(a) + 1..=@depth(first) {
      @path(first)[depth] != @path(second)[depth]
    }

    invariant fork <= @depth(a) and (a == b) == (@depth(a) == fork)
    invariant @jumps(a) == @jumps(first)[..@depth(a) + 1]
    invariant @jumps(b) == @jumps(second)[..@depth(a) + 1]
    invariant if @jumps(first) == @jumps(second) {
      Tree<T>.move_up.calls.size + 2 * moves(@jumps(first), @depth(a), fork + 1)
        <= 2 * moves(@jumps(first), @depth(first), fork + 1) + if a == b { 2 } else { 0 }
    }

    decreases @depth(a)

    // This lets an importer's release see that the search returns, which it needs for the sort in a
    // decision. `stet prove` passes without it, but test/readme.sh and slow/deciders.sh fail.
    prove a != @root and b != @root
    spec depth_before = @depth(a)

    (jump_a, jump_b) = (@nodes[a].jump, @nodes[b].jump)
    proof if jump_a.depth == jump_b.depth and jump_a.depth > @depth(@root) {
      on_path(self, a, jump_a.depth)
      on_path(self, b, jump_a.depth)
      if jump_a.slot != jump_b.slot { stay_apart(self, a, b, jump_a.depth) }
    }

    stays_apart = jump_a.depth == jump_b.depth and jump_a.slot != jump_b.slot
    by_jump = stays_apart and jump_a.depth > @depth(@root)
    (a, b) = (@move_up(a, by_jump), @move_up(b, by_jump))

    // This spells out each move's progress for the same release. No check fails without it today.
    // slow/deciders.sh is the one that it was written for, so run that if you remove it.
    prove @has(a) and @has(b) and @depth(a) == @depth(b) and @depth(a) < depth_before
  }

  @depth(a)
}

// Copies the items on the way from the root down to a node.
internal fn Tree.items_down_to<T: Owned + Copy>(self, slot: Slot) -> List<T> {
  proved require @has(slot)
  claim identical(@history(@root) + result, @history(slot))

  var items = List<T>(), at = slot
  while at != @root {
    invariant @has(at) and identical(@history(at) + items.reversed(), @history(slot))
    decreases @depth(at)

    items.push(@item(at))
    at = @nodes[at].parent
  }

  items.reverse()
  items
}

// Adds a leaf under `parent`.
internal fn Tree.add(edit self, parent: Slot, take item: T) -> Slot {
  proved require @has(parent)
  claim @root == old @root and not (old self).has(result) and @is_leaf(result)
  claim @size() == (old self).size() + 1
  claim @slot_count() == max((old self).slot_count(), @size() + 1)
  claim @depth(result) == (old self).depth(parent) + 1
  claim @path(result) == (old self).path(parent) + [result]
  claim @jumps(result) == (old self).jumps_with_child(parent)
  claim identical(@history(result), (old self).history(parent) + [old item])
  claim every other: Slot {
    if (old self).has(other) { @keeps(old self, other) }
  }

  claim every other: Slot {
    @is_leaf(other) == (other == result or ((old self).is_leaf(other) and other != parent))
  }

  jump = @jump_for_child_of(parent)
  slot = @vacant.pop() else @nodes.size
  node = Node<T> {
    path: proof_only(@nodes[parent].path + [slot]),
    jumps: proof_only(@nodes[parent].jumps + [jump.depth]),
    history: proof_only(@nodes[parent].history + [Entry { item }]),
    item,
    depth: Size.of(@nodes[parent].depth + 1) else too_deep(),
    parent,
    jump,
    child_count: 0,
  }

  if slot < @nodes.size { @nodes[slot] = node } else { @nodes.push(node) }
  @nodes[parent].child_count += 1
  slot
}

// Importers name this in `claim never panics except [tree.too_deep]`, as the README tells them to.
internal fn too_deep() -> never { panic("a history can't have more than 2^56 items") }

// Two jumps in a row of the same length are merged into one, which gives lengths of 1, 3, 7 and so
// on. These are the skew-binary jumps of Myers's "An applicative random-access stack".
fn Tree.jump_for_child_of(self, parent: Slot) -> Jump {
  proved require @has(parent)
  claim result.depth <= @depth(parent) and result.slot == @path(parent)[result.depth]
  claim result.depth == next_jump(@jumps(parent), @depth(@root))

  first = @nodes[parent].jump
  if first.depth > @depth(@root) {
    proof on_path(self, parent, first.depth)
    second = @nodes[first.slot].jump
    if @depth(parent) - first.depth == first.depth - second.depth { return second }
  }

  Jump { slot: parent, depth: @depth(parent) }
}

// If the node is a leaf, removes it and each ancestor that this leaves childless, short of the
// root.
internal fn Tree.cut_if_leaf(edit self, slot: Slot) {
  proved require @has(slot)
  claim @root == old @root and @keeps(old self, @root)
  claim @slot_count() == (old self).slot_count()
  claim every other: Slot {
    if (old self).has(other)
        and other != slot
        and (old self).depth(other) >= (old self).depth(slot) {
      @keeps(old self, other) and @is_leaf(other) == (old self).is_leaf(other)
    }
  }

  claim every other: Slot {
    if @is_leaf(other) and other != @root { (old self).is_leaf(other) and other != slot }
  }

  var at = slot
  while at != @root and @child_count(at) == 0 {
    invariant at == slot or (not @has(slot) and @depth(at) < (old self).depth(slot))

    invariant every other: Slot {
      if @is_leaf(other) and other != at { (old self).is_leaf(other) }
    }

    decreases @depth(at)

    at = @remove_leaf(at)
  }
}

// Returns the leaf's parent.
fn Tree.remove_leaf(edit self, leaf: Slot) -> Slot {
  proved require @has(leaf) and leaf != @root and @child_count(leaf) == 0
  claim @root == old @root and not @has(leaf)
  claim @slot_count() == (old self).slot_count()
  claim @has(result) and @depth(result) < (old self).depth(leaf)
  claim every other: Slot {
    if other != leaf and (@has(other) or (old self).has(other)) { @keeps(old self, other) }
  }

  claim every other: Slot {
    if other != leaf and other != result { @is_leaf(other) == (old self).is_leaf(other) }
  }

  parent = @nodes[leaf].parent
  @nodes[leaf].item = none
  @nodes[parent].child_count -= 1
  @vacant.push(leaf)
  parent
}

// Moves the root down for as long as it has just one child, and returns the items on the way. Nodes
// have no links to their children, so the way is found from `leaf`, which can be any leaf.
internal fn Tree.take_trunk(edit self, leaf: Slot) -> List<T> {
  proved require @is_leaf(leaf)
  claim @child_count(@root) != 1
  claim @slot_count() == (old self).slot_count()
  claim identical(@history(@root), (old self).history(old @root) + result)
  claim every other: Slot { @is_leaf(other) == (old self).is_leaf(other) }
  claim every other: Slot {
    if @has(other) { @keeps(old self, other) }
  }

  var taken = List<T>()
  while @child_count(@root) == 1 {
    // The root's history grows by just the items that are taken.
    invariant identical(@history(@root), (old self).history(old @root) + taken)
    invariant every other: Slot { @is_leaf(other) == (old self).is_leaf(other) }

    decreases (old self).depth(leaf) - @depth(@root)

    child = @ancestor(leaf, @depth(@root) + 1)
    taken.push(@move_root_to(child))
  }

  taken
}

// Returns the child's item.
fn Tree.move_root_to(edit self, child: Slot) -> T {
  proved require @has(child) and @depth(child) == @depth(@root) + 1 and @child_count(@root) == 1
  claim @root == child and identical(@history(child), (old self).history(old @root) + [result])
  claim @slot_count() == (old self).slot_count()
  claim every other: Slot { @is_leaf(other) == (old self).is_leaf(other) }
  claim every other: Slot {
    if @has(other) { @keeps(old self, other) }
  }

  @vacant.push(@root)
  @root = child
  @nodes[child].item.take() else panic("every node below the root has an item")
}

// The claims are written in terms of these definitions, which are never compiled.

// The number of slots, whether they're in use or vacant.
internal spec fn Tree.slot_count(self) -> Int { @nodes.size }

// Whether a slot holds a node, which may be the root.
internal spec fn Tree.has(self, slot: Int) -> Bool { is_node(@nodes, @root, slot) }

internal spec fn Tree.has_item(self, slot: Int) -> Bool {
  0 <= slot < @nodes.size and @nodes[slot].item is not none
}

internal spec fn Tree.is_leaf(self, slot: Int) -> Bool {
  @has(slot) and @nodes[slot].child_count == 0
}

// The slots of a node's ancestors by depth, from the first root to the node itself.
internal spec fn Tree.path(self, slot: Int) -> [Slot] {
  if 0 <= slot < @nodes.size { @nodes[slot].path } else { [] }
}

// The depth to which each node on that path jumps.
internal spec fn Tree.jumps(self, slot: Int) -> [Int] {
  if 0 <= slot < @nodes.size { @nodes[slot].jumps } else { [] }
}

// What those would be for a child that was added now.
internal spec fn Tree.jumps_with_child(self, slot: Int) -> [Int] {
  @jumps(slot) + [next_jump(@jumps(slot), @depth(@root))]
}

// The items on the way from the first root to a node, including those that have been taken.
internal spec fn Tree.history(self, slot: Int) -> [T] {
  if 0 <= slot < @nodes.size { @nodes[slot].history.map(entry => entry.item) } else { [] }
}

// Whether a node of an earlier tree is still in this one, with the same past.
internal spec fn Tree.keeps(self, before: Tree<T>, slot: Int) -> Bool {
  before.has(slot)
    and @has(slot)
    and @nodes[slot].depth == before.nodes[slot].depth
    and @path(slot) == before.path(slot)
    and @jumps(slot) == before.jumps(slot)
    and identical(@history(slot), before.history(slot))
}

spec fn is_node<T: Owned>(nodes: [Node<T>], root: Int, slot: Int) -> Bool {
  0 <= slot < nodes.size and (slot == root or nodes[slot].item is not none)
}

spec fn fits_its_path<T: Owned>(node: Node<T>, slot: Int) -> Bool {
  node.path.size == node.depth + 1
    and node.history.size == node.depth
    and node.path[node.depth] == slot
    and node.jumps.size == node.depth + 1
    and node.jumps[node.depth] == node.jump.depth
    and node.jump.depth <= node.depth
    and node.path[node.jump.depth] == node.jump.slot
}

spec fn extends<T: Owned>(node: Node<T>, slot: Slot, parent: Node<T>) -> Bool {
  node.depth == parent.depth + 1
    and node.jump.depth < node.depth
    and node.path == parent.path + [slot]
    and node.jumps == parent.jumps + [node.jump.depth]
    and node.item is some(item)
    and identical(node.history, parent.history + [Entry { item }])
}

spec fn count_children<T: Owned>(nodes: [Node<T>], slot: Int) -> Int {
  nodes.count(node => node.item is not none and node.parent == slot)
}
