// Why a search by jumps takes logarithmic time, even though the root moves. This is all proof code.
//
// It's about one path through the tree. `jumps[depth]` is the depth to which the path's node at
// `depth` jumps.

part proofs/jumps

// Where a new node at the end of the path jumps to. Two jumps of the same length are merged, but
// only if the second starts below the root, since the nodes above it are gone.
internal spec fn next_jump(jumps: [Int], root_depth: Int) -> Int {
  parent = jumps.size - 1
  first = target(jumps, parent)
  if first > root_depth and span(jumps, parent) == span(jumps, first) {
    target(jumps, first)
  } else {
    parent
  }
}

// The number of moves in a search from `from` up to `to`, which jumps unless that would overshoot.
internal spec fn moves(jumps: [Int], from: Int, to: Int) -> Int {
  decreases max(from - to, 0)
  claim result >= 0

  if from <= to { return 0 }
  1 + moves(
    jumps,
    if to <= target(jumps, from) < from { target(jumps, from) } else { from - 1 },
    to,
  )
}

// The number of binary digits in `n`, which is about its logarithm.
internal spec fn bits(n: Int) -> Int {
  claim result >= 0

  if n <= 0 { 0 } else { 1 + bits(n / 2) }
}

// Whether the jumps have the shape that keeps searches short, on a path whose part below the root
// has never been longer than `longest`.
internal spec fn are_skewed(jumps: [Int], root_depth: Int, longest: Int) -> Bool {
  jumps.size > 0 and root_depth >= 0 and every depth in 1..jumps.size {
    span(jumps, depth) <= 2 * longest
      and is_merged(jumps, depth)
      and grows(jumps, root_depth, depth)
  }
}

// A jump is one step, or else one step and the two equal jumps that follow it.
spec fn is_merged(jumps: [Int], depth: Int) -> Bool {
  is_all_ones(span(jumps, depth))
    and span(jumps, depth) >= 1
    and (span(jumps, depth) == 1
      or (span(jumps, depth) == 2 * span(jumps, depth - 1) + 1
        and target(jumps, target(jumps, depth - 1)) == target(jumps, depth)))
}

// As far as the root, each jump in a row is longer than the last, except that the first two may
// tie.
spec fn grows(jumps: [Int], root_depth: Int, depth: Int) -> Bool {
  second = target(jumps, depth)
  third = target(jumps, second)
  (second <= root_depth or span(jumps, second) >= span(jumps, depth))
    and (second <= root_depth or third <= root_depth or span(jumps, third) > span(jumps, second))
}

spec fn target(jumps: [Int], depth: Int) -> Int {
  if 0 <= depth < jumps.size { jumps[depth] } else { 0 }
}

spec fn span(jumps: [Int], depth: Int) -> Int { depth - target(jumps, depth) }

// Whether `n` is one of 0, 1, 3, 7 and so on.
spec fn is_all_ones(n: Int) -> Bool { n == 0 or (n > 0 and n % 2 == 1 and is_all_ones(n / 2)) }
