part of jumps

// The shape survives a new node.
internal proof fn stay_skewed(jumps: [Int], longer: [Int], root_depth: Int, longest: Int) {
  require are_skewed(jumps, root_depth, longest),
    root_depth < jumps.size,
    jumps.size - root_depth <= longest
  require longer.size == jumps.size + 1, longer[..jumps.size] == jumps
  require longer[jumps.size] == next_jump(jumps, root_depth)

  claim are_skewed(longer, root_depth, longest)

  spec first = target(jumps, jumps.size - 1)
  spec second = target(jumps, first)
  if first > root_depth and second > root_depth and span(jumps, second) > span(jumps, first) {
    compare_all_ones(span(jumps, first), span(jumps, second))
  }
}

internal proof fn searches_are_short(
  jumps: [Int],
  root_depth: Int,
  longest: Int,
  from: Int,
  to: Int,
) {
  require are_skewed(jumps, root_depth, longest), root_depth < to, from < jumps.size

  claim moves(jumps, from, to) <= 3 * bits(longest) + 3

  if to < from {
    bits_rise(span(jumps, from), 2 * longest)
    if target(jumps, from) < to {
      closing_in(jumps, root_depth, longest, from, to)
    } else {
      speeding_up(jumps, root_depth, longest, target(jumps, from), to)
    }
  }
}

// Until a jump would overshoot, each one has a digit more than the last.
proof fn speeding_up(jumps: [Int], root_depth: Int, longest: Int, from: Int, to: Int) {
  require are_skewed(jumps, root_depth, longest), root_depth < to <= from < jumps.size
  require target(jumps, from) <= root_depth or span(jumps, target(jumps, from)) > span(jumps, from)
  decreases from

  claim moves(jumps, from, to) <= 3 * bits(2 * longest) - bits(span(jumps, from))

  bits_rise(span(jumps, from), 2 * longest)
  if target(jumps, from) < to {
    closing_in(jumps, root_depth, longest, from, to)
  } else {
    compare_all_ones(span(jumps, from), span(jumps, target(jumps, from)))
    speeding_up(jumps, root_depth, longest, target(jumps, from), to)
  }
}

// After that, at most two moves halve the jump that would overshoot.
proof fn closing_in(jumps: [Int], root_depth: Int, longest: Int, from: Int, to: Int) {
  require are_skewed(jumps, root_depth, longest), root_depth < to <= from < jumps.size
  require target(jumps, from) < to
  decreases from

  claim moves(jumps, from, to) <= 2 * bits(span(jumps, from))

  if to < from {
    spec parent = from - 1
    closing_in(
      jumps,
      root_depth,
      longest,
      if target(jumps, parent) < to { parent } else { target(jumps, parent) },
      to,
    )
  }
}

proof fn bits_rise(a: Int, b: Int) {
  require a <= b
  claim bits(a) <= bits(b)

  if a > 0 { bits_rise(a / 2, b / 2) }
}

proof fn compare_all_ones(a: Int, b: Int) {
  require is_all_ones(a), is_all_ones(b), a < b
  claim 2 * a + 1 <= b and bits(a) < bits(b)

  if a > 0 { compare_all_ones(a / 2, b / 2) }
}
