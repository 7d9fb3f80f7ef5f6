// Candidates in a fixed order, any run of which can be weighed in logarithmic time. A decision
// lines the survivors up so that each branch is a run, and so needn't add them up at every fork.
//
// Don't find a total as the difference of two running sums. A large score outside the run would
// swallow the small ones inside it.

import ./strength { Candidate, is_stronger, outranks }

// The candidates at `from..to` in a lineup, with the sum of their scores and the best of them.
internal data Run { from: Size, to: Size, total: F64, best: Candidate }

internal type Lineup {
  internal readonly order: List<Candidate>,
  internal readonly scores: [F64],
  blocks: List<Run>,  // One ends with each candidate.
}
  claim have_scores(@scores, @order) and @blocks.size == @order.size
  claim every at, block in @blocks { block.to == at + 1 and is_weighed(@scores, @order, block) }

// Two blocks in a row of the same size are merged into the next one, as the tree's jumps are.
internal fn Lineup.new(take order: List<Candidate>, scores: [F64]) -> Lineup {
  proved require have_scores(scores, order)
  claim result.order == old order and identical(result.scores, scores)

  var blocks = List<Run>()
  for at in 0..order.size {
    invariant blocks.size == at
    invariant every i, block in blocks { block.to == i + 1 and is_weighed(scores, order, block) }

    var block = run_of_one(scores, order, at)
    if blocks.last() is some(last) and last.from > 0 {
      earlier = blocks[last.from - 1]
      if earlier.to - earlier.from == last.to - last.from {
        block =
          joined(scores, proof_only(order), joined(scores, proof_only(order), earlier, last), block)
      }
    }

    blocks.push(block)
  }

  Lineup { order, scores, blocks }
}

internal fn Lineup.weigh(self, from: Size, to: Size) -> Run {
  require from < to <= @order.size
  claim result.from == from and result.to == to and is_weighed(@scores, @order, result)

  var run = @last_piece(from, to)
  while run.from > from {
    decreases run.from

    run = joined(@scores, proof_only(@order), @last_piece(from, run.from), run)
  }

  run
}

// The block that ends at `to`, or just its last candidate if the block starts before `from`.
fn Lineup.last_piece(self, from: Size, to: Size) -> Run {
  require from < to <= @order.size

  block = @blocks[to - 1]
  if block.from >= from { block } else { run_of_one(@scores, @order, to - 1) }
}

fn run_of_one(scores: [F64], order: [Candidate], at: Size) -> Run {
  proved require have_scores(scores, order) and at < order.size
  claim result.from == at and result.to == at + 1 and is_weighed(scores, order, result)

  Run { from: at, to: at + 1, total: scores[order[at]], best: order[at] }
}

fn joined(scores: [F64], order: ProofOnly<List<Candidate>>, left: Run, right: Run) -> Run {
  proved require have_scores(scores, order) and left.to == right.from
  proved require is_weighed(scores, order, left) and is_weighed(scores, order, right)
  claim result.from == left.from and result.to == right.to and is_weighed(scores, order, result)

  best = if is_stronger(scores, left.best, right.best) { left.best } else { right.best }
  Run { from: left.from, to: right.to, total: left.total + right.total, best }
}

// The claims are written in terms of these definitions, which are never compiled.

// Whether adding up the members' scores can give `total`, with the brackets in any places.
internal spec fn is_sum(total: F64, scores: [F64], members: [Candidate]) -> Bool {
  opaque

  decreases members.size

  if members.size == 1 {
    return 0 <= members[0] < scores.size and identical(total, scores[members[0]])
  }

  any cut in 1..members.size {
    any left: F64 {
      any right: F64 {
        is_sum(left, scores, members[..cut])
          and is_sum(right, scores, members[cut..])
          and identical(total, left + right)
      }
    }
  }
}

// Whether a run's best and total are those of its own candidates.
internal spec fn is_weighed(scores: [F64], order: [Candidate], run: Run) -> Bool {
  run.from < run.to <= order.size
    and 0 <= run.best < scores.size
    and (any i in run.from..run.to { order[i] == run.best })
    and (every i in run.from..run.to {
      order[i] == run.best or outranks(scores, run.best, order[i])
    })
    and is_sum(run.total, scores, order[run.from..run.to])
    and (run.total >= 0.0 or not have_no_negatives(scores, order))
}

internal spec fn have_scores(scores: [F64], order: [Candidate]) -> Bool {
  every candidate in order {
    0 <= candidate < scores.size and not scores[candidate].is_nan()
  }
}

internal spec fn have_no_negatives(scores: [F64], order: [Candidate]) -> Bool {
  every candidate in order { 0 <= candidate < scores.size and scores[candidate] >= 0.0 }
}
