// Candidates in a fixed order, any run of which can be weighed in logarithmic time. A decision
// lines the survivors up so that each branch is a run, and so needn't add them up at every fork.
//
// Don't find a total as the difference of two running sums. A large score outside the run would
// swallow the small ones inside it.

import ./tails { Candidate, is_stronger }

// The candidates at `from..to` in a lineup, with the sum of their scores and the best of them.
internal data Run { from: Size, to: Size, total: F64, best: Candidate }

internal type Lineup {
  internal readonly order: List<Candidate>,
  internal readonly scores: [F64],
  blocks: List<Run>,  // One ends with each candidate.
}

// Two blocks in a row of the same size are merged into the next one, as the tree's jumps are.
internal fn Lineup.new(take order: List<Candidate>, scores: [F64]) -> Lineup {
  var blocks = List<Run>()
  for at in 0..order.size {
    var block = run_of_one(scores, order, at)
    if blocks.last() is some(last) and last.from > 0 {
      earlier = blocks[last.from - 1]
      if earlier.to - earlier.from == last.to - last.from {
        block = joined(scores, joined(scores, earlier, last), block)
      }
    }

    blocks.push(block)
  }

  Lineup { order, scores, blocks }
}

internal fn Lineup.weigh(self, from: Size, to: Size) -> Run {
  require from < to <= @order.size

  var run = @last_piece(from, to)
  while run.from > from { run = joined(@scores, @last_piece(from, run.from), run) }
  run
}

// The block that ends at `to`, or just its last candidate if the block starts before `from`.
fn Lineup.last_piece(self, from: Size, to: Size) -> Run {
  require from < to <= @order.size

  block = @blocks[to - 1]
  if block.from >= from { block } else { run_of_one(@scores, @order, to - 1) }
}

fn run_of_one(scores: [F64], order: [Candidate], at: Size) -> Run {
  Run { from: at, to: at + 1, total: scores[order[at]], best: order[at] }
}

fn joined(scores: [F64], left: Run, right: Run) -> Run {
  best = if is_stronger(scores, left.best, right.best) { left.best } else { right.best }
  Run { from: left.from, to: right.to, total: left.total + right.total, best }
}
