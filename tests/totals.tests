// Judges decisions by total against exact sums, which neither round nor overflow.
import big { Integer }
import random
import tails { Child, Tails }

// A score as a whole number of the smallest float, which is 2^-1074.
fn exact(score: F64) -> Integer {
  (fraction, exponent) = score.frexp()
  digits = Integer.from_float(fraction.ldexp(53)) else panic("a score is finite")
  digits.shl(exponent + 1074).shr(53)
}

fn exact_total(scores: [F64], members: [Int]) -> Integer {
  var total = Integer.from_int(0)
  for member in members { total = total.add(exact(scores[member])) }
  total
}

// Each addition rounds by at most one part in 2^53, and there are at most 16 for each total.
fn is_at_most_within_rounding(a: Integer, b: Integer) -> Bool { a.compare(b.add(b.shr(48))) <= 0 }

fn branch_total(tails: Tails<Int>, scores: [F64], survivor: Int, position: Int) -> Integer {
  branches = tails.branches(position)
  exact_total(scores, branches.first_where(branch => branch.has(survivor)) else panic("it has one"))
}

// Returns whether the decision was refused.
fn expect_no_heavier_branch_lost(before: Tails<Int>, scores: [F64], lag: Size) -> Bool {
  var tails = copy before
  decided = tails.decide(scores, :by_total, lag) catch :scores_too_large {
    total = exact_total(scores, before.survivors())
    expect is_at_most_within_rounding(exact(F64.max_value()), total)
    expect tails.survivors() == before.survivors() and tails.stored_count() == before.stored_count()
    return true
  }

  for dropped in decided.dropped {
    for kept in tails.survivors() {
      fork = before.parting(dropped, kept)
      expect is_at_most_within_rounding(
        branch_total(before, scores, dropped, fork),
        branch_total(before, scores, kept, fork),
      )
    }
  }

  false
}

// Up to 16 survivors below three generations of forks, of which pruning may have dropped some.
fn drawn_population(edit rng: random.Rng) -> (Tails<Int>, Size) {
  var tails = Tails<Int>.new()
  width = 2 + rng.below(15)
  for size in [3, 6, width] {
    parents = tails.survivors()
    _ = tails.advance(List.filled_by(size, item => Child { parent: rng.below(parents.size), item }))
  }

  _ = tails.prune(8 + rng.below(32), List.filled_by(width, _ => rng.float()))
  (tails, width)
}

// Each decision's scores are below a power of two. Most are near it, and the rest are any smaller.
test "whatever the size of the weights, no branch is lost to a lighter one" {
  var rng = random.new(1), answered = 0
  (lowest, highest) = each((-1074, -1020), (-1020, 1018), (1018, 1024))
  for _ in 0..1000 {
    (tails, width) = drawn_population(edit rng)
    top = lowest + rng.below(highest - lowest + 1)
    scores = List.filled_by(width, _ => {
      rng.float().ldexp(if rng.chance(0.8) { top } else { top - rng.below(2100) })
    })

    if not expect_no_heavier_branch_lost(tails, scores, lag: rng.below(3)) { answered += 1 }
  }

  expect answered > 500
}
