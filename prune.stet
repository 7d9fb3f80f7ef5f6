// Pruning of the weakest candidates, to a memory limit or a score floor.
part of tails

// Drops the weakest survivors, one at a time, until at most `limit` items are stored. A lone
// survivor's items are all released, so any limit can be met, and 0 forces a final decision.
//
// Those that score below `floor` are dropped even if the limit is met. But the strongest always
// stays, so if all are below the floor, it's left alone and all its items are released.
//
// `scores` has a score for each candidate of the newest generation, and higher is stronger. Of two
// that tie, the one with the lower number is stronger. Those that are kept keep their numbers.
pub fn Tails.prune(edit self, limit: Size, scores: [F64], floor: F64? = none) -> Pruned<T>
    fails Refusal {
  spec start = old self
  spec can_rank = start.can_rank_by(scores)

  claim never panics
  claim terminates
  claim succeeds == (can_rank and not (floor is some(least) and least.is_nan()))
  claim if scores.size != start.candidate_count() { fails :wrong_score_count }
  claim if not can_rank and scores.size == start.candidate_count() {
    fails :nan_score(named) and start.is_survivor(named) and scores[named].is_nan()
  }

  claim if fails and can_rank { fails :nan_floor }
  claim if fails or (start.stored_count() <= limit and start.clears(scores, floor)) {
    identical(self, start)
  }

  claim if succeeds {
    @stored_count() <= limit and @continues_from(start, result.released)
  }

  // None is left below the floor, unless it's the best.
  claim if succeeds {
    every kept in 0..scores.size {
      if @is_survivor(kept) { reaches(scores, kept, floor) or start.is_best(scores, kept) }
    }
  }

  // If the limit was already met, nobody who reaches the floor is lost.
  claim if succeeds and start.stored_count() <= limit {
    every candidate in 0..scores.size {
      if start.is_survivor(candidate) and reaches(scores, candidate, floor) {
        @is_survivor(candidate)
      }
    }
  }

  // It names just those that it dropped.
  claim if succeeds { @has_lost_just(start, result.dropped) }

  // They were the weakest, and they went in order.
  claim if succeeds {
    every dropped in result.dropped {
      every kept in 0..scores.size {
        if @is_survivor(kept) { outranks(scores, kept, dropped) }
      }
    }
  }

  claim if succeeds {
    every j in 0..result.dropped.size {
      every i in 0..j { outranks(scores, result.dropped[j], result.dropped[i]) }
    }
  }

  // However tight the limit or high the floor, the best candidate is never lost.
  claim if succeeds { @keeps_the_best(start, scores) }

  // A limit of 0 is a final decision, and hands over the whole of the winner's history.
  claim if succeeds and limit == 0 {
    every best in 0..scores.size {
      if start.is_best(scores, best) { identical(@released(), start.history(best)) }
    }
  } by {
    // With nothing stored, each survivor's last node is the root.
    prove every candidate in 0..scores.size {
      if @is_survivor(candidate) { slot_of(@tips, candidate) == @tree.root }
    }
  }

  // Once the limit was met, only those below the floor went, since each went by a call of `drop`.
  claim before Tails<T>.drop(tails, dropped, _) {
    tails.stored_count() > limit or not reaches(scores, dropped, floor)
  }

  claim if succeeds { Tails<T>.drop.calls.size == result.dropped.size }

  @check_scores(scores)
  if floor is some(least) and least.is_nan() { fail :nan_floor }

  var pruned = Pruned<T> { dropped: [], released: [] }
  if @stored_count() <= limit and not @has_survivor_below(scores, floor) { return pruned }

  var ranking = @strongest_first(scores)
  while @stored_count() > limit
      or (ranking.size > 1 and is_below(scores[ranking[ranking.size - 1]], floor)) {
    invariant @continues_from(start, pruned.released) and ranking.size > 0
    invariant is_ranked(scores, ranking) and start.is_best(scores, ranking[0])
    invariant every candidate: Candidate { ranking.has(candidate) == @is_survivor(candidate) }

    decreases ranking.size

    proof if ranking.size == 1 { lone_survivor_stores_nothing(self, ranking[0]) }
    weakest = ranking.pop() else panic("there is always a survivor")
    pruned.released.append(@drop(weakest, ranking[0]))
    pruned.dropped.push(weakest)
  }

  pruned
}

fn Tails.has_survivor_below(self, scores: [F64], floor: F64?) -> Bool {
  if floor is none { return false }
  for candidate, score in scores {
    if is_below(score, floor) and @is_survivor(candidate) { return true }
  }

  false
}

fn is_below(score: F64, floor: F64?) -> Bool { floor is some(least) and score < least }

fn Tails.strongest_first(self, scores: [F64]) -> List<Candidate> {
  proved require @can_rank_by(scores)
  claim result.size > 0 and is_ranked(scores, result)
  claim every candidate: Candidate { result.has(candidate) == @is_survivor(candidate) }

  var ranking = @survivors()
  ranking.sort_with((a, b) => is_stronger(scores, a, b))
  ranking
}

// The claims are written in terms of these definitions, which are never compiled.

// Whether a candidate scores at least the floor, if there is one.
pub spec fn reaches(scores: [F64], candidate: Int, floor: F64?) -> Bool {
  0 <= candidate < scores.size and if floor is some(least) { scores[candidate] >= least }
}

// Whether every survivor reaches the floor.
pub spec fn Tails.clears(self, scores: [F64], floor: F64?) -> Bool {
  every candidate in 0..scores.size {
    if @is_survivor(candidate) { reaches(scores, candidate, floor) }
  }
}

spec fn is_ranked(scores: [F64], ranking: [Candidate]) -> Bool {
  every j in 0..ranking.size {
    every i in 0..j { outranks(scores, ranking[i], ranking[j]) }
  }
}
