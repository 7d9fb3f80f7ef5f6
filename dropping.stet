// What pruning and deciding share: checking scores, dropping one candidate and reporting the
// result.
part of tails

// What a pruning or a decision did.
pub data Pruned<T: Owned> {
  dropped: List<Candidate>,  // In the order that they went.
  released: List<T>,         // Oldest first.
}

fn Tails.check_scores(self, scores: [F64]) fails Refusal {
  claim succeeds == @can_rank_by(scores)
  claim if scores.size != @candidate_count() { fails :wrong_score_count }
  claim if fails and scores.size == @candidate_count() {
    fails :nan_score(named) and @is_survivor(named) and scores[named].is_nan()
  }

  if scores.size != @tips.size { fail :wrong_score_count }
  for candidate, score in scores {
    if score.is_nan() and @is_survivor(candidate) { fail :nan_score(candidate) }
  }
}

// Returns the items that this releases. `other` can be any other survivor.
fn Tails.drop(edit self, survivor: Candidate, other: Candidate) -> List<T> {
  proved require @is_survivor(survivor) and @is_survivor(other) and survivor != other
  claim @continues_from(old self, result)
  claim @keeps_all_but(old self, [survivor])

  @tree.cut_if_leaf(survivor_tip(@tips, survivor))
  @tips[survivor] = none
  @tree.take_trunk(survivor_tip(@tips, other))
}

// The claims are written in terms of these definitions, which are never compiled.

// Whether pruning would accept these scores.
pub spec fn Tails.can_rank_by(self, scores: [F64]) -> Bool {
  scores.size == @candidate_count()
    and every candidate, score in scores { not (@is_survivor(candidate) and score.is_nan()) }
}

// Whether both have scores, and `a` wins. The higher score wins, or in a tie the lower number.
// It's defined in strength.stet, where the lineup can use it too, and is named here for importers.
pub spec fn outranks(scores: [F64], a: Int, b: Int) -> Bool { strength.outranks(scores, a, b) }

// Whether no survivor scores more than this one, and none with a lower number scores as much.
pub spec fn Tails.is_best(self, scores: [F64], best: Int) -> Bool {
  0 <= best < scores.size and @is_survivor(best) and every other, score in scores {
    if @is_survivor(other) {
      score < scores[best] or (score == scores[best] and best <= other)
    }
  }
}

// Whether all that has changed since `before` is that some survivors were dropped, and `items` were
// released. Despite its name, it's about one generation, and never holds across an `advance`.
pub spec fn Tails.continues_from(self, before: Tails<T>, items: [T]) -> Bool {
  @length == before.length
    and @longest_tail == before.longest_tail
    and @candidate_count() == before.candidate_count()
    and @slot_count() == before.slot_count()
    and identical(@released(), before.released() + items)
    and every candidate in 0..@tips.size {
      if @is_survivor(candidate) {
        before.is_survivor(candidate)
          and identical(@history(candidate), before.history(candidate))
          and every position in 0..@length {
            @ancestor(candidate, position) == before.ancestor(candidate, position)
          }
      }
    }
}

// Whether `dropped` names every survivor of `before` that's now gone, and no one else.
pub spec fn Tails.has_lost_just(self, before: Tails<T>, dropped: [Candidate]) -> Bool {
  every candidate: Candidate {
    dropped.has(candidate) == (before.is_survivor(candidate) and not @is_survivor(candidate))
  }
}

// Whether the best survivor of `before` is still a survivor.
pub spec fn Tails.keeps_the_best(self, before: Tails<T>, scores: [F64]) -> Bool {
  every best in 0..scores.size {
    if before.is_best(scores, best) { @is_survivor(best) }
  }
}

// Whether the survivors are those of `before`, less these members.
spec fn Tails.keeps_all_but(self, before: Tails<T>, members: [Candidate]) -> Bool {
  every candidate: Candidate {
    @is_survivor(candidate) == (before.is_survivor(candidate) and not members.has(candidate))
  }
}
