// Which of two candidates is the stronger. Pruning, deciding and the lineup all go by this.

pub type Candidate = Int

internal fn is_stronger(scores: [F64], a: Candidate, b: Candidate) -> Bool {
  require 0 <= a < scores.size, 0 <= b < scores.size

  scores[a] > scores[b] or (scores[a] == scores[b] and a < b)
}

// The same order, for claims. It's worded apart from `is_stronger`, so that one slip can't change
// both.
internal spec fn outranks(scores: [F64], a: Int, b: Int) -> Bool {
  0 <= a < scores.size
    and 0 <= b < scores.size
    and if a < b { scores[a] >= scores[b] } else { scores[a] > scores[b] }
}
