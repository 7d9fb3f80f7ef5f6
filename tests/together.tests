// What pruning, deciding and the other calls do alike, and how they follow one another.
import tails { Tails }
import ./helpers { children, five_scores, five_survivors, outcome }

test "a new population has nothing to read, drop or release, but its score is still checked" {
  var tails = Tails<Text>.new()
  expect tails.parting(0, 0) == 0 and tails.get(0, 0) is none
  expect tails.prune(0, [1.0]) == outcome([], "")
  expect tails.decide([1.0], :by_total, lag: 0, limit: 0) == outcome([], "")
  expect tails.prune(0, []) fails :wrong_score_count
  expect tails.decide([-1.0], :by_total) fails :negative_or_infinite_score(0)
  expect tails.decide([-1.0], :by_best) == outcome([], "")
}

test "of several candidates at fault, a refusal names the first that it was given" {
  var tails = five_survivors()
  expect tails.advance(children([(0, "m"), (9, "n"), (7, "o")])) fails :not_a_survivor(9)
  expect tails.parting(9, 7) fails :not_a_survivor(9)
  expect tails.prune(0, [2.0, F64.nan(), 4.0, F64.nan(), 1.0]) fails :nan_score(1)

  scores = [2.0, F64.infinity(), 4.0, -3.0, 1.0]
  expect tails.decide(scores, :by_total, lag: 0) fails :negative_or_infinite_score(1)
  expect tails.stored_count() == 12
}

test "the largest limit and lag drop nothing" {
  var tails = five_survivors()
  most: Size = 1 << 56
  expect tails.prune(most, five_scores) == outcome([], "")
  expect tails.decide(five_scores, :by_total, lag: most, limit: most) == outcome([], "")
}

test "a candidate that a decision dropped can't be read or continued" {
  var tails = five_survivors()
  expect tails.decide(five_scores, :by_total, lag: 2) == outcome([4, 1], "b")
  expect tails.tail(1) fails :not_a_survivor(1)
  expect tails.advance(children([(1, "m")])) fails :not_a_survivor(1)
  expect tails.parting(0, 4) fails :not_a_survivor(4)
}

test "a pruning needs a score for each candidate that a decision dropped, and ignores it" {
  var tails = five_survivors()
  _ = tails.decide(five_scores, :by_total, lag: 2)
  expect tails.prune(4, [2.0, 4.0, 3.0]) fails :wrong_score_count
  expect tails.prune(4, [2.0, F64.nan(), 4.0, 3.0, F64.nan()]) == outcome([0], "")
  expect tails.survivors() == [2, 3] and tails.parting(2, 3) == 1
}

test "pruning a copy leaves the original as it was" {
  original = five_survivors()
  var pruned = copy original
  expect pruned.prune(0, five_scores) == outcome([4, 0, 3, 2], "a d i")
  expect original.survivors().size == 5 and original.stored_count() == 12
  expect original.tail(4) == ["c", "g", "l"]
}
