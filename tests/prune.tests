import tails { Tails }
import ./helpers { children, five_scores, five_survivors, outcome, three_survivors, view }

// To a limit.

test "pruning does nothing at the limit" {
  var tails = three_survivors()
  expect tails.prune(5, [1.0, 2.0, 3.0]) == outcome([], "")
  expect view(tails) == view(three_survivors())
}

test "pruning counts what it releases toward the limit" {
  var tails = three_survivors()
  expect tails.prune(2, [2.0, 1.0, 3.0]) == outcome([1], "a")
  expect tails.survivors() == [0, 2] and tails.tail(2) == ["e"]
}

test "a limit of 0 leaves the strongest, and releases its whole history" {
  var tails = three_survivors()
  expect tails.prune(0, [-F64.infinity(), F64.infinity(), 0.0]) == outcome([0, 2], "b d")
  expect tails.survivors() == [1] and tails.advance(children([(1, "f")])) == ["f"]
}

test "in a tie, the higher number is dropped first" {
  var tails = three_survivors()
  expect tails.prune(0, [-0.0, 0.0, 0.0]).dropped == [2, 1]
}

test "a dropped candidate can't be read or continued, and its score is ignored" {
  var tails = three_survivors()
  expect tails.prune(4, [1.0, 2.0, 3.0]).dropped == [0]
  expect tails.get(0, 1) fails :not_a_survivor(0)
  expect tails.advance(children([(0, "f")])) fails :not_a_survivor(0)
  expect tails.prune(0, [each(9.0, F64.nan()), 2.0, 3.0]).dropped == [1]
}

// At a floor.

test "a floor drops those below it though the limit is met, and applies only to its own call" {
  var tails = five_survivors()
  expect tails.prune(12, five_scores, floor: 3.0) == outcome([4, 0], "")
  expect tails.stored_count() == 8
  expect tails.prune(12, five_scores, floor: 3.0) == outcome([], "")
  expect tails.prune(12, [0.0; 5]) == outcome([], "")
  expect tails.decide(five_scores, :by_total, lag: 2) == outcome([1], "b")
}

test "a floor that no survivor is below does nothing" {
  var tails = five_survivors()
  expect tails.prune(12, five_scores, floor: each(1.0, -F64.infinity())) == outcome([], "")
  expect tails.prune(12, five_scores) == outcome([], "")
  expect tails.prune(12, [-F64.infinity(); 5], floor: -F64.infinity()) == outcome([], "")
  expect view(tails) == view(five_survivors())
}

test "pruning goes on until it has met both the floor and the limit" {
  var tails = five_survivors()
  (limit, floor) = each((7, 2.0), (9, 4.0))
  expect tails.prune(limit, five_scores, floor) == outcome([4, 0, 3], "")
  expect tails.stored_count() == 6
}

test "a floor can be negative, and releases what the dropped held back" {
  var tails = five_survivors()
  scores = [-2.0, -F64.infinity(), -1.0, -2.0, -9.0]
  expect tails.prune(12, scores, floor: -5.0) == outcome([1, 4], "b")
  expect tails.stored_count() == 5
  expect tails.prune(12, scores, floor: -1.5) == outcome([3, 0], "f j")
  expect tails.stored_count() == 0
}

test "a score equal to the floor isn't below it, and 0 equals -0" {
  var tails = five_survivors()
  expect tails.prune(12, [0.0, -0.0, -1.0, 0.0, 0.0], floor: each(0.0, -0.0)) == outcome([2], "")
  expect tails.stored_count() == 10

  scores = [F64.infinity(), 6.0, 0.0, F64.infinity(), F64.max_value()]
  expect tails.prune(12, scores, floor: F64.infinity()) == outcome([1, 4], "b e")
}

test "a floor ignores the score of a candidate that's already dropped" {
  var tails = five_survivors()
  expect tails.prune(9, five_scores).dropped == [4]
  scores = [2.0, 6.0, 4.0, 3.0, each(F64.nan(), -F64.infinity(), 99.0)]
  expect tails.prune(12, scores, floor: 2.0) == outcome([], "")
  expect tails.prune(12, scores, floor: 7.0) == outcome([0, 3, 2], "a d i")
}

test "if every survivor is below the floor, the strongest stays, and the search can go on" {
  var tails = five_survivors()
  (limit, floor) = (each(0, 12), each(7.0, F64.infinity()))
  scores = [2.0, 6.0, 6.0, 3.0, 1.0]
  expect tails.prune(limit, scores, floor) == outcome([4, 0, 3, 2], "a d i")
  expect tails.prune(limit, scores, floor) == outcome([], "")
  expect tails.survivors() == [1] and tails.advance(children([(1, "m")])) == ["m"]
  expect Tails<Text>.new().prune(limit, [0.0], floor) == outcome([], "")
}

// Refusals.

test "scores that can't rank the survivors change nothing, whatever the limit" {
  var tails = three_survivors()
  limit = each(0, 99)
  expect tails.prune(limit, [1.0, 2.0]) fails :wrong_score_count
  expect tails.prune(limit, [1.0, 2.0, 3.0, 4.0]) fails :wrong_score_count
  expect tails.prune(limit, [1.0, F64.nan(), 3.0]) fails :nan_score(1)
  expect view(tails) == view(three_survivors())
}

test "a floor that's NaN changes nothing, and a fault in the scores is named first" {
  var tails = five_survivors()
  (limit, floor) = (each(0, 12), F64.nan())
  expect tails.prune(limit, five_scores, floor) fails :nan_floor
  expect tails.prune(limit, five_scores[..4], floor) fails :wrong_score_count
  expect tails.prune(limit, [2.0, 6.0, F64.nan(), 3.0, 1.0], floor) fails :nan_score(2)
  expect view(tails) == view(five_survivors())
}
