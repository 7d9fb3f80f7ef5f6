import tails { Child, Tails, Weighing }
import ./helpers { children, five_scores, five_survivors, outcome, three_survivors, view }

// Candidates 0 and 1 descend from "a", and 2 to 6 from "b".
fn seven_survivors() -> Tails<Text> {
  var tails = Tails<Text>.new()
  _ = tails.advance(children([(0, "a"), (0, "b")]))
  _ = tails.advance(children([
    (0, "c"),
    (0, "d"),
    (1, "e"),
    (1, "f"),
    (1, "g"),
    (1, "h"),
    (1, "i"),
  ]))
  tails
}

const huge_scores = [1.1e308, 1e308, 1e308, 1e308, 1e308, 1e308, 1e308]

// Candidates 0 to 98 share a long branch, and candidate 99 is alone on another.
fn lopsided() -> Tails<Text> {
  var tails = Tails<Text>.new()
  _ = tails.advance(children([(0, "0"), (0, "0")]))
  for n in 1..999 { _ = tails.advance(children([(0, "{n}"), (1, "-{n}")])) }
  _ = tails.advance(List.filled_by(100, number => Child<Text> { parent: number / 99, item: "999" }))
  tails
}

// Which branches go.

test "by total, the branch whose scores add up to most wins, though another has the best" {
  var tails = five_survivors()
  expect tails.decide(five_scores, :by_total, lag: 2) == outcome([4, 1], "b")
  expect tails.stored_count() == 5 and tails.branches(0) == [[0, 2, 3]]
  expect tails.decide(five_scores, :by_total, lag: 0) == outcome([2, 0], "e k")
  expect tails.survivors() == [3] and tails.advance(children([(3, "m")])) == ["m"]
}

test "by best, the best candidate's branch wins" {
  var tails = five_survivors()
  expect tails.decide(five_scores, :by_best, lag: 2) == outcome([4, 0, 2, 3], "a d i")
}

test "a decision stops as soon as both the lag and the limit are met" {
  var tails = five_survivors()
  expect tails.decide(five_scores, :by_total, lag: 3, limit: 12) == outcome([], "")
  expect tails.decide(five_scores, :by_total) == outcome([], "")
  expect view(tails) == view(five_survivors())
  expect tails.decide(five_scores, :by_total, limit: 9) == outcome([4], "")
  expect tails.decide(five_scores, :by_total, lag: 2, limit: 4) == outcome([1, 2], "b e")
  expect tails.stored_count() == 2
}

test "a limit of 0 with no lag leaves nothing stored" {
  var by_total = five_survivors(), by_best = five_survivors()
  expect by_total.decide(five_scores, :by_total, limit: 0) == outcome([4, 1, 2, 0], "b e k")
  expect by_best.decide(five_scores, :by_best, limit: 0) == outcome([4, 0, 2, 3], "a d i")
  expect by_total.stored_count() == 0 and by_best.stored_count() == 0
}

test "equal totals are settled by best" {
  var tails = five_survivors()
  pruned = tails.decide([1.0, 4.0, 1.0, 2.0, 4.0], :by_total, lag: 2)
  expect pruned == outcome([0, 2, 3, 4], "a d i")
}

test "totals of 0 and -0 tie" {
  var tails = five_survivors()
  pruned = tails.decide([-0.0, 0.0, -0.0, -0.0, 0.0], :by_total, lag: 0)
  expect pruned == outcome([4, 1, 2, 3], "b e h")
}

test "a huge score that's dropped or kept doesn't blur the totals beside it" {
  var tails = five_survivors()
  expect tails.decide([2.0, 1e300, 0.0, 1.0, 2.5], :by_total, limit: 9).dropped == [4]

  tails = five_survivors()
  expect tails.decide([1.0, 1.0, 1e300, 1.0, 1e299], :by_total, lag: 0).dropped == [1, 4, 0, 3]
}

test "by best, it doesn't matter that a branch's infinite scores have no sum" {
  var tails = five_survivors()
  pruned = tails.decide([-F64.infinity(), 6.0, F64.infinity(), 3.0, 1.0], :by_best, lag: 0)
  expect pruned == outcome([4, 1, 0, 3], "b f j")
}

test "a decision ignores the score of a candidate that pruning dropped" {
  var tails = five_survivors()
  expect tails.prune(9, five_scores).dropped == [4]
  scores = [2.0, 6.0, 4.0, 3.0, each(F64.nan(), -1.0, F64.infinity(), 99.0)]
  expect tails.decide(scores, :by_total, lag: 2) == outcome([1], "b")
}

test "a decision drops one long branch, where pruning drops nearly everyone" {
  var scores = List.filled(100, 1.0), decided = lopsided(), pruned = lopsided()
  (scores[0], scores[99]) = (3.0, 2.0)
  expect decided.stored_count() == 2098
  long_branch = List.filled_by(999, position => "{position}").join(" ")
  expect decided.decide(scores, :by_best, limit: 1500) == outcome([99], long_branch)
  expect decided.stored_count() == 99
  expect pruned.prune(1500, scores).dropped.size == 99 and pruned.survivors() == [0]
}

// Scores that are refused.

test "scores that can't weigh the branches change nothing, whatever the lag" {
  var tails = five_survivors()
  (weighing, lag) = (each(Weighing.all), each(0, 3))
  expect tails.decide([2.0, 6.0, 4.0, 3.0], weighing, lag) fails :wrong_score_count
  expect tails.decide([2.0, 6.0, F64.nan(), 3.0, 1.0], weighing, lag) fails :nan_score(2)
  expect tails.decide([-2.0, 6.0, F64.nan(), 3.0, 1.0], weighing, lag) fails :nan_score(2)
  expect view(tails) == view(five_survivors())
}

test "a negative or infinite score is refused by total, and accepted by best" {
  var tails = five_survivors()
  scores = [2.0, 6.0, each(-4.0, F64.infinity(), -F64.infinity()), 3.0, 1.0]
  expect tails.decide(scores, :by_total, lag: each(0, 3)) fails :negative_or_infinite_score(2)
  expect view(tails) == view(five_survivors())
  expect tails.decide(scores, :by_best, lag: 3) == outcome([], "")
}

// Scores that are too large to add up.

test "scores that are too large to add up are refused, and can be scaled down" {
  var tails = seven_survivors()
  expect tails.decide(huge_scores, :by_total, lag: 1) fails :scores_too_large
  expect view(tails) == view(seven_survivors()) and tails.stored_count() == 9

  scaled = [1.1, 1.0, 1.0, 1.0, 1.0, 1.0, 1.0]
  expect tails.decide(scaled, :by_total, lag: 1) == outcome([0, 1], "b")
  expect tails.stored_count() == 5
}

test "scores that are too large are refused even when nothing needs dropping" {
  var tails = seven_survivors()
  expect tails.decide(huge_scores, :by_total, lag: 2) fails :scores_too_large
  expect tails.decide(huge_scores, :by_total) fails :scores_too_large
  expect view(tails) == view(seven_survivors())
}

test "scores are refused when both branches' totals would overflow" {
  var tails = three_survivors()
  _ = tails.advance(children([(0, "f"), (1, "g"), (2, "h"), (1, "i")]))
  scores = [1.5e308, 1e308, 1.5e308, 1.6e308]
  expect tails.decide(scores, :by_total, lag: 2) fails :scores_too_large
}

test "it's the total of all the survivors that has to be finite, and not just each branch's" {
  var tails = seven_survivors()
  scores = [5e307, 5e307, 3e307, 3e307, 3e307, 3e307, 3e307]
  expect tails.decide(scores, :by_total, lag: 1) fails :scores_too_large

  smaller = [2.2e307, 2e307, 2e307, 2e307, 2e307, 2e307, 2e307]
  expect tails.decide(smaller, :by_total, lag: 1) == outcome([0, 1], "b")
}

// Adding one `speck` to the largest float leaves it as it is, but adding two at once overflows.
test "the scores are added in order, and a branch that overflows in its own order still wins" {
  var tails = seven_survivors()
  (most, speck) = (F64.max_value(), F64.ldexp(1.0, 969))
  specks_first = [1.0, 1.0, speck, speck, speck, speck, most]
  expect tails.decide(specks_first, :by_total, lag: 1) fails :scores_too_large

  specks_last = [1.0, 1.0, most, speck, speck, speck, speck]
  expect tails.decide(specks_last, :by_total, lag: 1) == outcome([0, 1], "b")
}

test "the scores of candidates already dropped don't count toward the total" {
  var tails = seven_survivors()
  expect tails.prune(7, [1.0, 1.0, 1.0, 1.0, 1.0, 0.0, 0.0]) == outcome([6, 5], "")
  scores = [1.0, 1.0, 1.0, 1.0, 1.0, 1e308, 1e308]
  expect tails.decide(scores, :by_total, lag: 1) == outcome([0, 1], "b")
  expect tails.stored_count() == 3
}

test "any other fault in the scores is named before their total" {
  var tails = seven_survivors()
  six = huge_scores[..6]
  expect tails.decide(
    six + [each(-1.0, F64.infinity())],
    :by_total,
    lag: 1,
  ) fails :negative_or_infinite_score(6)
  expect tails.decide(six + [F64.nan()], :by_total, lag: 1) fails :nan_score(6)
  expect tails.decide(six, :by_total, lag: 1) fails :wrong_score_count
}

test "pruning and deciding by best accept scores that are too large to add up" {
  var decided = seven_survivors(), pruned = seven_survivors()
  expect decided.decide(huge_scores, :by_best, lag: 1) == outcome([2, 3, 4, 5, 6], "a")
  expect pruned.prune(8, huge_scores) == outcome([6], "")
}
