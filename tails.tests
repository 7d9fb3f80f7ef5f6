// Stepping, reading and listing branches. The other calls are tested in tests/.
import ./tests/helpers { children, five_survivors, view }

test "it starts with one survivor, whose history is empty" {
  tails = Tails<Text>.new()
  expect tails.is_survivor(0) and tails.tail(0).is_empty()
  expect tails.length == 0 and tails.stored_count() == 0
}

test "shared history is stored once, and an abandoned branch is freed" {
  var tails = Tails<Text>.new()
  _ = tails.advance(children([(0, "a"), (0, "b"), (0, "c")]))
  _ = tails.advance(children([(2, "d"), (0, "e"), (2, "f")]))
  expect tails.tail(0) == ["c", "d"] and tails.tail(1) == ["a", "e"] and tails.tail(2) == ["c", "f"]
  expect tails.stored_count() == 5
}

test "an item is released by the step that makes it every survivor's ancestor" {
  var tails = Tails<Text>.new()
  expect tails.advance(children([(0, "a"), (0, "b")])).is_empty()
  expect tails.advance(children([(1, "c"), (0, "d")])).is_empty()
  expect tails.advance(children([(0, "e"), (0, "f")])) == ["b", "c"]
  expect tails.released_count() == 2 and tails.stored_count() == 2
  expect tails.get(1, 1) is none and tails.get(1, 2) == "f" and tails.tail(1) == ["f"]
  expect tails.advance(children([(1, "g")])) == ["f", "g"]
  expect tails.stored_count() == 0 and tails.tail(0).is_empty()
}

test "equal items from different ancestors aren't settled" {
  var tails = Tails<Text>.new()
  expect tails.advance(children([(0, "a"), (0, "a")])).is_empty()
  expect tails.stored_count() == 2 and tails.parting(0, 1) == 0
}

test "a survivor is read by position" {
  var tails = Tails<Text>.new()
  _ = tails.advance(children([(0, "a"), (0, "b")]))
  _ = tails.advance(children([(1, "c"), (0, "d")]))
  expect tails.get(0, 0) == "b" and tails.get(0, 1) == "c" and tails.get(1, 0) == "a"
  expect tails.get(0, each(-1, 2, Int.min_value(), Int.max_value())) is none
}

test "where two survivors parted is counted from the start of their history" {
  var tails = Tails<Text>.new()
  _ = tails.advance(children([(0, "a")]))
  _ = tails.advance(children([(0, "b"), (0, "c")]))
  _ = tails.advance(children([(0, "d"), (1, "e"), (0, "f")]))
  expect tails.parting(0, 1) == 1 and tails.parting(0, 2) == 2 and tails.parting(1, 1) == 3
}

test "branches come in order of their lowest members, and there are none outside the history" {
  tails = five_survivors()
  expect tails.stored_count() == 12
  expect tails.branches(0) == [[0, 2, 3], [1], [4]]
  expect tails.branches(1) == [[0, 3], [1], [2], [4]]
  expect tails.branches(2) == [[0], [1], [2], [3], [4]]
  expect tails.branches(each(-1, 3, Int.min_value(), Int.max_value())).is_empty()
  expect Tails<Text>.new().branches(0).is_empty()
}

test "a released position has one branch, and equal items don't join branches" {
  var tails = Tails<Text>.new()
  _ = tails.advance(children([(0, "a")]))
  _ = tails.advance(children([(0, "b"), (0, "b"), (0, "b")]))
  _ = tails.prune(2, [2.0, 1.0, 3.0])
  expect tails.branches(0) == [[0, 2]] and tails.branches(1) == [[0], [2]]
}

test "a step with no children, or with an unknown parent, changes nothing" {
  var tails = Tails<Text>.new()
  _ = tails.advance(children([(0, "a"), (0, "b")]))
  before = view(tails)
  unknown = each(-1, 2, Int.min_value(), Int.max_value())
  expect tails.advance([]) fails :no_children
  expect tails.advance(children([(0, "c"), (unknown, "d")])) fails :not_a_survivor(unknown)
  expect tails.tail(unknown) fails :not_a_survivor(unknown)
  expect tails.get(unknown, 0) fails :not_a_survivor(unknown)
  expect tails.parting(0, unknown) fails :not_a_survivor(unknown)
  expect tails.parting(unknown, 0) fails :not_a_survivor(unknown)
  expect view(tails) == before
}

test "a refusal says what was wrong" {
  expect "{Refusal.no_children}" == "a generation needs at least one candidate"
  expect "{Refusal.not_a_survivor(3)}" == "candidate 3 isn't a survivor"
  expect "{Refusal.wrong_score_count}".contains("one score for each candidate")
  expect "{Refusal.nan_score(1)}" == "candidate 1's score isn't a number"
  expect "{Refusal.negative_or_infinite_score(2)}".contains("2's score is negative or infinite")
  expect "{Refusal.nan_floor}" == "the floor isn't a number"
  expect "{Refusal.scores_too_large}" == "the scores are too large to add up"
}
