fn children(pairs: [(Candidate, Str)]) -> List<Child<Text>> {
  pairs.map(((parent, item)) => Child<Text> { parent, item })
}

test "it starts with one survivor, whose history is empty" {
  tails = Tails<Text>.new()
  expect tails.is_survivor(0) and tails.tail(0).is_empty()
  expect tails.length == 0 and tails.stored_count() == 0
}

test "shared history is stored once, and an abandoned branch is freed" {
  var tails = Tails<Text>.new()
  tails.advance(children([(0, "a"), (0, "b"), (0, "c")]))
  tails.advance(children([(2, "d"), (0, "e"), (2, "f")]))
  expect tails.tail(0) == ["c", "d"] and tails.tail(1) == ["a", "e"] and tails.tail(2) == ["c", "f"]
  expect tails.stored_count() == 5
}

test "a step with no children, or with an unknown parent, changes nothing" {
  var tails = Tails<Text>.new()
  tails.advance(children([(0, "a"), (0, "b")]))
  before = copy tails
  unknown = each(-1, 2, Int.min_value(), Int.max_value())
  expect tails.advance([]) fails :no_children
  expect tails.advance(children([(0, "c"), (unknown, "d")])) fails :not_a_survivor(unknown)
  expect tails.tail(unknown) fails :not_a_survivor(unknown)
  expect tails.get(unknown, 0) fails :not_a_survivor(unknown)
  expect tails == before
}

test "a survivor is read by position" {
  var tails = Tails<Text>.new()
  tails.advance(children([(0, "a"), (0, "b")]))
  tails.advance(children([(1, "c"), (0, "d")]))
  expect tails.get(0, 0) == "b" and tails.get(0, 1) == "c" and tails.get(1, 0) == "a"
  expect tails.get(0, each(-1, 2, Int.min_value(), Int.max_value())) is none
}
