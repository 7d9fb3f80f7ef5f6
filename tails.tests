fn children(pairs: [(Candidate, Str)]) -> List<Child<Text>> {
  pairs.map(((parent, item)) => Child<Text> { parent, item })
}

// All that a user can see, since a Tails has no `==`.
data View { counts: [Size; 3], survivors: List<(Candidate, List<Text>)> }

fn view(tails: Tails<Text>) -> View {
  View {
    counts: [tails.length, tails.released_count(), tails.stored_count()],
    survivors: tails.survivors().map(survivor => (survivor, tails.tail(survivor))),
  }
}

test "it starts with one survivor, whose history is empty" {
  tails = Tails<Text>.new()
  expect tails.is_survivor(0) and tails.tail(0).is_empty()
  expect tails.length == 0 and tails.stored_count() == 0
}

test "shared history is stored once, and an abandoned branch is freed" {
  var tails = Tails<Text>.new()
  _ = tails.advance(children([(0, "a"), (0, "b"), (0, "c")]))
  _ = tails.advance(children([(2, "d"), (0, "e"), (2, "f")]))
  expect tails.tail(0) == ["c", "d"] and tails.tail(1) == ["a", "e"] and tails.tail(2) == ["c", "f"]
  expect tails.stored_count() == 5
}

test "a step with no children, or with an unknown parent, changes nothing" {
  var tails = Tails<Text>.new()
  _ = tails.advance(children([(0, "a"), (0, "b")]))
  before = view(tails)
  unknown = each(-1, 2, Int.min_value(), Int.max_value())
  expect tails.advance([]) fails :no_children
  expect tails.advance(children([(0, "c"), (unknown, "d")])) fails :not_a_survivor(unknown)
  expect tails.tail(unknown) fails :not_a_survivor(unknown)
  expect tails.get(unknown, 0) fails :not_a_survivor(unknown)
  expect tails.parting(0, unknown) fails :not_a_survivor(unknown)
  expect tails.parting(unknown, 0) fails :not_a_survivor(unknown)
  expect view(tails) == before
}

test "a survivor is read by position" {
  var tails = Tails<Text>.new()
  _ = tails.advance(children([(0, "a"), (0, "b")]))
  _ = tails.advance(children([(1, "c"), (0, "d")]))
  expect tails.get(0, 0) == "b" and tails.get(0, 1) == "c" and tails.get(1, 0) == "a"
  expect tails.get(0, each(-1, 2, Int.min_value(), Int.max_value())) is none
}

test "an item is released by the step that makes it every survivor's ancestor" {
  var tails = Tails<Text>.new()
  expect tails.advance(children([(0, "a"), (0, "b")])).is_empty()
  expect tails.advance(children([(1, "c"), (0, "d")])).is_empty()
  expect tails.advance(children([(0, "e"), (0, "f")])) == ["b", "c"]
  expect tails.released_count() == 2 and tails.stored_count() == 2
  expect tails.get(1, 1) is none and tails.get(1, 2) == "f" and tails.tail(1) == ["f"]
  expect tails.advance(children([(1, "g")])) == ["f", "g"]
  expect tails.stored_count() == 0 and tails.tail(0).is_empty()
}

test "equal items from different ancestors aren't settled" {
  var tails = Tails<Text>.new()
  expect tails.advance(children([(0, "a"), (0, "a")])).is_empty()
  expect tails.stored_count() == 2 and tails.parting(0, 1) == 0
}

test "where two survivors parted is counted from the start of their history" {
  var tails = Tails<Text>.new()
  _ = tails.advance(children([(0, "a")]))
  _ = tails.advance(children([(0, "b"), (0, "c")]))
  _ = tails.advance(children([(0, "d"), (1, "e"), (0, "f")]))
  expect tails.parting(0, 1) == 1 and tails.parting(0, 2) == 2 and tails.parting(1, 1) == 3
}

unique type Ticket { number: Int }

test "items that can't be copied are moved in and out" {
  var tails = Tails<Ticket>.new()
  released = tails.advance([Child { parent: 0, item: Ticket { number: 7 } }])
  expect released.size == 1 and released[0].number == 7
}

port Pool {
  give_back(name: Str)
}

unique type Buffer { name: Text } cleanup Pool.give_back(name)

fn buffers(pairs: [(Candidate, Str)]) -> List<Child<Buffer>> {
  pairs.map(((parent, name)) => Child { parent, item: Buffer { name } })
}

fn given_back() -> List<Text> { Pool.give_back.calls.map(call => call.args.name).sorted() }

test "an item is dropped by the call that abandons it, and not if it's released" {
  var tails = Tails<Buffer>.new()
  _ = tails.advance(buffers([(0, "a"), (0, "b"), (0, "c")]))
  _ = tails.advance(buffers([(1, "d"), (2, "e")]))
  expect given_back() == ["a"]
  pruned = tails.prune(0, [1.0, 2.0])
  expect given_back() == ["a", "b", "d"]
  expect pruned.released.map(buffer => buffer.name) == ["c", "e"]
}

test "a refused step drops the items that it was given, and no others" {
  var tails = Tails<Buffer>.new()
  _ = tails.advance(buffers([(0, "a"), (0, "b")]))
  expect tails.advance(buffers([(0, "c"), (2, "d")])) fails :not_a_survivor(2)
  expect given_back() == ["c", "d"]
  expect tails.stored_count() == 2
}

test "an item that's none is stored, read and released like any other" {
  var tails = Tails<Int?>.new()
  _ = tails.advance([Child { parent: 0, item: none }, Child { parent: 0, item: 1 }])
  expect tails.stored_count() == 2 and tails.tail(0) == [none]
  expect tails.get(0, 0) is some(none) and tails.get(0, 1) is none
  expect tails.advance([Child { parent: 0, item: 2 }]) == [none, 2]
}

// The survivors are "a c", "b d" and "a e".
fn three_survivors() -> Tails<Text> {
  var tails = Tails<Text>.new()
  _ = tails.advance(children([(0, "a"), (0, "b")]))
  _ = tails.advance(children([(0, "c"), (1, "d"), (0, "e")]))
  tails
}

test "pruning does nothing at the limit" {
  var tails = three_survivors()
  expect tails.prune(5, [1.0, 2.0, 3.0]) == Pruned { dropped: [], released: [] }
  expect view(tails) == view(three_survivors())
}

test "pruning counts what it releases toward the limit" {
  var tails = three_survivors()
  expect tails.prune(2, [2.0, 1.0, 3.0]) == Pruned<Text> { dropped: [1], released: ["a"] }
  expect tails.survivors() == [0, 2] and tails.tail(2) == ["e"]
}

test "a limit of 0 leaves the strongest, and releases its whole history" {
  var tails = three_survivors()
  pruned = tails.prune(0, [-F64.infinity(), F64.infinity(), 0.0])
  expect pruned.dropped == [0, 2] and pruned.released == ["b", "d"] and tails.survivors() == [1]
  expect tails.advance(children([(1, "f")])) == ["f"]
}

test "in a tie, the higher number is dropped first" {
  var tails = three_survivors()
  expect tails.prune(0, [-0.0, 0.0, 0.0]).dropped == [2, 1]
}

test "a dropped candidate can't be read or continued, and its score is ignored" {
  var tails = three_survivors()
  expect tails.prune(4, [1.0, 2.0, 3.0]).dropped == [0]
  expect tails.get(0, 1) fails :not_a_survivor(0)
  expect tails.advance(children([(0, "f")])) fails :not_a_survivor(0)
  expect tails.prune(0, [each(9.0, 0.0 / 0.0), 2.0, 3.0]).dropped == [1]
}

test "scores that can't rank the survivors change nothing, whatever the limit" {
  var tails = three_survivors()
  limit = each(0, 99)
  expect tails.prune(limit, [1.0, 2.0]) fails :wrong_score_count
  expect tails.prune(limit, [1.0, 2.0, 3.0, 4.0]) fails :wrong_score_count
  expect tails.prune(limit, [1.0, 0.0 / 0.0, 3.0]) fails :nan_score(1)
  expect view(tails) == view(three_survivors())
}

// The survivors are "b e h", "a d i", "b f j", "b e k" and "c g l".
fn five_survivors() -> Tails<Text> {
  var tails = Tails<Text>.new()
  _ = tails.advance(children([(0, "a"), (0, "b"), (0, "c")]))
  _ = tails.advance(children([(0, "d"), (1, "e"), (1, "f"), (2, "g")]))
  _ = tails.advance(children([(1, "h"), (0, "i"), (2, "j"), (1, "k"), (3, "l")]))
  tails
}

test "branches come in order of their lowest members, and there are none outside the history" {
  tails = five_survivors()
  expect tails.stored_count() == 12
  expect tails.branches(0) == [[0, 2, 3], [1], [4]]
  expect tails.branches(1) == [[0, 3], [1], [2], [4]]
  expect tails.branches(2) == [[0], [1], [2], [3], [4]]
  expect tails.branches(each(-1, 3, Int.min_value(), Int.max_value())).is_empty()
  expect Tails<Text>.new().branches(0).is_empty()
}

test "a released position has one branch, and equal items don't join branches" {
  var tails = Tails<Text>.new()
  _ = tails.advance(children([(0, "a")]))
  _ = tails.advance(children([(0, "b"), (0, "b"), (0, "b")]))
  _ = tails.prune(2, [2.0, 1.0, 3.0])
  expect tails.branches(0) == [[0, 2]] and tails.branches(1) == [[0], [2]]
}

test "a refusal says what was wrong" {
  expect "{Refusal.no_children}" == "a generation needs at least one candidate"
  expect "{Refusal.not_a_survivor(3)}" == "candidate 3 isn't a survivor"
  expect "{Refusal.wrong_score_count}".contains("one score for each candidate")
  expect "{Refusal.nan_score(1)}" == "candidate 1's score isn't a number"
}
