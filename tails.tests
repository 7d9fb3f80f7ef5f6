fn children(pairs: [(Candidate, Str)]) -> List<Child<Text>> {
  pairs.map(((parent, item)) => Child<Text> { parent, item })
}

// All that a user can see, since a Tails has no `==`.
data View { counts: [Size; 3], survivors: List<(Candidate, List<Text>)> }

fn view(tails: Tails<Text>) -> View {
  View {
    counts: [tails.length, tails.released_count(), tails.stored_count()],
    survivors: tails.survivors().map(survivor => (survivor, tails.tail(survivor))),
  }
}

test "it starts with one survivor, whose history is empty" {
  tails = Tails<Text>.new()
  expect tails.is_survivor(0) and tails.tail(0).is_empty()
  expect tails.length == 0 and tails.stored_count() == 0
}

test "shared history is stored once, and an abandoned branch is freed" {
  var tails = Tails<Text>.new()
  _ = tails.advance(children([(0, "a"), (0, "b"), (0, "c")]))
  _ = tails.advance(children([(2, "d"), (0, "e"), (2, "f")]))
  expect tails.tail(0) == ["c", "d"] and tails.tail(1) == ["a", "e"] and tails.tail(2) == ["c", "f"]
  expect tails.stored_count() == 5
}

test "a step with no children, or with an unknown parent, changes nothing" {
  var tails = Tails<Text>.new()
  _ = tails.advance(children([(0, "a"), (0, "b")]))
  before = view(tails)
  unknown = each(-1, 2, Int.min_value(), Int.max_value())
  expect tails.advance([]) fails :no_children
  expect tails.advance(children([(0, "c"), (unknown, "d")])) fails :not_a_survivor(unknown)
  expect tails.tail(unknown) fails :not_a_survivor(unknown)
  expect tails.get(unknown, 0) fails :not_a_survivor(unknown)
  expect tails.parting(0, unknown) fails :not_a_survivor(unknown)
  expect tails.parting(unknown, 0) fails :not_a_survivor(unknown)
  expect view(tails) == before
}

test "a survivor is read by position" {
  var tails = Tails<Text>.new()
  _ = tails.advance(children([(0, "a"), (0, "b")]))
  _ = tails.advance(children([(1, "c"), (0, "d")]))
  expect tails.get(0, 0) == "b" and tails.get(0, 1) == "c" and tails.get(1, 0) == "a"
  expect tails.get(0, each(-1, 2, Int.min_value(), Int.max_value())) is none
}

test "an item is released by the step that makes it every survivor's ancestor" {
  var tails = Tails<Text>.new()
  expect tails.advance(children([(0, "a"), (0, "b")])).is_empty()
  expect tails.advance(children([(1, "c"), (0, "d")])).is_empty()
  expect tails.advance(children([(0, "e"), (0, "f")])) == ["b", "c"]
  expect tails.released_count() == 2 and tails.stored_count() == 2
  expect tails.get(1, 1) is none and tails.get(1, 2) == "f" and tails.tail(1) == ["f"]
  expect tails.advance(children([(1, "g")])) == ["f", "g"]
  expect tails.stored_count() == 0 and tails.tail(0).is_empty()
}

test "equal items from different ancestors aren't settled" {
  var tails = Tails<Text>.new()
  expect tails.advance(children([(0, "a"), (0, "a")])).is_empty()
  expect tails.stored_count() == 2 and tails.parting(0, 1) == 0
}

test "where two survivors parted is counted from the start of their history" {
  var tails = Tails<Text>.new()
  _ = tails.advance(children([(0, "a")]))
  _ = tails.advance(children([(0, "b"), (0, "c")]))
  _ = tails.advance(children([(0, "d"), (1, "e"), (0, "f")]))
  expect tails.parting(0, 1) == 1 and tails.parting(0, 2) == 2 and tails.parting(1, 1) == 3
}

unique type Ticket { number: Int }

test "items that can't be copied are moved in and out" {
  var tails = Tails<Ticket>.new()
  released = tails.advance([Child { parent: 0, item: Ticket { number: 7 } }])
  expect released.size == 1 and released[0].number == 7
}

port Pool {
  give_back(name: Str)
}

unique type Buffer { name: Text } cleanup Pool.give_back(name)

fn buffers(pairs: [(Candidate, Str)]) -> List<Child<Buffer>> {
  pairs.map(((parent, name)) => Child { parent, item: Buffer { name } })
}

fn given_back() -> List<Text> { Pool.give_back.calls.map(call => call.args.name).sorted() }

test "an item is dropped by the call that abandons it, and not if it's released" {
  var tails = Tails<Buffer>.new()
  _ = tails.advance(buffers([(0, "a"), (0, "b"), (0, "c")]))
  _ = tails.advance(buffers([(1, "d"), (2, "e")]))
  expect given_back() == ["a"]
  pruned = tails.prune(0, [1.0, 2.0])
  expect given_back() == ["a", "b", "d"]
  expect pruned.released.map(buffer => buffer.name) == ["c", "e"]
}

test "a refused step drops the items that it was given, and no others" {
  var tails = Tails<Buffer>.new()
  _ = tails.advance(buffers([(0, "a"), (0, "b")]))
  expect tails.advance(buffers([(0, "c"), (2, "d")])) fails :not_a_survivor(2)
  expect given_back() == ["c", "d"]
  expect tails.stored_count() == 2
}

test "an item that's none is stored, read and released like any other" {
  var tails = Tails<Int?>.new()
  _ = tails.advance([Child { parent: 0, item: none }, Child { parent: 0, item: 1 }])
  expect tails.stored_count() == 2 and tails.tail(0) == [none]
  expect tails.get(0, 0) is some(none) and tails.get(0, 1) is none
  expect tails.advance([Child { parent: 0, item: 2 }]) == [none, 2]
}

// The survivors are "a c", "b d" and "a e".
fn three_survivors() -> Tails<Text> {
  var tails = Tails<Text>.new()
  _ = tails.advance(children([(0, "a"), (0, "b")]))
  _ = tails.advance(children([(0, "c"), (1, "d"), (0, "e")]))
  tails
}

test "pruning does nothing at the limit" {
  var tails = three_survivors()
  expect tails.prune(5, [1.0, 2.0, 3.0]) == Pruned { dropped: [], released: [] }
  expect view(tails) == view(three_survivors())
}

test "pruning counts what it releases toward the limit" {
  var tails = three_survivors()
  expect tails.prune(2, [2.0, 1.0, 3.0]) == Pruned<Text> { dropped: [1], released: ["a"] }
  expect tails.survivors() == [0, 2] and tails.tail(2) == ["e"]
}

test "a limit of 0 leaves the strongest, and releases its whole history" {
  var tails = three_survivors()
  pruned = tails.prune(0, [-F64.infinity(), F64.infinity(), 0.0])
  expect pruned.dropped == [0, 2] and pruned.released == ["b", "d"] and tails.survivors() == [1]
  expect tails.advance(children([(1, "f")])) == ["f"]
}

test "in a tie, the higher number is dropped first" {
  var tails = three_survivors()
  expect tails.prune(0, [-0.0, 0.0, 0.0]).dropped == [2, 1]
}

test "a dropped candidate can't be read or continued, and its score is ignored" {
  var tails = three_survivors()
  expect tails.prune(4, [1.0, 2.0, 3.0]).dropped == [0]
  expect tails.get(0, 1) fails :not_a_survivor(0)
  expect tails.advance(children([(0, "f")])) fails :not_a_survivor(0)
  expect tails.prune(0, [each(9.0, 0.0 / 0.0), 2.0, 3.0]).dropped == [1]
}

test "scores that can't rank the survivors change nothing, whatever the limit" {
  var tails = three_survivors()
  limit = each(0, 99)
  expect tails.prune(limit, [1.0, 2.0]) fails :wrong_score_count
  expect tails.prune(limit, [1.0, 2.0, 3.0, 4.0]) fails :wrong_score_count
  expect tails.prune(limit, [1.0, 0.0 / 0.0, 3.0]) fails :nan_score(1)
  expect view(tails) == view(three_survivors())
}

// The survivors are "b e h", "a d i", "b f j", "b e k" and "c g l".
fn five_survivors() -> Tails<Text> {
  var tails = Tails<Text>.new()
  _ = tails.advance(children([(0, "a"), (0, "b"), (0, "c")]))
  _ = tails.advance(children([(0, "d"), (1, "e"), (1, "f"), (2, "g")]))
  _ = tails.advance(children([(1, "h"), (0, "i"), (2, "j"), (1, "k"), (3, "l")]))
  tails
}

test "branches come in order of their lowest members, and there are none outside the history" {
  tails = five_survivors()
  expect tails.stored_count() == 12
  expect tails.branches(0) == [[0, 2, 3], [1], [4]]
  expect tails.branches(1) == [[0, 3], [1], [2], [4]]
  expect tails.branches(2) == [[0], [1], [2], [3], [4]]
  expect tails.branches(each(-1, 3, Int.min_value(), Int.max_value())).is_empty()
  expect Tails<Text>.new().branches(0).is_empty()
}

test "a released position has one branch, and equal items don't join branches" {
  var tails = Tails<Text>.new()
  _ = tails.advance(children([(0, "a")]))
  _ = tails.advance(children([(0, "b"), (0, "b"), (0, "b")]))
  _ = tails.prune(2, [2.0, 1.0, 3.0])
  expect tails.branches(0) == [[0, 2]] and tails.branches(1) == [[0], [2]]
}

const five_scores = [2.0, 6.0, 4.0, 3.0, 1.0]

fn outcome(dropped: [Candidate], released: Str) -> Pruned<Text> {
  Pruned { dropped, released: released.words().map(item => Text(item)) }
}

test "by total, the branch whose scores add up to most wins, though another has the best" {
  var tails = five_survivors()
  expect tails.decide(five_scores, :by_total, lag: 2) == outcome([4, 1], "b")
  expect tails.stored_count() == 5 and tails.branches(0) == [[0, 2, 3]]
  expect tails.decide(five_scores, :by_total, lag: 0) == outcome([2, 0], "e k")
  expect tails.survivors() == [3] and tails.advance(children([(3, "m")])) == ["m"]
}

test "by best, the best candidate's branch wins" {
  var tails = five_survivors()
  expect tails.decide(five_scores, :by_best, lag: 2) == outcome([4, 0, 2, 3], "a d i")
}

test "a decision stops as soon as both the lag and the limit are met" {
  var tails = five_survivors()
  expect tails.decide(five_scores, :by_total, lag: 3, limit: 12) == outcome([], "")
  expect tails.decide(five_scores, :by_total) == outcome([], "")
  expect view(tails) == view(five_survivors())
  expect tails.decide(five_scores, :by_total, limit: 9) == outcome([4], "")
  expect tails.decide(five_scores, :by_total, lag: 2, limit: 4) == outcome([1, 2], "b e")
  expect tails.stored_count() == 2
}

test "equal totals are settled by best" {
  var tails = five_survivors()
  pruned = tails.decide([1.0, 4.0, 1.0, 2.0, 4.0], :by_total, lag: 2)
  expect pruned == outcome([0, 2, 3, 4], "a d i")
}

test "totals of 0 and -0 tie" {
  var tails = five_survivors()
  pruned = tails.decide([-0.0, 0.0, -0.0, -0.0, 0.0], :by_total, lag: 0)
  expect pruned == outcome([4, 1, 2, 3], "b e h")
}

test "two totals that would overflow don't tie, but are refused" {
  var tails = three_survivors()
  _ = tails.advance(children([(0, "f"), (1, "g"), (2, "h"), (1, "i")]))
  scores = [1.5e308, 1e308, 1.5e308, 1.6e308]
  expect tails.decide(scores, :by_total, lag: 2) fails :scores_too_large
}

test "a huge score that's dropped or kept doesn't blur the totals beside it" {
  var tails = five_survivors()
  expect tails.decide([2.0, 1e300, 0.0, 1.0, 2.5], :by_total, limit: 9).dropped == [4]

  tails = five_survivors()
  expect tails.decide([1.0, 1.0, 1e300, 1.0, 1e299], :by_total, lag: 0).dropped == [1, 4, 0, 3]
}

test "scores that can't weigh the branches change nothing, whatever the lag" {
  var tails = five_survivors()
  (weighing, lag) = (each(Weighing.all), each(0, 3))
  expect tails.decide([2.0, 6.0, 4.0, 3.0], weighing, lag) fails :wrong_score_count
  expect tails.decide([2.0, 6.0, 0.0 / 0.0, 3.0, 1.0], weighing, lag) fails :nan_score(2)
  expect tails.decide([-2.0, 6.0, 0.0 / 0.0, 3.0, 1.0], weighing, lag) fails :nan_score(2)
  expect view(tails) == view(five_survivors())
}

test "a negative or infinite score is refused by total, and accepted by best" {
  var tails = five_survivors()
  scores = [2.0, 6.0, each(-4.0, F64.infinity(), -F64.infinity()), 3.0, 1.0]
  expect tails.decide(scores, :by_total, lag: each(0, 3)) fails :negative_or_infinite_score(2)
  expect view(tails) == view(five_survivors())
  expect tails.decide(scores, :by_best, lag: 3) == outcome([], "")
}

test "by best, it doesn't matter that a branch's infinite scores have no sum" {
  var tails = five_survivors()
  pruned = tails.decide([-F64.infinity(), 6.0, F64.infinity(), 3.0, 1.0], :by_best, lag: 0)
  expect pruned == outcome([4, 1, 0, 3], "b f j")
}

test "a decision ignores the score of a candidate that pruning dropped" {
  var tails = five_survivors()
  expect tails.prune(9, five_scores).dropped == [4]
  scores = [2.0, 6.0, 4.0, 3.0, each(0.0 / 0.0, -1.0, F64.infinity(), 99.0)]
  expect tails.decide(scores, :by_total, lag: 2) == outcome([1], "b")
}

// Candidates 0 and 1 descend from "a", and 2 to 6 from "b".
fn seven_survivors() -> Tails<Text> {
  var tails = Tails<Text>.new()
  _ = tails.advance(children([(0, "a"), (0, "b")]))
  _ = tails.advance(children([
    (0, "c"),
    (0, "d"),
    (1, "e"),
    (1, "f"),
    (1, "g"),
    (1, "h"),
    (1, "i"),
  ]))
  tails
}

const huge_scores = [1.1e308, 1e308, 1e308, 1e308, 1e308, 1e308, 1e308]

test "scores that are too large to add up are refused, and can be scaled down" {
  var tails = seven_survivors()
  expect tails.decide(huge_scores, :by_total, lag: 1) fails :scores_too_large
  expect view(tails) == view(seven_survivors()) and tails.stored_count() == 9

  scaled = [1.1, 1.0, 1.0, 1.0, 1.0, 1.0, 1.0]
  expect tails.decide(scaled, :by_total, lag: 1) == outcome([0, 1], "b")
  expect tails.stored_count() == 5
}

test "scores that are too large are refused even when nothing needs dropping" {
  var tails = seven_survivors()
  expect tails.decide(huge_scores, :by_total, lag: 2) fails :scores_too_large
  expect tails.decide(huge_scores, :by_total) fails :scores_too_large
  expect view(tails) == view(seven_survivors())
}

test "it's the total of all the survivors that has to be finite, and not just each branch's" {
  var tails = seven_survivors()
  scores = [5e307, 5e307, 3e307, 3e307, 3e307, 3e307, 3e307]
  expect tails.decide(scores, :by_total, lag: 1) fails :scores_too_large

  smaller = [2.2e307, 2e307, 2e307, 2e307, 2e307, 2e307, 2e307]
  expect tails.decide(smaller, :by_total, lag: 1) == outcome([0, 1], "b")
}

// Adding one `speck` to the largest float leaves it as it is, but adding two at once overflows.
test "the scores are added in order, and a branch that overflows in its own order still wins" {
  var tails = seven_survivors()
  (most, speck) = (F64.max_value(), F64.ldexp(1.0, 969))
  specks_first = [1.0, 1.0, speck, speck, speck, speck, most]
  expect tails.decide(specks_first, :by_total, lag: 1) fails :scores_too_large

  specks_last = [1.0, 1.0, most, speck, speck, speck, speck]
  expect tails.decide(specks_last, :by_total, lag: 1) == outcome([0, 1], "b")
}

test "pruning and deciding by best accept scores that are too large to add up" {
  var decided = seven_survivors(), pruned = seven_survivors()
  expect decided.decide(huge_scores, :by_best, lag: 1) == outcome([2, 3, 4, 5, 6], "a")
  expect pruned.prune(8, huge_scores) == outcome([6], "")
}

test "any other fault in the scores is named before their total" {
  var tails = seven_survivors()
  six = huge_scores[..6]
  expect tails.decide(
    six + [each(-1.0, F64.infinity())],
    :by_total,
    lag: 1,
  ) fails :negative_or_infinite_score(6)
  expect tails.decide(six + [F64.nan()], :by_total, lag: 1) fails :nan_score(6)
  expect tails.decide(six, :by_total, lag: 1) fails :wrong_score_count
}

test "the scores of candidates already dropped don't count toward the total" {
  var tails = seven_survivors()
  expect tails.prune(7, [1.0, 1.0, 1.0, 1.0, 1.0, 0.0, 0.0]) == outcome([6, 5], "")
  scores = [1.0, 1.0, 1.0, 1.0, 1.0, 1e308, 1e308]
  expect tails.decide(scores, :by_total, lag: 1) == outcome([0, 1], "b")
  expect tails.stored_count() == 3
}

test "a floor drops those below it though the limit is met, and applies only to its own call" {
  var tails = five_survivors()
  expect tails.prune(12, five_scores, floor: 3.0) == outcome([4, 0], "")
  expect tails.stored_count() == 8
  expect tails.prune(12, five_scores, floor: 3.0) == outcome([], "")
  expect tails.prune(12, [0.0; 5]) == outcome([], "")
  expect tails.decide(five_scores, :by_total, lag: 2) == outcome([1], "b")
}

test "a floor that no survivor is below does nothing" {
  var tails = five_survivors()
  expect tails.prune(12, five_scores, floor: each(1.0, -F64.infinity())) == outcome([], "")
  expect tails.prune(12, five_scores) == outcome([], "")
  expect tails.prune(12, [-F64.infinity(); 5], floor: -F64.infinity()) == outcome([], "")
  expect view(tails) == view(five_survivors())
}

test "pruning goes on until it has met both the floor and the limit" {
  var tails = five_survivors()
  (limit, floor) = each((7, 2.0), (9, 4.0))
  expect tails.prune(limit, five_scores, floor) == outcome([4, 0, 3], "")
  expect tails.stored_count() == 6
}

test "a floor can be negative, and releases what the dropped held back" {
  var tails = five_survivors()
  scores = [-2.0, -F64.infinity(), -1.0, -2.0, -9.0]
  expect tails.prune(12, scores, floor: -5.0) == outcome([1, 4], "b")
  expect tails.stored_count() == 5
  expect tails.prune(12, scores, floor: -1.5) == outcome([3, 0], "f j")
  expect tails.stored_count() == 0
}

test "a score equal to the floor isn't below it, and 0 equals -0" {
  var tails = five_survivors()
  expect tails.prune(12, [0.0, -0.0, -1.0, 0.0, 0.0], floor: each(0.0, -0.0)) == outcome([2], "")
  expect tails.stored_count() == 10

  scores = [F64.infinity(), 6.0, 0.0, F64.infinity(), F64.max_value()]
  expect tails.prune(12, scores, floor: F64.infinity()) == outcome([1, 4], "b e")
}

test "a floor ignores the score of a candidate that's already dropped" {
  var tails = five_survivors()
  expect tails.prune(9, five_scores).dropped == [4]
  scores = [2.0, 6.0, 4.0, 3.0, each(0.0 / 0.0, -F64.infinity(), 99.0)]
  expect tails.prune(12, scores, floor: 2.0) == outcome([], "")
  expect tails.prune(12, scores, floor: 7.0) == outcome([0, 3, 2], "a d i")
}

test "if every survivor is below the floor, the strongest stays, and the search can go on" {
  var tails = five_survivors()
  (limit, floor) = (each(0, 12), each(7.0, F64.infinity()))
  scores = [2.0, 6.0, 6.0, 3.0, 1.0]
  expect tails.prune(limit, scores, floor) == outcome([4, 0, 3, 2], "a d i")
  expect tails.prune(limit, scores, floor) == outcome([], "")
  expect tails.survivors() == [1] and tails.advance(children([(1, "m")])) == ["m"]
  expect Tails<Text>.new().prune(limit, [0.0], floor) == outcome([], "")
}

test "a floor that's NaN changes nothing, and a fault in the scores is named first" {
  var tails = five_survivors()
  (limit, floor) = (each(0, 12), 0.0 / 0.0)
  expect tails.prune(limit, five_scores, floor) fails :nan_floor
  expect tails.prune(limit, five_scores[..4], floor) fails :wrong_score_count
  expect tails.prune(limit, [2.0, 6.0, 0.0 / 0.0, 3.0, 1.0], floor) fails :nan_score(2)
  expect view(tails) == view(five_survivors())
}

// Candidates 0 to 98 share a long branch, and candidate 99 is alone on another.
fn lopsided() -> Tails<Int> {
  var tails = Tails<Int>.new()
  _ = tails.advance([Child { parent: 0, item: 0 }, Child { parent: 0, item: 0 }])
  for item in 1..999 {
    _ = tails.advance([Child { parent: 0, item }, Child { parent: 1, item: -item }])
  }

  _ = tails.advance(List.filled_by(100, number => Child { parent: number / 99, item: 999 }))
  tails
}

test "a decision drops one long branch, where pruning drops nearly everyone" {
  var scores = List.filled(100, 1.0), decided = lopsided(), pruned = lopsided()
  (scores[0], scores[99]) = (3.0, 2.0)
  expect decided.stored_count() == 2098
  expect decided.decide(scores, :by_best, limit: 1500)
    == Pruned { dropped: [99], released: List.filled_by(999, position => position) }
  expect decided.stored_count() == 99
  expect pruned.prune(1500, scores).dropped.size == 99 and pruned.survivors() == [0]
}

test "a refusal says what was wrong" {
  expect "{Refusal.no_children}" == "a generation needs at least one candidate"
  expect "{Refusal.not_a_survivor(3)}" == "candidate 3 isn't a survivor"
  expect "{Refusal.wrong_score_count}".contains("one score for each candidate")
  expect "{Refusal.nan_score(1)}" == "candidate 1's score isn't a number"
  expect "{Refusal.negative_or_infinite_score(2)}".contains("2's score is negative or infinite")
  expect "{Refusal.nan_floor}" == "the floor isn't a number"
  expect "{Refusal.scores_too_large}" == "the scores are too large to add up"
}
