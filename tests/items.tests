// Items that can't be copied, that have a cleanup, or that are none.
import tails { Candidate, Child, Tails }
import ./helpers { five_scores }

unique type Ticket { number: Int }

port Pool {
  give_back(name: Str)
}

unique type Buffer { name: Text } cleanup Pool.give_back(name)

fn buffers(pairs: [(Candidate, Str)]) -> List<Child<Buffer>> {
  pairs.map(((parent, name)) => Child { parent, item: Buffer { name } })
}

fn given_back() -> List<Text> { Pool.give_back.calls.map(call => call.args.name).sorted() }

test "items that can't be copied are moved in and out" {
  var tails = Tails<Ticket>.new()
  released = tails.advance([Child { parent: 0, item: Ticket { number: 7 } }])
  expect released.size == 1 and released[0].number == 7
}

test "an item is dropped by the call that abandons it, and not if it's released" {
  var tails = Tails<Buffer>.new()
  _ = tails.advance(buffers([(0, "a"), (0, "b"), (0, "c")]))
  _ = tails.advance(buffers([(1, "d"), (2, "e")]))
  expect given_back() == ["a"]
  pruned = tails.prune(0, [1.0, 2.0])
  expect given_back() == ["a", "b", "d"]
  expect pruned.released.map(buffer => buffer.name) == ["c", "e"]
}

test "a decision drops each item that it abandons once, and not the one that it releases" {
  var tails = Tails<Buffer>.new()
  _ = tails.advance(buffers([(0, "a"), (0, "b"), (0, "c")]))
  _ = tails.advance(buffers([(0, "d"), (1, "e"), (1, "f"), (2, "g")]))
  _ = tails.advance(buffers([(1, "h"), (0, "i"), (2, "j"), (1, "k"), (3, "l")]))
  decided = tails.decide(five_scores, :by_total, lag: 2)
  expect given_back() == ["a", "c", "d", "g", "i", "l"]
  expect decided.released.map(buffer => buffer.name) == ["b"]
}

test "a refused step drops the items that it was given, and no others" {
  var tails = Tails<Buffer>.new()
  _ = tails.advance(buffers([(0, "a"), (0, "b")]))
  expect tails.advance(buffers([(0, "c"), (2, "d")])) fails :not_a_survivor(2)
  expect given_back() == ["c", "d"]
  expect tails.stored_count() == 2
}

test "an item that's none is stored, read and released like any other" {
  var tails = Tails<Int?>.new()
  _ = tails.advance([Child { parent: 0, item: none }, Child { parent: 0, item: 1 }])
  expect tails.stored_count() == 2 and tails.tail(0) == [none]
  expect tails.get(0, 0) is some(none) and tails.get(0, 1) is none
  expect tails.advance([Child { parent: 0, item: 2 }]) == [none, 2]
}
