// The helpers and populations that the tests of several calls share.
import tails { Candidate, Child, Pruned, Tails }

pub fn children(pairs: [(Candidate, Str)]) -> List<Child<Text>> {
  pairs.map(((parent, item)) => Child<Text> { parent, item })
}

// What a pruning or a decision should return. The released items are separated by spaces.
pub fn outcome(dropped: [Candidate], released: Str) -> Pruned<Text> {
  Pruned { dropped, released: released.words().map(item => Text(item)) }
}

// All that a user can see, since a Tails has no `==`.
pub data View { counts: [Size; 3], survivors: List<(Candidate, List<Text>)> }

pub fn view(tails: Tails<Text>) -> View {
  View {
    counts: [tails.length, tails.released_count(), tails.stored_count()],
    survivors: tails.survivors().map(survivor => (survivor, tails.tail(survivor))),
  }
}

// The survivors are "a c", "b d" and "a e".
pub fn three_survivors() -> Tails<Text> {
  var tails = Tails<Text>.new()
  _ = tails.advance(children([(0, "a"), (0, "b")]))
  _ = tails.advance(children([(0, "c"), (1, "d"), (0, "e")]))
  tails
}

// The survivors are "b e h", "a d i", "b f j", "b e k" and "c g l".
pub fn five_survivors() -> Tails<Text> {
  var tails = Tails<Text>.new()
  _ = tails.advance(children([(0, "a"), (0, "b"), (0, "c")]))
  _ = tails.advance(children([(0, "d"), (1, "e"), (1, "f"), (2, "g")]))
  _ = tails.advance(children([(1, "h"), (0, "i"), (2, "j"), (1, "k"), (3, "l")]))
  tails
}

pub const five_scores = [2.0, 6.0, 4.0, 3.0, 1.0]
