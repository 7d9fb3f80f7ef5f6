#!/bin/sh
# Releases and runs a program that steps, reads and prunes with each kind of item, and whose own
# claim rests on those of `advance` and `tail`.
. test/importer/setup.sh

write_program <<'END'
// The survivors are "a c" and "b d", until pruning leaves only the second.
fn run<T: Owned>(make: fn(Str) -> T, name: fn(T) -> Text) {
  var beam = Tails<T>.new()
  _ = beam.advance([Child { parent: 0, item: make("a") }, Child { parent: 0, item: make("b") }])
  _ = beam.advance([Child { parent: 0, item: make("c") }, Child { parent: 1, item: make("d") }])
  last = name(beam.get(0, 1) else panic("it isn't released yet"))
  parting = beam.parting(0, 1)
  pruned = beam.prune(0, [0.1, 0.9])
  released = pruned.released.map(name).join(" ")
  Console.print("{last} {parting} {pruned.dropped} {beam.survivors()} {released}")
}

// This is proved from the package's claims, so the release has to prove those for Text.
fn next_words(edit beam: Tails<Text>, take children: List<Child<Text>>) -> List<Text> {
  claim if succeeds { identical((old beam).released() + result, beam.history(0)) }

  released = beam.advance(children)
  released + beam.tail(0)
}

fn main() {
  run_each_kind()

  var beam = Tails<Text>.new()
  Console.print(next_words(edit beam, [Child { parent: 0, item: "e" }]).join(" "))

  var words = Tails<Word>.new()
  word = Word { spelling: "f", weight: 0.5 }
  _ = words.advance([Child { parent: 0, item: word }, Child { parent: 0, item: word }])
  Console.print(words.tail(1)[0].spelling)
}
END

expect_release_to_print <<'END'
c 0 [0] [1] b d
c 0 [0] [1] b d
c 0 [0] [1] b d
e
f
END
