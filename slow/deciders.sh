#!/bin/sh
# Releases and runs a program whose own claim rests on those of `decide`. Its release looks for all
# of a decision's proofs again, for each kind of item, which can take too long for the gate.
. test/importer/setup.sh

write_program <<'END'
fn finish<T: Owned>(edit beam: Tails<T>, scores: [F64]) -> List<T> {
  claim if succeeds { beam.length <= (old beam).released().size + result.size }

  beam.decide(scores, :by_total, lag: 0).released
}

fn run<T: Owned>(make: fn(Str) -> T, name: fn(T) -> Text) {
  var beam = Tails<T>.new()
  _ = beam.advance([Child { parent: 0, item: make("a") }, Child { parent: 0, item: make("b") }])
  branches = beam.branches(0)
  released = finish(edit beam, [0.1, 0.9]).map(name).join(" ")
  Console.print("{branches} {released}")
}

fn main() { run_each_kind() }
END

expect_release_to_print <<'END'
[[0], [1]] b
[[0], [1]] b
[[0], [1]] b
END
