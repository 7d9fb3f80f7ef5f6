#!/bin/sh
# Releases and runs a program whose own claims rest on those of `prune`, with a floor and without.
# Its release looks for all of a pruning's proofs again, for each kind of item.
. test/importer/setup.sh

write_program <<'END'
fn cut<T: Owned>(edit beam: Tails<T>, scores: [F64], floor: F64) -> List<Int> {
  claim if succeeds { every dropped in result { scores[dropped] < floor } }

  beam.prune(beam.stored_count(), scores, floor).dropped
}

fn fit<T: Owned>(edit beam: Tails<T>, limit: Size, scores: [F64]) -> List<T> {
  claim succeeds == (old beam).can_rank_by(scores)
  claim if (old beam).stored_count() <= limit { identical(beam, old beam) }

  beam.prune(limit, scores).released
}

fn run<T: Owned>(make: fn(Str) -> T, name: fn(T) -> Text) {
  var beam = Tails<T>.new()
  _ = beam.advance(["a", "b", "c"].map(text => Child { parent: 0, item: make(text) }))
  scores = [0.1, 0.9, 0.5]
  dropped = cut(edit beam, scores, 0.5)
  released = fit(edit beam, 0, scores).map(name).join(" ")
  Console.print("{dropped} {released}")
}

fn main() { run_each_kind() }
END

expect_release_to_print <<'END'
[0] b
[0] b
[0] b
END
