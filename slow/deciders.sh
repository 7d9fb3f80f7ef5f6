#!/bin/sh
# As test/importers.sh, for a program whose own claim rests on those of `decide`. Its release looks
# for all of a decision's proofs again, for each type of item, which takes too long for the gate.
set -eu

package=$PWD
work=$(mktemp -d)
trap 'rm -rf "$work"' EXIT

cd "$work"
stet new importer tool empty
cd importer
stet add "$package" local/tails

cat > src/main.stet <<'END'
import local/tails { Child, Tails }

data Word { spelling: Text, weight: F64 }
unique type Permit { holder: Text }

fn finish<T: Owned>(edit beam: Tails<T>, scores: [F64]) -> List<T> {
  claim if succeeds { beam.length <= (old beam).released().size + result.size }

  beam.decide(scores, :by_total, lag: 0).released
}

fn run<T: Owned>(make: fn(Str) -> T, name: fn(T) -> Text) {
  var beam = Tails<T>.new()
  _ = beam.advance([Child { parent: 0, item: make("a") }, Child { parent: 0, item: make("b") }])
  branches = beam.branches(0)
  released = finish(edit beam, [0.1, 0.9]).map(name).join(" ")
  Console.print("{branches} {released}")
}

fn main() {
  run(text => Text(text), text => text)
  run(text => Word { spelling: text, weight: 0.5 }, word => word.spelling)
  run(text => Permit { holder: text }, permit => permit.holder)
}
END

stet release
out/main > "$work/printed"
diff - "$work/printed" <<'END'
[[0], [1]] b
[[0], [1]] b
[[0], [1]] b
END
