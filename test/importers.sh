#!/bin/sh
# Adds the package to a new project, as a user would, and then releases and runs programs that
# import it. A release can stop on a proof for the importer's own type of item, which no test or
# proof inside the package would show.
set -eu

package=$PWD
work=$(mktemp -d)
trap 'rm -rf "$work"' EXIT

cd "$work"
stet new importer tool empty
cd importer
stet add "$package" local/tails

# Releases src/main.stet, and compares what it prints with standard input.
expect_release_to_print() {
  cat > "$work/expected"
  stet release
  out/main > "$work/printed"
  diff "$work/expected" "$work/printed"
}

for example in 1 2 3; do
  echo "The README's example $example prints what its comments say."
  awk -v wanted="$example" '/^```$/ { inside = 0 } inside; /^```stet$/ { inside = ++seen == wanted }' \
    "$package/README.md" > src/main.stet
  sed -n 's|.*Console\.print.*  // ||p' src/main.stet | expect_release_to_print
  test -s "$work/printed"
done

echo "Stepping, reading and pruning work with Text, record and uncopyable items, and a user's own claim is proved."
cat > src/main.stet <<'END'
import local/tails { Child, Tails }

data Word { spelling: Text, weight: F64 }
unique type Permit { holder: Text }

// The survivors are "a c" and "b d", until pruning leaves only the second.
fn run<T: Owned>(make: fn(Str) -> T, name: fn(T) -> Text) {
  var beam = Tails<T>.new()
  _ = beam.advance([Child { parent: 0, item: make("a") }, Child { parent: 0, item: make("b") }])
  _ = beam.advance([Child { parent: 0, item: make("c") }, Child { parent: 1, item: make("d") }])
  last = name(beam.get(0, 1) else panic("it isn't released yet"))
  parting = beam.parting(0, 1)
  pruned = beam.prune(0, [0.1, 0.9])
  released = pruned.released.map(name).join(" ")
  Console.print("{last} {parting} {pruned.dropped} {beam.survivors()} {released}")
}

// This is proved from the package's claims, so the release has to prove those for Text.
fn next_words(edit beam: Tails<Text>, take children: List<Child<Text>>) -> List<Text> {
  claim if succeeds { identical((old beam).released() + result, beam.history(0)) }

  released = beam.advance(children)
  released + beam.tail(0)
}

fn main() {
  run(text => Text(text), text => text)
  run(text => Word { spelling: text, weight: 0.5 }, word => word.spelling)
  run(text => Permit { holder: text }, permit => permit.holder)

  var beam = Tails<Text>.new()
  Console.print(next_words(edit beam, [Child { parent: 0, item: "e" }]).join(" "))

  var words = Tails<Word>.new()
  word = Word { spelling: "f", weight: 0.5 }
  _ = words.advance([Child { parent: 0, item: word }, Child { parent: 0, item: word }])
  Console.print(words.tail(1)[0].spelling)
}
END

expect_release_to_print <<'END'
c 0 [0] [1] b d
c 0 [0] [1] b d
c 0 [0] [1] b d
e
f
END
