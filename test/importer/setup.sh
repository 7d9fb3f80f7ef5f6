# What the scripts that try the package from outside share. Source it from the package's folder. It
# adds the package to a new project, as a user would, and leaves the script in that project.
#
# An importer's release can stop on a proof for its own type of item, which no test or proof inside
# the package would show.
set -eu

package=$PWD
work=$(mktemp -d)
trap 'rm -rf "$work"' EXIT

cd "$work"
stet new importer tool empty
cd importer
stet add "$package" local/tails

# Writes src/main.stet from standard input, which has to define `run`. Its `main` can then call
# `run_each_kind`, to try Text, record and uncopyable items.
write_program() {
  cat > src/main.stet <<'STET'
import local/tails { Child, Tails }

data Word { spelling: Text, weight: F64 }
unique type Permit { holder: Text }

fn run_each_kind() {
  run(text => Text(text), text => text)
  run(text => Word { spelling: text, weight: 0.5 }, word => word.spelling)
  run(text => Permit { holder: text }, permit => permit.holder)
}

STET
  cat >> src/main.stet
}

# Releases src/main.stet, and compares what it prints with standard input.
expect_release_to_print() {
  cat > "$work/expected"
  test -s "$work/expected"
  stet release
  out/main > "$work/printed"
  diff "$work/expected" "$work/printed"
}

# Writes the README's examples to $work/examples/1.stet, 2.stet and so on.
extract_readme_examples() {
  mkdir "$work/examples"
  awk -v folder="$work/examples" '
    /^```$/ { file = "" }
    file { print > file }
    /^```stet$/ { file = folder "/" (++count) ".stet" }
  ' "$package/README.md"
  test -s "$work/examples/1.stet"
}
