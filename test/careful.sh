#!/bin/sh
# As test/importers.sh, for what the README says about ruling out panics. The package's own
# `claim never panics` doesn't show what an importer's release will accept.
set -eu

package=$PWD
work=$(mktemp -d)
trap 'rm -rf "$work"' EXIT

cd "$work"
stet new importer tool empty
cd importer
stet add "$package" local/tails

awk '/^## / { inside = $0 == "## Ruling out panics" } inside' "$package/README.md" > "$work/advice"

echo "The README has a program that rules out panics, which prints what its comments say."
awk '/^```$/ { inside = 0 } inside; /^```stet$/ { inside = 1 }' "$work/advice" > src/main.stet
grep -q 'claim never panics' src/main.stet
stet release
out/main > "$work/printed"
sed -n 's|.*Console\.print.*  // ||p' src/main.stet | diff - "$work/printed"
