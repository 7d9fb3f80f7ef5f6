#!/bin/sh
# As test/importers.sh, for what the README says about ruling out panics. The package's own
# `claim never panics` doesn't show what an importer's release will accept.
set -eu

package=$PWD
work=$(mktemp -d)
trap 'rm -rf "$work"' EXIT

cd "$work"
stet new importer tool empty
cd importer
stet add "$package" local/tails

awk '/^## / { inside = $0 == "## Ruling out panics" } inside' "$package/README.md" > "$work/advice"

echo "The README has a program that rules out panics, which prints what its comments say."
awk '/^```$/ { inside = 0 } inside; /^```stet$/ { inside = 1 }' "$work/advice" > src/main.stet
grep -q 'claim never panics' src/main.stet
stet release
out/main > "$work/printed"
sed -n 's|.*Console\.print.*  // ||p' src/main.stet | diff - "$work/printed"

echo "It makes every call that the package has."
calls=$(sed -n 's/^pub fn Tails\.\([a-z_]*\).*/\1/p' "$package"/*.stet)
test -n "$calls"
for call in $calls; do
  grep -q "\.$call(" src/main.stet || { echo "It doesn't call $call."; exit 1; }
done

echo "Under 'must not panic', it's rejected for just the calls that the README names."
sed -e 's/^must only panic explicitly$/must not panic/' -e '/claim never panics/d' src/main.stet > "$work/strict"
mv "$work/strict" src/main.stet

# A release is rejected for the same calls, but only names the first five.
if stet prove -v > "$work/rejection" 2>&1; then exit 1; fi
sed -n 's/.* unproved: `\([a-z_]*\)` may panic.*/\1/p' "$work/rejection" | sort -u > "$work/rejected"
test -s "$work/rejected"
sed -n "s/.*\`must not panic\` can't call \([^.]*\)\..*/\1/p" "$work/advice" \
  | grep -o '`[a-z_]*`' | tr -d '`' | sort | diff "$work/rejected" -
