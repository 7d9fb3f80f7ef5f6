#!/bin/sh
# Checks that README.md names just the calls that an importer under `must not panic` is rejected
# for. The package's own `claim never panics` doesn't show what an importer's release will accept.
. test/importer/setup.sh

echo "The README has a program that rules out panics in another way. test/readme.sh runs it."
extract_readme_examples
example=$(grep -l '^must only panic explicitly$' "$work"/examples/*.stet)
grep -q 'claim never panics' "$example"

echo "It makes every call that the package has."
calls=$(sed -n 's/^pub fn Tails\.\([a-z_]*\).*/\1/p' "$package"/*.stet)
test -n "$calls"
for call in $calls; do
  grep -q "\.$call(" "$example" || { echo "It doesn't call $call."; exit 1; }
done

echo "Under 'must not panic', it's rejected for just the calls that the README names."
sed -e 's/^must only panic explicitly$/must not panic/' -e '/claim never panics/d' "$example" > src/main.stet

# A release is rejected for the same calls, but only names the first five.
if stet prove -v > "$work/rejection" 2>&1; then exit 1; fi
sed -n 's/.* unproved: `\([a-z_]*\)` may panic.*/\1/p' "$work/rejection" | sort -u > "$work/rejected"
test -s "$work/rejected"
sed -n "s/.*\`must not panic\` can't call \([^.]*\)\..*/\1/p" "$package/README.md" \
  | grep -o '`[a-z_]*`' | tr -d '`' | sort | diff "$work/rejected" -
