#!/bin/sh
# Releases and runs every example in README.md, as an importer.
. test/importer/setup.sh

extract_readme_examples
for example in "$work"/examples/*.stet; do
  echo "The README's example $(basename "$example" .stet) prints what its comments say."
  cp "$example" src/main.stet
  sed -n 's|.*Console\.print.*  // ||p' "$example" | expect_release_to_print
done
