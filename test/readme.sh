#!/bin/sh
# Runs each example in README.md as it's shown, in a new project that has added this package.
set -eu

. test/support/importer.sh
extract_readme_examples

for example in src/example_*.stet; do
  stet test --thorough "$example"
done
