#!/bin/sh
# Runs each example in README.md as it's shown, in a new project that has added this package.
set -eu

. test/support/importer.sh

awk '/^```/ { file = ($0 == "```stet") ? "src/example_" ++n ".stet" : ""; next }
  file { print > file }' "$package/README.md"

# Our other tests build on copies of the examples, which mustn't drift from them.
copies=$(cat "$package"/tests/*.tests)
for example in src/example_*.stet; do
  stet test "$example"
  case $copies in
    *"$(grep -v '^import ' "$example")"*) ;;
    *) echo "tests/ has no copy of this example:"; cat "$example"; exit 1 ;;
  esac
done
