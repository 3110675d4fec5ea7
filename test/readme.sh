#!/bin/sh
# Runs each example in README.md as it's shown, in a new project that has added this package.
set -eu

package=$PWD
project=$(mktemp -d)
trap 'rm -rf "$project"' EXIT
cd "$project"

stet new . tool empty > /dev/null
stet add "$package" local/step_bands

awk '/^```/ { file = ($0 == "```stet") ? "src/example_" ++n ".stet" : ""; next }
  file { print > file }' "$package/README.md"

# Our other tests build on copies of the examples, which mustn't drift from them.
copies=$(cat "$package"/tests/*.tests)
for example in src/example_*.stet; do
  stet test "$example"
  case $copies in
    *"$(grep -v '^import ' "$example")"*) ;;
    *) echo "tests/ has no copy of this example:"; cat "$example"; exit 1 ;;
  esac
done

# README.md says that this doesn't build. If it did, it might write the band without its pattern.
cat > src/main.stet <<'END'
import csv { Csv }
import format
import local/step_bands { Band }

data Row { band: format.Flat<Band> }
Row is Csv

fn main() {
  var writer = csv.Writer.for_programs(',')
  writer.write_header<Row>()
  band = Band { from: 200, step: 100, origin: 0, offsets: [0, 20] }
  writer.write_record(Row { band: format.Flat(band) })
  Console.print(writer.take_text())
}
END

stet run src/main.stet 2>&1 | grep "This format has no list or tuple"
