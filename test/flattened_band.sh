#!/bin/sh
# README.md says that a band can't be flattened into a CSV row. If this program built, it might
# write the band without its pattern.
set -eu

. test/support/importer.sh

cat > src/main.stet <<'END'
import csv { Csv }
import format
import local/step_bands { Band }

data Row { band: format.Flat<Band> }
Row is Csv

fn main() {
  var writer = csv.Writer.for_programs(',')
  writer.write_header<Row>()
  band = Band { from: 200, step: 100, origin: 0, offsets: [0, 20] }
  writer.write_record(Row { band: format.Flat(band) })
  Console.print(writer.take_text())
}
END

stet run src/main.stet 2>&1 | grep "This format has no list or tuple"
