#!/bin/sh
# Tests the CSV reader and writer that README.md gives users to copy. They aren't part of the
# package, so this takes them from README.md, and puts its tests beside them.
set -eu

. test/support/importer.sh
extract_readme_examples
mv "$(grep -l '^fn read_bands' src/example_*.stet)" src/band_table.stet

cat > src/band_table.tests <<'END'
test "any bands come back from a table as they were, even mistyped ones" (bands: List<Band>) {
  expect read_bands(write_bands(bands)) == bands
}

test "a pattern isn't dropped because its column is misspelled" {
  column = each("offset", "Offsets", " offsets", "")
  expect read_bands("from,step,origin,{column}\n200,100,0,0 20\n") fails TableError.unknown_column(
    column
  )
}

test "a pattern isn't cut short by a mistyped cell" {
  header = "from,step,origin,offsets\n"
  expect read_bands("{header}200,100,0,0 2O 50\n") fails TableError.not_an_offset("2O")
  expect read_bands("{header}200,100,0,0,20,50\n") fails csv.ParseError {
    kind: :wrong_cell_count,
    ..,
  }

  expect Scale(Rules { bands: read_bands("{header}200,100,0,\n") }) fails :offsets_empty(0)
}
END

stet test --thorough src/band_table.tests
