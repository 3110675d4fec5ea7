#!/bin/sh
# Tests the CSV reader and writer that README.md gives users to copy. They aren't part of the
# package, so this takes them from README.md, and puts its tests beside them.
set -eu

. test/support/importer.sh
extract_readme_examples
mv "$(grep -l '^fn read_bands' src/example_*.stet)" src/band_table.stet

cat > src/band_table.tests <<'END'
test "any bands come back from a table as they were, even mistyped ones" (bands: List<Band>) {
  expect read_bands(write_bands(bands)) == bands
}

test "a pattern isn't dropped because its column is misspelled" {
  column = each("offset", "Offsets", " offsets", "")
  expect read_bands("from,step,origin,{column}\n200,100,0,0 20\n") fails TableError.unknown_column(
    column
  )
}

test "a pattern isn't cut short by a mistyped cell" {
  header = "from,step,origin,offsets\n"
  expect read_bands("{header}200,100,0,0 2O 50\n") fails TableError.not_an_offset("2O")
  expect read_bands("{header}200,100,0,0,20,50\n") fails csv.ParseError {
    kind: :wrong_cell_count,
    ..,
  }

  expect Scale(Rules { bands: read_bands("{header}200,100,0,\n") }) fails :offsets_empty(0)
}

test "columns may come in any order, and lines may end in CRLF" {
  bands = read_bands("offsets,origin,step,from\r\n0,0,10,100\r\n0 20 50 80,0,100,200\r\n")
  expect write_bands(bands) == "from,step,origin,offsets\n100,10,0,0\n200,100,0,0 20 50 80\n"
}

test "a header alone gives no bands" { expect read_bands("from,step,origin\n").is_empty() }

test "a table is refused if a column is missing or repeated" {
  expect read_bands("from,step\n10,5\n") fails csv.RecordError { column: "origin", .. }

  repeated = "from,step,origin,offsets,offsets\n10,5,0,0,1\n"
  expect read_bands(repeated) fails csv.ParseError { kind: :duplicate_column, .. }
}
END

stet test --thorough src/band_table.tests
