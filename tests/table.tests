// Reading and writing bands as a CSV table. This starts with the example in README.md.
import csv { Csv }
import step_bands { Band, Rules, Scale }

data Row { from: Int, step: Int, origin: Int, offsets: Text = "0" }
Row is Csv

type TableError = unknown_column(Text) | not_an_offset(Text)

fn read_bands(text: Str) -> List<Band> {
  // Otherwise a misspelled "offsets" would be skipped, and its patterns lost.
  for name in csv.named_reader(text, ',').names {
    if not csv.column_names<Row>().has(name) { fail TableError.unknown_column(name) }
  }

  rows = csv.decode<Row>(text, ',', csv.RecordOptions { allow_missing: ["offsets"] })
  rows.map(row => {
    offsets =
      row.offsets.words().map(word => word.to_int() else fail TableError.not_an_offset(word))
    Band { from: row.from, step: row.step, origin: row.origin, offsets }
  })
}

fn write_bands(bands: [Band]) -> Text {
  // The last column is only left out if no band needs it.
  width = if bands.all(band => band.offsets == [0]) { 3 } else { 4 }
  var writer = csv.Writer.for_programs(',', line_ending: :lf)
  writer.write_row(csv.column_names<Row>()[..width])
  for band in bands {
    offsets = band.offsets.map(offset => "{offset}").join(" ")
    cells: List<Text> = ["{band.from}", "{band.step}", "{band.origin}", offsets]
    writer.write_row(cells[..width])
  }

  writer.take_text()
}

test "a table without patterns" {
  text = "from,step,origin\n10,5,0\n"
  bands = read_bands(text)
  expect Scale(Rules { bands }).snap(23, :down) == 20
  expect write_bands(bands) == text
}

test "a table with a pattern" {
  bands: List<Band> = [
    Band { from: 100, step: 10, origin: 0 },
    Band { from: 200, step: 100, origin: 0, offsets: [0, 20, 50, 80] },
  ]

  text = write_bands(bands)
  expect text == "from,step,origin,offsets\n100,10,0,0\n200,100,0,0 20 50 80\n"
  expect read_bands(text) == bands
  expect Scale(Rules { bands: read_bands(text) }).snap(235, :down) == 220
}

test "any bands come back from a table as they were, even mistyped ones" (bands: List<Band>) {
  expect read_bands(write_bands(bands)) == bands
}

test "a pattern isn't dropped because its column is misspelled" {
  column = each("offset", "Offsets", " offsets", "")
  expect read_bands("from,step,origin,{column}\n200,100,0,0 20\n") fails TableError.unknown_column(
    column
  )
}

test "a pattern isn't cut short by a mistyped cell" {
  header = "from,step,origin,offsets\n"
  expect read_bands("{header}200,100,0,0 2O 50\n") fails TableError.not_an_offset("2O")
  expect read_bands("{header}200,100,0,0,20,50\n") fails csv.ParseError {
    kind: :wrong_cell_count,
    ..,
  }

  expect Scale(Rules { bands: read_bands("{header}200,100,0,\n") }) fails :offsets_empty(0)
}
