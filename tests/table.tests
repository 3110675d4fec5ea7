// Reading and writing bands as a CSV table.
import csv { Csv }
import format
import step_bands { Band, Rules, Scale }

data Row { band: format.Flat<Band> }
Row is Csv

fn read_bands(text: Str) -> List<Band> { csv.decode<Row>(text, ',').map(row => row.band.value) }

fn write_bands(bands: [Band]) -> Text {
  var writer = csv.Writer.for_programs(',')
  writer.write_header<Row>()
  for band in bands { writer.write_record(Row { band: format.Flat(band) }) }
  writer.take_text()
}

test "a table without patterns" {
  text = "from,step,origin\r\n10,5,0\r\n"
  bands = read_bands(text)
  expect Scale(Rules { bands }).snap(23, :down) == 20
  expect write_bands(bands) == text
}

test "a table with a pattern" {
  band = Band { from: 200, step: 100, origin: 0, offsets: [0, 20, 50, 80] }
  bands = read_bands(write_bands([band]))
  expect bands == [band]
  expect Scale(Rules { bands }).snap(235, :down) == 220
}

test "any bands come back from a table as they were, even mistyped ones" (bands: List<Band>) {
  expect read_bands(write_bands(bands)) == bands
}

test "a pattern isn't dropped because its column is misspelled" {
  column = each("offset", "Offsets", " offsets", "")
  expect read_bands("from,step,origin,{column}\n200,100,0,0 20\n") fails _
}
