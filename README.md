# step_bands
This is a Stet package for scales whose step size changes from band to band, such as bid increments, dial settings and order quantities. It snaps a number to an allowed value, moves by any number of steps, and counts values without listing them.

## Getting started
Add the package to your project with `stet add PATH/TO/THIS/FOLDER local/step_bands`. Describe your values as `Rules`, build a `Scale` from them once, and then ask it about any number. To run an example on this page, save it in your project as src/example.stet, and run `stet test src/example.stet`.

```stet
import local/step_bands { Band, End, Rules, Scale, Stretch }

test "order quantities" {
  // Allows 1 to 9, 10, 12, 15, 20, 45, 50, 75 and 100.
  quantities = Scale(Rules {
    bands: [
      Band { from: 1, step: 1, origin: 0 },
      Band { from: 10, step: 5, origin: 0 },
      Band { from: 50, step: 25, origin: 0 },
    ],
    through: 100,
    extras: [12],
    forbidden: [Stretch { from: 25, through: 40 }],
  })

  expect quantities.band_at(17)?.step == 5
  expect quantities.snap(23, :up) == 45
  expect quantities.snap(101, :up) is none
  expect quantities.step(9, 3) == :arrived(15)
  expect quantities.step(50, 9) == :stopped_at_end(End { value: 100, steps_taken: 2 })
  expect quantities.count(10, 50) == 6
}
```

Numbers are Ints, and any Int will do. For money or other fractions, count in the smallest unit, as demo/main.stet does with a Decimal's `units`.

## Writing the rules
`Rules` has four fields, and only `bands` is required.

| Field | Meaning |
|-|-|
| `bands` | These go from lowest to highest. Each governs the numbers from its `from` up to just below the next band's, and allows those that are its `origin`, plus a whole number of steps, plus one of its `offsets`. Those are just `[0]` if you leave them out. So `from` itself may not be allowed. |
| `through` | This is the last number that the last band governs. Leave it out for no upper end. |
| `extras` | These values are allowed too, even outside the bands. |
| `forbidden` | Nothing in these stretches is allowed, not even an extra. Each includes both of its ends. To keep one value, forbid the stretches on each side of it. |

Extras and stretches may come in any order, repeat and overlap.

## Calls
The first call builds a scale, and the others are its methods.

| Call | What it does |
|-|-|
| `Scale(rules)` | Builds a scale. It fails with a `Problem` if the rules have one of the mistakes below. The scale keeps its `rules` as they were written. |
| `band_at(number)` | Returns the band that governs a number, allowed or not, or none outside the bands. It has a copy of its offsets, as they were given. |
| `allows(number)` | Says whether a number is an allowed value. |
| `snap(number, direction)` | Returns the closest allowed value `:down` or `:up`, or none if there isn't one that way. `:nearest_or_down` and `:nearest_or_up` look both ways, and differ only on a tie. `:toward_zero` only looks from the number as far as zero. |
| `step(start, steps)` | Moves up, or down if `steps` is negative. It returns `:arrived(value)`, or `:stopped_at_end(end)` if the values ran out first. It fails with `NotAllowed` if `start` isn't an allowed value, so snap that first. |
| `count(from, through)` | Counts the allowed values, including both ends, and is 0 if `from` is above `through`. A `Count` is an i128, since a scale can have 2^64 values. `Int.of(count)` converts it. |

With n bands, offsets, extras and stretches in all, the work of building grows as n log n and its memory as n, however often a pattern repeats or is cut. The work of any other call grows as log n, however many values it crosses, apart from the offsets that `band_at` copies.

## Mistakes in the rules
Bands aren't sorted for you, and offsets aren't sorted, wrapped or merged. `Scale(rules)` refuses these mistakes, and reports the first. Bands, stretches and positions are counted from 0.

| `Problem` | The mistake |
|-|-|
| `:step_not_positive(band)` | A step is below 1. |
| `:band_out_of_order(band)` | A band doesn't start above the one before it. |
| `:band_past_end(band)` | A band starts above `through`. |
| `:offsets_empty(band)` | A band's list of offsets is empty. |
| `:offset_out_of_range(band, position)` | An offset is below 0, or isn't below the step. |
| `:offset_out_of_order(band, position)` | An offset isn't above the one before it. |
| `:stretch_reversed(stretch)` | A stretch ends before it starts. |

## Patterns
Give a band `offsets`, and its `step` becomes the length of one repeat. A saleroom that bids "by 20, 50, 80" repeats those offsets in every 100:

```stet
import local/step_bands { Band, Rules, Scale }

test "a saleroom's bids" {
  // Goes by 10 up to 200, then 220, 250, 280, 300, 320 and so on up to 500, and then by 50.
  bids = Scale(Rules {
    bands: [
      Band { from: 100, step: 10, origin: 0 },
      Band { from: 200, step: 100, origin: 0, offsets: [0, 20, 50, 80] },
      Band { from: 500, step: 50, origin: 0 },
    ],
    through: 1000,
  })

  expect bids.step(220, 1) == :arrived(250)
  expect bids.step(190, 6) == :arrived(320)
  expect bids.snap(235, :nearest_or_down) == 220
  expect bids.snap(481, :up) == 500
  expect bids.count(100, 1000) == 33
  expect bids.band_at(235)?.offsets == [0, 20, 50, 80]
}
```

- A pattern runs both ways from the origin, which is on it only if 0 is one of the offsets. There can be any number of them.
- A band's ends may cut a repeat partway. They never shift or restart the pattern, and nor do extras or forbidden stretches.
- One step of a move goes to the next allowed value, and not a whole repeat.
- To print a band, print its fields. Stet refuses `"{band}"` for a package's record that holds a list.

## Both sides of zero
`:toward_zero` gives the closest allowed value that lies from zero through the number, including both:

```stet
import local/step_bands { Band, Rules, Scale }

test "a trim dial" {
  // Goes by 5 from -20 to 20, and by 10 from there out to -100 and 100.
  dial = Scale(Rules {
    bands: [
      Band { from: -100, step: 10, origin: 0 },
      Band { from: -20, step: 5, origin: 0 },
      Band { from: 20, step: 10, origin: 0 },
    ],
    through: 100,
  })

  expect dial.snap(27, :toward_zero) == 20
  expect dial.snap(-27, :toward_zero) == -20
  expect dial.snap(-4, :toward_zero) == 0
  expect dial.snap(-250, :toward_zero) == -100
}
```

It never crosses zero, so it gives none if there's no such value. On a scale from 10 through 50, both 7 and -7 give none. If you forbid 0 on this dial, so do -4 through 4.

## What's proved
These hold for every scale and every Int.

Rules and allowed values:
- Rules are refused exactly when they have one of the mistakes that are listed under "Mistakes in the rules".
- The `Problem` names the first mistake. Bands come before stretches. Within a band, its step comes first, then its start, and then each offset in turn, whose range comes before its order.
- `band_at` finds the governing band, and `allows` accepts exactly the values that the rules describe.
- A band that's written without offsets has just the values that are a whole number of steps from its origin.
- A scale with patterns has the same allowed values, snaps, moves and counts as one that lists all of its values as extras.

Snapping:
- In all five directions, a snap only returns allowed values, leaves an allowed value unchanged, and never reverses the order of two numbers.
- Snapping down, up or to the nearest returns the closest allowed value that way, and none only if there isn't one. A tie goes the way that you chose.
- `:toward_zero` returns the closest allowed value from zero through the number, and none only if there isn't one. It never crosses zero or moves away from it.
- If the negative of every allowed value is allowed too, a number and its negative snap toward zero to a value and its negative, or both to none. The lowest Int has no negative, so this leaves out that number, and any scale that allows it.

Moving and counting:
- A move is refused exactly when its start isn't allowed, and the refusal names that start.
- A move from an allowed value takes exactly the steps that were asked for, or else stops at the highest or lowest value and says how many it took. It never skips an allowed value, or lands on a forbidden one.
- Stepping back by the steps that were taken returns to the start. That leaves out a move that takes all of 2^63 steps down, since the count for the way back isn't an Int.
- A count equals what you'd get by trying every number in the range.

Safety and size:
- Each of the calls above finishes, and nothing overflows or panics.
- A scale stores its allowed values as ranges, beside its rules and their offsets. However many values there are, it needs at most two ranges for each band, extra and stretch, and two more. Building finds them in one pass along the scale.

### What an importer can assume
A program that marks a published release as `trusted` in its package.stet assumes the claims of the calls above, and needn't prove them again.

The laws that compare several calls are proved here, in laws.stet, but an importer that relies on one has to prove it for itself. They are that snapping keeps order, that snaps toward zero are mirrored, that stepping back returns to the start, and that a pattern answers as a list of its values would.

### Where the proofs stop
- No limit is proved on the time that building or any other call takes, or on memory apart from the number of ranges.
- The proofs assume the claims of Stet's standard library, and that memory doesn't run out.
- `stet prove` reports some claims as proved "for calls that return". Those are all on internal helpers. Each public call is proved to finish without a panic, along with every helper that it calls.

## What's only tested
- The wording of failures is tested.
- Speed is tested on large scales, to check that building takes n log n, and that a call is quick however far apart its numbers are.
  - test/large.stet tries a million each of bands, extras and stretches.
  - test/large_overlaps.stet tries a million stretches that are identical, nested, staggered or inside a long one, with extras that repeat or are forbidden.
  - test/large_patterns.stet tries a million short patterns, and one of 4 million offsets that a million stretches cut, which wouldn't fit in memory if each piece had a copy.
  - test/large_dial.stet snaps toward zero in a million bands, half of them in a gap around zero.
- No proof can show that the claims' own definitions, such as that of an allowed value, say what this page does. So tests/model.tests compares each call on a scale with a slow, plain version that doesn't use them.
- Rules and directions come back equal from JSON and bytes, and rules from a browser too. Those that were saved with an earlier version still open, and a misspelled field is refused if JSON is read as shown below. tests/saving.tests checks all of that.
- An importer still builds if it recorded its saved types with an earlier version. test/recorded_importer.sh builds one.
- Bands come back from a table as they were, if it's written and read as shown below. test/csv_table.sh checks that.
- A program that says `must not panic` and `must terminate` can be released with this package. test/strict_importer.sh releases one that makes every call.
- An importer can write its own claims with the package's public definitions. test/importer_claims.sh proves some that do.
- Importers can assume a release's claims. slow/publish.sh checks that, and isn't part of `stet test --scripts`, so run it before you publish.
- The demo's output is tested, and test/readme.sh runs each example on this page as it's shown.

No rule relies on a check at run time, other than the refusals of mistaken rules and of a move from a number that isn't allowed.

## Saving rules
Rules can be saved as JSON or bytes, inside a record of your own. Read JSON with `json.decode_strict`, which refuses a field that it doesn't know:

```stet
import json { Json }
import local/step_bands { Band, Rules, Scale, Stretch }

data Settings { rules: Rules }
Settings is Json

fn save(rules: Rules) -> Text { json.encode(Settings { rules }) }

fn load(text: Str) -> Rules { json.decode_strict<Settings>(text).rules }

test "saved rules" {
  rules = Rules {
    bands: [Band { from: 200, step: 100, origin: 0, offsets: [0, 20, 50, 80] }],
    forbidden: [Stretch { from: 300, through: 300 }],
  }

  text = save(rules)
  expect load(text) == rules
  expect Scale(load(text)).snap(235, :down) == 220
  expect not Scale(load(text)).allows(300)
  expect load(text.replace("offsets", "offset")) fails json.Error { .. }
  expect load(text.replace("forbidden", "forbiden")) fails json.Error { .. }
}
```

- The ordinary ways, `json.decode` and `json.try_decode`, skip an unknown field without warning. So a misspelled `offsets` drops the pattern, `forbidden` allows what you meant to forbid, `through` removes the upper end, and `extras` loses those values.
- The JSON leaves out `through` if there's no upper end, and `extras` and `forbidden` if they're empty. So rules come back equal from a browser, so long as every number that you wrote is smaller in size than 2^53. It may round a larger one, which then reads back as another number, or is refused if that isn't an Int.

## Bands in a CSV table
A `Band` can't itself be a row, or be flattened into one with `format.Flat`, even if it has no pattern. A cell can't hold its list of offsets, so Stet refuses to build that. Use a row of your own, as here. It reads a table with or without the column `offsets`, and writes that column whenever a band has a pattern:

```stet
import csv { Csv }
import local/step_bands { Band, Rules, Scale }

data Row { from: Int, step: Int, origin: Int, offsets: Text = "0" }
Row is Csv

type TableError = unknown_column(Text) | not_an_offset(Text)

fn read_bands(text: Str) -> List<Band> {
  // Otherwise a misspelled "offsets" would be skipped, and its patterns lost.
  for name in csv.named_reader(text, ',').names {
    if not csv.column_names<Row>().has(name) { fail TableError.unknown_column(name) }
  }

  rows = csv.decode<Row>(text, ',', csv.RecordOptions { allow_missing: ["offsets"] })
  rows.map(row => {
    offsets =
      row.offsets.words().map(word => word.to_int() else fail TableError.not_an_offset(word))
    Band { from: row.from, step: row.step, origin: row.origin, offsets }
  })
}

fn write_bands(bands: [Band]) -> Text {
  // The last column is only left out if no band needs it.
  width = if bands.all(band => band.offsets == [0]) { 3 } else { 4 }
  var writer = csv.Writer.for_programs(',', line_ending: :lf)
  writer.write_row(csv.column_names<Row>()[..width])
  for band in bands {
    offsets = band.offsets.map(offset => "{offset}").join(" ")
    cells: List<Text> = ["{band.from}", "{band.step}", "{band.origin}", offsets]
    writer.write_row(cells[..width])
  }

  writer.take_text()
}

test "a table without patterns" {
  text = "from,step,origin\n10,5,0\n"
  bands = read_bands(text)
  expect Scale(Rules { bands }).snap(23, :down) == 20
  expect write_bands(bands) == text
}

test "a table with a pattern" {
  bands: List<Band> = [
    Band { from: 100, step: 10, origin: 0 },
    Band { from: 200, step: 100, origin: 0, offsets: [0, 20, 50, 80] },
  ]

  text = write_bands(bands)
  expect text == "from,step,origin,offsets\n100,10,0,0\n200,100,0,0 20 50 80\n"
  expect read_bands(text) == bands
  expect Scale(Rules { bands: read_bands(text) }).snap(235, :down) == 220
}
```

In a table that has that column, a band without a pattern needs a 0 there, since `Scale` refuses a band whose cell was empty. A table holds just the bands, so keep `through`, `extras` and `forbidden` elsewhere.

## Earlier versions
Rules and directions that you saved with an earlier version still open with the same meaning.

- Earlier versions wrote `"through":9223372036854775807` for no upper end. That still opens, but is refused if a browser has rounded it. If you recorded your saved types with one of them, run `stet accept` before your next release.
- Going back to a build from before offsets isn't safe for saved rules. It drops a pattern in the same way, from JSON or a table, and refuses today's bytes even if they have no pattern.

## Finding your way in the source
| Where | What's there |
|-|-|
| step_bands.stet | It has the public calls, and the claims about each. |
| rules.stet, validation.stet | They say what rules mean, and which are refused. |
| layout.stet, runs.stet, pattern.stet | They turn rules into sorted runs of values, and search those. |
| laws.stet | It has the laws that compare several calls. |
| proved.stet, proofs/ | The first has Stet prove the package as a whole, and the second has the steps that the prover needs. |
| tests/ | It tests the public calls, with a file for each subject. |
| test/, slow/ | They have scripts that try large scales, importing and publishing. |
