# Reviews

## 2027-01-07, at 820790b
One bug, which stops an importer's build. No call gave a wrong answer, panicked or was slow.

### Bug: since bands got offsets, an importer can't read or save them as CSV
**Input.** A program that has added this package:

```stet
import csv { Csv }
import format
import local/step_bands { Band, Rules, Scale }

data Row { band: format.Flat<Band> }
Row is Csv

fn main() {
  rows = csv.decode<Row>("from,step,origin\n10,5,0\n", ',')
  scale = Scale(Rules { bands: rows.map(row => row.band.value) })
  Console.print("{scale.snap(23, :down) else 9999}")
  var w = csv.Writer.for_programs(',')
  w.write_header<Row>()
  for row in rows { w.write_record(row) }
  Console.print(w.take_text())
}
```

**The right answer.** It prints 20 and then the table, as it does with the package at 25056d8, before offsets. NOTES.md says "An importer can save its rules in any format", and the ticket for patterns said that "rules written as today need no edit".

**What happened.** `stet build` refuses both the read and the write: "This is about `Band`, inside `Row`. This format has no list or tuple, and the type contains one." No data is lost, but nothing in README.md or NOTES.md warns of this.

### For the owner to decide
The first two are the open questions in NOTES.md, and only arise on a scale that doesn't allow 0.
1. **A snap toward zero can turn a sale into a larger purchase.** On 10 through 50 by 5, -7 snaps to 10, while 7 gives none. That follows the ticket's rule, but not its aim of cutting a request back, and the caller isn't warned.
2. **Whether a snap crosses zero or gives none can turn on one unit.** With just -1 and 500 allowed, 499 snaps toward zero to -1. With just -2 and 500, it gives none, where the ticket's rule gives -2. That keeps the order that SPEC.md asks for.
3. **A misspelled field in saved rules drops a pattern silently.** `json.decode` reads a band with `"offset":[1]` as one with the default offsets, `[0]`. Skipping unknown fields is Stet's rule, and it has `json.decode_strict` for that, which README.md doesn't mention.

### What I tried
Each caller was in a separate project that added the package.
- 12,000 random sets of rules, against a model in Python with unbounded integers. About 2,000 were faulty, and the rest were asked every call at 30 numbers each. They had bands that span all the Ints, the largest steps and origins, patterns, overlapping stretches, ties, gaps around zero, and moves just short of, onto and past an end. Every answer and refusal matched.
- A thousand to a million each of offsets, extras and stretches, with the last two sorted, reversed, identical, rising then falling, and scattered. Building took at most 0.6 s, and a call under a microsecond on average. `band_at` on 4 million offsets took 3 ms unoptimized, for the copy that README.md mentions.
- A scale with all 2^64 values as a constant, a move of 2^63 steps down, several tasks reading one scale, and editing a copy of a scale's rules.
- Saving rules, a direction, a move and a count as JSON and bytes, inside the importer's own record. They read back, and every copy that was cut short was refused. Rules need that record around them, since `json.encode(rules)` doesn't compile. This toolchain has no TOML, YAML or CBOR to try.
- README.md's three examples as shown, the demo, and the package's tests as JavaScript.
- Each rule that README.md calls proved, against its claims. They hold, but the claim about mirrored snaps also leaves out any scale that allows the lowest Int.
