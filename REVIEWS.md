# Reviews

## 2027-01-07, at 820790b
One bug, which stops an importer's build. No call gave a wrong answer, panicked or was slow.

### Bug: since bands got offsets, an importer can't read or save them as CSV
**Input.** A program that has added this package:

```stet
import csv { Csv }
import format
import local/step_bands { Band, Rules, Scale }

data Row { band: format.Flat<Band> }
Row is Csv

fn main() {
  rows = csv.decode<Row>("from,step,origin\n10,5,0\n", ',')
  scale = Scale(Rules { bands: rows.map(row => row.band.value) })
  Console.print("{scale.snap(23, :down) else 9999}")
  var w = csv.Writer.for_programs(',')
  w.write_header<Row>()
  for row in rows { w.write_record(row) }
  Console.print(w.take_text())
}
```

**The right answer.** It prints 20 and then the table, as it does with the package at 25056d8, before offsets. NOTES.md says "An importer can save its rules in any format", and the ticket for patterns said that "rules written as today need no edit".

**What happened.** `stet build` refuses both the read and the write: "This is about `Band`, inside `Row`. This format has no list or tuple, and the type contains one." No data is lost, but nothing in README.md or NOTES.md warns of this.

### For the owner to decide
The first two are the open questions in NOTES.md, and only arise on a scale that doesn't allow 0.
1. **A snap toward zero can turn a sale into a larger purchase.** On 10 through 50 by 5, -7 snaps to 10, while 7 gives none. That follows the ticket's rule, but not its aim of cutting a request back, and the caller isn't warned.
2. **Whether a snap crosses zero or gives none can turn on one unit.** With just -1 and 500 allowed, 499 snaps toward zero to -1. With just -2 and 500, it gives none, where the ticket's rule gives -2. That keeps the order that SPEC.md asks for.
3. **A misspelled field in saved rules drops a pattern silently.** `json.decode` reads a band with `"offset":[1]` as one with the default offsets, `[0]`. Skipping unknown fields is Stet's rule, and it has `json.decode_strict` for that, which README.md doesn't mention.

### What I tried
Each caller was in a separate project that added the package.
- 12,000 random sets of rules, against a model in Python with unbounded integers. About 2,000 were faulty, and the rest were asked every call at 30 numbers each. They had bands that span all the Ints, the largest steps and origins, patterns, overlapping stretches, ties, gaps around zero, and moves just short of, onto and past an end. Every answer and refusal matched.
- A thousand to a million each of offsets, extras and stretches, with the last two sorted, reversed, identical, rising then falling, and scattered. Building took at most 0.6 s, and a call under a microsecond on average. `band_at` on 4 million offsets took 3 ms unoptimized, for the copy that README.md mentions.
- A scale with all 2^64 values as a constant, a move of 2^63 steps down, several tasks reading one scale, and editing a copy of a scale's rules.
- Saving rules, a direction, a move and a count as JSON and bytes, inside the importer's own record. They read back, and every copy that was cut short was refused. Rules need that record around them, since `json.encode(rules)` doesn't compile. This toolchain has no TOML, YAML or CBOR to try.
- README.md's three examples as shown, the demo, and the package's tests as JavaScript.
- Each rule that README.md calls proved, against its claims. They hold, but the claim about mirrored snaps also leaves out any scale that allows the lowest Int.

## 2027-01-07, a second review, at 7933aed
No new bug. The code hasn't changed since the review above, so its CSV bug and its three questions still stand. I looked at what it didn't: upgrading, publishing, importers' own proofs, and callers in other languages.

### For the owner to decide
1. **Going back to a build from before offsets isn't safe for saved rules.** That build reads JSON with a pattern and silently drops it. On a band from 200 with step 100, origin 0 and offsets 0, 20, 50, 80, it snaps 235 down to 200, and not 220. It refuses today's bytes, even for a band with no pattern. Nothing promises a rollback, and `stet accept` warns an importer who has recorded its saved types, but README.md is silent.
2. **Rules with no upper end don't survive a trip through JavaScript's JSON.** They're saved with `"through":9223372036854775807`, which `JSON.parse` and `JSON.stringify` turn into 9223372036854776000. Reading that back fails with `"rules.through": is out of range`, for a field that the user never set. That would hit a settings page, even if all of its own numbers are small.
3. **`stet publish` passes, but with 32 `not-assumed` warnings on proved.stet.** It says that programs which trust the package will then have to prove every claim that they rely on. Mine could, with no proof steps.

### What I tried
Each caller was in a separate project that added the package.
- Rules built from a known answer. I chose 6,608 sets of values, and then wrote each as a mix of patterns, even bands, extras and stretches. They were every subset of nine neighbors at 0, ±2^31, ±2^32, ±2^53 and both ends of the Ints, and 2,000 scattered sets. Every call matched at 133,386 numbers, in an importer of the published archive that was built for Python, JavaScript and Wasm.
- Upgrading an importer that had accepted its saved types before offsets. It passes check and accept, and its old bytes give the same answers. An importer that matches `Band { from, step, origin }` has to add `..`, as the compiler tells it.
- An importer with its own claims, that a bid stays within its limit and that a raise is higher. It releases with no `must` line, and with each of `must not panic`, `must terminate` and `must only panic explicitly` alone. `stet prove deps` passes there too.
- Changing, taking or replacing a built scale's `rules`, and a constant with faulty rules. None of them compiles.
- JSON rules with a null, a fraction, a repeated field, a missing end or empty offsets. Each is refused, and says where. A misspelled `forbidden` is skipped, so its values become allowed, which widens question 3 of the review above.
- Memory and repeated use. A million each of patterned bands, extras and stretches together took 0.8 s and 369 MB, ten times the memory for a tenth of that. Case 7 of the patterns ticket stayed at 13 MB over 300 rebuilds, and as a constant it compiles in a second. In an optimized build, a million `band_at` calls on 100,000 offsets took under 0.1 s.
