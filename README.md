# step_bands
A Stet package for scales whose step size changes from band to band, such as bid increments, dial settings and order quantities. It snaps a number to an allowed value, moves by any number of steps, and counts values without listing them.

Add it to your project with `stet add PATH/TO/THIS/FOLDER local/step_bands`.

```stet
import local/step_bands { Band, End, Rules, Scale, Stretch }

test "order quantities" {
  // Allows 1 to 9, 10, 12, 15, 20, 45, 50, 75 and 100.
  quantities = Scale(Rules {
    bands: [
      Band { from: 1, step: 1, origin: 0 },
      Band { from: 10, step: 5, origin: 0 },
      Band { from: 50, step: 25, origin: 0 },
    ],
    through: 100,
    extras: [12],
    forbidden: [Stretch { from: 25, through: 40 }],
  })

  expect quantities.band_at(17)?.step == 5
  expect quantities.snap(23, :up) == 45
  expect quantities.snap(101, :up) is none
  expect quantities.step(9, 3) == :arrived(15)
  expect quantities.step(50, 9) == :stopped_at_end(End { value: 100, steps_taken: 2 })
  expect quantities.count(10, 50) == 6
}
```

Numbers are Ints, and any Int will do. For money or other fractions, count in the smallest unit, as demo/main.stet does with a Decimal's `units`.

## Rules
| Field | Meaning |
|-|-|
| `bands` | From lowest to highest. Each governs the numbers from its `from` up to just below the next band's, and allows those that are a whole number of steps from its `origin`. So `from` itself is allowed only if it's on a step. |
| `through` | The last number that the last band governs. Leave it out for no upper end. |
| `extras` | Values that are allowed too, even outside the bands. |
| `forbidden` | Stretches, including both ends, in which nothing is allowed, not even an extra. |

Extras and stretches may come in any order, repeat and overlap.

## Calls
| Call | What it does |
|-|-|
| `Scale(rules)` | Builds a scale. It fails with a `Problem` if a step is below 1, a band doesn't start above the one before it or starts above `through`, or a stretch ends before it starts. |
| `band_at(number)` | Returns the band that governs a number, allowed or not, or none outside the bands. |
| `allows(number)` | Says whether a number is an allowed value. |
| `snap(number, direction)` | Returns the closest allowed value `:down` or `:up`, or none if there isn't one that way. `:nearest_or_down` and `:nearest_or_up` look both ways, and differ only on a tie. |
| `step(start, steps)` | Moves up, or down if `steps` is negative. It returns `:arrived(value)`, or `:stopped_at_end(end)` if the values ran out first. It fails with `NotAllowed` if `start` isn't an allowed value, so snap that first. |
| `count(from, through)` | Counts the allowed values, including both ends, and is 0 if `from` is above `through`. A `Count` is an i128, since a scale can have 2^64 values. `Int.of(count)` converts it. |

With n bands, extras and stretches in all, the work of building grows as n log n, and that of any other call as log n, however many values it crosses.

## What's proved
These hold for every scale and every Int.
- Rules are refused exactly when they have one of the mistakes above. The `Problem` names a mistake that's really there, in the first faulty band, or else in the first faulty stretch. A band whose step and start are both wrong is reported for its step.
- `band_at` finds the governing band, and `allows` accepts exactly the values that the rules describe.
- Snapping returns the closest allowed value in its direction, and none only if there isn't one. It leaves an allowed value unchanged, never reverses the order of two numbers, and never returns a forbidden value.
- A move is refused exactly when its start isn't allowed, and the refusal names that start.
- A move from an allowed value takes exactly the steps that were asked for, or else stops at the highest or lowest value and says how many it took. It never skips an allowed value, or lands on a forbidden one.
- Stepping back by the steps that were taken returns to the start. That leaves out a move that takes all of 2^63 steps down, since the count for the way back isn't an Int.
- A count equals what you'd get by trying every number in the range.
- Each of the calls above finishes, and nothing overflows or panics.
- Building goes along the scale once, in at most 2 n + 2 pieces, however the extras and stretches repeat or overlap. It stores at most one evenly spaced run for each piece, however many values there are.

### Where the proofs stop
- No limit on a call's time is proved. The count of pieces leaves out the checking and sorting that come first, and the work that's done for each piece.
- The proofs assume the claims of Stet's standard library, and that memory doesn't run out.
- `stet prove` reports some claims as proved "for calls that return". Those are all on internal helpers. Each public call is proved to finish without a panic, along with every helper that it calls.

## What's only tested
- The wording of failures.
- Speed: that building takes n log n, and that a call is quick however far apart its numbers are. test/large.stet tries a million each of bands, extras and stretches. test/large_overlaps.stet tries a million stretches that are identical, nested, staggered or inside a long one, with extras that repeat or are forbidden.
- That the claims' own definitions, such as that of an allowed value, say what this page does. tests/model.tests compares each call on a scale with a slow, plain version that doesn't use them.
- That a program which says `must not panic` and `must terminate` can be released with this package. test/strict_importer.sh releases one that makes every call.
- The example above, and the demo.

No rule relies on a check at run time, other than the refusals that are listed under Calls.
