# Notes

## Open questions about the spec
- **Is an extra value inside a forbidden stretch allowed?** We say no, since handing out a forbidden value does more harm than missing an extra one. To keep one value, forbid the stretches on each side of it.
- **Can a move start from a number that isn't allowed?** We say no, since the move couldn't be undone. The caller snaps first, and so chooses the direction.
- **Has a move that lands exactly on the highest or lowest value "reached an end"?** We say no, since it took all of its steps and can be undone. Only a move that an end cuts short is reported.
- **Does "between two numbers" include them, and may they come in either order?** We include both. If the first is above the second the count is 0, so that `count(bid + 1, budget)` is 0 once the budget is spent.
- **Does "any number of steps" go beyond an Int?** We say no. On a scale with 2^63 values or more, a count may not fit in one move, and a move of exactly 2^63 steps down takes two moves to undo. The alternative is to make `steps` and `steps_taken` i128s, which a caller would then have to convert.

## Rules that must always hold
1. The allowed values are exactly those that my bands and extras give, less what I forbade. I'm never handed any other.
2. Snapping gives me the closest allowed value in the direction that I chose, so an allowed value stays as it is.
3. Snapping never reverses the order of two numbers.
4. A move takes exactly the steps that I asked for, with no allowed value skipped, or tells me that an end stopped it.
5. Stepping up and then down by the same count brings me back, unless I was told of an end.
6. A count is exact, however far apart the two numbers are, and takes no longer when they're far apart.
7. No number, however large or small, makes the package overflow or crash.

## Other rules
- A scale may have no bands, or allow nothing at all. On one that allows nothing, every snap is none and every count is 0.
