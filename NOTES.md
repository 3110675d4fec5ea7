# Notes

## Open questions about the spec
None.

## Rules that must always hold
1. The allowed values are exactly those that my bands and extras give, less what I forbade. I'm never handed any other.
2. Snapping gives me the closest allowed value in the direction that I chose, so an allowed value stays as it is. Toward zero, that's the closest one from zero through my number, including both, or none if there isn't one.
3. Snapping never reverses the order of two numbers.
4. A move takes exactly the steps that I asked for, with no allowed value skipped, or tells me that an end stopped it.
5. Stepping up and then down by the same count brings me back, unless I was told of an end.
6. A count is exact, however far apart the two numbers are, and takes no longer when they're far apart.
7. No number, however large or small, makes the package overflow or crash.
8. A pattern gives exactly the allowed values, snaps, moves and counts that I'd get by listing every one of its values by hand. Nothing that cuts a repeat shifts or restarts it.
9. A mistyped pattern is refused, and I'm told where its first mistake is. My offsets are never sorted, wrapped or merged.
10. The time and memory for building follow the size of my rules as written, with each offset counted once, however often a pattern repeats or is cut. Other calls are logarithmic in that size, apart from copying the offsets that they return.
11. A snap toward zero never crosses zero or moves away from it, on any scale. On a scale whose values mirror each other around zero, a number and its negative snap toward zero to a value and its negative, or both to none.
12. Rules that I save come back equal, pattern included, or I'm refused, if I read them as README.md shows. That holds through a browser too, if every number that I wrote is smaller in size than 2^53. A pattern is never dropped to fit a table.
13. Rules and directions that I saved with an earlier version still open with the same meaning, and my program still builds if it recorded their types as JSON or bytes.
14. If I trust a published release, I can assume the claims of its public calls. Only a law that compares several calls is left for me to prove.

## Other rules
- Forbidden beats extra. To keep one value, forbid the stretches on each side of it.
- A move from a number that isn't allowed is refused, since it couldn't be undone.
- A move that lands exactly on the highest or lowest value has arrived. Only a move that an end cuts short is reported.
- A count includes both ends, and is 0 if they're reversed.
- A move's number of steps is an Int. So on a scale with 2^63 values or more, a count may not fit in one move, and a move of exactly 2^63 steps down takes two moves to undo.
- A scale may have no bands, or allow nothing at all. On one that allows nothing, every snap is none and every count is 0.
- An importer can save its rules as JSON or bytes, and its bands as CSV through a row type of its own. Saving matters more than printing a whole band, so it prints a band's fields.
