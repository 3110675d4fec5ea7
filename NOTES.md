# Notes

## Open questions about the spec
None.

## Rules that must always hold
1. The allowed values are exactly those that my bands and extras give, less what I forbade, and I'm never handed any other. A pattern gives the same values, snaps, moves and counts as listing every one of its values by hand. Nothing that cuts a repeat shifts or restarts it.
2. Snapping gives me the closest allowed value in the direction that I chose, or none if there isn't one, so an allowed value stays as it is. Toward zero, it only looks from zero through my number, including both, so it never crosses zero or moves away from it. If my values mirror each other around zero, a number and its negative snap toward zero to a value and its negative, or both to none.
3. Snapping never reverses the order of two numbers.
4. A move takes exactly the steps that I asked for, with no allowed value skipped, or tells me that an end stopped it. So stepping up and then down by the same count brings me back, unless I was told of an end.
5. A count is exact, however far apart the two numbers are.
6. No number, however large or small, makes the package overflow or crash.
7. A mistyped pattern is refused, and I'm told where its first mistake is. My offsets are never sorted, wrapped or merged.
8. The time and memory for building follow the size of my rules as written, with each offset counted once, however often a pattern repeats or is cut. Other calls are logarithmic in that size, apart from copying the offsets that they return, and take no longer when their numbers are far apart.
9. Rules that I save come back equal, pattern included, or I'm refused, if I read them as README.md shows. That holds through a browser too, if every number that I wrote is smaller in size than 2^53. A pattern is never dropped to fit a table.
10. Rules and directions that I saved with an earlier version still open with the same meaning, and my program still builds if it recorded their types as JSON or bytes.
11. If I trust a published release, I can assume the claims of its public calls. Only a law that compares several calls is left for me to prove.

## Other rules
- A move that lands exactly on the highest or lowest value has arrived. Only a move that an end cuts short is reported.
- A move's number of steps is an Int. So on a scale with 2^63 values or more, a count may not fit in one move, and a move of exactly 2^63 steps down takes two moves to undo.
- A scale may have no bands, or allow nothing at all. On one that allows nothing, every snap is none and every count is 0.
