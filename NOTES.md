# Notes

## Open questions about the spec
None.

## Rules that must always hold
1. Every angle belongs to exactly one cell in each ring.
2. If one cell is another's neighbor, the reverse is true too, and both name the same shared arc. The same goes for wide neighbors, at any one width.
3. A cell's shared arcs with an adjacent ring add up exactly to its own arc.
4. Cells that meet only at a point are never neighbors, and cells that share more always are.
5. A wedge selects each cell that it overlaps once, and no others, even if it crosses the starting angle.
6. Rotating a ring turns it by exactly the amount given, in constant time, and changes no value and no other ring. A rotation that's refused changes nothing.
7. Rotations by multiples of one step are never refused, as long as the steps per turn times any two adjacent counts, or a lone ring's count, is below 2^63.
8. Lookups, wedges, neighbors and wide neighbors never fail or panic, for a ring or a cell that's there.
9. No unit is lost or made up. A spread changes its ring's sum by exactly the amount, a pour changes the target's by exactly the source's, and the totals of arcs that divide the circle add up to the ring's sum.
10. A cover's lengths add up exactly to the arc's length.
11. A refused call changes nothing.
12. A cover, a spread, a total or a pour never panics, for a ring that's there. Its time grows with the cells overlapped, or for a pour with the two counts, and never with the amounts.
13. Every wide neighbor is one of the cell's neighbors, and is listed once. Listing them takes time that grows with the cell's number of neighbors.
14. A greater width never adds a cell to the wide neighbors.
15. A program that must not panic can be released with any mix of calls, on rings and cells that are there.
16. Two arcs with the same start and length are equal, and get the same answer from every call.

## Other rules
- A ring turns by any exact fraction, and not only by whole cells.
- A call that would need fractions with more than 64-bit terms is refused, and never rounds. It may be refused for want of a common denominator though its answer would fit, and the start of a ring of one cell counts as an edge.
- A wedge selects the cells that it overlaps by more than a point, even if they stick out of it.
- A cover lists the cells that `cells_in` does, in that order, each once with the whole length of its overlap.
- An amount of N lies along an arc as N units, at the middles of N equal parts, and those of -N each count -1. A unit on an edge belongs to what starts there. A cell's value lies in that way along the cell's own arc, also in a ring of one cell.
- A spread, a total or a pour is refused as too large only if a cell's new value, or the total returned, doesn't fit in 64 bits. A spread over an empty arc is refused unless its amount is 0.
- A call that's too fine is refused as that, whatever its amount and the ring's values, and even if its arc is empty.
- A ring of one cell shares each neighbor's whole arc in one piece, and two such rings share the whole circle, starting at angle 0.
- No cell is its own neighbor, though `next` and `previous` return the cell itself in a ring of one.
- Cells of the innermost ring that meet only at the center aren't neighbors.
- Whole circles that start at different angles aren't equal, and nor are such empty arcs.
- `Turn.nearest` and `radians` compute in floats, which have about 16 digits. So beyond some 10^15 steps from angle 0, `nearest` may miss the nearest step.
- A grid may have no rings, and its counts needn't grow outward.
