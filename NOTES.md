# Notes

## Open questions about the spec
None.

## Rules that must always hold
1. Every angle belongs to exactly one cell in each ring.
2. If one cell is another's neighbor, the reverse is true too, and both name the same shared arc. The same goes for wide neighbors, at any one width.
3. A cell's shared arcs with an adjacent ring add up exactly to its own arc, and a cover's lengths add up exactly to its arc's length.
4. Cells that meet only at a point are never neighbors, and cells that share more always are.
5. Every wide neighbor is one of the cell's neighbors, and is listed once. A greater width never adds one.
6. A wedge selects each cell that it overlaps once, and no others, even if it crosses the starting angle.
7. Rotating a ring turns it by exactly the amount given, and changes no value and no other ring.
8. No unit is lost or made up. A spread changes its ring's sum by exactly the amount, a pour changes the target's by exactly the source's, and the totals of arcs that divide the circle add up to the ring's sum.
9. Two arcs with the same start and length are equal, and get the same answer from every call.
10. A refused call changes nothing.
11. Lookups, wedges, neighbors and wide neighbors are never refused. Nor are rotations by multiples of one step, as long as the steps per turn times any two adjacent counts, or a lone ring's count, is below 2^63.
12. No call panics on a ring or a cell that's there, and a program that must not panic can be released with any mix of such calls.
13. A rotation takes constant time. The time for wide neighbors grows with the cell's number of neighbors. For a cover, a spread or a total it grows with the cells overlapped, and for a pour with the two counts, but never with the amounts.

## Other rules
- A grid may have no rings, and its counts needn't grow outward.
- No cell is its own neighbor, though `next` and `previous` return the cell itself in a ring of one.
- Cells of the innermost ring that meet only at the center aren't neighbors.
- A ring of one cell shares each neighbor's whole arc in one piece, and two such rings share the whole circle, starting at angle 0.
- A wedge selects the cells that it overlaps by more than a point, even if they stick out of it.
- If an arc overlaps a cell at both ends, a cover lists that cell once, with the two lengths added.
- The units in a ring of one cell lie forward from that cell's start, as they do in any other cell.
- Whole circles that start at different angles aren't equal, and nor are such empty arcs.
- `Turn.nearest` and `radians` compute in floats, which have about 16 digits. So beyond some 10^15 steps from angle 0, `nearest` may miss the nearest step.
