# Notes

## Open questions about the spec
- **What does rotating a ring move?** The spec doesn't say whether a ring turns only by whole cells. Here it turns by any exact fraction, like a real dial. A cell keeps its index and its value, and its arc and its neighbors change.
- **How fine may a fraction be?** Rotation can only take constant time if fractions have a fixed size, so their terms are 64-bit integers. A call that would need more fails, and never rounds. So a rotation can be refused because of how finely an adjacent ring is turned.
- **Should a call succeed whenever its answer fits?** Today some are refused first. `rotate`, `plus`, `minus` and `Arc.between` need a 64-bit common denominator for the two fractions that they combine, even if the answer would reduce, or is the whole circle. And the start of a ring of one cell limits rotations as an edge would, though no shared arc ends there. Accepting these would take wider arithmetic and special cases, and would only matter where a common denominator passes 2^63.
- **Which cells does a wedge select?** Those that it overlaps by more than a point, even if they stick out of it. That matches the spec's rule for neighbors.

## Rules that must always hold
1. Every angle belongs to exactly one cell in each ring.
2. If one cell is another's neighbor, the reverse is true too, and both name the same shared arc.
3. A cell's shared arcs with an adjacent ring add up exactly to its own arc.
4. Cells that meet only at a point are never neighbors, and cells that share more always are.
5. A wedge selects each cell that it overlaps once, and no others, even if it crosses the starting angle.
6. Rotating a ring turns it by exactly the amount given, in constant time, and changes no value and no other ring. A rotation that's refused changes nothing.
7. Rotations by multiples of one step are never refused, as long as the steps per turn times any two adjacent counts, or a lone ring's count, is below 2^63.
8. Lookups, wedges and neighbors never fail or panic, for a ring or a cell that's there.

## Other rules
- A ring of one cell shares each neighbor's whole arc in one piece, and two such rings share the whole circle, starting at angle 0.
- No cell is its own neighbor, though `next` and `previous` return the cell itself in a ring of one.
- Cells of the innermost ring that meet only at the center aren't neighbors.
- `Arc.between` is empty if its two angles are equal, and is the whole circle if the second is a turn or more above the first. An empty arc selects no cells.
- Two arcs are equal if their starts and lengths are, so whole circles that start at different angles differ.
- `Turn.nearest` and `radians` compute in floats, which have about 16 digits. So beyond some 10^15 steps from angle 0, `nearest` may miss the nearest step.
- A grid may have no rings, and its counts needn't grow outward.
