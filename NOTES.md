# Notes

## Open questions about the spec
- **What does rotating a ring move?** The spec doesn't say whether a ring turns only by whole cells. Here it turns by any exact fraction, like a real dial. A cell keeps its index and its value, and its arc and its neighbors change.
- **How fine may a fraction be?** Rotation can only take constant time if fractions have a fixed size, so their terms are 64-bit integers. A call that would need more fails, and never rounds.
- **Which cells does a wedge select?** Those that it overlaps by more than a point, even if they stick out of it. That matches the spec's rule for neighbors.

## Rules that must always hold
1. Every angle belongs to exactly one cell in each ring.
2. If one cell is another's neighbor, the reverse is true too, and both name the same shared arc.
3. A cell's shared arcs with an adjacent ring add up exactly to its own arc.
4. Cells that meet only at a point are never neighbors, and cells that share more always are.
5. A wedge selects each cell that it overlaps once, and no others, even if it crosses the starting angle.
6. Rotating a ring turns it by exactly the amount given, in constant time, and changes no value and no other ring. A rotation that's refused changes nothing.
