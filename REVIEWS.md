# Reviews

## 2027-01-09, at ed49ad8
One bug, which stops a caller's release. No wrong answer was found.

### Bug: a `must not panic` program can't set a value, list neighbors and call `cover`
**Input.** In a new project (`stet new . tool empty`, then `stet add` this package as local/rings), run `stet release` with this src/main.stet:
```stet
must not panic

import local/rings { Arc, Cell, Grid, Turn }

fn main() {
  var grid = Grid([4, 8], 0)
  if not grid.has(Cell(1, 0)) { return }
  grid.at(1, Turn(0)) = 1
  Console.print("{grid.neighbors(Cell(1, 0))}")
  Console.print("{grid.cover(1, Arc(Turn(0), Turn(1, 3)))}")
}
```
**Right answer.** It's released. README.md says that a program that says `must not panic` can make every call, and that no cover panics for a ring that's there (as does rule 12 in NOTES.md).

**What happened.** The release wasn't built, and `stet prove --thorough` says NOT READY for the same guard:
```text
src/main.stet:10:24: error: unproved: `cover` may panic, and `must not panic` covers everything that this code calls. It reaches an unproved guard at deps/local.rings/arc.stet:181, and 1 other place that may panic.
release: FAILED at src/main.stet:10:24 (unproved).
```
- It takes all three kinds of call, in any of the three orders tried: an assignment to `at` or `value`; `neighbors`, `wide_neighbors` or `inward`; and `cover`. With one kind left out, the proof passes. No program in test/importer.sh has all three.
- Grids of Text, F64 and a record fail in the same way.
- In such a program, `spread`, `total`, `pour` and `pour_within` are rejected too, though they pass once `cover` is taken out.
- The program never does panic: a plain build prints the right answers, and with `must only panic explicitly` it's released.

### For the owner to decide
Each of these is as README.md or NOTES.md says, but could hurt a user.
- **A whole circle's own ends make an empty arc, without warning.** In `Grid([1, 8], 10)`, let `a` be the central cell's arc. Ring 1's total over `a` is 80, but over `Arc.between(a.start(), a.end())` it's 0, and that wedge has no cells. Only NOTES.md gives the rule.
- **Turning by varied fractions is soon refused, and can block the next ring.** In `Grid([3, 9], 0)`, turn ring 1 by 16/1000, 16/1001 and so on, as a dial whose period drifts would. The eighth turn fails with `FractionOverflow`, and then so does turning ring 0 by 1/4096.
- **Doors can be slivers, or all be gone, where counts aren't square.** In `Grid([4, 4000], 0)`, cell 0.0 has 1,000 outward doors at a width of 1, each 1/1000 of its own arc (the open question in NOTES.md). Two rings of 6, one turned by 30 degrees, have no door between them at 51/100.
- **A count that's too large for memory ends the program.** `Grid([1 << 40], 0)` runs out of memory, and isn't refused as a bad count.

### Tried, with nothing found
- A million random calls from another project, against an exact model in Python that was written for this review. Answers, the order of lists and refusals all agreed. They covered rings of 1 to 24 cells, counts that shrink outward, angles on an edge and a hair off it, widths at and beside a shared arc's, denominators near 2^63, the largest amounts, pours into the same ring and grid, and copies of a grid.
- Grids of lists, floats, a unique type and other grids; cells, Turns and arcs in a Set; `Turn.nearest` on huge, tiny and infinite angles; and the README's example.
- Time, in rings of a thousand cells and of three million. Rotations, lookups, short lists and small pours took about the same in both. The wide neighbors of all 3.1 million cells of 1,000 square rings took 1.7 s.
- A user's own claims that neighbors and wide neighbors are mutual, which proved.
- The demo, with 151 seeds and four bad arguments. Every route reaches the center and crosses no wall.
