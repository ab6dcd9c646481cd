# Reviews

## 2027-01-09, at ed49ad8
One bug, which stops a caller's release. No wrong answer was found.

### Bug: a `must not panic` program can't set a value, list neighbors and call `cover`
**Input.** In a new project (`stet new . tool empty`, then `stet add` this package as local/rings), run `stet release` with this src/main.stet:
```stet
must not panic

import local/rings { Arc, Cell, Grid, Turn }

fn main() {
  var grid = Grid([4, 8], 0)
  if not grid.has(Cell(1, 0)) { return }
  grid.at(1, Turn(0)) = 1
  Console.print("{grid.neighbors(Cell(1, 0))}")
  Console.print("{grid.cover(1, Arc(Turn(0), Turn(1, 3)))}")
}
```
**Right answer.** It's released. README.md says that a program that says `must not panic` can make every call, and that no cover panics for a ring that's there (as does rule 12 in NOTES.md).

**What happened.** The release wasn't built, and `stet prove --thorough` says NOT READY for the same guard:
```text
src/main.stet:10:24: error: unproved: `cover` may panic, and `must not panic` covers everything that this code calls. It reaches an unproved guard at deps/local.rings/arc.stet:181, and 1 other place that may panic.
release: FAILED at src/main.stet:10:24 (unproved).
```
- It takes all three kinds of call, in any of the three orders tried: an assignment to `at` or `value`; `neighbors`, `wide_neighbors` or `inward`; and `cover`. With one kind left out, the proof passes. No program in test/importer.sh has all three.
- Grids of Text, F64 and a record fail in the same way.
- In such a program, `spread`, `total`, `pour` and `pour_within` are rejected too, though they pass once `cover` is taken out.
- The program never does panic: a plain build prints the right answers, and with `must only panic explicitly` it's released.

### For the owner to decide
Each of these is as README.md or NOTES.md says, but could hurt a user.
- **A whole circle's own ends make an empty arc, without warning.** In `Grid([1, 8], 10)`, let `a` be the central cell's arc. Ring 1's total over `a` is 80, but over `Arc.between(a.start(), a.end())` it's 0, and that wedge has no cells. Only NOTES.md gives the rule.
- **Turning by varied fractions is soon refused, and can block the next ring.** In `Grid([3, 9], 0)`, turn ring 1 by 16/1000, 16/1001 and so on, as a dial whose period drifts would. The eighth turn fails with `FractionOverflow`, and then so does turning ring 0 by 1/4096.
- **Doors can be slivers, or all be gone, where counts aren't square.** In `Grid([4, 4000], 0)`, cell 0.0 has 1,000 outward doors at a width of 1, each 1/1000 of its own arc (the open question in NOTES.md). Two rings of 6, one turned by 30 degrees, have no door between them at 51/100.
- **A count that's too large for memory ends the program.** `Grid([1 << 40], 0)` runs out of memory, and isn't refused as a bad count.

### Tried, with nothing found
- A million random calls from another project, against an exact model in Python that was written for this review. Answers, the order of lists and refusals all agreed. They covered rings of 1 to 24 cells, counts that shrink outward, angles on an edge and a hair off it, widths at and beside a shared arc's, denominators near 2^63, the largest amounts, pours into the same ring and grid, and copies of a grid.
- Grids of lists, floats, a unique type and other grids; cells, Turns and arcs in a Set; `Turn.nearest` on huge, tiny and infinite angles; and the README's example.
- Time, in rings of a thousand cells and of three million. Rotations, lookups, short lists and small pours took about the same in both. The wide neighbors of all 3.1 million cells of 1,000 square rings took 1.7 s.
- A user's own claims that neighbors and wide neighbors are mutual, which proved.
- The demo, with 151 seeds and four bad arguments. Every route reaches the center and crosses no wall.

## 2027-01-09, at 630a24e
A second look, at how the package behaves in a caller's project. One small bug, which only shows in a caller's tests. No wrong answer was found in a running program. The bug above is still there.

### Bug: in a caller's generated tests, equal arcs compare as unequal
**Input.** In a new project that has this package as local/rings, run `stet test` with this src/main.stet:
```stet
import local/rings { Arc }

fn main() {}

test "an arc equals one with its start and length" (a: Arc) {
  expect a == Arc(a.start(), a.length())
}
```
**Right answer.** It passes, or else Stet declines to generate an Arc, as it does a Turn, a Width and a Grid. NOTES.md says that two arcs are equal if their starts and lengths are, and README.md calls that proved.

**What happened.** The test fails:
```text
 left: Arc { first: 0, size: 0, ticks: 2 }
right: Arc { first: 0, size: 0, ticks: 1 }
```
- It isn't only empty arcs. A generated `Arc { first: 0, size: 2, ticks: 18 }` prints just as `Arc(Turn(0), Turn(1, 9))` does, but a Set holds them as two.
- Refusals differ too. With `--thorough`, `Grid([7], 0).cover(0, a)` was refused for a generated empty arc at angle 0, and accepted for the arc made from its start and length.
- So a caller's correct code can fail its tests, which stops its release. Generating numbers and making the arc from them avoids it. Outside a test, such an arc couldn't be made by a literal, an assignment to a field, JSON or a call from JavaScript.

### For the owner to decide
- **`stet prove` can blame this package after a caller changes its grid's value type.** Prove a program with no `must` line that makes `Grid([4, 8], 0)` and prints `grid.neighbors(Cell(1, 0))`. Change the `0` to `(0, 0.5)`, and prove again. It exits with 7, and says of rings.stet:360 that "This claim may be false". A call to `cover` adds ring.stet:76. It happened for several types that hadn't been proved on this machine before, though not for all. A second run passes, and `--thorough` and a release passed at once. It looks like the toolchain's brief search after an edit, so it isn't counted as a bug.
- **A Grid, a Turn or an Arc can't be saved as JSON, and README.md doesn't say how to save one.** A caller has to store the counts, rotations and values, and rebuild the grid. Grids also can't be compared with `==`, and a Width can't be printed. The compiler reports each of these.

### Tried, with nothing found
- JavaScript and Wasm builds of a caller. 200,000 random calls, with terms up to 2^63, printed the same as a native build. Small calls took about as long in a ring of three million cells as in one of a thousand.
- 219 `must not panic` programs, each with one call or a random mix, in five value types. None had all three kinds of call from the bug above, and all were proved. README.md's example is released under either `must` line.
- Releases of 23 plain callers, with values such as Maps, arrays, ranged and unique types and stored functions, and with grids in a constant, a Frozen, a generic function and tasks. `filled_by` was also given closures that draw random numbers.
- Hidden copies, in 15 calls that read a grid while they change it or its list, such as `spread(edit grid, 1, grid.arc(cell), grid.value(cell))`. None was slowed by rings of a million cells.
- Eight callers' own claims about making a grid, covers, spreads, wide neighbors, arcs and Turns, which all proved. `stet release` of the package and `stet prove deps` in a caller both pass.
