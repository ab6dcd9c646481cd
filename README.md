# rings
This package gives a Stet program a circular grid whose rings hold different numbers of cells. It's for round mazes, dials and rotating sensors, whose outer rings need more cells than their inner ones if all the cells are to be of similar size.

You keep a value in each cell, and look it up by ring and angle. You can list a cell's neighbors, select a wedge, and turn any ring in constant time. Angles are exact fractions of a turn, so nothing drifts, and no angle falls between two cells.

## Getting started
Add the package to your program with `stet add PATH/TO/THIS/FOLDER local/rings`. Then put this in src/main.stet, and run it with `stet run`.

```stet
import local/rings { Arc, Cell, Grid, Turn }

fn main() {
  // Three rings of 3, 9 and 16 cells. You can also list the counts yourself.
  var dial = Grid(rings.square_counts(3), "empty")

  // A ring carries its values as it turns.
  dial.at(2, Turn.degrees(0)) = "key"
  dial.rotate(2, Turn(1, 4))
  Console.print("{dial.at(2, Turn.degrees(0))} at 0, {dial.at(2, Turn.degrees(90))} at 90")

  // Cell 0 of ring 1 meets two cells of ring 2.
  for neighbor in dial.outward(Cell(1, 0)) {
    Console.print("cell {neighbor.cell.index} shares {neighbor.shared}")
  }

  // A wedge may cross angle 0.
  wedge = dial.wedge(Arc.between(Turn.degrees(350), Turn.degrees(10)))
  Console.print(wedge.map(cell => "{cell.ring}.{cell.index}").join(" "))
}
```
It prints:
```text
empty at 0, key at 90
cell 12 shares 1/16 of a turn from 0
cell 13 shares 7/144 of a turn from 1/16
0.2 0.0 1.8 1.0 2.11 2.12
```
Ring 0 is the innermost. A ring's cells are equal arcs, numbered from 0 in the direction of increasing angle, which is called forward. Whether that's clockwise is up to your drawing. An arc holds its start but not its end, and an angle may be negative or more than a turn.

demo/ is a larger program, which draws a round maze and its solution as an SVG. Build it with `stet build demo/main.stet -o tmp/maze`, and run `tmp/maze 7 > maze.svg`, where 7 is a seed.

## The calls
| Call | What it does |
|-|-|
| `square_counts(ring_count, hole_radius = 0, thickness = 1)` | Returns counts that keep cells roughly square. For one cell in the middle, put `[1] +` before counts that have a hole. |
| `Grid(counts, value)`, `Grid.filled_by(counts, cell => …)` | Make a grid, with one value in every cell or with a value for each. |
| `ring_count()`, `cell_count(ring)`, `cells()` | Describe it. |
| `has_ring(ring)`, `has(cell)` | Say whether it's there. Any other call panics on a ring or a cell that isn't. |
| `at(ring, angle)`, `value(cell)` | Return a value, which you can assign to or change in place. |
| `cell_at(ring, angle)`, `arc(cell)` | Go from an angle to its cell, and from a cell to its arc. |
| `inward(cell)`, `outward(cell)` | List the neighbors in an adjacent ring, each with its `cell` and the `shared` arc. |
| `next(cell)`, `previous(cell)` | Step sideways in a ring. |
| `neighbors(cell)` | Lists the neighbors on all sides, once each. |
| `wide_neighbors(cell, least)` | Lists those of them that are wide enough for a door, in the same order. |
| `wedge(arc)`, `cells_in(ring, arc)` | List the cells that an arc overlaps, in every ring or in one, in the order that it reaches them. |
| `cover(ring, arc)` | Lists the cells of `cells_in`, each as its `cell` and the exact `length` of its overlap. |
| `rotate(ring, amount)`, `rotate_cells(ring, cells)`, `set_rotation(ring, angle)`, `rotation(ring)` | Turn a ring by any exact fraction, by whole cells or to an angle, and say where its cell 0 starts. Its cells keep their indexes and values, and get new arcs and neighbors. |
| `Turn(1, 4)`, `Turn.degrees(90)`, `Turn.nearest(radians, steps_per_turn)` | Make a fraction of a turn. It has `numerator`, `denominator`, `plus`, `minus`, `times`, `is_less_than` and `radians`. |
| `Arc(start, length)`, `Arc.between(from, to)` | Make an arc of 0 to 1 turn. It has `start`, `end`, `length` and `has(angle)`. |
| `Width(1, 2)` | Makes an exact fraction of a cell. It has `numerator` and `denominator`. |

## Finding doors
Many neighbors meet along a sliver, and `grid.wide_neighbors(cell, Width(1, 2))` leaves out those that share less than half a cell. A width is a fraction of a cell and not an angle, so one serves from the center to the rim.

An inward or outward neighbor is listed if the shared arc, as the rings are turned now, is at least that fraction of **the narrower of the two cells**. So a door is there from both sides or from neither. The neighbors in the cell's own ring are always listed.

A width of 0 or less leaves no neighbor out, and one above 1 leaves only those in the cell's own ring. Up to 1/2, every cell keeps a door to each adjacent ring. Above that, two rings may have no door between them.

## Sharing amounts out
A grid of Int can share a whole amount, such as a sensor's reading, among the cells along an arc, without losing any of it.

```stet
import local/rings { Arc, Grid, Turn }

fn main() {
  // This is one echo, counted in thousandths, over a sweep that crosses angle 0.
  var radar = Grid([3, 9, 16], 0)
  rings.spread(edit radar, 2, Arc.between(Turn.degrees(355), Turn.degrees(15)), 1000)
  Console.print("{radar.at(2, Turn.degrees(355))} {radar.at(2, Turn.degrees(0))}")
}
```
It prints:
```text
250 750
```
These calls are only for grids of Int, so they're functions of `rings` and not methods. They follow each ring's present rotation.

| Call | What it does |
|-|-|
| `spread(edit grid, ring, arc, amount)` | Lays the amount along the arc, and adds to each cell the units that fall in it. |
| `total(grid, ring, arc)` | Returns the sum of the ring's units that lie in the arc. |
| `pour(source, from, edit target, to)` | Adds to each cell of the target's ring `to` the total of the source's ring `from` over that cell's arc. The source keeps its values. |
| `pour_within(edit grid, from, to)` | Does the same in one grid, which `pour` would have to copy. A ring that's poured into itself doubles. |

An amount of N along an arc is N units, one at the middle of each of N equal parts. A unit on an edge belongs to what starts there, and the units of -N each count -1. A cell's value lies in that way along the whole of the cell, so a total over the arc of a spread needn't be its amount.

**Small amounts share out coarsely,** since a unit is never split. An amount of 1 all goes to the cell at the arc's middle, however many cells the arc overlaps. So pick a fine unit, such as thousandths of a reading. That costs nothing, since large amounts take no more time than small ones.

## A whole circle ends where it starts
`Arc.between(from, to)` runs forward from `from` until it reaches `to`. It's empty if the two angles are equal, and it's the whole circle if `to` is a turn or more above `from`.

An arc's `start` and `end` are both at least 0 and less than a turn, so a whole circle's are equal, and **the arc between a whole circle's own ends is empty.** It selects no cells, and its total is 0. The cell of a ring of one is such a circle. So to make an arc again, use its length and not its end.

```stet
import local/rings { Arc, Turn }

fn main() {
  whole = Arc(Turn(1, 4), Turn(1))
  Console.print("{Arc.between(Turn(1, 4), Turn(5, 4))}")      // This is the same whole circle.
  Console.print("{Arc(whole.start(), whole.length())}")       // This copies any arc.
  Console.print("{Arc.between(whole.start(), whole.end())}")  // Both are 1/4, so this is empty.
}
```
It prints:
```text
1 of a turn from 1/4
1 of a turn from 1/4
0 of a turn from 1/4
```

## When a call is refused
A call that's refused changes nothing, and fails with the first of these that applies.

| Failure | When |
|-|-|
| `InvalidCount` | A new grid has a count that's below 1, or more than a list can hold. |
| `InvalidLength` | A new arc's length is below 0 or above 1 turn. |
| `FractionOverflow` | It's too fine, which the next section explains. |
| `EmptyArc` | A spread's arc is empty, and its amount isn't 0. |
| `ValueOverflow` | It's too large: a cell's new value, or the total returned, doesn't fit in 64 bits. A sum along the way may be of any size. |

### How fine a fraction can be
Fractions have 64-bit terms. A call that would need more is refused as too fine, and never rounds. Lookups, wedges and neighbors never fail, however fine the angle.

- The two fractions that a call combines need a common denominator below 2^63, even if the answer would reduce.
- So do the edges of two adjacent rings, where the start of a ring of one cell counts as an edge.
- For a cover, a spread or a total, so do the arc's ends and the ring's edges, even if the arc is empty.
- For a pour, so do the two rings' edges. Adjacent rings are therefore never too fine to pour.

**Turn rings by multiples of one step,** such as an encoder's 1/4096. Rotation then can't fail, as long as the steps per turn times any two adjacent counts, or a lone ring's count, stays below 2^63. Varied fractions soon reach the limit: in rings of 3 and 9 cells, turning the outer one by 16/1000, 16/1001 and so on is refused at the eighth turn.

## How long calls take
Lookups and rotations take constant time, about 0.2 µs for one of each. A list takes time in proportion to its length, plus the number of rings for `wedge`. For `wide_neighbors`, that's the length of `neighbors`. The time for a spread or a total grows with the cells overlapped, and for a pour with the two counts, but never with the amounts.

A cover, spread, total or pour over ten million cells takes under a second, and listing ten million wide neighbors takes about a second and a half.

## Writing your own tests
Stet can't generate a Turn, an Arc, a Width or a Grid, or a record that holds one, such as a Neighbor. Have your test take whole numbers, and make them from those.

## What's proved
These hold for any counts and rotations. They're proved for grids of Int, and grids of other values run the same code. proved.stet states the main ones in terms of the calls above.

**Cells and values**
- A ring's cells are equal arcs that follow one another from its `rotation`. Every angle is in exactly one of them, which is the one that `cell_at` returns.
- `at` reads that cell's value. Assigning to `at` or `value` changes that one value, and no other value or arc.
- `Grid(counts, value)` has those counts and that value, with no ring turned. It's only refused for a bad count, which it names, or for adjacent counts with no common multiple below 2^63.
- `cells` lists each cell once.
- With `square_counts`, a cell's width halfway across its ring is 0.87 to 1.17 times the ring's thickness.

**Neighbors and wedges**
- Inward and outward neighbors are mutual, and both name the same shared arc.
- A shared arc is exactly the angles that the two cells have in common, and is never just a point.
- A cell's shared arcs with an adjacent ring cover its own arc, with no gap and no overlap.
- `neighbors` is mutual too. It lists, once each, the cells of adjacent rings that share more than a point with the cell, and the other cells of its ring that share an edge with it. It lists no others.
- `wide_neighbors` lists, once each, the neighbors in the cell's own ring, and those whose shared arc is at least the given fraction of the narrower cell. It lists no others. A width of 0 or less leaves no neighbor out, and one above 1 leaves only those in the cell's own ring.
- Wide neighbors are mutual, and a greater width never adds one.
- A wedge has each cell that it overlaps, once, and no other. `Arc` and `Arc.between` make the arc that was asked for, even across angle 0.

**Rotation**
- `rotate` and `rotate_cells` turn a ring by exactly the amount, and `set_rotation` turns it exactly to the angle. Its `rotation`, its cells' arcs, and what `cell_at` and `at` find all move together.
- A rotation changes no value and no other ring, and one that's refused changes nothing.
- A rotation is accepted if the amount and the ring's edges have a common denominator below 2^63, and also have one with each adjacent ring's edges.
- If every ring of a grid is only ever turned by whole cells or by multiples of the same step, no rotation is refused, within the limit under "How fine a fraction can be".

**Covers and amounts**
- A cover lists the cells of `cells_in`, in that order. Each length is exactly that cell's overlap, and they add up to the arc's length.
- A spread, a total and a pour give just what placing every unit by itself would. A spread or a pour changes no other ring's values, and turns no ring.
- A spread changes its ring's sum by exactly the amount, and a pour changes the target's by exactly the source's. If every angle is in exactly one of some arcs, their totals add up to the ring's sum.
- These calls are refused just when "When a call is refused" says, and then change nothing.

**Fractions**
- A Turn's `plus`, `minus` and `times` are exact, and succeed at least when the unreduced answer fits in 64 bits.
- Equal Turns compare as equal. Any two arcs with the same start and length are the same value, so they compare as equal, and every call treats them alike.
- A Width is exactly the fraction that it was made from.

**Time and panics**
- A rotation allocates no memory, and looks for a common divisor at most four times. That it takes constant time is only tested.
- No lookup, wedge, list of neighbors or wide neighbors, rotation, cover, spread, total or pour panics, for a ring or a cell that's there. Nor does any call on a Turn or an Arc, given a denominator or a number of steps above 0. Running out of memory isn't covered.

## What's only tested
**Answers**
- The order of each list is tested, mostly against a model that paints each ring degree by degree. So is the order in which `filled_by` makes values.
- Tests check that a width of 1/2 leaves a door to each adjacent ring, and that equal Widths compare as equal.
- Tests check that `plus` can add up a cell's shared lengths, and just where a rotation, `plus`, `minus` or `times` starts to be refused.
- Conversion to and from radians is tested, and so is how a Turn, an Arc and a refusal print.

**Time**
- The time that calls take is measured and not proved. A million rotations, lookups, short lists, and small covers, spreads, totals and pours have to meet a deadline, both in a ring of ten million cells and in a grid of a million rings.

**Use from your own project**
- A program that says `must not panic` can make any mix of calls. That's tested by proving programs with every call and with drawn sets of them, for four types of value, and by releasing and running four more.
- Your own claims can rely on the package's. That's tested with four sample programs, which have grids of Text and of Int.
- Your first ordinary `stet prove` passes after you change your type of value. That's tested with an empty cache, in a plain program and in one with claims about every call.
- A test confirms that your tests can't generate an arc, and another that the examples on this page print what's shown.

## Working on the package
NOTES.md has the rules that a change has to keep. Check one with `stet prove --thorough`, and then `stet test --thorough --scripts`.

| Where | What belongs there |
|-|-|
| rings.stet and grid/ | They hold the one module that users import. Each file in grid/ has the calls on one subject. |
| proved.stet | It holds the laws, which state what's promised in terms of a user's calls. |
| The other .stet files at the top | Each is a private module with one job, such as a Turn, an Arc or a ring's Shape. |
| proofs/ | It holds the lemmas, in a file for each module that needs some. |
| x.tests, beside x.stet | It tests that one module, and may use its private names. |
| tests/ | It holds the tests that use a grid as a user does. Examples go in the file that's named for their subject in grid/, and very fine turns in fine_rotations.tests. Each model has a file to itself, and shared helpers are in helpers.tests. |
| test/ | It holds the scripts, which Stet only runs from a folder of that name. They check what needs a built program or a user's own project. |

Three of the scripts list the package's calls, so add a new call to test/importer.sh, test/mixes.sh and test/reprove.sh.
