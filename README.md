# rings
A circular grid whose rings hold different numbers of cells, for round mazes, dials and rotating sensors. Angles are exact fractions of a turn, so nothing drifts, and no angle falls between two cells.

Add it to a Stet program with `stet add PATH/TO/THIS/FOLDER local/rings`.

```stet
import local/rings { Arc, Cell, Grid, Turn }

fn main() {
  // Three rings of 3, 9 and 16 cells, which all hold 0. You can also list the counts yourself.
  var radar = Grid(rings.square_counts(3), 0)

  // Spread a reading over a sweep that crosses angle 0. Small amounts share out coarsely, so pick a
  // fine unit: this is one echo, counted in thousandths.
  sweep = Arc.between(Turn.degrees(355), Turn.degrees(15))
  rings.spread(edit radar, 2, sweep, 1000)

  // A ring carries its values as it turns.
  radar.rotate(2, Turn(1, 4))
  Console.print("{radar.at(2, Turn.degrees(0))} {radar.at(2, Turn.degrees(90))}")

  for neighbor in radar.outward(Cell(1, 0)) {
    Console.print("cell {neighbor.cell.index} shares {neighbor.shared}")
  }
}
```
That prints:
```text
0 750
cell 12 shares 1/16 of a turn from 0
cell 13 shares 7/144 of a turn from 1/16
```
demo/ is a larger program, which draws a round maze and its solution as an SVG. Build it with `stet build demo/main.stet -o tmp/maze`, and run `tmp/maze 7 > maze.svg`, where 7 is a seed.

## The calls
Ring 0 is the innermost. A ring's cells are equal arcs, numbered from 0 in the direction of increasing angle, which is called forward. Whether that's clockwise is up to your drawing. An arc holds its start but not its end, and an angle may be negative or more than a turn.

| Call | What it does |
|-|-|
| `square_counts(ring_count, hole_radius = 0, thickness = 1)` | Returns counts that keep cells roughly square. For one cell in the middle, put `[1] +` before counts that have a hole. |
| `Grid(counts, value)`, `Grid.filled_by(counts, cell => …)` | Makes a grid. It fails if a count is below 1, or more than a list can hold. |
| `ring_count()`, `cell_count(ring)`, `cells()` | Describe it. |
| `has_ring(ring)`, `has(cell)` | Say whether it's there. Any other call panics on a ring or a cell that isn't. |
| `at(ring, angle)`, `value(cell)` | Return a value, which you can assign to or change in place. |
| `cell_at(ring, angle)`, `arc(cell)` | Go from an angle to its cell, and from a cell to its arc. |
| `inward(cell)`, `outward(cell)` | List the neighbors in an adjacent ring, each with its `cell` and the `shared` arc. |
| `next(cell)`, `previous(cell)` | Step sideways in a ring. |
| `neighbors(cell)` | Lists the neighbors on all sides, once each. |
| `wide_neighbors(cell, least)` | Lists those of them that are wide enough for a door, in the same order. |
| `wedge(arc)`, `cells_in(ring, arc)` | List the cells that an arc overlaps, in every ring or in one, in the order that it reaches them. |
| `cover(ring, arc)` | Lists the cells of `cells_in`, each as its `cell` and the exact `length` of its overlap. |
| `rotate(ring, amount)`, `rotate_cells(ring, cells)`, `set_rotation(ring, angle)`, `rotation(ring)` | Turn a ring. Its cells keep their indexes and values, and get new arcs and neighbors. |
| `Turn(1, 4)`, `Turn.degrees(90)`, `Turn.nearest(radians, steps_per_turn)` | Make a fraction of a turn. It has `numerator`, `denominator`, `plus`, `minus`, `times`, `is_less_than` and `radians`. |
| `Arc(start, length)`, `Arc.between(from, to)` | Make an arc of 0 to 1 turn. It has `start`, `end`, `length` and `has(angle)`. |
| `Width(1, 2)` | Makes an exact fraction of a cell. It has `numerator` and `denominator`. |

Lookups and rotations take constant time, about 0.2 µs for one of each. A list takes time in proportion to its length, plus the number of rings for `wedge`. For `wide_neighbors`, that's the length of `neighbors`.

**A whole circle ends where it starts.** `Arc.between(from, to)` runs forward from `from` until it reaches `to`. It's empty if the two angles are equal, and it's the whole circle if `to` is a turn or more above `from`. An arc's `start` and `end` are both at least 0 and less than a turn, so a whole circle's are equal, and **the arc between a whole circle's own ends is empty.** It selects no cells, and its total is 0. The cell of a ring of one is such a circle. So to make an arc again, use its length and not its end:
```stet
whole = Arc(Turn(1, 4), Turn(1))                 // The whole circle, from a quarter turn.
also_whole = Arc.between(Turn(1, 4), Turn(5, 4))
copied = Arc(whole.start(), whole.length())      // This works for any arc.
empty = Arc.between(whole.start(), whole.end())  // Both are 1/4.
```

**In your tests,** Stet can't generate a Turn, an Arc, a Width or a Grid, or a record that holds one, such as a Neighbor. Have the test take whole numbers, and make them from those.

**Wide enough for a door.** Many neighbors meet along a sliver, and `grid.wide_neighbors(cell, Width(1, 2))` leaves out those that share less than half a cell. A width is a fraction of a cell and not an angle, so one serves from the center to the rim. An inward or outward neighbor is listed if the shared arc, as the rings are turned now, is at least that fraction of **the narrower of the two cells**. So a door is there from both sides or from neither. The neighbors in the cell's own ring are always listed. A width of 0 or less leaves no neighbor out, and one above 1 leaves only those in the cell's own ring. Up to 1/2, every cell keeps a door to each adjacent ring. Above that, two rings may have no door between them.

**How fine a fraction can be.** Fractions have 64-bit terms, and a call that would need more fails with `FractionOverflow` and changes nothing. The two fractions that a call combines need a common denominator below 2^63, even if the answer would reduce. So do the edges of two adjacent rings, where the start of a ring of one cell counts as an edge. So turn rings by multiples of one step, such as an encoder's 1/4096, and rotation can't fail as long as the steps per turn times the two counts, or a lone ring's count, stays below that. Lookups, wedges and neighbors never fail, however fine the angle.

## Sharing amounts out
These are for grids of Int, so they're functions of `rings` and not methods. They follow each ring's present rotation.

| Call | What it does |
|-|-|
| `spread(edit grid, ring, arc, amount)` | Lays the amount along the arc, and adds to each cell the units that fall in it. |
| `total(grid, ring, arc)` | Returns the sum of the ring's units that lie in the arc. |
| `pour(source, from, edit target, to)` | Adds to each cell of the target's ring `to` the total of the source's ring `from` over that cell's arc. The source keeps its values. |
| `pour_within(edit grid, from, to)` | Does the same in one grid, which `pour` would have to copy. A ring that's poured into itself doubles. |

An amount of N along an arc is N units, one at the middle of each of N equal parts. A unit on an edge belongs to what starts there, and the units of -N each count -1. A cell's value lies in that way along the whole of the cell, so a total over the arc of a spread needn't be its amount.

**Small amounts share out coarsely,** since a unit is never split. An amount of 1 all goes to the cell at the arc's middle, however many cells the arc overlaps. So pick a fine unit, such as thousandths of a reading. That costs nothing: time grows with the cells overlapped, or for a pour with the two counts, and never with the amounts.

A call that's refused changes nothing, and fails with the first of these that applies:

| Failure | When |
|-|-|
| `FractionOverflow` | It's too fine: the arc's ends and the ring's edges, or the two rings' edges, have no common denominator below 2^63. That goes for `cover` too, and for an empty arc. Adjacent rings are never too fine to pour. |
| `EmptyArc` | A spread's arc is empty, and its amount isn't 0. |
| `ValueOverflow` | It's too large: a cell's new value, or the total returned, doesn't fit in 64 bits. A sum along the way may be of any size. |

## What's proved
These hold for any counts and rotations. They're proved for grids of Int, and grids of other values run the same code. proved.stet states the main ones in terms of the calls above.

**Cells and values**
- A ring's cells are equal arcs that follow one another from its `rotation`. Every angle is in exactly one of them, which is the one that `cell_at` returns.
- `at` reads that cell's value. Assigning to `at` or `value` changes that one value, and no other value or arc.
- `Grid(counts, value)` has those counts and that value, with no ring turned. It's only refused for a bad count, which it names, or for adjacent counts with no common multiple below 2^63.
- `cells` lists each cell once.
- With `square_counts`, a cell's width halfway across its ring is 0.87 to 1.17 times the ring's thickness.

**Neighbors and wedges**
- Inward and outward neighbors are mutual, and both name the same shared arc.
- A shared arc is exactly the angles that the two cells have in common, and is never just a point.
- A cell's shared arcs with an adjacent ring cover its own arc, with no gap and no overlap.
- `neighbors` is mutual too. It lists, once each, the cells of adjacent rings that share more than a point with the cell, and the other cells of its ring that share an edge with it. It lists no others.
- `wide_neighbors` lists, once each, the neighbors in the cell's own ring, and those whose shared arc is at least the given fraction of the narrower cell. It lists no others. A width of 0 or less leaves no neighbor out, and one above 1 leaves only those in the cell's own ring.
- Wide neighbors are mutual, and a greater width never adds one.
- A wedge has each cell that it overlaps, once, and no other. `Arc` and `Arc.between` make the arc that was asked for, even across angle 0.

**Rotation**
- `rotate` and `rotate_cells` turn a ring by exactly the amount, and `set_rotation` turns it exactly to the angle. Its `rotation`, its cells' arcs, and what `cell_at` and `at` find all move together.
- A rotation changes no value and no other ring, and one that's refused changes nothing.
- A rotation is accepted if the amount and the ring's edges have a common denominator below 2^63, and also have one with each adjacent ring's edges.
- If every ring of a grid is only ever turned by whole cells or by multiples of the same step, no rotation is refused, within the limit under "How fine a fraction can be".

**Covers and amounts**
- A cover lists the cells of `cells_in`, in that order. Each length is exactly that cell's overlap, and they add up to the arc's length.
- A spread, a total and a pour give just what placing every unit by itself would. A spread or a pour changes no other ring's values, and turns no ring.
- A spread changes its ring's sum by exactly the amount, and a pour changes the target's by exactly the source's. If every angle is in exactly one of some arcs, their totals add up to the ring's sum.
- These calls are refused just when the table of failures says, and then change nothing.

**Fractions**
- A Turn's `plus`, `minus` and `times` are exact, and succeed at least when the unreduced answer fits in 64 bits.
- Equal Turns compare as equal. Any two arcs with the same start and length are the same value, so they compare as equal, and every call treats them alike.
- A Width is exactly the fraction that it was made from.

**Time and panics**
- A rotation allocates no memory, and looks for a common divisor at most four times. That it takes constant time is only tested.
- No lookup, wedge, list of neighbors or wide neighbors, rotation, cover, spread, total or pour panics, for a ring or a cell that's there. Nor does any call on a Turn or an Arc, given a denominator or a number of steps above 0. Running out of memory isn't covered.

**Only tested**
- The order of lists, mostly against a model that paints each ring degree by degree, and the order in which `filled_by` makes values.
- That a width of 1/2 leaves a door to each adjacent ring, and that equal Widths compare as equal.
- That `plus` can add up a cell's shared lengths, and just where a rotation, `plus`, `minus` or `times` starts to be refused.
- Conversion to and from radians, and how a Turn and an Arc print.
- The time that calls take. test/large.stet runs a million rotations, lookups, short lists, and small covers, spreads, totals and pours against a deadline, both in a ring of ten million cells and in a grid of a million rings. A cover, spread, total or pour over ten million cells takes under a second, and listing ten million wide neighbors takes about a second and a half.
- That a program that says `must not panic` can make any mix of calls. In a new project, test/mixes.sh proves programs with every call and with drawn sets of them, for four types of value, and test/no_panic.sh releases and runs four more.
- That a program's own claims can rely on those in rings.stet. test/importer.sh proves four samples, with grids of Text and of Int.
- That the first ordinary `stet prove` passes after a program changes its type of value. test/reprove.sh tries that with an empty cache, in a plain program and in one with claims about every call.
- That a user's tests can't generate an arc, which test/equal_arcs.sh tries.
