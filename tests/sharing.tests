// Sharing amounts out, by a spread, a total or a pour.

import rings { Arc, Cell, EmptyArc, FractionOverflow, Grid, Turn, ValueOverflow }
import rings { pour, pour_within, spread, total }
import ./helpers { between, highest, lowest, refusal_of }

fn ring_of(values: [Int]) -> Grid<Int> { Grid.filled_by([values.size], cell => values[cell.index]) }

fn values_of(grid: Grid<Int>, ring: Int = 0) -> List<Int> {
  List.filled_by(grid.cell_count(ring), index => grid.value(Cell(ring, index)))
}

test "a spread shares an amount out by overlap, and its negative takes it back" {
  var grid = Grid([8], 0)
  spread(edit grid, 0, between(350, 50), 100)
  expect values_of(grid) == [75, 8, 0, 0, 0, 0, 0, 17]

  // Each cell's value lies along the whole cell, so some of it is now outside the arc.
  expect total(grid, 0, between(350, 50)) == 80
  spread(edit grid, 0, between(350, 50), -100)
  expect grid == Grid([8], 0)
}

test "a cell gets the units at both ends of a long arc" {
  var grid = Grid([4], 0)
  spread(edit grid, 0, between(60, 30), 11)
  expect values_of(grid) == [2, 3, 3, 3]
}

test "a unit on an edge goes to the cell that starts there, whatever its sign" {
  var grid = Grid([4], 0)
  spread(edit grid, 0, between(45, 135), 3)
  expect values_of(grid) == [1, 2, 0, 0]
  spread(edit grid, 0, between(45, 135), -1)
  expect values_of(grid) == [1, 1, 0, 0]
}

test "an empty arc refuses any amount but 0" {
  var grid = Grid([4], 0)
  expect spread(edit grid, 0, between(45, 45), each(5, -1, lowest)) fails EmptyArc {}
  spread(edit grid, 0, between(45, 45), 0)
  expect grid == Grid([4], 0)
}

test "the largest amounts are spread exactly" {
  var grid = Grid([3, 1], 0)
  spread(edit grid, 0, between(0, 360), highest)
  expect values_of(grid) == [3074457345618258602, 3074457345618258603, 3074457345618258602]
  spread(edit grid, 0, between(0, 360), lowest)
  expect values_of(grid) == [-1, 1, -1]
  spread(edit grid, 1, Arc(Turn(-1, highest), Turn(1)), lowest)
  expect values_of(grid, 1) == [lowest]
}

test "a spread that one cell can't hold changes no cell" {
  (full, amount) = each((highest, 4), (lowest, -4))
  var grid = ring_of([0, 0, full, 0])
  expect spread(edit grid, 0, between(0, 360), amount) fails ValueOverflow {}
  expect values_of(grid) == [0, 0, full, 0]
}

test "a spread needs a common denominator, whatever its amount" {
  sliver = Arc(Turn(0), Turn(1, 1 << 62))
  var four = Grid([4], 0), three = Grid([3], 0)
  spread(edit four, 0, sliver, 9)
  expect values_of(four) == [9, 0, 0, 0]
  expect spread(edit three, 0, sliver, each(9, 0)) fails FractionOverflow {}
  expect three == Grid([3], 0)
}

test "an empty arc can be too fine as well" {
  point = Arc(Turn(1, 1 << 62), Turn(0))
  var grid = Grid([3], 0)
  expect grid.cover(0, point) fails FractionOverflow {}
  expect total(grid, 0, point) fails FractionOverflow {}
  expect spread(edit grid, 0, point, each(0, 5)) fails FractionOverflow {}
}

test "a total adds up the units in an arc" {
  grid = ring_of([10, 20, 30, -7])
  expect total(grid, 0, between(315, 30)) == -1
  expect total(grid, 0, between(30, 315)) == 54
  expect total(grid, 0, between(45, 45)) == 0
}

test "the value of a ring's only cell lies forward from that cell's start" {
  var grid = ring_of([1])
  grid.rotate(0, Turn.degrees(90))
  expect total(grid, 0, between(270, 271)) == 1 and total(grid, 0, between(271, 270)) == 0
}

test "a total is refused if it doesn't fit, but not for a sum along the way" {
  expect total(ring_of([highest, 1, -2]), 0, between(0, 360)) == highest - 1
  expect total(ring_of([highest, 1, 0]), 0, between(0, 360)) fails ValueOverflow {}
  expect total(ring_of([lowest, lowest, highest, 1]), 0, between(0, 360)) == lowest
  expect total(ring_of([lowest, -1]), 0, between(0, 360)) fails ValueOverflow {}
}

test "a total needs a common denominator" {
  expect total(Grid([3], 0), 0, Arc(Turn(0), Turn(1, 1 << 62))) fails FractionOverflow {}
}

test "a pour adds the source's total over each cell, and follows the source's rotation" {
  (degrees, expected) = each((0, [8, 14, 19, 24]), (45, [17, 9, 16, 23]))
  var source = ring_of([10, 20, 31]), target = Grid([4], 1)
  source.rotate(0, Turn.degrees(degrees))
  pour(source, 0, edit target, 0)
  expect values_of(target) == expected

  var grid = Grid.filled_by([3, 5, 4], cell => if cell.ring == 0 { source.value(cell) } else { 1 })
  grid.rotate(0, Turn.degrees(degrees))
  pour_within(edit grid, 0, 2)
  expect values_of(grid, 2) == expected
  expect values_of(grid, 0) == [10, 20, 31] and values_of(grid, 1) == [1, 1, 1, 1, 1]
}

test "pouring a ring into itself doubles its values" {
  var grid = ring_of([10, 20, 31])
  grid.rotate(0, each(Turn(0), Turn(1, 1 << 61)))
  pour_within(edit grid, 0, 0)
  expect values_of(grid) == [20, 40, 62]
}

test "a pour is refused if a new value doesn't fit, but not for a sum along the way" {
  var target = ring_of([lowest])
  pour(ring_of([highest, highest, 1]), 0, edit target, 0)
  expect values_of(target) == [highest]

  var grid = ring_of([1, each(highest, lowest)])
  before = copy grid
  expect pour_within(edit grid, 0, 0) fails ValueOverflow {}
  expect pour(before, 0, edit grid, 0) fails ValueOverflow {}
  expect grid == before
}

test "a pour can be too fine for two rings, unless they're adjacent" {
  var grid = Grid([4, 2, 3], 12), other = Grid([3], 12)
  grid.rotate(0, Turn(1, 1 << 62))
  before = copy grid
  expect pour(grid, 0, edit other, 0) fails FractionOverflow {}
  expect pour_within(edit grid, 0, 2) fails FractionOverflow {}
  expect pour_within(edit grid, 2, 0) fails FractionOverflow {}
  expect grid == before and other == Grid([3], 12)

  pour_within(edit grid, 0, 1)
  expect values_of(grid, 1) == [36, 36]
}

test "a whole circle ends where it starts, so the arc between its own ends is empty" {
  grid = Grid([1, 8], 10)
  whole = grid.arc(Cell(0, 0))
  expect total(grid, 1, whole) == 80
  expect whole.start() == Turn(0) and whole.end() == Turn(0)
  expect total(grid, 1, Arc.between(whole.start(), whole.end())) == 0
  expect total(grid, 1, Arc(whole.start(), whole.length())) == 80
}

test "an arc between two angles that are a turn apart is the whole circle" {
  grid = Grid([1, 8], 10)
  whole = Arc.between(Turn(1, 4), Turn(5, 4))
  expect whole == Arc(Turn(1, 4), Turn(1))
  expect total(grid, 1, whole) == 80
  expect grid.wedge(whole) == [Cell(0, 0)] + [2, 3, 4, 5, 6, 7, 0, 1].map(index => Cell(1, index))
}

fn sum_of(grid: Grid<Int>, ring: Int) -> i128 {
  grid.cells().filter(cell => cell.ring == ring).sum(cell => i128(grid.value(cell)))
}

// No model can place this many units, so this checks the rules directly. The common denominator is
// just below 2^63, and the amounts are as large as they come.
test "nothing is lost at any amount and fraction" (amount: Int, turns: [Int; 2], cuts: [Int; 2]) {
  steps = highest / 77
  var grid = Grid([7, 11], 0)
  for ring, size in turns { grid.rotate(ring, Turn(size, steps)) }
  from = Turn(cuts[0].floor_mod(steps), steps)
  to = Turn(cuts[1].floor_mod(steps), steps)
  span = Arc.between(from, to)
  rest = if from == to { Arc(from, Turn(1)) } else { Arc.between(to, from) }

  var covered = Turn(0)
  for found in grid.cover(0, rest) { covered = covered.plus(found.length) }
  expect covered == rest.length()

  spread(edit grid, 0, rest, amount)
  pour_within(edit grid, 0, 1)
  for ring in 0..2 {
    expect sum_of(grid, ring) == amount
    expect total(grid, ring, span) + total(grid, ring, rest) == amount
  }
}

test "each refusal says what was wrong" {
  var grid = Grid([2], highest)
  expect refusal_of(() => spread(edit grid, 0, between(0, 0), 5))
    == "an empty arc can't hold any amount but 0"

  expect refusal_of(() => spread(edit grid, 0, between(0, 360), 5))
    == "a cell's value or a total would need more than 64 bits"

  expect refusal_of(() => grid.rotate(0, Turn(1, highest)))
    == "an exact fraction of a turn would need more than 64 bits"
}

test "a copy is turned and poured without changing the original" {
  values: List<Int> = [7, -3, 0, 12, -8]
  original = Grid.filled_by([5, 2], cell => if cell.ring == 0 { values[cell.index] } else { 0 })
  var grid = copy original
  grid.rotate(1, Turn(1, 8))
  pour_within(edit grid, 0, 1)
  expect values_of(grid, 1) == [1, 7]
  expect grid.inward(Cell(1, 1)).map(found => (found.cell, found.shared)) == [
    (Cell(0, 3), Arc(Turn(5, 8), Turn(7, 40))),
    (Cell(0, 4), Arc(Turn(4, 5), Turn(1, 5))),
    (Cell(0, 0), Arc(Turn(0), Turn(1, 8))),
  ]

  expect values_of(original, 1) == [0, 0] and original.rotation(1) == Turn(0)
}
