// Selecting the cells that an arc overlaps, as a wedge or as a cover.

import rings { Arc, Cell, FractionOverflow, Grid, Overlap, Turn }
import ./helpers { between, highest }

test "a wedge may cross the starting angle" {
  grid = Grid([1, 4, 12], 0)
  expect grid.wedge(between(320, 10))
    == [Cell(0, 0), Cell(1, 3), Cell(1, 0), Cell(2, 10), Cell(2, 11), Cell(2, 0)]
}

test "a wedge leaves out the cells that it only touches" {
  grid = Grid([4], 0)
  expect grid.wedge(between(90, 180)) == [Cell(0, 1)]
  expect grid.wedge(between(270, 0)) == [Cell(0, 3)]
  expect grid.wedge(between(45, 45)).is_empty()
}

test "a wedge that ends in the cell where it starts has that cell once" {
  span = each(between(130, 120), between(130, 490), between(120, 480))
  expect Grid([3], 0).cells_in(0, span) == [Cell(0, 1), Cell(0, 2), Cell(0, 0)]
}

test "the thinnest wedge finds its cells, however the ring is turned" {
  var grid = Grid([7], 0)
  sliver = Turn(1, highest)
  grid.rotate(0, sliver)
  expect grid.wedge(Arc(Turn(0), sliver)) == [Cell(0, 6)]
  expect grid.wedge(Arc(Turn(0), sliver.times(2))) == [Cell(0, 6), Cell(0, 0)]
  expect grid.wedge(Arc(sliver.times(-1), Turn(1))).size == 7
}

fn overlap(index: Int, parts: Int) -> Overlap {
  Overlap { cell: Cell(0, index), length: Turn(1, parts) }
}

test "a cover has each cell's exact overlap, and follows the ring's rotation" {
  var grid = Grid([8], "any value")
  expect grid.cover(0, between(350, 50)) == [overlap(7, 36), overlap(0, 8), overlap(1, 72)]
  grid.rotate(0, Turn.degrees(20))
  expect grid.cover(0, between(350, 50)) == [overlap(7, 12), overlap(0, 12)]
}

test "a cell that's overlapped at both ends is covered once, with both lengths" {
  expect Grid([4], 0).cover(0, between(60, 30))
    == [overlap(0, 6), overlap(1, 4), overlap(2, 4), overlap(3, 4)]

  expect Grid([1], 0).cover(0, between(330, 30)) == [overlap(0, 6)]
}

test "an empty arc covers nothing" { expect Grid([4], 0).cover(0, between(45, 45)).is_empty() }

test "a cover needs a common denominator, though a wedge doesn't" {
  sliver = Arc(Turn(0), Turn(1, 1 << 62))
  expect Grid([4], 0).cover(0, sliver) == [overlap(0, 1 << 62)]
  expect Grid([3], 0).cover(0, sliver) fails FractionOverflow {}
  expect Grid([3], 0).wedge(sliver) == [Cell(0, 0)]
}
