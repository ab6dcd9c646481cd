// Neighbors, and the arcs that they share.

import rings { Arc, Cell, Grid, Neighbor, Turn }
import ./helpers { between }

fn neighbor(ring: Int, index: Int, from: Int, to: Int) -> Neighbor {
  Neighbor { cell: Cell(ring, index), shared: between(from, to) }
}

test "neighbors come with their shared arcs" {
  grid = Grid([3, 4], 0)
  expect grid.outward(Cell(0, 1)) == [neighbor(1, 1, 120, 180), neighbor(1, 2, 180, 240)]
  expect grid.inward(Cell(1, 1)) == [neighbor(0, 0, 90, 120), neighbor(0, 1, 120, 180)]
  expect grid.inward(Cell(0, 1)).is_empty() and grid.outward(Cell(1, 1)).is_empty()
}

test "cells that meet at a corner aren't neighbors, until the slightest rotation" {
  var grid = Grid([4, 8], 0)
  expect grid.outward(Cell(0, 0)).map(found => found.cell.index) == [0, 1]

  sliver = Turn(1, 1 << 62)
  grid.rotate(1, sliver)
  expect grid.outward(Cell(0, 0)).map(found => found.cell.index) == [7, 0, 1]
  expect grid.outward(Cell(0, 0))[0].shared == Arc(Turn(0), sliver)
}

test "a shared arc equals the same arc made directly, however finely a ring is turned" {
  var grid = Grid([1, 4], 0)
  grid.rotate(0, Turn(1, 1 << 62))
  expect grid.inward(Cell(1, 1)) == [neighbor(0, 0, 90, 180)]
}

test "a ring of one cell shares all of each neighbor's arc, in one piece" {
  var grid = Grid([1, 1, 2], 0)
  grid.rotate(0, Turn.degrees(10))
  grid.rotate(1, Turn.degrees(20))
  expect grid.outward(Cell(1, 0)) == [neighbor(2, 0, 0, 180), neighbor(2, 1, 180, 360)]
  expect grid.inward(Cell(2, 0)) == [neighbor(1, 0, 0, 180)]
  expect grid.inward(Cell(1, 0)) == [neighbor(0, 0, 0, 360)]
  expect grid.outward(Cell(0, 0)) == [neighbor(1, 0, 0, 360)]
}

test "the cells on either side wrap around" {
  grid = Grid([1, 5], 0)
  expect grid.next(Cell(1, 4)) == Cell(1, 0) and grid.previous(Cell(1, 0)) == Cell(1, 4)
  expect grid.next(Cell(0, 0)) == Cell(0, 0) and grid.previous(Cell(0, 0)) == Cell(0, 0)
}

test "no cell is its own neighbor, or another's twice" {
  grid = Grid([1, 2, 4], 0)
  expect grid.neighbors(Cell(0, 0)) == [Cell(1, 0), Cell(1, 1)]
  expect grid.neighbors(Cell(1, 0)) == [Cell(0, 0), Cell(1, 1), Cell(2, 0), Cell(2, 1)]
}

test "neighbors are listed inward, previous, next and then outward" {
  expect Grid([3, 4, 8], 0).neighbors(Cell(1, 1))
    == [Cell(0, 0), Cell(0, 1), Cell(1, 0), Cell(1, 2), Cell(2, 2), Cell(2, 3)]
}

test "cells that meet only at the center aren't neighbors" {
  expect Grid([6], 0).neighbors(Cell(0, 0)) == [Cell(0, 5), Cell(0, 1)]
}
