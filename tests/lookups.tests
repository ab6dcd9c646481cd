// Finding cells, their arcs and their values.

import rings { Arc, Cell, Grid, Turn }

test "values are addressed by cell, or by ring and angle" {
  var grid = Grid.filled_by([1, 4, 6], cell => "{cell.ring}.{cell.index}")
  expect grid.ring_count() == 3 and grid.cell_count(2) == 6
  expect grid.at(1, Turn.degrees(100)) == "1.1"
  expect grid.cell_at(2, Turn.degrees(-1)) == Cell(2, 5)
  expect grid.arc(Cell(2, 3)) == Arc(Turn(1, 2), Turn(1, 6))

  grid.at(2, Turn(1, 2)) = "south"
  grid.value(Cell(2, 3)).add("west")
  expect grid.value(Cell(2, 3)) == "southwest"
  expect grid.value(Cell(2, 2)) == "2.2"
}

test "cells are listed by ring and then by index" {
  grid = Grid([1, 2], false)
  expect grid.cells() == [Cell(0, 0), Cell(1, 0), Cell(1, 1)]
  expect grid.cells().all(cell => grid.has(cell))
  expect not grid.has(each(Cell(-1, 0), Cell(2, 0), Cell(0, 1), Cell(1, -1)))
}
