test "values are addressed by cell, or by ring and angle" {
  var grid = Grid.filled_by([1, 4, 6], cell => "{cell.ring}.{cell.index}")
  expect grid.ring_count() == 3 and grid.cell_count(2) == 6
  expect grid.at(1, Turn.degrees(100)) == "1.1"
  expect grid.cell_at(2, Turn.degrees(-1)) == Cell(2, 5)
  expect grid.arc(Cell(2, 3)) == Arc(Turn(1, 2), Turn(1, 6))

  grid.at(2, Turn(1, 2)) = "south"
  grid.value(Cell(2, 3)).add("west")
  expect grid.value(Cell(2, 3)) == "southwest"
  expect grid.value(Cell(2, 2)) == "2.2"
}

test "cells are listed by ring and then by index" {
  grid = Grid([1, 2], false)
  expect grid.cells() == [Cell(0, 0), Cell(1, 0), Cell(1, 1)]
  expect grid.cells().all(cell => grid.has(cell))
  expect not grid.has(each(Cell(-1, 0), Cell(2, 0), Cell(0, 1), Cell(1, -1)))
}

test "a count that no ring can have is refused" {
  count = each(0, -1, Int.max_value())
  expect Grid([3, count], 0) fails InvalidCount { ring: 1, .. }
}

test "a grid may have no rings" { expect Grid(List<Int>(), 0).cells().is_empty() }

test "a rotated ring carries its values, and the other rings stay put" {
  var grid = Grid.filled_by([4, 6], cell => cell.index)
  grid.rotate(1, Turn.degrees(45))
  expect grid.at(1, Turn.degrees(44)) == 5 and grid.at(1, Turn.degrees(45)) == 0
  expect grid.value(Cell(1, 5)) == 5
  expect grid.arc(Cell(1, 5)) == Arc(Turn.degrees(345), Turn(1, 6))
  expect grid.rotation(0) == Turn(0)

  grid.rotate_cells(1, -1)
  expect grid.rotation(1) == Turn.degrees(345)

  grid.set_rotation(1, Turn.degrees(-90))
  expect grid.rotation(1) == Turn(3, 4)
}

test "many small rotations don't drift" {
  var grid = Grid([7], 0)
  for _ in 0..3 * 4096 { grid.rotate(0, Turn(1, 4096)) }
  expect grid.rotation(0) == Turn(0)
}

test "a rotation that's too fine is refused, and changes nothing" {
  var grid = Grid([6], 0)
  grid.rotate(0, Turn(1, 5))
  expect grid.rotate(0, Turn(1, Int.max_value())) fails FractionOverflow {}
  expect grid.set_rotation(0, Turn(1, Int.max_value())) fails FractionOverflow {}
  expect grid.rotation(0) == Turn(1, 5)
}
