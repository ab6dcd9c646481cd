// Turning rings, and the turns that are refused.

import rings { Arc, Cell, FractionOverflow, Grid, Turn }
import ./helpers { highest, lowest }

test "a rotated ring carries its values, and the other rings stay put" {
  var grid = Grid.filled_by([4, 6], cell => cell.index)
  grid.rotate(1, Turn.degrees(45))
  expect grid.at(1, Turn.degrees(44)) == 5 and grid.at(1, Turn.degrees(45)) == 0
  expect grid.value(Cell(1, 5)) == 5
  expect grid.arc(Cell(1, 5)) == Arc(Turn.degrees(345), Turn(1, 6))
  expect grid.rotation(0) == Turn(0)

  grid.rotate_cells(1, -1)
  expect grid.rotation(1) == Turn.degrees(345)

  grid.set_rotation(1, Turn.degrees(-90))
  expect grid.rotation(1) == Turn(3, 4)
}

test "many small rotations don't drift" {
  var grid = Grid([7], 0)
  for _ in 0..3 * 4096 { grid.rotate(0, Turn(1, 4096)) }
  expect grid.rotation(0) == Turn(0)
}

test "a rotation that's too fine is refused, and changes nothing" {
  var grid = Grid([6], 0)
  grid.rotate(0, Turn(1, 5))
  expect grid.rotate(0, Turn(1, highest)) fails FractionOverflow {}
  expect grid.set_rotation(0, Turn(1, highest)) fails FractionOverflow {}
  expect grid.rotation(0) == Turn(1, 5)
}

test "an amount needs a common denominator with its ring, even if their sum would reduce" {
  var grid = Grid([1], 0)
  grid.rotate(0, Turn(1, 3 << 60))
  expect grid.rotate(0, Turn(1, 5 << 60)) fails FractionOverflow {}
  grid.set_rotation(0, Turn(1, 15 << 57))
  expect grid.rotation(0) == Turn(1, 15 << 57)
}

test "a rotation that's too fine for either adjacent ring changes nothing" {
  var grid = Grid(each([3, 2, 2], [2, 2, 3]), 0)
  before = copy grid
  expect grid.rotate(1, Turn(1, 1 << 62)) fails FractionOverflow {}
  expect grid.set_rotation(1, Turn(1, 1 << 62)) fails FractionOverflow {}
  expect grid == before
}

test "the start of a ring of one cell limits a rotation, as an edge would" {
  var grid = Grid([1, 3], 0)
  expect grid.rotate(0, Turn(1, 1 << 62)) fails FractionOverflow {}
  grid.rotate(0, Turn(1, 1 << 61))
  expect grid.rotate(1, Turn(1, 5)) fails FractionOverflow {}
}

test "a ring with no adjacent ring still needs room for its count times the steps" {
  var grid = Grid([3], 0)
  expect grid.rotate(0, Turn(1, 1 << 62)) fails FractionOverflow {}
  grid.rotate(0, Turn(1, 1 << 61))
  expect grid.rotation(0) == Turn(1, 1 << 61)
}

test "varied turns use up the room of two rings, and setting the rotation gives it back" {
  var grid = Grid([3, 9], 0)
  for period in 1000..1007 { grid.rotate(1, Turn(16, period)) }
  expect grid.rotate(1, Turn(16, 1007)) fails FractionOverflow {}
  expect grid.rotate(0, Turn(1, 4096)) fails FractionOverflow {}

  grid.set_rotation(1, Turn(1, 8))
  grid.rotate(0, Turn(1, 4096))
  expect grid.rotation(0) == Turn(1, 4096) and grid.rotation(1) == Turn(1, 8)
}

test "a ring turns by the lowest number of cells" {
  var grid = Grid.filled_by([7], cell => cell.index)
  grid.rotate(0, Turn(1, 5))
  grid.rotate_cells(0, lowest)
  expect grid.rotation(0) == Turn(2, 35) and grid.at(0, Turn(0)) == 6
}
