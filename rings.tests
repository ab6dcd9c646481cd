import math { tau }
import ./tests/helpers { between, highest }

test "values are addressed by cell, or by ring and angle" {
  var grid = Grid.filled_by([1, 4, 6], cell => "{cell.ring}.{cell.index}")
  expect grid.ring_count() == 3 and grid.cell_count(2) == 6
  expect grid.at(1, Turn.degrees(100)) == "1.1"
  expect grid.cell_at(2, Turn.degrees(-1)) == Cell(2, 5)
  expect grid.arc(Cell(2, 3)) == Arc(Turn(1, 2), Turn(1, 6))

  grid.at(2, Turn(1, 2)) = "south"
  grid.value(Cell(2, 3)).add("west")
  expect grid.value(Cell(2, 3)) == "southwest"
  expect grid.value(Cell(2, 2)) == "2.2"
}

test "cells are listed by ring and then by index" {
  grid = Grid([1, 2], false)
  expect grid.cells() == [Cell(0, 0), Cell(1, 0), Cell(1, 1)]
  expect grid.cells().all(cell => grid.has(cell))
  expect not grid.has(each(Cell(-1, 0), Cell(2, 0), Cell(0, 1), Cell(1, -1)))
}

test "a grid's values are made in the order of its cells" {
  var made = List<Cell>()
  grid = Grid.filled_by([2, 1, 3], cell => {
    made.push(cell)
    0
  })

  expect made == grid.cells()
  expect made == made.sorted_by(cell => (cell.ring, cell.index))
}

test "a count that no ring can have is refused" {
  count = each(0, -1, Size.max_items() + 1, Size.largest(), highest)
  expect Grid([3, count], 0) fails InvalidCount { ring: 1, .. }
}

test "a grid may have no rings" { expect Grid(List<Int>(), 0).cells().is_empty() }

test "a rotated ring carries its values, and the other rings stay put" {
  var grid = Grid.filled_by([4, 6], cell => cell.index)
  grid.rotate(1, Turn.degrees(45))
  expect grid.at(1, Turn.degrees(44)) == 5 and grid.at(1, Turn.degrees(45)) == 0
  expect grid.value(Cell(1, 5)) == 5
  expect grid.arc(Cell(1, 5)) == Arc(Turn.degrees(345), Turn(1, 6))
  expect grid.rotation(0) == Turn(0)

  grid.rotate_cells(1, -1)
  expect grid.rotation(1) == Turn.degrees(345)

  grid.set_rotation(1, Turn.degrees(-90))
  expect grid.rotation(1) == Turn(3, 4)
}

test "many small rotations don't drift" {
  var grid = Grid([7], 0)
  for _ in 0..3 * 4096 { grid.rotate(0, Turn(1, 4096)) }
  expect grid.rotation(0) == Turn(0)
}

test "a rotation that's too fine is refused, and changes nothing" {
  var grid = Grid([6], 0)
  grid.rotate(0, Turn(1, 5))
  expect grid.rotate(0, Turn(1, highest)) fails FractionOverflow {}
  expect grid.set_rotation(0, Turn(1, highest)) fails FractionOverflow {}
  expect grid.rotation(0) == Turn(1, 5)
}

test "an amount needs a common denominator with its ring, even if their sum would reduce" {
  var grid = Grid([1], 0)
  grid.rotate(0, Turn(1, 3 << 60))
  expect grid.rotate(0, Turn(1, 5 << 60)) fails FractionOverflow {}
  grid.set_rotation(0, Turn(1, 15 << 57))
  expect grid.rotation(0) == Turn(1, 15 << 57)
}

test "a wedge may cross the starting angle" {
  grid = Grid([1, 4, 12], 0)
  expect grid.wedge(between(320, 10))
    == [Cell(0, 0), Cell(1, 3), Cell(1, 0), Cell(2, 10), Cell(2, 11), Cell(2, 0)]
}

test "a wedge leaves out the cells that it only touches" {
  grid = Grid([4], 0)
  expect grid.wedge(between(90, 180)) == [Cell(0, 1)]
  expect grid.wedge(between(270, 0)) == [Cell(0, 3)]
  expect grid.wedge(between(45, 45)).is_empty()
}

test "a wedge that ends in the cell where it starts has that cell once" {
  span = each(between(130, 120), between(130, 490), between(120, 480))
  expect Grid([3], 0).cells_in(0, span) == [Cell(0, 1), Cell(0, 2), Cell(0, 0)]
}

test "the thinnest wedge finds its cells, however the ring is turned" {
  var grid = Grid([7], 0)
  sliver = Turn(1, highest)
  grid.rotate(0, sliver)
  expect grid.wedge(Arc(Turn(0), sliver)) == [Cell(0, 6)]
  expect grid.wedge(Arc(Turn(0), sliver.times(2))) == [Cell(0, 6), Cell(0, 0)]
  expect grid.wedge(Arc(sliver.times(-1), Turn(1))).size == 7
}

fn neighbor(ring: Int, index: Int, from: Int, to: Int) -> Neighbor {
  Neighbor { cell: Cell(ring, index), shared: between(from, to) }
}

test "neighbors come with their shared arcs" {
  grid = Grid([3, 4], 0)
  expect grid.outward(Cell(0, 1)) == [neighbor(1, 1, 120, 180), neighbor(1, 2, 180, 240)]
  expect grid.inward(Cell(1, 1)) == [neighbor(0, 0, 90, 120), neighbor(0, 1, 120, 180)]
  expect grid.inward(Cell(0, 1)).is_empty() and grid.outward(Cell(1, 1)).is_empty()
}

test "cells that meet at a corner aren't neighbors, until the slightest rotation" {
  var grid = Grid([4, 8], 0)
  expect grid.outward(Cell(0, 0)).map(found => found.cell.index) == [0, 1]

  sliver = Turn(1, 1 << 62)
  grid.rotate(1, sliver)
  expect grid.outward(Cell(0, 0)).map(found => found.cell.index) == [7, 0, 1]
  expect grid.outward(Cell(0, 0))[0].shared == Arc(Turn(0), sliver)
}

test "a shared arc equals the same arc made directly, however finely a ring is turned" {
  var grid = Grid([1, 4], 0)
  grid.rotate(0, Turn(1, 1 << 62))
  expect grid.inward(Cell(1, 1)) == [neighbor(0, 0, 90, 180)]
}

test "a ring of one cell shares all of each neighbor's arc, in one piece" {
  var grid = Grid([1, 1, 2], 0)
  grid.rotate(0, Turn.degrees(10))
  grid.rotate(1, Turn.degrees(20))
  expect grid.outward(Cell(1, 0)) == [neighbor(2, 0, 0, 180), neighbor(2, 1, 180, 360)]
  expect grid.inward(Cell(2, 0)) == [neighbor(1, 0, 0, 180)]
  expect grid.inward(Cell(1, 0)) == [neighbor(0, 0, 0, 360)]
  expect grid.outward(Cell(0, 0)) == [neighbor(1, 0, 0, 360)]
}

test "a rotation that's too fine for either adjacent ring changes nothing" {
  var grid = Grid(each([3, 2, 2], [2, 2, 3]), 0)
  before = copy grid
  expect grid.rotate(1, Turn(1, 1 << 62)) fails FractionOverflow {}
  expect grid.set_rotation(1, Turn(1, 1 << 62)) fails FractionOverflow {}
  expect grid == before
}

test "the start of a ring of one cell limits a rotation, as an edge would" {
  var grid = Grid([1, 3], 0)
  expect grid.rotate(0, Turn(1, 1 << 62)) fails FractionOverflow {}
  grid.rotate(0, Turn(1, 1 << 61))
  expect grid.rotate(1, Turn(1, 5)) fails FractionOverflow {}
}

test "a ring with no adjacent ring still needs room for its count times the steps" {
  var grid = Grid([3], 0)
  expect grid.rotate(0, Turn(1, 1 << 62)) fails FractionOverflow {}
  grid.rotate(0, Turn(1, 1 << 61))
  expect grid.rotation(0) == Turn(1, 1 << 61)
}

test "counts with no common denominator are refused before any value is made" {
  expect Grid([1 << 40, (1 << 40) + 1], 0) fails FractionOverflow {}
}

test "the cells on either side wrap around" {
  grid = Grid([1, 5], 0)
  expect grid.next(Cell(1, 4)) == Cell(1, 0) and grid.previous(Cell(1, 0)) == Cell(1, 4)
  expect grid.next(Cell(0, 0)) == Cell(0, 0) and grid.previous(Cell(0, 0)) == Cell(0, 0)
}

test "no cell is its own neighbor, or another's twice" {
  grid = Grid([1, 2, 4], 0)
  expect grid.neighbors(Cell(0, 0)) == [Cell(1, 0), Cell(1, 1)]
  expect grid.neighbors(Cell(1, 0)) == [Cell(0, 0), Cell(1, 1), Cell(2, 0), Cell(2, 1)]
}

test "neighbors are listed inward, previous, next and then outward" {
  expect Grid([3, 4, 8], 0).neighbors(Cell(1, 1))
    == [Cell(0, 0), Cell(0, 1), Cell(1, 0), Cell(1, 2), Cell(2, 2), Cell(2, 3)]
}

test "cells that meet only at the center aren't neighbors" {
  expect Grid([6], 0).neighbors(Cell(0, 0)) == [Cell(0, 5), Cell(0, 1)]
}

expect square_counts(5) == [3, 9, 16, 22, 28]
expect square_counts(3, hole_radius: 15, thickness: 30) == [6, 13, 19]
expect square_counts(0).is_empty()
expect square_counts(2, hole_radius: 1 << 56, thickness: 1 << 56) == [9, 16]

test "square counts grow outward, and follow the circumference" (hole_radius: u16, size: u8) {
  thickness = Int(size) + 1
  counts = square_counts(20, hole_radius, thickness)
  for ring, count in counts {
    circumference = tau * (F64(hole_radius) / F64(thickness) + F64(ring) + 0.5)

    // Half a cell is rounding, and the rest is how far 355/113 is from pi.
    expect (F64(count) - circumference).abs() <= 0.5 + circumference * 1e-7
    expect ring == 0 or counts[ring - 1] < count
  }
}
