// The neighbors that are wide enough for a door.

import rings { Cell, Grid, Turn, Width }
import ./helpers { highest, lowest }

// Writes cell 3 of ring 1 as 1.3.
fn wide(grid: Grid<Text>, cell: Cell, least: Width) -> Text {
  grid.wide_neighbors(cell, least).map(other => "{other.ring}.{other.index}").join(" ")
}

fn turned(counts: [Int], amount: Turn) -> Grid<Text> {
  var grid = Grid(counts, "wall")
  grid.rotate(1, amount)
  grid
}

test "a sliver is left out, unless it's exactly wide enough" {
  grid = turned([4, 4], Turn.degrees(10))
  expect wide(grid, Cell(0, 0), Width(1, each(2, 8))) == "0.3 0.1 1.0"
  expect wide(grid, Cell(0, 0), Width(1, 9)) == "0.3 0.1 1.3 1.0"
}

test "wide neighbors follow a ring's present rotation" {
  var grid = turned([4, 4], Turn.degrees(10))
  grid.rotate(1, Turn.degrees(70))
  expect wide(grid, Cell(0, 0), Width(1, 2)) == "0.3 0.1 1.3"
}

test "two halves are both wide enough, or neither is" {
  grid = turned([4, 4], Turn.degrees(45))
  expect wide(grid, Cell(0, 0), Width(1, 2)) == "0.3 0.1 1.3 1.0"
  expect wide(grid, Cell(0, 0), Width(51, 100)) == "0.3 0.1"
}

test "wide neighbors are listed inward, previous, next and then outward" {
  expect wide(Grid([3, 9, 16], "wall"), Cell(1, 1), Width(1, 4)) == "0.0 1.0 1.2 2.2 2.3"
}

test "a width of 0 or less leaves no neighbor out" {
  least = Width(each(0, -1, lowest))
  expect wide(Grid([4, 8], "wall"), Cell(0, 0), least) == "0.3 0.1 1.0 1.1"
}

test "a width above 1 leaves only the cell's own ring" {
  grid = Grid([6, 6], "wall")
  expect wide(grid, Cell(1, 2), Width(1)) == "0.2 1.1 1.3"
  expect wide(grid, Cell(1, 2), each(Width(3, 2), Width(highest))) == "1.1 1.3"
}

test "in the smallest rings, no cell is its own wide neighbor, or another's twice" {
  expect wide(Grid([1], "wall"), Cell(0, 0), Width(1, 2)) == ""
  expect wide(Grid([2], "wall"), Cell(0, 0), Width(1, 2)) == "0.1"
  expect wide(turned([1, 1], Turn.degrees(30)), Cell(0, 0), Width(1)) == "1.0"
}

// Cells 1.1 and 2.3 share 12.5 degrees, which is 5/16 of the first and 5/9 of the second.
test "a width is of the narrower cell, from either side" {
  grid = Grid([3, 9, 16], "wall")
  for (cell, other) in [(Cell(1, 1), Cell(2, 3)), (Cell(2, 3), Cell(1, 1))] {
    expect grid.wide_neighbors(cell, Width(5, 9)).has(other)
    expect not grid.wide_neighbors(cell, Width(56, 100)).has(other)
  }
}

test "the narrower cell may be the inner one" {
  grid = Grid([3, 1], "wall")
  expect wide(grid, Cell(0, 0), Width(1)) == "0.2 0.1 1.0"
  expect wide(grid, Cell(1, 0), Width(1)) == "0.0 0.1 0.2"
}

fn inward_doors(grid: Grid<Int>, least: Width) -> Int {
  grid.cells().sum(cell => grid.wide_neighbors(cell, least).count(other => other.ring < cell.ring))
}

test "in 20 square rings, 510 of 2,347 arcs are under a quarter, and the narrowest is 1/116" {
  grid = Grid(rings.square_counts(20), 0)
  expect inward_doors(grid, Width(1, 116)) == 2347
  expect inward_doors(grid, Width(1000, 115_999)) < 2347
  expect inward_doors(grid, Width(1, 4)) == 2347 - 510
}

// Cell 0.0 shares 7/highest of a cell with 1.6, and the rest with 1.0.
test "the finest widths are compared exactly, at the finest rotation" {
  grid = turned([7, 7], Turn(1, highest))
  expect wide(grid, Cell(0, 0), Width(7, highest)) == "0.6 0.1 1.6 1.0"
  expect wide(grid, Cell(0, 0), Width(7, highest - 1)) == "0.6 0.1 1.0"
  expect wide(grid, Cell(0, 0), Width(highest - 7, highest)) == "0.6 0.1 1.0"
  expect wide(grid, Cell(0, 0), Width(highest - 6, highest)) == "0.6 0.1"
}

expect Width(2, 4) == Width(1, 2)

// Otherwise a maze with such doors could have cells that nothing leads to.
test "at half a cell, every cell has a door to each adjacent ring" (sizes: [u8; 2], step: u16) {
  grid = turned(sizes.map(size => Int(size) + 1), Turn(step, 65_536))
  for cell in grid.cells() {
    expect grid.wide_neighbors(cell, Width(1, 2)).any(other => other.ring != cell.ring)
  }
}
