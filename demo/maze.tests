import rings { Width }

test "every cell has a way to the center, through neighbors" (seed: u64) {
  maze = Maze([1] + rings.square_counts(4, hole_radius: 1), seed)
  for cell in maze.grid.cells() {
    route = maze.route(cell)
    expect route.last() == center
    for at in 1..route.size { expect maze.grid.neighbors(route[at - 1]).has(route[at]) }
  }
}

test "the demo lists the doors on either side first, which wide_neighbors doesn't" {
  grid = Grid<Cell?>.new([3, 6], none)
  expect possible_doors(grid, Cell(1, 0)) == [Cell(1, 5), Cell(1, 1), Cell(0, 0)]
  expect grid.wide_neighbors(Cell(1, 0), Width(1, 2)) == [Cell(0, 0), Cell(1, 5), Cell(1, 1)]
}

test "the demo leaves out a door of exactly half a cell, which wide_neighbors lists" {
  grid = Grid<Cell?>.new([2, 3], none)
  expect not possible_doors(grid, Cell(1, 1)).has(Cell(0, 0))
  expect grid.wide_neighbors(Cell(1, 1), Width(1, 2)).has(Cell(0, 0))
}
