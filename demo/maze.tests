test "every cell has a way to the center, through neighbors" (seed: u64) {
  maze = Maze([1] + rings.square_counts(4, hole_radius: 1), seed)
  for cell in maze.grid.cells() {
    route = maze.route(cell)
    expect route.last() == center
    for at in 1..route.size { expect maze.grid.neighbors(route[at - 1]).has(route[at]) }
  }
}
