#!/bin/sh
# Adds this package to a new project, as a user would, and proves their programs there. A user's
# proofs check the package's code again, and may assume less of it than `stet prove` does here.
set -eu

package=$PWD
project=$(mktemp -d)
trap 'rm -rf "$project"' EXIT
cd "$project"
stet new . tool empty > /dev/null
stet add "$package" local/rings

# Proves the program that's on standard input.
prove() {
  echo "$1"
  cat > src/main.stet
  stet prove --thorough
}

prove "A user's claims can rely on the package's." <<'STET'
import local/rings { Arc, Cell, Grid, Turn }

pub fn doors(grid: Grid<Text>, cell: Cell) -> List<Cell> {
  require grid.has(cell)

  claim never panics
  claim every other in result { grid.has(other) and other != cell }

  grid.neighbors(cell)
}

pub fn walls(grid: Grid<Text>, cell: Cell) -> List<rings.Neighbor> {
  require grid.has(cell)

  claim never panics
  claim every found in result { grid.has(found.cell) and found.shared.length().numerator > 0 }

  if cell.ring > 0 { grid.inward(cell) } else { grid.outward(cell) }
}

pub fn sweep(grid: Grid<Text>, from: Turn, to: Turn) -> List<Cell> {
  claim never panics
  claim if succeeds { every cell in result { grid.cells().has(cell) } }

  grid.wedge(Arc.between(from, to))
}

pub fn sweep_ring(grid: Grid<Text>, ring: Int, start: Turn, length: Turn) -> List<Cell> {
  require grid.has_ring(ring)

  claim never panics
  claim if succeeds { every cell in result { grid.has(cell) and cell.ring == ring } }

  grid.cells_in(ring, Arc(start, length))
}

pub fn find(grid: Grid<Text>, ring: Int, angle: Turn) -> Cell {
  require grid.has_ring(ring)

  claim never panics
  claim grid.arc(result).has(angle) and grid.value(result) == grid.at(ring, angle)

  grid.next(grid.previous(grid.cell_at(ring, angle)))
}

pub fn spin(edit grid: Grid<Text>, ring: Int, angle: Turn, cell: Cell) {
  require grid.has_ring(ring), grid.has(cell), cell.ring != ring

  claim never panics
  claim grid.has(cell) and grid.value(cell) == (old grid).value(cell)
  claim grid.rotation(cell.ring) == (old grid).rotation(cell.ring)

  grid.set_rotation(ring, angle)
  grid.rotate(ring, angle)
  grid.rotate_cells(ring, 1)
}

pub fn gap(from: Turn, to: Turn) -> Turn {
  claim never panics
  claim if succeeds and from.is_less_than(to) { result.numerator > 0 }

  to.minus(from)
}

pub fn twice(angle: Turn) -> Turn {
  claim never panics
  claim if succeeds and angle.times(2) returns double {
    not result.is_less_than(double) and not double.is_less_than(result)
  }

  angle.plus(angle)
}

pub fn dial(ring_count: Size) -> Grid<Text> {
  claim never panics
  claim if succeeds { result.ring_count() == ring_count }

  Grid(rings.square_counts(ring_count), "wall")
}

fn main() {
  var grid = dial(3)
  angle = twice(gap(Turn.degrees(10), Turn(1, 4)))
  cell = find(grid, 0, angle)
  spin(edit grid, 1, angle, cell)
  Console.print("{doors(grid, cell)} {walls(grid, cell)}")
  Console.print("{sweep(grid, Turn(0), angle)} {sweep_ring(grid, 2, Turn(0), angle)}")
}
STET

prove "A program that must not panic can use the package." <<'STET'
must not panic

import local/rings { Cell, Grid }

pub fn paint(edit grid: Grid<Text>, cell: Cell) {
  if grid.has(cell) { grid.value(cell) = "red" }
}

fn main() {
  var grid = Grid([3, 4], "white")
  paint(edit grid, Cell(0, 0))
}
STET
