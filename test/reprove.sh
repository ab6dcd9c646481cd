#!/bin/sh
# Changes the type of a user's values, again and again, and expects the first ordinary proof to pass
# each time. After such an edit, that proof only searches briefly.
. test/support/project.sh

# A type that this machine has proved before would pass from the cache, so this has an empty one.
export STET_CACHE="$scratch/cache"
mkdir "$STET_CACHE"
enter_new_project

# Proves the program on standard input with each of these in place of VALUE, and nothing else changed.
prove_with_each() {
  title=$1
  shift
  program=$(cat)
  for value in "$@"; do
    echo "$program" | sed "s/VALUE/$value/" | with_program "$title With $value:" stet prove
  done
}

prove_with_each "A program lists neighbors and covers an arc." 0 0.5 true '(0, 0.5)' 'u8(1)' <<'STET'
import local/rings { Arc, Cell, Grid, Turn }

fn main() {
  grid = Grid([4, 8], VALUE)
  Console.print("{grid.neighbors(Cell(1, 0))}")
  Console.print("{grid.cover(1, Arc(Turn(0), Turn(1, 3)))}")
}
STET

# A user's claims have the package's generic code proved again, so this reaches all of it. A new
# method of a grid belongs in this program, and also in importer.sh and mixes.sh.
prove_with_each "A program has claims about every call that a grid has." 0 0.5 true <<'STET'
import local/rings { Arc, Cell, Grid, Turn, Width }

fn around<T: Owned>(grid: Grid<T>, cell: Cell) -> List<Cell> {
  require grid.has(cell)

  claim never panics
  claim every other in result { grid.has(other) }

  grid.neighbors(cell) + grid.wide_neighbors(cell, Width(1, 2))
}

fn across<T: Owned>(grid: Grid<T>, cell: Cell) -> List<rings.Neighbor> {
  require grid.has(cell)

  claim never panics
  claim every found in result { grid.has(found.cell) }

  grid.inward(cell) + grid.outward(cell)
}

fn swept<T: Owned>(grid: Grid<T>, cell: Cell, span: Arc) -> List<Cell> {
  require grid.has(cell)

  claim never panics
  claim every other in result { grid.has(other) }

  grid.cells() + grid.wedge(span) + grid.cells_in(cell.ring, span)
}

fn covered<T: Owned>(grid: Grid<T>, cell: Cell) -> List<rings.Overlap> {
  require grid.has(cell)

  claim never panics
  claim if succeeds { every found in result { grid.has(found.cell) } }

  grid.cover(cell.ring, grid.arc(cell))
}

fn spin<T: Owned + Copy>(edit grid: Grid<T>, cell: Cell, angle: Turn) {
  require grid.has(cell)

  claim never panics
  claim grid.has(cell)

  grid.value(grid.next(grid.previous(cell))) = grid.at(cell.ring, angle)
  grid.rotate(cell.ring, grid.rotation(cell.ring))
  grid.rotate_cells(cell.ring, 1)
  grid.set_rotation(cell.ring, angle)
}

fn main() {
  var grid = Grid([4, 8], VALUE)
  cell = grid.cell_at(1, Turn(0))
  spin(edit grid, cell, Turn(1, 7))
  Console.print("{around(grid, cell)} {across(grid, cell)} {covered(grid, cell)}")
  Console.print("{swept(grid, cell, grid.arc(cell))}")
}
STET
