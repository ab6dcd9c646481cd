#!/bin/sh
# Releases a user's programs that must not panic, and runs them.
. test/support/project.sh
enter_new_project

# Checks that the released program prints what's on standard input.
prints() {
  out/main > printed.txt
  diff - printed.txt
}

with_program "It can assign by angle, list neighbors and cover an arc." \
  stet release <<'STET'
must not panic

import local/rings { Arc, Cell, Grid, Turn }

fn main() {
  var grid = Grid([4, 8], 0)
  if not grid.has(Cell(1, 0)) { return }
  grid.at(1, Turn(0)) = 1
  for cell in grid.neighbors(Cell(1, 0)) { Console.print("{cell.ring}.{cell.index}") }
  for found in grid.cover(1, Arc(Turn(0), Turn(1, 3))) {
    Console.print("{found.cell.ring}.{found.cell.index} by {found.length}")
  }
}
STET
prints <<'TEXT'
0.0
1.7
1.1
1.0 by 1/8
1.1 by 1/8
1.2 by 1/12
TEXT

with_program "It can assign by cell, list wide neighbors and share amounts out." \
  stet release <<'STET'
must not panic

import local/rings { Arc, Cell, Grid, Turn, Width }

fn main() {
  var grid = Grid([4, 8], 0)
  grid.value(Cell(1, 0)) = 10
  for cell in grid.wide_neighbors(Cell(1, 0), Width(1, 2)) {
    Console.print("{cell.ring}.{cell.index}")
  }

  third = Arc(Turn(0), Turn(1, 3))
  Console.print("{grid.cover(1, third).map(found => found.length)}")
  rings.spread(edit grid, 1, third, 80)
  Console.print("{rings.total(grid, 1, Arc(Turn(0), Turn(1)))}")
  rings.pour_within(edit grid, 1, 0)
  Console.print("{grid.cells().map(cell => grid.value(cell))}")
}
STET
prints <<'TEXT'
0.0
1.7
1.1
[1/8, 1/8, 1/12]
90
[70, 20, 0, 0, 40, 30, 20, 0, 0, 0, 0, 0]
TEXT

with_program "It can assign text, list inward neighbors and cover an arc across angle 0." \
  stet release <<'STET'
must not panic

import local/rings { Arc, Cell, Grid, Turn }

fn main() {
  var grid = Grid([4, 8], "wall")
  grid.value(Cell(1, 3)) = "door"
  for found in grid.inward(Cell(1, 3)) {
    Console.print("{found.cell.ring}.{found.cell.index} shares {found.shared}")
  }

  for found in grid.cover(1, Arc.between(Turn.degrees(350), Turn.degrees(10))) {
    Console.print("{found.cell.ring}.{found.cell.index} by {found.length}")
  }
}
STET
prints <<'TEXT'
0.1 shares 1/8 of a turn from 3/8
1.7 by 1/36
1.0 by 1/36
TEXT

with_program "It can use the cells of a new grid of floats, without checking that they're there." \
  stet release <<'STET'
must not panic

import local/rings { Cell, Grid, Turn }

fn main() {
  grid = Grid([4, 8], 0.5)
  Console.print("{grid.at(1, Turn(1, 5))} {grid.neighbors(Cell(1, 0)).size}")
}
STET
prints <<'TEXT'
0.5 3
TEXT
