#!/bin/sh
# Changes the type of a user's values, again and again, and expects the first ordinary proof to pass
# each time. After such an edit, that proof only searches briefly.

# A type that this machine has proved before would pass from the cache, so this has an empty one.
STET_CACHE=$(mktemp -d)
export STET_CACHE
. test/support/project.sh
trap 'rm -rf "$project" "$STET_CACHE"' EXIT

# Proves the program on standard input with each of these in place of VALUE, and nothing else changed.
prove_with_each() {
  echo "$1"
  shift
  program=$(cat)
  for value in "$@"; do
    echo "With $value:"
    echo "$program" | sed "s/VALUE/$value/" > src/main.stet
    stet prove
  done
}

prove_with_each "A program lists neighbors and covers an arc." 0 0.5 true '(0, 0.5)' 'u8(1)' <<'STET'
import local/rings { Arc, Cell, Grid, Turn }

fn main() {
  grid = Grid([4, 8], VALUE)
  Console.print("{grid.neighbors(Cell(1, 0))}")
  Console.print("{grid.cover(1, Arc(Turn(0), Turn(1, 3)))}")
}
STET

prove_with_each "A program has a claim about neighbors." 0 0.5 true <<'STET'
import local/rings { Cell, Grid }

fn doors<T: Owned>(grid: Grid<T>, cell: Cell) -> List<Cell> {
  require grid.has(cell)

  claim every other in result { grid.has(other) }

  grid.neighbors(cell)
}

fn main() { Console.print("{doors(Grid([4, 8], VALUE), Cell(1, 0))}") }
STET
