#!/bin/sh
# Adds this package to a new project, as a user would, and proves their programs there. A user's
# proofs check the package's code again, and may assume less of it than `stet prove` does here.
set -eu

package=$PWD
project=$(mktemp -d)
trap 'rm -rf "$project"' EXIT
cd "$project"
stet new . tool empty > /dev/null
stet add "$package" local/rings

# Proves the program that's on standard input.
prove() {
  echo "$1"
  cat > src/main.stet
  stet prove --thorough
}

prove "A user's claims can rely on the package's." <<'STET'
import local/rings { Cell, Grid }

pub fn doors(grid: Grid<Text>, cell: Cell) -> List<Cell> {
  require grid.has(cell)

  claim never panics
  claim every other in result { grid.has(other) and other != cell }

  grid.neighbors(cell)
}

fn main() { Console.print("{doors(Grid([3, 4], "wall"), Cell(0, 0))}") }
STET
