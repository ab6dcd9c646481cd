// A round maze, which is a tree of passages with its root at the center.

import random
import rings { Cell, Grid, Turn }

pub const center = Cell(0, 0)

// Each cell holds the next cell on the way to the center, and the center holds itself.
pub type Maze { pub readonly grid: Grid<Cell?> }

pub fn Maze.new(counts: [Int], seed: u64) -> Maze {
  var rng = random.new(seed), grid = Grid<Cell?>.new(counts, none)

  // Otherwise every ring would have an edge at angle 0, and the maze would show a seam.
  for ring in 0..grid.ring_count() { grid.rotate(ring, Turn.degrees(rng.below(360))) }

  grid.value(center) = center
  var trail: List<Cell> = [center]
  while trail.last() is some(cell) {
    unvisited = possible_doors(grid, cell).filter(other => grid.value(other) is none)
    if rng.choice(unvisited) is some(next) {
      grid.value(next) = cell
      trail.push(next)
    } else {
      _ = trail.pop()
    }
  }

  Maze { grid }
}

// Lists the neighbors that share enough of an arc for a door to fit.
//
// In a maze of your own, call `grid.wide_neighbors(cell, Width(1, 2))` and don't copy this. The
// demo is older than that call, and keeps its own list only so that each seed still draws the same
// maze. A seed picks doors by their places in the list, which differs from `wide_neighbors` in two
// ways:
// - The cells on either side come first, and not between the inward and the outward ones.
// - A door has to be more than half a cell wide, so one of exactly half is left out.
fn possible_doors(grid: Grid<Cell?>, cell: Cell) -> List<Cell> {
  var cells: List<Cell> = [grid.previous(cell), grid.next(cell)]
  for neighbor in grid.inward(cell) + grid.outward(cell) {
    half_a_cell = Turn(1, 2 * grid.cell_count(max(cell.ring, neighbor.cell.ring)))
    if half_a_cell.is_less_than(neighbor.shared.length()) { cells.push(neighbor.cell) }
  }

  cells
}

pub fn Maze.has_door(self, a: Cell, b: Cell) -> Bool { @grid.value(a) == b or @grid.value(b) == a }

// The way in is the outermost cell at angle 0.
pub fn Maze.entrance(self) -> Cell { @grid.cell_at(@grid.ring_count() - 1, Turn(0)) }

// Lists the cells from this one to the center.
pub fn Maze.route(self, from: Cell) -> List<Cell> {
  var cells: List<Cell> = [from], cell = from
  while cell != center {
    cell = @grid.value(cell) else panic("carving reaches every cell")
    cells.push(cell)
  }

  cells
}
