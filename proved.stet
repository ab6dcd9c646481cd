// The spec's rules, stated with the calls that a user has. This file is only here for its proofs,
// and the package's users can't import it.

import ./arc
import ./rings { Cell, Grid, Turn }

// An angle is in the arc of the cell that cell_at returns, and of no other cell of that ring.
pub proof fn an_angle_is_in_exactly_one_cell(grid: Grid<Int>, cell: Cell, angle: Turn) {
  require grid.has(cell)

  claim grid.arc(cell).has(angle) == (grid.cell_at(cell.ring, angle) == cell)
}
