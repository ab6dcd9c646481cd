// The spec's rules, stated with the calls that a user has. This file is only here for its proofs,
// and the package's users can't import it.

import ./arc
import ./rings { Arc, Cell, Grid, Turn }

// An angle is in the arc of the cell that cell_at returns, and of no other cell of that ring.
pub proof fn an_angle_is_in_exactly_one_cell(grid: Grid<Int>, cell: Cell, angle: Turn) {
  require grid.has(cell)

  claim grid.arc(cell).has(angle) == (grid.cell_at(cell.ring, angle) == cell)
}

pub proof fn a_wedge_misses_no_cell(grid: Grid<Int>, span: Arc, cell: Cell, angle: Turn) {
  require grid.has(cell), span.has(angle), grid.arc(cell).has(angle)

  claim grid.wedge(span).has(cell)

  arc.shared_angle_means_overlap(span, grid.outline(cell), angle)
}

// An arc never holds its end, so two arcs that hold the same angle share more than a point.
pub proof fn a_wedge_only_has_cells_that_it_overlaps(grid: Grid<Int>, span: Arc, cell: Cell) {
  require grid.wedge(span).has(cell)

  claim grid.has(cell)
  claim any angle: Turn { span.has(angle) and grid.arc(cell).has(angle) }

  arc.overlap_means_shared_start(span, grid.outline(cell))
}
