// Selecting the cells that an arc overlaps, as a wedge or as a cover.

part of rings

// Lists the cells of one ring that an arc overlaps by more than a point, in the order that the arc
// reaches them.
pub fn Grid.cells_in(self, ring: Int, span: Arc) -> List<Cell> {
  require @has_ring(ring)

  claim never panics
  claim every cell in result { @has(cell) and cell.ring == ring }
  claim every cell: Cell {
    result.has(cell) == (cell.ring == ring and @selects(span.outline, cell))
  }

  claim has_no_repeats(result)

  @rows[ring].shape.indexes_in(span.outline).map(index => Cell(ring, index))
}

// Whether the grid has a cell, and an arc overlaps it by more than a point.
internal spec fn Grid.selects(self, outline: Outline, cell: Cell) -> Bool {
  @has(cell) and outline.overlaps(@outline(cell))
}

// Lists those cells for every ring, innermost first.
pub fn Grid.wedge(self, span: Arc) -> List<Cell> {
  claim never panics
  claim every cell in result { @has(cell) }
  claim every cell: Cell { result.has(cell) == @selects(span.outline, cell) }
  claim has_no_repeats(result)

  var cells = List<Cell>()
  for ring in 0..@rows.size {
    invariant every cell: Cell {
      cells.has(cell) == (cell.ring < ring and @selects(span.outline, cell))
    }

    invariant has_no_repeats(cells)

    cells.append(@cells_in(ring, span))
  }

  cells
}

// A cell that an arc overlaps, and by how much of a turn.
pub data Overlap { cell: Cell, length: Turn }

// Lists the same cells as `cells_in`, each with the exact length of its overlap. If the arc
// overlaps a cell at both ends, the two lengths are added. It fails if the arc's ends and the
// ring's edges have no common denominator that fits in an Int.
pub fn Grid.cover(self, ring: Int, span: Arc) -> List<Overlap> fails FractionOverflow {
  require @has_ring(ring)

  spec ticks = lcm(@rows[ring].shape.ticks, span.outline.ticks)

  claim never panics
  claim succeeds == @rows[ring].shape.can_measure(span.outline.ticks)
  claim if succeeds {
    every found in result { @has(found.cell) }
  }

  claim if succeeds { result.map(found => found.cell) == @cells_in(ring, span) }
  claim if succeeds {
    every found in result {
      found.length.equals(ticks_in(span.outline, @outline(found.cell), ticks), ticks)
    }
  }

  shape = @rows[ring].shape
  fine = shape.measure(span.outline)
  prove every index in 0..shape.count {
    shape.overlap_length(index, fine)
      .equals(ticks_in(span.outline, shape.outline(index), ticks), ticks)
  } by {
    units.overlap_counts_ticks(shape, index, span.outline, fine)
  }

  cells = @cells_in(ring, span)
  var overlaps = List<Overlap>()
  overlaps.reserve(cells.size)
  for cell in cells {
    overlaps.push(Overlap { cell, length: shape.overlap_length(cell.index, fine) })
  }

  overlaps
}
