// Finding cells, their arcs and their values.

part of rings

// Lists every cell, by ring and then by index.
pub fn Grid.cells(self) -> List<Cell> {
  claim never panics
  claim every cell in result { @has(cell) }
  claim every cell: Cell { result.has(cell) == @has(cell) }
  claim has_no_repeats(result)

  var cells = List<Cell>()
  for ring, row in @rows {
    for index in 0..row.shape.count {
      invariant every cell: Cell {
        cells.has(cell)
          == (@has(cell) and (cell.ring < ring or (cell.ring == ring and cell.index < index)))
      }

      cells.push(Cell(ring, index))
    }
  }

  cells
}

// Returns the cell that holds an angle, which may be negative or more than a turn. An angle on an
// edge belongs to the cell that starts there.
pub fn Grid.cell_at(self, ring: Int, angle: Turn) -> Cell {
  require @has_ring(ring)

  claim never panics
  claim @has(result) and result.ring == ring

  Cell(ring, @rows[ring].shape.index_at(angle))
}

// Returns the arc that a cell covers now.
pub fn Grid.arc(self, cell: Cell) -> Arc {
  require @has(cell)

  claim never panics
  claim result.outline.is_same_as(@outline(cell))

  @outline(cell).reduced()
}

// Returns the same arc in its ring's ticks, which saves reducing it.
internal fn Grid.outline(self, cell: Cell) -> Outline {
  require @has(cell)

  @rows[cell.ring].shape.outline(cell.index)
}

// Returns the value itself and not a copy, so it can be assigned to or changed in place.
pub fn Grid.value(self, cell: Cell) -> edit T {
  require @has(cell)

  @rows[cell.ring].values[cell.index]
}

// Returns the value of the cell that holds an angle, in the same way.
pub fn Grid.at(self, ring: Int, angle: Turn) -> edit T {
  require @has_ring(ring)

  @rows[ring].values[@rows[ring].shape.index_at(angle)]
}
