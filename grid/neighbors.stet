// Neighbors, and the arcs that they share.

part of rings

// A cell of an adjacent ring, and the arc along which the two cells meet.
pub data Neighbor { cell: Cell, shared: Arc }

// Lists the cells of the next ring in that meet a cell along more than a point, going forward from
// the cell's start. A cell of the innermost ring has none.
pub fn Grid.inward(self, cell: Cell) -> List<Neighbor> {
  require @has(cell)

  claim never panics
  claim every found in result { @has(found.cell) }

  @neighbors_in(cell.ring - 1, cell)
}

// Lists those of the next ring out, in the same way.
pub fn Grid.outward(self, cell: Cell) -> List<Neighbor> {
  require @has(cell)

  claim never panics
  claim every found in result { @has(found.cell) }

  @neighbors_in(cell.ring + 1, cell)
}

internal fn Grid.neighbors_in(self, ring: Int, cell: Cell) -> List<Neighbor> {
  // This spells `are_adjacent` out. A user's `must not panic` needs a plain `require` here, and one
  // of those may run, so it can't call a spec function.
  require @has(cell), ring == cell.ring - 1 or ring == cell.ring + 1

  claim every found in result { @has(found.cell) }
  claim every found in result {
    found.cell.ring == ring
      and @selects(@outline(cell), found.cell)
      and found.shared == @shared_arc(cell, found.cell)
  }

  claim every other: Cell {
    if other.ring == ring and @selects(@outline(cell), other) {
      any found in result { found.cell == other }
    }
  }

  claim has_no_repeats(result.map(found => found.cell))

  if not @has_ring(ring) { return [] }
  indexes = @rows[ring].shape.indexes_in(@outline(cell))
  var neighbors = List<Neighbor>()
  neighbors.reserve(indexes.size)
  for at, index in indexes {
    // A user's proof may be brief, so this saves it a long search.
    invariant neighbors.size == at and every done, found in neighbors {
      found.cell == Cell(ring, indexes[done]) and found.shared == @shared_arc(cell, found.cell)
    }

    other = Cell(ring, index)
    neighbors.push(Neighbor { cell: other, shared: @shared_arc(cell, other) })
  }

  neighbors
}

// Returns the arc along which a cell meets a neighbor in an adjacent ring.
internal fn Grid.shared_arc(self, cell: Cell, other: Cell) -> Arc {
  require @has(cell), @has(other), other.ring != cell.ring
  proved require are_adjacent(cell.ring, other.ring)
  proved require @selects(@outline(cell), other)

  ticks = @border_ticks[min(cell.ring, other.ring)]

  // The border's ticks measure both rings, and so both cells. Each step saves a search, also in a
  // user's brief proof.
  prove ticks % @rows[cell.ring].shape.ticks == 0
  prove ticks % @rows[other.ring].shape.ticks == 0  // They measure the other ring too.
  prove ticks % @outline(cell).ticks == 0           // A cell has its ring's ticks.
  prove ticks % @outline(other).ticks == 0          // So does its neighbor.
  shared_arc(@outline(cell), @outline(other), ticks)
}

// Returns the cell that starts where this one ends. In a ring of one cell, that's the cell itself.
pub fn Grid.next(self, cell: Cell) -> Cell {
  require @has(cell)

  claim never panics
  claim @has(result) and result == Cell(cell.ring, (cell.index + 1) % @cell_count(cell.ring))

  Cell(cell.ring, if cell.index + 1 < @cell_count(cell.ring) { cell.index + 1 } else { 0 })
}

// Returns the cell that ends where this one starts.
pub fn Grid.previous(self, cell: Cell) -> Cell {
  require @has(cell)

  claim never panics
  claim @has(result) and @next(result) == cell

  Cell(cell.ring, if cell.index > 0 { cell.index - 1 } else { @cell_count(cell.ring) - 1 })
}

// Lists every other cell that meets this one along more than a point, once each: those inward, the
// previous, the next, and then those outward.
pub fn Grid.neighbors(self, cell: Cell) -> List<Cell> {
  require @has(cell)

  claim never panics
  claim every other in result { @has(other) }
  claim every other: Cell { result.has(other) == @are_neighbors(cell, other) }
  claim has_no_repeats(result)

  var cells = @inward(cell).map(found => found.cell)
  if @cell_count(cell.ring) > 2 { cells.push(@previous(cell)) }
  if @cell_count(cell.ring) > 1 { cells.push(@next(cell)) }
  cells.append(@outward(cell).map(found => found.cell))
  cells
}

spec fn Grid.are_neighbors(self, cell: Cell, other: Cell) -> Bool {
  if other.ring == cell.ring {
    other != cell and (other == @previous(cell) or other == @next(cell))
  } else {
    are_adjacent(cell.ring, other.ring) and @selects(@outline(cell), other)
  }
}
