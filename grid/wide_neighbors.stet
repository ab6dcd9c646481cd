// The neighbors that are wide enough for a door.

part of rings

// Lists the neighbors that are wide enough for a door, in the order of `neighbors`. Those in the
// cell's own ring always are. One in another ring is if the shared arc is at least that fraction of
// the narrower of the two cells, so a door is as wide from either side.
pub fn Grid.wide_neighbors(self, cell: Cell, least: Width) -> List<Cell> {
  require @has(cell)

  claim never panics
  claim every other in result { @has(other) }
  claim every other: Cell {
    result.has(other) == (@are_neighbors(cell, other) and @is_wide(cell, other, least))
  }

  claim has_no_repeats(result)

  var cells = List<Cell>()
  neighbors = @neighbors(cell)
  for at, other in neighbors {
    invariant every one: Cell {
      cells.has(one) == (neighbors[..at].has(one) and @is_wide(cell, one, least))
    }

    invariant has_no_repeats(cells)

    count = max(@cell_count(cell.ring), @cell_count(other.ring))
    if other.ring == cell.ring or least.fits_in(@shared_arc(cell, other).outline, count) {
      cells.push(other)
    }
  }

  cells
}

// Whether two cells are in one ring, or share at least that fraction of the narrower one's arc.
spec fn Grid.is_wide(self, cell: Cell, other: Cell, least: Width) -> Bool {
  opaque

  if other.ring == cell.ring { return true }
  if not (@has(cell) and @are_neighbors(cell, other)) { return false }
  shared = @shared_arc(cell, other).outline
  count = max(@cell_count(cell.ring), @cell_count(other.ring))
  shared.size * count * least.denominator >= least.numerator * shared.ticks
}
