// Sharing amounts out. These calls are only for grids of Int, so they can't be methods.
//
// An amount of N along an arc is N units, at the middles of N equal parts of the arc, and the units
// of -N each count -1. A unit on an edge belongs to what starts there. A cell's value lies in that
// way along the cell's own arc.

part of rings

// Lays an amount along an arc, and adds to each cell of a ring the units that fall in it. It fails,
// and changes nothing, if `cover` would, if the arc is empty and the amount isn't 0, or if a cell's
// new value doesn't fit in an Int.
pub fn spread(edit grid: Grid<Int>, ring: Int, span: Arc, amount: Int)
    fails FractionOverflow | EmptyArc | ValueOverflow {
  require grid.has_ring(ring)

  spec before = old grid
  spec is_measured = before.rows[ring].shape.can_measure(span.outline.ticks)

  claim never panics
  claim (fails FractionOverflow) == not is_measured
  claim (fails EmptyArc) == (is_measured and span.outline.size == 0 and amount != 0)
  claim if fails ValueOverflow(_) {
    any index, value in before.rows[ring].values {
      not fits(value + units_in(amount, span.outline, before.outline(Cell(ring, index))))
    }
  }

  claim if succeeds {
    every index, value in before.rows[ring].values {
      grid.rows[ring].values[index]
        == value + units_in(amount, span.outline, before.outline(Cell(ring, index)))
    }
  }

  claim if succeeds { grid.has_new_values_only_in(before, ring) } else { identical(grid, before) }

  units.spread(grid.rows[ring].shape, edit grid.rows[ring].values, span.outline, amount)
}

// Returns the sum of a ring's units that lie in an arc. It fails if `cover` would, or if that sum
// doesn't fit in an Int.
pub fn total(grid: Grid<Int>, ring: Int, span: Arc) -> Int fails FractionOverflow | ValueOverflow {
  require grid.has_ring(ring)

  spec sum = total_in(grid.rows[ring].shape, grid.rows[ring].values, span.outline)

  claim never panics
  claim (fails FractionOverflow) == not grid.rows[ring].shape.can_measure(span.outline.ticks)
  claim if fails ValueOverflow(_) { not fits(sum) }
  claim if succeeds { result == sum }

  units.total(grid.rows[ring].shape, grid.rows[ring].values, span.outline)
}

// Adds to each cell of the target's ring `to` the total of the source's ring `from` over that
// cell's arc. It fails, and changes nothing, if the two rings' edges have no common denominator
// that fits in an Int, or if a cell's new value doesn't fit in one.
pub fn pour(source: Grid<Int>, from: Int, edit target: Grid<Int>, to: Int)
    fails FractionOverflow | ValueOverflow {
  require source.has_ring(from), target.has_ring(to)

  claim never panics
  claim (fails FractionOverflow)
    == not source.rows[from].shape.can_measure(old target.rows[to].shape.ticks)
  claim if fails ValueOverflow(_) { overfills(source.rows[from], old target.rows[to]) }
  claim if succeeds {
    was_poured(source.rows[from], old target.rows[to], target.rows[to].values)
  }

  claim if succeeds {
    target.has_new_values_only_in(old target, to)
  } else {
    identical(target, old target)
  }

  target.rows[to].values = poured(source.rows[from], target.rows[to])
}

// Does the same for two rings of one grid, or for a ring and itself. Passing one grid to `pour`
// twice would copy all of it.
pub fn pour_within(edit grid: Grid<Int>, from: Int, to: Int)
    fails FractionOverflow | ValueOverflow {
  require grid.has_ring(from), grid.has_ring(to)

  spec before = old grid

  claim never panics
  claim (fails FractionOverflow)
    == not before.rows[from].shape.can_measure(before.rows[to].shape.ticks)
  claim if fails FractionOverflow(_) { from != to and not are_adjacent(from, to) }
  claim if fails ValueOverflow(_) { overfills(before.rows[from], before.rows[to]) }
  claim if succeeds {
    was_poured(before.rows[from], before.rows[to], grid.rows[to].values)
  }

  claim if succeeds { grid.has_new_values_only_in(before, to) } else { identical(grid, before) }

  // A ring's own ticks measure it, and a border's measure the rings on both sides.
  proof if from == to or are_adjacent(from, to) {
    ticks = if from == to { grid.rows[to].shape.ticks } else { grid.border_ticks[min(from, to)] }
    divisors.lcm_is_least(grid.rows[from].shape.ticks, grid.rows[to].shape.ticks, ticks)
  }

  grid.rows[to].values = poured(grid.rows[from], grid.rows[to])
}

fn poured(source: Row<Int>, target: Row<Int>) -> List<Int> fails FractionOverflow | ValueOverflow {
  claim if succeeds { result.size == target.values.size }

  units.poured(source.shape, source.values, target.shape, target.values)
}

// Whether each value is the target's, plus the source's total over that cell.
spec fn was_poured(source: Row<Int>, target: Row<Int>, values: [Int]) -> Bool {
  values.size == target.values.size and every index, value in target.values {
    values[index] == value + total_in(source.shape, source.values, target.shape.outline(index))
  }
}

// Whether one of those sums doesn't fit in an Int.
spec fn overfills(source: Row<Int>, target: Row<Int>) -> Bool {
  any index, value in target.values {
    not fits(value + total_in(source.shape, source.values, target.shape.outline(index)))
  }
}

// Whether all the rings are turned as they were, and all the other rings hold what they did.
spec fn Grid.has_new_values_only_in(self, before: Grid<T>, ring: Int) -> Bool {
  @rows.size == before.rows.size and every other, row in @rows {
    row.shape == before.rows[other].shape
      and (other == ring or identical(row.values, before.rows[other].values))
  }
}

// A grid's rows are private, so the laws in proved.stet use these two to hand a ring to the lemmas
// about units.
internal spec fn Grid.shape_of(self, ring: Int) -> Shape {
  require @has_ring(ring)

  @rows[ring].shape
}

internal spec fn values_of(grid: Grid<Int>, ring: Int) -> [Int] {
  if grid.has_ring(ring) { grid.rows[ring].values } else { [] }
}
